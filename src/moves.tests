// Moving all of a topic's questions to another topic.
import extra/data_table { Query }
import server/scenarios
import ./attempts
import ./board
import ./grouping
import ./helpers {
  Team, answer, answered_topic, ask, days_ago, in_inbox, march, new_team, new_topic, tell, to_tell,
  wait_until,
}
import ./history
import ./inbox
import ./main { play }
import ./questions { Asking }
import ./tellings
import ./topics { ShownTopic }
import ./visits
import ./waits

// On March 1, "Fencing" was answered with Dori's Wind, of February 19. "Hedges" was started with no
// answer, and has Dori's Goats, of January 20, and Kaya's Thorns, of February 9.
data Twins { team: Team, fencing: Text, hedges: Text, wind: Text, goats: Text, thorns: Text }

// The scene goes on from March 6.
fn new_twins() -> Twins {
  team = new_team()
  wind = ask(team.awa, team.dori, "Wind", 10)
  asking = Asking { village_id: team.dori, text: "Goats", asked_on: days_ago(40), farmer: "Hadiza" }
  goats = team.awa.send(Server.questions.ask(asking))
  thorns = ask(team.bouba, team.kaya, "Thorns", 20)
  fencing = answered_topic(team, "Fencing", [wind])
  hedges = new_topic(team, "Hedges", [goats, thorns])
  wait_until(6)
  Twins { team, fencing, hedges, wind, goats, thorns }
}

fn move_all(team: Team, from_id: Str, to_id: Str) -> Int {
  team.fanta.send(Server.grouping.move_all(from_id, to_id))
}

fn topic(team: Team, id: Str) -> ShownTopic { team.awa.send(Server.topics.get(id)) }

// Gives the words of a topic's questions, in alphabetical order.
fn asked_in(team: Team, id: Str) -> List<Text> {
  topic(team, id).standings.flat_map(it => copy it.questions).map(it => copy it.text).sorted()
}

fn on_board(team: Team) -> List<Text> {
  team.fanta.send(Server.board.page(Query {})).rows.map(it => "{it.title} {it.stage.name}")
}

test "moved questions keep their villages, farmers and waits" with scenarios {
  play(() => {
    Twins { team, fencing, hedges, .. } = new_twins()
    expect move_all(team, hedges, fencing) == 2
    expect to_tell(team, team.dori) == ["Fencing 45"] and to_tell(team, team.kaya) == ["Fencing 25"]
    cards =
      [team.dori, team.kaya].flat_map(id => team.bouba.send(Server.visits.plan(id)).deliveries)
    listed = cards.flat_map(it => copy it.questions)
    expect listed.map(it => "{it.village} {it.text} {it.farmer else "-"} {it.days_waited}")
      == ["Dori Goats Hadiza 45", "Dori Wind - 15", "Kaya Thorns - 25"]

    neediest = team.fanta.send(Server.waits.overview()).villages
    expect neediest[..2].map(it => "{it.village.details.name} {it.attention.name}")
      == ["Dori neglected", "Kaya behind"]
    expect on_board(team) == ["Fencing being_carried"]
    expect in_inbox(team) == [] and team.fanta.send(Server.inbox.get()).to_answer.is_empty()
  })
}

test "a moved question joins the other topic on the day of the move" with scenarios {
  play(() => {
    Twins { team, fencing, hedges, .. } = new_twins()
    _ = move_all(team, hedges, fencing)
    expect tell(team.bouba, team.kaya, fencing, age: 1) fails e and e.message.contains("2027-03-06")
    _ = tell(team.bouba, team.kaya, fencing)
    expect team.bouba.send(Server.history.of_village(team.kaya))[0].days_waited == 25
  })
}

test "titles, answers and attempts stay where they are" with scenarios {
  play(() => {
    Twins { team, fencing, hedges, .. } = new_twins()
    _ = team.bouba.send(Server.attempts.record(team.dori, fencing, march(5), "Market day"))
    expect move_all(team, fencing, hedges) == 1
    visit = team.awa.send(Server.visits.plan(team.dori))
    expect visit.deliveries.is_empty()
    expect visit.unanswered.map(it => "{it.text} {it.days_waited}") == ["Goats 45", "Wind 15"]
    expect on_board(team) == ["Hedges needs_answer", "Fencing unused"]
    expect topic(team, fencing).wording.text == "Sow in June."

    answer(team, hedges, "Plant jujube.", :rewording)
    expect to_tell(team, team.dori) == ["Hedges 45"]
    expect team.awa.send(Server.visits.plan(team.dori)).deliveries[0].attempts is none
    tried = team.awa.send(Server.history.attempts_at(team.dori))
    expect tried.map(it => "{it.title} {it.tried_by}") == ["Fencing bouba"]
  })
}

test "only an agronomist moves questions, and only to another topic" with scenarios {
  play(() => {
    Twins { team, fencing, hedges, .. } = new_twins()
    before = topic(team, hedges)
    for other in [team.awa, team.coordinator] {
      expect other.send(Server.grouping.move_all(hedges, fencing)) fails e and e.kind is :forbidden
    }

    expect move_all(team, hedges, hedges) fails e
      and e.message == "Choose a topic other than “Hedges” itself."
    expect move_all(team, hedges, "nowhere") fails e and e.kind is :not_found
    expect move_all(team, "nowhere", hedges) fails e and e.kind is :not_found
    expect topic(team, hedges) == before and asked_in(team, hedges) == ["Goats", "Thorns"]
  })
}

test "a question that has been heard stays, and its village is still owed a correction"
    with scenarios {
  play(() => {
    Twins { team, fencing, hedges, .. } = new_twins()
    answer(team, hedges, "Plant jujube.", :rewording)
    _ = tell(team.bouba, team.kaya, hedges)
    expect move_all(team, hedges, fencing) == 1
    expect move_all(team, hedges, fencing) fails e
      and e.message == "Every question in “Hedges” has been heard, so there's none to move."
    expect asked_in(team, hedges) == ["Thorns"] and asked_in(team, fencing) == ["Goats", "Wind"]
    expect on_board(team) == ["Fencing being_carried", "Hedges heard_by_all"]

    answer(team, hedges, "Plant acacia.", :correction)
    expect to_tell(team, team.kaya) == ["Hedges 0 correction"]
  })
}

test "nothing moves while the other topic's latest answer didn't fit one of the questions"
    with scenarios {
  play(() => {
    Twins { team, fencing, hedges, wind, .. } = new_twins()
    _ = tell(team.awa, team.dori, fencing, except: [(wind, :did_not_fit("It blows down"))])
    team.fanta.send(Server.grouping.add_to_topic([wind], hedges))
    expect move_all(team, hedges, fencing) fails e
      and e.message == "Version 1 of “Fencing” didn't fit “Wind”. Write a newer version first."
    expect asked_in(team, hedges) == ["Goats", "Thorns", "Wind"]

    answer(team, fencing, "Use wire.", :rewording)
    expect move_all(team, hedges, fencing) == 3
  })
}

test "a question that the other topic didn't fit is no bar once it has been heard" with scenarios {
  play(() => {
    Twins { team, fencing, hedges, wind, .. } = new_twins()
    _ = tell(team.awa, team.dori, fencing, except: [(wind, :did_not_fit("It blows down"))])
    team.fanta.send(Server.grouping.add_to_topic([wind], hedges))
    answer(team, hedges, "Plant jujube.", :rewording)
    _ = tell(team.awa, team.dori, hedges)
    expect move_all(team, hedges, fencing) == 1 and asked_in(team, fencing) == ["Thorns"]
  })
}

test "undoing a telling returns what it sent back, and leaves what has moved since" with scenarios {
  play(() => {
    Twins { team, fencing, hedges, goats, .. } = new_twins()
    answer(team, hedges, "Plant jujube.", :rewording)
    telling = tell(team.awa, team.dori, hedges, except: [(goats, :did_not_fit("They eat it"))])
    expect move_all(team, hedges, fencing) == 1 and in_inbox(team) == ["Goats 45"]
    team.awa.send(Server.tellings.undo(telling))
    expect asked_in(team, hedges) == ["Goats"] and asked_in(team, fencing) == ["Thorns", "Wind"]
  })
}
