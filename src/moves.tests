// Moving all of a topic's questions to another topic.
import calls { Seen }
import tasks
import test_tabs { BrowserTab, css }
import extra/data_table { Query }
import server/scenarios { TestClient, wait }
import ./attempts
import ./board
import ./grouping
import ./helpers {
  Scene, Team, answer, ask, history_of, in_inbox, march, move_all, new_scene, new_topic, tell,
  to_tell, told_in, wait_until,
}
import ./inbox
import ./main { play }
import ./people { invited }
import ./questions { Asking }
import ./tellings
import ./topics { ShownTopic }
import ./visits
import ./waits

fn with_hedges_unanswered() -> Scene {
  new_scene([:wind], hedges: [:goats, :thorns], is_hedges_answered: false)
}

fn topic(team: Team, id: Str) -> ShownTopic { team.awa.send(Server.topics.get(id)) }

// Gives the words of a topic's questions, in alphabetical order.
fn asked_in(team: Team, id: Str) -> List<Text> {
  topic(team, id).standings.flat_map(it => copy it.questions).map(it => copy it.text).sorted()
}

fn on_board(team: Team) -> List<Text> {
  team.fanta.send(Server.board.page(Query {})).rows.map(it => "{it.title} {it.stage.name}")
}

test "moved questions keep their villages, farmers and waits" with scenarios {
  play(() => {
    Scene { team, fencing, hedges, .. } = with_hedges_unanswered()
    expect move_all(team, hedges, fencing) == 2
    expect to_tell(team, team.dori) == ["Fencing 45"] and to_tell(team, team.kaya) == ["Fencing 25"]
    cards =
      [team.dori, team.kaya].flat_map(id => team.bouba.send(Server.visits.plan(id)).deliveries)
    listed = cards.flat_map(it => copy it.questions)
    expect listed.map(it => "{it.village} {it.text} {it.farmer else "-"} {it.days_waited}")
      == ["Dori Goats Hadiza 45", "Dori Wind - 15", "Kaya Thorns - 25"]

    neediest = team.fanta.send(Server.waits.overview()).villages
    expect neediest[..2].map(it => "{it.village.details.name} {it.attention.name}")
      == ["Dori neglected", "Kaya behind"]
    expect on_board(team) == ["Fencing being_carried"]
    expect in_inbox(team) == [] and team.fanta.send(Server.inbox.get()).to_answer.is_empty()
  })
}

test "a moved question joins the other topic on the day of the move" with scenarios {
  play(() => {
    Scene { team, fencing, hedges, .. } = with_hedges_unanswered()
    _ = move_all(team, hedges, fencing)
    expect tell(team.bouba, team.kaya, fencing, age: 1) fails e and e.message.contains("2027-03-06")
    _ = tell(team.bouba, team.kaya, fencing)
    expect told_in(team, team.kaya)[0].days_waited == 25
  })
}

test "titles, answers and attempts stay where they are" with scenarios {
  play(() => {
    Scene { team, fencing, hedges, .. } = with_hedges_unanswered()
    _ = team.bouba.send(Server.attempts.record(team.dori, fencing, march(5), "Market day"))
    expect move_all(team, fencing, hedges) == 1
    visit = team.awa.send(Server.visits.plan(team.dori))
    expect visit.deliveries.is_empty()
    expect visit.unanswered.map(it => "{it.text} {it.days_waited}") == ["Goats 45", "Wind 15"]
    expect on_board(team) == ["Hedges needs_answer", "Fencing unused"]
    expect topic(team, fencing).wording.text == "Sow in June."

    answer(team, hedges, "Plant jujube.", :rewording)
    expect to_tell(team, team.dori) == ["Hedges 45"]
    expect team.awa.send(Server.visits.plan(team.dori)).deliveries[0].attempts is none
    expect history_of(team, team.dori) == ["Fencing bouba 2027-03-05 Market day"]
  })
}

test "only an agronomist moves questions, and only to another topic" with scenarios {
  play(() => {
    Scene { team, fencing, hedges, .. } = with_hedges_unanswered()
    before = topic(team, hedges)
    for other in [team.awa, team.coordinator] {
      expect other.send(Server.grouping.move_all(hedges, fencing)) fails e and e.kind is :forbidden
    }

    expect move_all(team, hedges, hedges) fails e
      and e.message == "Choose a topic other than “Hedges” itself."
    expect move_all(team, hedges, "nowhere") fails e and e.kind is :not_found
    expect move_all(team, "nowhere", hedges) fails e and e.kind is :not_found
    expect topic(team, hedges) == before and asked_in(team, hedges) == ["Goats", "Thorns"]
  })
}

test "a question that has been heard stays, and its village is still owed a correction"
    with scenarios {
  play(() => {
    Scene { team, fencing, hedges, .. } = with_hedges_unanswered()
    answer(team, hedges, "Plant jujube.", :rewording)
    _ = tell(team.bouba, team.kaya, hedges)
    expect move_all(team, hedges, fencing) == 1
    expect move_all(team, hedges, fencing) fails e
      and e.message == "Every question in “Hedges” has been heard, so there's none to move."
    expect asked_in(team, hedges) == ["Thorns"] and asked_in(team, fencing) == ["Goats", "Wind"]
    expect on_board(team) == ["Fencing being_carried", "Hedges heard_by_all"]

    answer(team, hedges, "Plant acacia.", :correction)
    expect to_tell(team, team.kaya) == ["Hedges 0 correction"]
  })
}

test "after a move, a village is owed only the corrections of the topic that it heard"
    with scenarios {
  play(() => {
    Scene { team, fencing, hedges, .. } = new_scene([:goats], hedges: [:thorns, :posts])
    _ = tell(team.bouba, team.kaya, hedges, age: 2)
    expect move_all(team, hedges, fencing) == 1
    answer(team, fencing, "Use wire.", :correction)
    expect to_tell(team, team.kaya) == [] and to_tell(team, team.tera) == ["Fencing 15"]

    wait_until(8)
    answer(team, hedges, "Plant acacia.", :correction)
    wait_until(9)
    expect to_tell(team, team.kaya) == ["Hedges 1 correction"]
    expect to_tell(team, team.tera) == ["Fencing 18"]
  })
}

test "nothing moves while the other topic's latest answer didn't fit one of the questions"
    with scenarios {
  play(() => {
    Scene { team, fencing, hedges, wind, .. } = with_hedges_unanswered()
    _ = tell(team.awa, team.dori, fencing, except: [(wind, :did_not_fit("It blows down"))])
    team.fanta.send(Server.grouping.add_to_topic([wind], hedges))
    expect move_all(team, hedges, fencing) fails e
      and e.message == "Version 1 of “Fencing” didn't fit “Wind”. Write a newer version first."
    expect asked_in(team, hedges) == ["Goats", "Thorns", "Wind"]

    answer(team, fencing, "Use wire.", :rewording)
    expect move_all(team, hedges, fencing) == 3
  })
}

test "a question that the other topic didn't fit is no bar once it has been heard" with scenarios {
  play(() => {
    Scene { team, fencing, hedges, wind, .. } = with_hedges_unanswered()
    _ = tell(team.awa, team.dori, fencing, except: [(wind, :did_not_fit("It blows down"))])
    team.fanta.send(Server.grouping.add_to_topic([wind], hedges))
    answer(team, hedges, "Plant jujube.", :rewording)
    _ = tell(team.awa, team.dori, hedges)
    expect move_all(team, hedges, fencing) == 1 and asked_in(team, fencing) == ["Thorns"]
  })
}

test "undoing a telling returns what it sent back, and leaves what has moved since" with scenarios {
  play(() => {
    Scene { team, fencing, hedges, goats, .. } = with_hedges_unanswered()
    answer(team, hedges, "Plant jujube.", :rewording)
    telling = tell(team.awa, team.dori, hedges, except: [(goats, :did_not_fit("They eat it"))])
    expect move_all(team, hedges, fencing) == 1 and in_inbox(team) == ["Goats 45"]
    team.awa.send(Server.tellings.undo(telling))
    expect asked_in(team, hedges) == ["Goats"] and asked_in(team, fencing) == ["Thorns", "Wind"]
  })
}

test "two topics that are moved to each other at once end as one" with scenarios {
  first = each(0, 1)
  play(() => {
    Scene { team, fencing, hedges, .. } = with_hedges_unanswered()
    agronomists: List<TestClient> = [team.fanta, invited("issa", :agronomist).0]
    ids = if first == 0 { [fencing, hedges] } else { [hedges, fencing] }
    counts =
      tasks.map_index(2, i => agronomists[i].send(Server.grouping.move_all(ids[i], ids[1 - i])))
    last = counts.find(3) else panic("the later move takes all three")
    expect asked_in(team, ids[last]) == []
    expect asked_in(team, ids[1 - last]) == ["Goats", "Thorns", "Wind"]
  })
}

test "a question that's told just as it's moved is either heard or moved" with scenarios {
  teller = each(0, 1)
  play(() => {
    Scene { team, fencing, hedges, .. } = with_hedges_unanswered()
    errand = helpers.errand_on_list(team.awa, team.dori, fencing)
    report = tellings.Report { told_on: march(6), version: 1 }
    telling = Server.tellings.tell(Seen.of(errand), report, helpers.all_heard(errand))
    moving = Server.grouping.move_all(fencing, hedges)
    replies = tasks.map_index(2, i => {
      if i == teller { team.awa.post_call(telling) } else { team.fanta.post_call(moving) }
    })

    if replies[teller].status() == 200 {
      expect replies[1 - teller].contains("has been heard") and asked_in(team, fencing) == ["Wind"]
    } else {
      expect replies[teller].contains(
        "The question “Wind” has left the topic, and hasn't been heard."
      )
      expect asked_in(team, hedges) == ["Goats", "Thorns", "Wind"]
    }
  })
}

// ## The page

const offer = "Move all to another topic"

fn open_confirmation(agronomist: TestClient, from_id: Str, to_title: Str) -> BrowserTab {
  tab = agronomist.open_tab("/topics/{from_id}")
  tab.click(offer)
  tab.type("Find the other topic", to_title)
  tab.click("Move to {to_title}")
  tab
}

test "an agronomist confirms a move, and ends on the other topic, which is open again"
    with scenarios, test_tabs {
  play(() => {
    Scene { team, fencing, hedges, .. } = with_hedges_unanswered()
    _ = tell(team.awa, team.dori, fencing, age: 2)
    expect topic(team, fencing).stage is :heard_by_all
    tab = open_confirmation(team.fanta, hedges, "Fencing")
    expect tab.texts(css("dialog p")) == ["2 questions will move from “Hedges” to “Fencing”."]
    tab.click("Move")
    expect tab.address() == "/topics/{fencing}" and tab.count(css("dialog")) == 0
    expect not tab.screen().contains("You had typed")
    expect tab.is_visible("2 questions moved to “Fencing”.")
      and tab.is_visible("Being carried back")

    expect to_tell(team, team.dori) == ["Fencing 45"]
    card = team.awa.send(Server.visits.plan(team.dori)).deliveries[0]
    expect card.questions.map(it => copy it.text) == ["Goats"]
    expect team.fanta.send(Server.waits.overview()).typical_wait == 13
    for reader in [team.awa, team.fanta, team.coordinator] {
      expect reader.open_tab("/topics/{fencing}").texts(css(".standing q, .hearing"))
        == ["Goats", "Not heard yet", "Wind", "Heard on Mar 4, 2027", "Thorns", "Not heard yet"]
    }
  })
}

test "the confirmation says if the other topic has no answer, and an emptied one offers no move"
    with scenarios, test_tabs {
  play(() => {
    Scene { team, fencing, .. } = with_hedges_unanswered()
    tab = open_confirmation(team.fanta, fencing, "Hedges")
    expect tab.texts(css("dialog p"))
      == ["1 question will move from “Fencing” to “Hedges”.", "“Hedges” has no answer yet."]
    tab.click("Move")
    expect tab.texts(css("h1")) == ["Hedges"] and tab.value("Title") == "Hedges"
    tab.back()
    expect tab.texts(css(".answer p")) == ["Sow in June."]
    expect not tab.is_visible(offer) and tab.count(css("dialog")) == 0
  })
}

test "a topic that has sent back its only question offers no move" with scenarios, test_tabs {
  play(() => {
    Scene { team, fencing, wind, .. } = with_hedges_unanswered()
    _ = tell(team.awa, team.dori, fencing, except: [(wind, :did_not_fit("It blows down"))])
    tab = team.fanta.open_tab("/topics/{fencing}")
    expect tab.is_visible("Sent back") and not tab.is_visible(offer)
  })
}

test "the confirmation counts the heard questions apart, since they stay"
    with scenarios, test_tabs {
  play(() => {
    Scene { team, hedges, .. } = with_hedges_unanswered()
    answer(team, hedges, "Plant jujube.", :rewording)
    _ = tell(team.bouba, team.kaya, hedges)
    tab = open_confirmation(team.fanta, hedges, "Fencing")
    expect tab.texts(css("dialog p")) == [
      "1 question will move from “Hedges” to “Fencing”.",
      "1 question has been heard, and will stay in “Hedges”.",
    ]

    _ = tell(team.bouba, team.dori, hedges)
    wait(5s)
    expect tab.is_visible("2 questions have been heard, and will stay in “Hedges”.")
    tab.click("Move")
    expect tab.is_visible("Every question in “Hedges” has been heard, so there's none to move.")
  })
}

test "other topics are suggested by the questions' words, and the topic itself never is"
    with scenarios, test_tabs {
  play(() => {
    Scene { team, hedges, .. } = with_hedges_unanswered()
    _ = new_topic(team, "Herding", [ask(team.awa, team.tera, "Goats?", 1)])
    tab = team.fanta.open_tab("/topics/{hedges}")
    tab.click(offer)
    expect tab.texts(css(".suggestion strong")) == ["Herding"]
    tab.type("Find the other topic", "Hedges")
    expect tab.is_visible("Nothing on the board looks like this.")
  })
}

test "nobody else is offered the move, and cancelling it changes nothing"
    with scenarios, test_tabs {
  play(() => {
    Scene { team, hedges, .. } = with_hedges_unanswered()
    for other in [team.awa, team.coordinator] {
      screen = other.open_tab("/topics/{hedges}")
      expect screen.is_visible("Thorns") and not screen.is_visible(offer)
    }

    tab = open_confirmation(team.fanta, hedges, "Fencing")
    tab.click(css("dialog button", text: "Cancel"))
    expect tab.count(css("dialog")) == 0 and tab.is_focused(offer)
    expect asked_in(team, hedges) == ["Goats", "Thorns"]
  })
}

test "a move takes the questions that are there when it's confirmed, if there are any"
    with scenarios, test_tabs {
  play(() => {
    Scene { team, hedges, .. } = with_hedges_unanswered()
    tab = open_confirmation(team.fanta, hedges, "Fencing")
    second = open_confirmation(invited("issa", :agronomist).0, hedges, "Fencing")
    posts = Asking { village_id: team.tera, text: "Posts", asked_on: march(2), topic_id: hedges }
    _ = team.awa.send(Server.questions.ask(posts))
    tab.click("Move")
    expect tab.is_visible("3 questions moved to “Fencing”.")
    expect to_tell(team, team.tera) == ["Fencing 4"]

    wait(5s)
    second.click("Move")
    expect second.is_visible("“Hedges” has no question to move.")
  })
}

test "a move whose reply is lost still says how many moved" with scenarios, test_tabs {
  play(() => {
    Scene { team, fencing, hedges, .. } = with_hedges_unanswered()
    tab = open_confirmation(team.fanta, hedges, "Fencing")
    tab.set_network(:lost_reply(1))
    tab.click("Move")
    expect scenarios.becomes_true(30s, () => tab.is_visible("2 questions moved to “Fencing”."))
    expect asked_in(team, fencing) == ["Goats", "Thorns", "Wind"]
  })
}
