// An agent's form may be sent after its card has left the village's list. These check that the
// refusal gives the true reason.
import test_tabs { BrowserTab, css }
import server/scenarios { wait }
import ./grouping
import ./helpers { Team, answered_topic, ask, history_of, march, new_team, tell, wait_until }
import ./main { play }
import ./waits
import ./attempts

// On March 2, Awa told Dori about Fencing. Wind was heard, and Goats wasn't reached.
data HalfTold { team: Team, fencing: Text, hedges: Text, goats: Text }

fn half_told() -> HalfTold {
  team = new_team()
  goats = ask(team.awa, team.dori, "Goats", 40)
  fencing = answered_topic(team, "Fencing", [goats, ask(team.awa, team.dori, "Wind", 10)])
  hedges = answered_topic(team, "Hedges", [ask(team.bouba, team.kaya, "Thorns", 1)])
  wait_until(6)
  _ = tell(team.awa, team.dori, fencing, 4, except: [(goats, :not_reached)])
  HalfTold { team, fencing, hedges, goats }
}

// Bouba fills in a form for Goats, and has no connection until after he has sent it.
fn send_too_late(team: Team, is_telling: Bool, meanwhile: fn()) -> BrowserTab {
  tab = team.bouba.open_tab("/visits/{team.dori}")
  if is_telling {
    tab.click("Mark as told: Fencing")
    tab.click("All heard")
  } else {
    tab.click("Couldn't tell it: Fencing")
    tab.type("Why couldn't it be told?", "Rain")
  }

  tab.click("Today")
  tab.set_network(:offline)
  meanwhile()
  tab.click(if is_telling { "Record the telling" } else { "Record the attempt" })
  tab.set_network(:ok)
  wait(20s)
  tab
}

const goats_has_left = "The question “Goats” has left the topic, and hasn't been heard."

test "an agent is told that a question has left the topic, and not that a colleague told it"
    with scenarios, test_tabs {
  (is_telling, is_moved) = (each(true, false), each(true, false))
  play(() => {
    HalfTold { team, fencing, hedges, goats } = half_told()
    tab = send_too_late(team, is_telling, () => {
      if is_moved {
        _ = team.fanta.send(Server.grouping.move_all(fencing, hedges))
      } else {
        team.fanta.send(Server.grouping.take_out(goats, fencing))
      }
    })

    expect tab.has_text(css("#notices"), goats_has_left)
    expect not tab.has_text(css("#notices"), "awa")
    expect history_of(team, team.dori) == ["Fencing awa 2027-03-02"]
    rows = team.awa.send(Server.waits.overview()).villages.filter(it => it.village.id == team.dori)
    expect rows[0].open.map(it => it.days) == [45]
  })
}

test "an agent is told of a colleague whose telling took the card off the list"
    with scenarios, test_tabs {
  is_telling = each(true, false)
  play(() => {
    HalfTold { team, fencing, .. } = half_told()
    tab = send_too_late(team, is_telling, () => { _ = tell(team.awa, team.dori, fencing) })
    expect tab.has_text(css("#notices"), "awa has already recorded this as told.")
    expect history_of(team, team.dori) == ["Fencing awa 2027-03-06", "Fencing awa 2027-03-02"]
  })
}

test "a colleague's telling isn't taken to cover a question that had left before it"
    with scenarios, test_tabs {
  is_telling = each(true, false)
  play(() => {
    HalfTold { team, fencing, goats, .. } = half_told()
    team.fanta.send(Server.grouping.add_to_topic([ask(team.awa, team.dori, "Sheep", 0)], fencing))
    tab = send_too_late(team, is_telling, () => {
      team.fanta.send(Server.grouping.take_out(goats, fencing))
      _ = tell(team.awa, team.dori, fencing)
    })

    expect tab.has_text(css("#notices"), goats_has_left)
      and not tab.has_text(css("#notices"), "awa")
  })
}

test "the refusal counts the questions that have left, and knows if they've been heard since"
    with scenarios {
  play(() => {
    HalfTold { team, fencing, hedges, goats } = half_told()
    sheep = ask(team.awa, team.dori, "Sheep", 0)
    team.fanta.send(Server.grouping.add_to_topic([sheep], fencing))
    trying = Server.attempts.record(team.dori, fencing, march(6), "Rain", card_ids: [goats, sheep])
    _ = team.fanta.send(Server.grouping.move_all(fencing, hedges))
    expect team.bouba.send(trying) fails e
      and e.message == "2 questions have left the topic, and haven't been heard."
    _ = tell(team.awa, team.dori, hedges, except: [(goats, :not_reached)])
    expect team.bouba.send(trying) fails e and e.message == goats_has_left
    _ = tell(team.awa, team.dori, hedges)
    expect team.bouba.send(trying) fails e
      and e.message == "2 questions have left the topic, and been heard in another."
  })
}
