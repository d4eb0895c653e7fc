// An agent's form may be sent after its card has left the village's list. These check that the
// refusal gives the true reason.
import test_tabs { BrowserTab, css }
import server/scenarios { wait }
import ./grouping
import ./helpers {
  Scene, Team, answer, ask, history_of, march, move_all, new_scene, tell, to_tell, told_in,
  wait_until,
}
import ./main { play }
import ./waits
import ./attempts

// On March 2, Awa told Dori about Fencing. Wind was heard, and Goats wasn't reached.
fn with_goats_unreached() -> Scene {
  scene = new_scene([:goats, :wind], hedges: [:thorns])
  _ = scene.record(2, except: [(scene.goats, :not_reached)])
  scene
}

// Bouba fills in a form for Fencing, and has no connection until after he has sent it. He presses
// "Today", unless there's a `day` to type.
fn send_too_late(team: Team, is_telling: Bool, meanwhile: fn(), day: Str? = none) -> BrowserTab {
  tab = team.bouba.open_tab("/visits/{team.dori}")
  if is_telling {
    tab.click("Mark as told: Fencing")
    tab.click("All heard")
  } else {
    tab.click("Couldn't tell it: Fencing")
    tab.type("Why couldn't it be told?", "Rain")
  }

  if day is some(typed) {
    tab.type(if is_telling { "Told on" } else { "Tried on" }, typed)
  } else {
    tab.click("Today")
  }

  tab.set_network(:offline)
  meanwhile()
  tab.click(if is_telling { "Record the telling" } else { "Record the attempt" })
  tab.set_network(:ok)
  wait(20s)
  tab
}

const goats_has_left = "The question “Goats” has left the topic, and hasn't been heard."

test "an agent is told that a question has left the topic, and not that a colleague told it"
    with scenarios, test_tabs {
  (is_telling, is_moved) = (each(true, false), each(true, false))
  play(() => {
    Scene { team, fencing, hedges, goats, .. } = with_goats_unreached()
    tab = send_too_late(team, is_telling, () => {
      if is_moved {
        _ = move_all(team, fencing, hedges)
      } else {
        team.fanta.send(Server.grouping.take_out(goats, fencing))
      }
    })

    expect tab.has_text(css("#notices"), goats_has_left)
    expect not tab.has_text(css("#notices"), "awa")
    expect history_of(team, team.dori) == ["Fencing awa 2027-03-02"]
    rows = team.awa.send(Server.waits.overview()).villages.filter(it => it.village.id == team.dori)
    expect rows[0].open.map(it => it.days) == [45]
  })
}

test "an agent is told of a colleague whose telling took the card off the list"
    with scenarios, test_tabs {
  is_telling = each(true, false)
  play(() => {
    Scene { team, fencing, .. } = with_goats_unreached()
    tab = send_too_late(team, is_telling, () => { _ = tell(team.awa, team.dori, fencing) })
    expect tab.has_text(css("#notices"), "awa has already recorded this as told.")
    expect history_of(team, team.dori) == ["Fencing awa 2027-03-06", "Fencing awa 2027-03-02"]
  })
}

test "a colleague's telling isn't taken to cover a question that had left before it"
    with scenarios, test_tabs {
  is_telling = each(true, false)
  play(() => {
    Scene { team, fencing, goats, .. } = with_goats_unreached()
    team.fanta.send(Server.grouping.add_to_topic([ask(team.awa, team.dori, "Sheep", 0)], fencing))
    tab = send_too_late(team, is_telling, () => {
      team.fanta.send(Server.grouping.take_out(goats, fencing))
      _ = tell(team.awa, team.dori, fencing)
    })

    expect tab.has_text(css("#notices"), goats_has_left)
      and not tab.has_text(css("#notices"), "awa")
  })
}

test "an attempt at a correction is refused once a colleague has told it"
    with scenarios, test_tabs {
  play(() => {
    scene = new_scene([:goats], on: 3)
    Scene { team, fencing, .. } = scene
    _ = scene.record(2)
    answer(team, fencing, "Use wire.", :correction)
    wait_until(6)

    first = team.bouba.open_tab("/visits/{team.dori}")
    first.click("Couldn't tell it: Fencing")
    first.type("Tried on", "2027-03-05")
    first.type("Why couldn't it be told?", "Market day")
    first.click("Record the attempt")
    expect first.texts(css(".attempts > *"))
      == ["1 attempt to tell this. The latest was by bouba on Mar 5, 2027", "Market day"]
    expect first.count(css(".delivery q")) == 0
    expect to_tell(team, team.dori) == ["Fencing 3 correction"]
    first.close()

    tab = send_too_late(team, false, () => { _ = scene.record(6) })
    expect tab.has_text(css("#notices"), "awa has already recorded this as told.")
    expect history_of(team, team.dori)
      == ["Fencing awa 2027-03-06", "Fencing awa 2027-03-02", "Fencing bouba 2027-03-05 Market day"]
  })
}

test "a telling is refused if its question has been heard in another topic, and earns no correction"
    with scenarios, test_tabs {
  play(() => {
    Scene { team, fencing, hedges, .. } = new_scene([:goats], hedges: [:thorns])
    tab = send_too_late(team, true, () => {
      _ = move_all(team, fencing, hedges)
      _ = tell(team.awa, team.dori, hedges)
    }, day: "2027-03-04")

    expect tab.has_text(
      css("#notices"),
      "1 question has left the topic, and been heard in another.",
    )
    expect history_of(team, team.dori) == ["Hedges awa 2027-03-06"]
    expect told_in(team, team.dori)[0].days_waited == 45
    answer(team, fencing, "Use wire.", :correction)
    expect to_tell(team, team.dori) == []
  })
}

test "the refusal counts the questions that have left, and knows if they've been heard since"
    with scenarios {
  play(() => {
    Scene { team, fencing, hedges, goats, .. } = with_goats_unreached()
    sheep = ask(team.awa, team.dori, "Sheep", 0)
    team.fanta.send(Server.grouping.add_to_topic([sheep], fencing))
    trying = Server.attempts.record(team.dori, fencing, march(6), "Rain", card_ids: [goats, sheep])
    _ = move_all(team, fencing, hedges)
    expect team.bouba.send(trying) fails e
      and e.message == "2 questions have left the topic, and haven't been heard."
    _ = tell(team.awa, team.dori, hedges, except: [(goats, :not_reached)])
    expect team.bouba.send(trying) fails e and e.message == goats_has_left
    _ = tell(team.awa, team.dori, hedges)
    expect team.bouba.send(trying) fails e
      and e.message == "2 questions have left the topic, and been heard in another."
  })
}
