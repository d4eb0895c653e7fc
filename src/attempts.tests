import tasks
import test_tabs { css }
import server/scenarios { TestClient, wait }
import ./grouping
import ./helpers { Scene, answer, ask, march, new_scene, new_topic, to_tell }
import ./main { play }
import ./villages
import ./visits
import ./waits
import ./tellings

fn attempt(scene: Scene, agent: TestClient, day: Int, reason: Reason = "Rain") -> Text {
  agent.send(Server.attempts.record(scene.team.dori, scene.fencing, march(day), reason))
}

fn on_card(scene: Scene) -> Text? {
  card = scene.team.fanta.send(Server.visits.plan(scene.team.dori)).deliveries[0]
  card.attempts.map(it => "{it.count}: {it.tried_by} {it.tried_on.day} {it.reason}")
}

test "an attempt is shown on its card, and changes no wait, flag or correction" with scenarios {
  play(() => {
    scene = new_scene([:goats, :termites, :wind])
    team = scene.team
    before = team.fanta.send(Server.waits.overview())
    expect on_card(scene) is none
    _ = attempt(scene, team.bouba, 5, "Market day")
    _ = attempt(scene, team.awa, 3, "Road flooded")
    expect on_card(scene) == "2: bouba 5 Market day"
    expect team.fanta.send(Server.waits.overview()) == before
    dori = before.villages[0]
    expect dori.attention is :neglected and dori.last_told_on is none

    answer(team, scene.fencing, "Use wire.", :correction)
    expect to_tell(team, team.dori) == ["Fencing 45"]
  })
}

test "a card counts the attempts dated after its last telling, and a tie goes to the last recorded"
    with scenarios {
  play(() => {
    scene = new_scene([:goats, :termites, :wind])
    team = scene.team
    for day in [3, 4] { _ = attempt(scene, team.awa, day) }
    telling = scene.record(4, except: [(scene.wind, :not_reached)])
    expect on_card(scene) is none

    _ = attempt(scene, team.bouba, 5, "Wedding")
    _ = attempt(scene, team.awa, 5, "Funeral")
    _ = attempt(scene, team.bouba, 2)
    expect on_card(scene) == "2: awa 5 Funeral"
    team.awa.send(Server.tellings.undo(telling))
    expect on_card(scene) == "5: awa 5 Funeral"
  })
}

test "a card leaves out the attempts of other villages and topics" with scenarios {
  play(() => {
    scene = new_scene([:goats, :termites, :wind])
    team = scene.team
    team.fanta.send(
      Server.grouping.add_to_topic([ask(team.awa, team.tera, "Sheep", 1)], scene.fencing)
    )
    wells = helpers.answered_topic(team, "Wells", [ask(team.awa, team.dori, "Wells", 1)])
    for (village_id, topic_id) in [(team.tera, scene.fencing), (team.dori, wells)] {
      _ = team.awa.send(Server.attempts.record(village_id, topic_id, march(6), "Rain"))
    }

    expect on_card(scene) is none
  })
}

test "an attempt isn't dated in the future, or before the topic was first answered" with scenarios {
  play(() => {
    scene = new_scene([:goats, :termites, :wind])
    team = scene.team
    answer(team, scene.fencing, "Use wire.", :correction)
    for day in [march(7), helpers.days_ago(6)] {
      expect team.awa.send(Server.attempts.record(team.dori, scene.fencing, day, "Rain")) fails e
        and e.field == "tried_on"
    }

    for day in [1, 6] { _ = attempt(scene, team.awa, day) }
    expect on_card(scene) == "2: awa 6 Rain"
  })
}

test "only a village's agent records an attempt, and only of an answer on its list" with scenarios {
  play(() => {
    scene = new_scene([:goats, :termites, :wind])
    team = scene.team
    team.coordinator.send(Server.villages.unassign(team.dori, team.bouba_id))
    for other in [team.fanta, team.coordinator, team.bouba] {
      expect attempt(scene, other, 5) fails e and e.kind is :forbidden
    }

    wells = new_topic(team, "Wells", [ask(team.awa, team.dori, "Wells", 1)])
    expect team.awa.send(Server.attempts.record(team.dori, wells, march(6), "Rain")) fails e
      and e.message == "That answer hasn't been written yet."
    _ = scene.record(4)
    expect attempt(scene, team.awa, 5) fails e
      and e.message == "awa has already recorded this as told."
  })
}

test "two agents who record attempts at once are both counted" with scenarios {
  play(() => {
    scene = new_scene([:goats, :termites, :wind])
    agents: List<TestClient> = [scene.team.awa, scene.team.bouba]
    ids = tasks.map_index(2, i => attempt(scene, agents[i], 5))
    last = if ids[0] > ids[1] { "awa" } else { "bouba" }
    expect on_card(scene) == "2: {last} 5 Rain"

    undoing = Server.attempts.undo(ids[0])
    replies = tasks.map_index(2, _ => agents[0].post_call(undoing))
    expect replies.count(reply => reply.status() == 200) == 1
    expect replies.count(reply => reply.contains("has already been undone.")) == 1
    expect on_card(scene) == "1: bouba 5 Rain"
  })
}

// ## Through the page

test "an agent records an attempt, with a day that they choose and a reason"
    with scenarios, test_tabs {
  play(() => {
    scene = new_scene([:goats, :termites, :wind])
    team = scene.team
    _ = attempt(scene, team.bouba, 5, "Market day")
    tab = team.awa.open_tab("/visits/{team.dori}")
    tab.click("Couldn't tell it: Fencing")
    expect tab.has_text(css("form"), "Everyone with a role can read this.")
    tab.type("Why couldn't it be told?", " ")
    tab.click("Record the attempt")
    expect tab.value("Tried on") == "" and tab.attribute("Tried on", "aria-invalid") == "true"
    tab.click("Today")
    tab.click("Record the attempt")
    expect tab.texts(css(".field-error")) == ["Give a reason, in up to 1,000 characters."]

    tab.type("Why couldn't it be told?", "Road flooded")
    tab.type("Tried on", "2027-02-28")
    tab.click("Record the attempt")
    expect tab.texts(css(".field-error")) == ["This topic wasn't answered until Mar 1, 2027."]
    tab.type("Tried on", "2027-03-03")
    tab.click("Record the attempt")
    expect tab.texts(css(".attempts > *"))
      == ["2 attempts to tell this. The latest was by bouba on Mar 5, 2027", "Market day"]
    expect tab.texts(css(".delivery .wait")) == ["Waiting 45 days"]

    // Its day stays for the next entry on this screen, and its reason doesn't.
    wait(1s)
    tab.click("Couldn't tell it: Fencing")
    expect tab.value("Tried on") == "2027-03-03" and tab.value("Why couldn't it be told?") == ""
    tab.click("Cancel")
    tab.click("Mark as told: Fencing")
    expect tab.value("Told on") == "2027-03-03"
    expect not team.fanta.open_tab("/visits/{team.dori}").is_visible("Couldn't tell it: Fencing")
  })
}

test "a village's history lists its attempts, which are undone as tellings are"
    with scenarios, test_tabs {
  play(() => {
    scene = new_scene([:goats, :termites, :wind])
    team = scene.team
    _ = attempt(scene, team.bouba, 5, "Market day")
    undoing = Server.attempts.undo(attempt(scene, team.awa, 3, "Road flooded"))
    _ = scene.record(6)
    tab = team.bouba.open_tab("/visits/{team.dori}")
    cells = ".attempt-history tbody td"
    expect tab.texts(css("{cells} small")) == ["Market day", "Road flooded"]
    expect tab.texts(css("{cells}:nth-child(2)")) == ["Mar 5, 2027", "Mar 3, 2027"]
    expect tab.texts(css("{cells}:nth-child(3)")) == ["bouba", "awa"]
    for other in [team.bouba, team.fanta, team.coordinator] {
      expect other.send(undoing) fails e and e.kind is :forbidden
    }

    expect team.bouba.send(undoing) fails e
      and e.message
        == "Only the agent who recorded an attempt can undo it, while they're assigned to its village."

    tab.click("Undo the attempt at Fencing")
    expect tab.has_text(css("dialog"), "Your reason is deleted")
    tab.click("Undo it")
    expect tab.texts(css("{cells} small")) == ["Road flooded"]
    expect not tab.is_visible("Undo the attempt at Fencing")

    team.coordinator.send(Server.villages.unassign(team.dori, team.awa_id))
    expect team.awa.send(undoing) fails e and e.message == "You aren't assigned to Dori."
    wait(5s)
    tab.click("Undo the attempt at Fencing")
    expect tab.has_text(css("dialog"), "awa recorded this attempt. Their reason is deleted")
    tab.click("Undo it")
    expect not tab.is_visible("Couldn't be told") and tab.count(css("dialog")) == 0
  })
}
