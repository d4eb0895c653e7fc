// Who may undo a telling, and what they're shown. sent_back.tests has what an undoing does to a
// question that didn't fit.
import calls { Seen }
import tasks
import test_tabs { css }
import server/scenarios { TestClient, wait }
import ./grouping
import ./helpers {
  Scene, Team, answered_topic, ask, days_ago, errand_on_list, in_inbox, new_scene, new_team, tell,
  to_tell,
}
import ./history
import ./main { play }
import ./people { invited }
import ./roles { Role }
import ./tellings { Report }
import ./villages
import ./waits

test "an agent undoes their own telling, and the wait goes on from the first day" with scenarios {
  play(() => {
    Scene { team, fencing, .. } = new_scene([:wind])
    question = errand_on_list(team.awa, team.dori, fencing).question_ids[0]
    undoing = Server.tellings.undo(tell(team.awa, team.dori, fencing))
    expect team.fanta.send(Server.grouping.take_out(question, fencing)) fails e
      and e.message == "The village has heard this answer, so its question stays here."
    expect team.bouba.send(undoing) fails e
      and e.message
        == "Only the agent who recorded a telling can undo it, while they're assigned to its village."

    team.awa.send(undoing)
    expect to_tell(team, team.dori) == ["Fencing 15"]
    expect team.awa.send(undoing) fails e and e.message == "That telling has already been undone."
  })
}

test "an agent who has left a village can't undo what they told there" with scenarios {
  play(() => {
    Scene { team, fencing, .. } = new_scene([:wind])
    id = tell(team.awa, team.dori, fencing)
    team.coordinator.send(Server.villages.unassign(team.dori, team.awa_id))
    expect team.awa.send(Server.tellings.undo(id)) fails e
      and e.message == "You aren't assigned to Dori."
  })
}

test "once its recorder has left a village, just its agents are offered and allowed the undoing"
    with scenarios {
  play(() => {
    Scene { team, fencing, .. } = new_scene([:wind])
    (elsewhere, elsewhere_id) = invited("cy", :agent)
    team.coordinator.send(Server.villages.assign(team.tera, elsewhere_id))
    undoing = Server.tellings.undo(tell(team.awa, team.dori, fencing))
    listing = Server.history.of_village(team.dori)
    expect not team.bouba.send(listing)[0].may_undo

    match each("unassigned", "disabled", "enabled again", "given another role") {
      "unassigned" => team.coordinator.send(Server.villages.unassign(team.dori, team.awa_id))
      "disabled" => team.coordinator.send(Server.people.set_disabled(team.awa_id, true))
      "enabled again" => for is_disabled in [true, false] {
        team.coordinator.send(Server.people.set_disabled(team.awa_id, is_disabled))
      }
      else => {
        role: Role = each(:newcomer, :agronomist, :coordinator)
        team.coordinator.send(Server.people.set_role(team.awa_id, role))
      }
    }

    expect team.awa.send(undoing) fails e and e.kind is :forbidden | :signed_out
    for other in [team.coordinator, team.fanta, elsewhere] {
      expect not other.send(listing)[0].may_undo
      expect other.send(undoing) fails e and e.kind is :forbidden
    }

    expect to_tell(team, team.dori) == [] and team.bouba.send(listing)[0].may_undo
    team.bouba.send(undoing)
    expect to_tell(team, team.dori) == ["Fencing 15"]
  })
}

test "of two agents who undo a leaver's telling at once, one is told that it's done"
    with scenarios {
  play(() => {
    Scene { team, fencing, .. } = new_scene([:wind])
    call = Server.tellings.undo(tell(team.awa, team.dori, fencing))
    (cy, cy_id) = invited("cy", :agent)
    team.coordinator.send(Server.villages.assign(team.dori, cy_id))
    team.coordinator.send(Server.villages.unassign(team.dori, team.awa_id))
    agents: List<TestClient> = [team.bouba, cy]
    replies = tasks.map_index(2, i => agents[i].post_call(call))
    expect replies.count(reply => reply.status() == 200) == 1
    expect replies.count(reply => reply.contains("has already been undone.")) == 1
    expect to_tell(team, team.dori) == ["Fencing 15"]
  })
}

// ## Through the page

test "an agent notes how a telling went, and then undoes it" with scenarios, test_tabs {
  play(() => {
    team = new_team()
    _ = answered_topic(team, "Sowing", [ask(team.awa, team.tera, "When?", 9)])
    tab = team.awa.open_tab("/visits/{team.tera}")
    expect tab.is_visible("Nothing has been told here yet.")
    tab.click("Mark as told: Sowing")
    tab.click("Today")
    tab.click("All heard")
    tab.type("How did it go? (optional)", "Twenty came.")
    tab.click("Record the telling")
    expect tab.texts(css("tbody small")) == ["Twenty came."]

    wait(1s)
    tab.click("Undo Sowing")
    expect tab.has_text(css("dialog"), "Your note is deleted")
    tab.click("Undo it")
    expect tab.texts(css(".delivery .wait")) == ["Waiting 9 days"]
  })
}

test "the confirmation says what undoing does to a question that was sent back"
    with scenarios, test_tabs {
  play(() => {
    scene = new_scene([:goats, :termites, :wind])
    _ = scene.record(4, except: [(scene.goats, :did_not_fit("They jump it"))])
    tab = scene.team.awa.open_tab("/visits/{scene.team.dori}")
    tab.click("Undo Fencing")
    expect tab.has_text(css("dialog"), "along with the outcomes and reasons")
    expect tab.has_text(
      css("dialog"),
      "has been grouped or withdrawn since, which stays where it is",
    )
    tab.click("Undo it")
    expect tab.texts(css(".delivery q")) == ["Goats", "Termites", "Wind"]
  })
}

// Awa records Fencing as told in Dori, with a note and a follow-up. This returns the telling's id.
fn awa_tells(team: Team, fencing: Str) -> Text {
  errand = errand_on_list(team.awa, team.dori, fencing)
  report = Report { told_on: days_ago(0), version: 1, note: "All came.", follow_up: "And sheep?" }
  team.awa.send(Server.tellings.tell(Seen.of(errand), report, helpers.all_heard(errand)))
}

test "an agent undoes the telling of a colleague who has left" with scenarios, test_tabs {
  play(() => {
    Scene { team, fencing, .. } = new_scene([:goats], on: 1)
    undoing = Server.tellings.undo(awa_tells(team, fencing))
    tab = team.bouba.open_tab("/visits/{team.dori}")
    expect tab.is_visible("All came.") and not tab.is_visible("Undo Fencing")
    expect team.bouba.send(undoing) fails e and e.kind is :forbidden

    team.coordinator.send(Server.people.set_disabled(team.awa_id, true))
    for other in [team.coordinator, team.fanta] {
      expect not other.open_tab("/visits/{team.dori}").is_visible("Undo Fencing")
      expect other.send(undoing) fails e and e.kind is :forbidden
    }

    wait(5s)
    tab.click("Undo Fencing")
    expect tab.has_text(css("dialog"), "awa recorded this telling.")
    expect tab.has_text(css("dialog"), "Their note is deleted")
    tab.click("Undo it")
    expect tab.texts(css(".delivery h3")) == ["Fencing"] and not tab.is_visible("All came.")
    expect tab.texts(css(".delivery .wait")) == ["Waiting 40 days"]
    neediest = team.fanta.send(Server.waits.overview()).villages[0]
    expect neediest.village.id == team.dori and neediest.attention is :neglected
    expect in_inbox(team) == ["And sheep? 0"]
  })
}

test "an undoing is refused if the recorder is assigned again before it's confirmed"
    with scenarios, test_tabs {
  hesitation = each(0s, 5s)  // In five seconds the page hears of it, and the button goes.
  play(() => {
    Scene { team, fencing, .. } = new_scene([:goats], on: 1)
    undoing = Server.tellings.undo(awa_tells(team, fencing))
    team.coordinator.send(Server.villages.unassign(team.dori, team.awa_id))
    expect team.awa.send(undoing) fails e and e.message == "You aren't assigned to Dori."

    tab = team.bouba.open_tab("/visits/{team.dori}")
    tab.click("Undo Fencing")
    team.coordinator.send(Server.villages.assign(team.dori, team.awa_id))
    wait(hesitation)
    tab.click("Undo it")
    expect tab.has_text(css("dialog"), "Only the agent who recorded a telling can undo it")
    tab.click("Cancel")
    expect tab.count(css("dialog")) == 0 and not tab.is_visible("Undo Fencing")
    expect to_tell(team, team.dori) == []

    team.awa.send(undoing)
    expect to_tell(team, team.dori) == ["Fencing 40"]
  })
}
