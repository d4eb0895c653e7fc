import tasks
import server/scenarios { TestClient, anonymous, kill, start }
import ./grouping
import ./helpers {
  Scene, all_heard, answer, answered_topic, ask, days_ago, errand_on_list, new_scene, new_team,
  new_topic, tell, to_tell,
}
import ./history
import ./main { play }
import ./people { invited }
import ./questions { Asking }
import ./roles { Role }
import ./villages
import ./visits

fn telling(errand: Errand, age: Int = 0, version: Version = 1) -> calls.ExportCall<Text> {
  Server.tellings.tell(
    Seen.of(errand),
    Report { told_on: days_ago(age), version },
    all_heard(errand),
  )
}

test "only an agent who is assigned to a village can mark an answer as told there" with scenarios {
  play(() => {
    Scene { team, fencing, .. } = new_scene([:wind])
    call = telling(errand_on_list(team.bouba, team.dori, fencing))
    team.coordinator.send(Server.villages.unassign(team.dori, team.bouba_id))
    expect team.bouba.send(call) fails e and e.message == "You aren't assigned to Dori."
    for other in [team.fanta, team.coordinator] {
      expect other.send(call) fails e and e.message == "Only a field agent can do that."
    }

    expect anonymous().send(call) fails e and e.kind is :signed_out
    expect to_tell(team, team.dori) == ["Fencing 15"]
    _ = team.awa.send(call)
    expect to_tell(team, team.dori) == []
  })
}

test "an answer isn't told in the future, or before it was written" with scenarios {
  play(() => {
    Scene { team, fencing, .. } = new_scene([:wind])
    expect tell(team.awa, team.dori, fencing, -1) fails e
      and e.message == "That day hasn't come yet."
    expect tell(team.awa, team.dori, fencing, 6) fails e
      and e.message == "That version of the answer wasn't written until 2027-03-01."
    _ = tell(team.awa, team.dori, fencing, 5)
  })
}

test "a topic can't be told before it's answered, or in a village that didn't ask" with scenarios {
  play(() => {
    Scene { team, fencing, .. } = new_scene([:wind])
    question = ask(team.awa, team.tera, "Wells?", 1)
    topic_id = new_topic(team, "Wells", [question])
    early = Errand { village_id: team.tera, topic_id, latest_version: 0, question_ids: [question] }
    expect team.awa.send(telling(early)) fails e
      and e.message == "That answer hasn't been written yet."
    expect team.awa.send(telling(Errand { ..early, topic_id: fencing })) fails e
      and e.message == "The question “Wells?” has left the topic, and hasn't been heard."
    expect team.awa.send(telling(Errand { ..early, topic_id: fencing, question_ids: [] })) fails e
      and e.message == "This village is no longer in that topic."
  })
}

test "a telling that's recorded late doesn't settle what was asked since" with scenarios {
  play(() => {
    Scene { team, fencing, .. } = new_scene([:wind])
    again = Asking {
      village_id: team.dori,
      text: "Again?",
      asked_on: days_ago(1),
      topic_id: fencing,
    }

    id = team.awa.send(Server.questions.ask(again))
    expect tell(team.awa, team.dori, fencing, 3) fails e and e.field == "outcome-{id}"
    missed = [(id, Outcome.not_reached)]
    _ = tell(team.awa, team.dori, fencing, 3, except: missed)
    expect to_tell(team, team.dori) == ["Fencing 1"]
    expect tell(team.awa, team.dori, fencing, 2, except: missed) fails e
      and e.message.contains("wasn't waiting")
    expect tell(team.awa, team.dori, fencing, 4) fails e and e.message.contains("last told this on")
    _ = tell(team.awa, team.dori, fencing, 1)
    expect to_tell(team, team.dori) == []
  })
}

test "a list that's out of date can't settle a correction or a question that it didn't have"
    with scenarios {
  play(() => {
    Scene { team, fencing, .. } = new_scene([:wind])
    as_listed = errand_on_list(team.awa, team.dori, fencing)
    if each(true, false) {
      answer(team, fencing, "Sow in July.", :correction)
    } else {
      team.fanta.send(Server.grouping.add_to_topic([ask(team.awa, team.dori, "And?", 1)], fencing))
    }

    expect team.awa.send(telling(as_listed)) fails e and e.code == "changed_elsewhere"
    expect to_tell(team, team.dori) == ["Fencing 15"]
  })
}

test "an old version that was read from paper leaves the correction owed" with scenarios {
  play(() => {
    Scene { team, fencing, .. } = new_scene([:wind])
    answer(team, fencing, "Sow in July.", :correction)
    _ = team.awa.send(telling(errand_on_list(team.awa, team.dori, fencing), version: 1))
    expect to_tell(team, team.dori) == ["Fencing 0 correction"]
    expect team.awa.send(telling(errand_on_list(team.awa, team.dori, fencing), version: 1)) fails e
      and e.message.contains("wasn't waiting for that version")

    _ = tell(team.awa, team.dori, fencing)
    team.fanta.send(Server.grouping.add_to_topic([ask(team.awa, team.dori, "And?", 0)], fencing))
    expect team.awa.send(telling(errand_on_list(team.awa, team.dori, fencing), version: 1)) fails e
      and e.message == "The village has already heard a newer version."
  })
}

test "an agent undoes their own telling, and the wait goes on from the first day" with scenarios {
  play(() => {
    Scene { team, fencing, .. } = new_scene([:wind])
    question = errand_on_list(team.awa, team.dori, fencing).question_ids[0]
    undoing = Server.tellings.undo(tell(team.awa, team.dori, fencing))
    expect team.fanta.send(Server.grouping.take_out(question, fencing)) fails e
      and e.message == "The village has heard this answer, so its question stays here."
    expect team.bouba.send(undoing) fails e
      and e.message
        == "Only the agent who recorded a telling can undo it, while they're assigned to its village."

    team.awa.send(undoing)
    expect to_tell(team, team.dori) == ["Fencing 15"]
    expect team.awa.send(undoing) fails e and e.message == "That telling has already been undone."
  })
}

test "an agent who has left a village can't undo what they told there" with scenarios {
  play(() => {
    Scene { team, fencing, .. } = new_scene([:wind])
    id = tell(team.awa, team.dori, fencing)
    team.coordinator.send(Server.villages.unassign(team.dori, team.awa_id))
    expect team.awa.send(Server.tellings.undo(id)) fails e
      and e.message == "You aren't assigned to Dori."
  })
}

test "once its recorder has left a village, just its agents are offered and allowed the undoing"
    with scenarios {
  play(() => {
    Scene { team, fencing, .. } = new_scene([:wind])
    (elsewhere, elsewhere_id) = invited("cy", :agent)
    team.coordinator.send(Server.villages.assign(team.tera, elsewhere_id))
    undoing = Server.tellings.undo(tell(team.awa, team.dori, fencing))
    listing = Server.history.of_village(team.dori)
    expect not team.bouba.send(listing)[0].may_undo

    match each("unassigned", "disabled", "enabled again", "given another role") {
      "unassigned" => team.coordinator.send(Server.villages.unassign(team.dori, team.awa_id))
      "disabled" => team.coordinator.send(Server.people.set_disabled(team.awa_id, true))
      "enabled again" => for is_disabled in [true, false] {
        team.coordinator.send(Server.people.set_disabled(team.awa_id, is_disabled))
      }
      else => {
        role: Role = each(:newcomer, :agronomist, :coordinator)
        team.coordinator.send(Server.people.set_role(team.awa_id, role))
      }
    }

    expect team.awa.send(undoing) fails e and e.kind is :forbidden | :signed_out
    for other in [team.coordinator, team.fanta, elsewhere] {
      expect not other.send(listing)[0].may_undo
      expect other.send(undoing) fails e and e.kind is :forbidden
    }

    expect to_tell(team, team.dori) == [] and team.bouba.send(listing)[0].may_undo
    team.bouba.send(undoing)
    expect to_tell(team, team.dori) == ["Fencing 15"]
  })
}

test "of two agents who undo a leaver's telling at once, one is told that it's done"
    with scenarios {
  play(() => {
    Scene { team, fencing, .. } = new_scene([:wind])
    call = Server.tellings.undo(tell(team.awa, team.dori, fencing))
    (cy, cy_id) = invited("cy", :agent)
    team.coordinator.send(Server.villages.assign(team.dori, cy_id))
    team.coordinator.send(Server.villages.unassign(team.dori, team.awa_id))
    agents: List<TestClient> = [team.bouba, cy]
    replies = tasks.map_index(2, i => agents[i].post_call(call))
    expect replies.count(reply => reply.status() == 200) == 1
    expect replies.count(reply => reply.contains("has already been undone.")) == 1
    expect to_tell(team, team.dori) == ["Fencing 15"]
  })
}

test "of two agents who record the same answer at once, one is told of the other" with scenarios {
  play(() => {
    team = new_team()
    topic = answered_topic(team, "Sowing", [ask(team.awa, team.dori, "When?", 10)])
    call = telling(errand_on_list(team.awa, team.dori, topic))
    agents: List<TestClient> = [team.awa, team.bouba]
    replies = tasks.map_index(2, i => agents[i].post_call(call))
    expect replies.count(reply => reply.status() == 200) == 1
    expect replies.count(reply => reply.contains("has already recorded this as told.")) == 1
  })
}

test "a telling and its follow-up are saved once, even if the server crashes" with scenarios {
  play(() => {
    team = new_team()
    topic = answered_topic(team, "Sowing", [ask(team.awa, team.dori, "When?", 10)])
    errand = errand_on_list(team.awa, team.dori, topic)
    report = Report { told_on: days_ago(0), version: 1, follow_up: "How?" }
    call = Server.tellings.tell(Seen.of(errand), report, all_heard(errand))
    same_call = team.awa.with_header("idempotency-key", "one-telling")
    _ = simulate(() => same_call.post_call(call))
    _ = same_call.send(call)

    kill()
    start([])
    visit = team.awa.send(Server.visits.plan(team.dori))
    expect visit.deliveries.is_empty() and visit.unanswered.map(it => copy it.text) == ["How?"]
  })
}
