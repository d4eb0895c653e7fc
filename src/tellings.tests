import tasks
import server/scenarios { TestClient, anonymous, kill, start }
import ./grouping
import ./helpers {
  Scene, all_heard, answer, answered_topic, ask, days_ago, errand_on_list, new_scene, new_team,
  new_topic, tell, to_tell,
}
import ./main { play }
import ./villages
import ./visits

fn telling(errand: Errand, age: Int = 0, version: Version = 1) -> calls.ExportCall<Text> {
  Server.tellings.tell(
    Seen.of(errand),
    Report { told_on: days_ago(age), version },
    all_heard(errand),
  )
}

test "only an agent who is assigned to a village can mark an answer as told there" with scenarios {
  play(() => {
    Scene { team, fencing, .. } = new_scene([:wind])
    call = telling(errand_on_list(team.bouba, team.dori, fencing))
    team.coordinator.send(Server.villages.unassign(team.dori, team.bouba_id))
    expect team.bouba.send(call) fails e and e.message == "You aren't assigned to Dori."
    for other in [team.fanta, team.coordinator] {
      expect other.send(call) fails e and e.message == "Only a field agent can do that."
    }

    expect anonymous().send(call) fails e and e.kind is :signed_out
    expect to_tell(team, team.dori) == ["Fencing 15"]
    _ = team.awa.send(call)
    expect to_tell(team, team.dori) == []
  })
}

test "an answer isn't told in the future, or before it was written" with scenarios {
  play(() => {
    Scene { team, fencing, .. } = new_scene([:wind])
    expect tell(team.awa, team.dori, fencing, -1) fails e
      and e.message == "That day hasn't come yet."
    expect tell(team.awa, team.dori, fencing, 6) fails e
      and e.message == "That version of the answer wasn't written until 2027-03-01."
    _ = tell(team.awa, team.dori, fencing, 5)
  })
}

test "a topic can't be told before it's answered, or in a village that didn't ask" with scenarios {
  play(() => {
    Scene { team, fencing, .. } = new_scene([:wind])
    question = ask(team.awa, team.tera, "Wells?", 1)
    topic_id = new_topic(team, "Wells", [question])
    early = Errand { village_id: team.tera, topic_id, latest_version: 0, question_ids: [question] }
    expect team.awa.send(telling(early)) fails e
      and e.message == "That answer hasn't been written yet."
    expect team.awa.send(telling(Errand { ..early, topic_id: fencing })) fails e
      and e.message == "The question “Wells?” has left the topic, and hasn't been heard."
    expect team.awa.send(telling(Errand { ..early, topic_id: fencing, question_ids: [] })) fails e
      and e.message == "This village is no longer in that topic."
  })
}

test "a list that's out of date can't settle a correction or a question that it didn't have"
    with scenarios {
  play(() => {
    Scene { team, fencing, .. } = new_scene([:wind])
    as_listed = errand_on_list(team.awa, team.dori, fencing)
    if each(true, false) {
      answer(team, fencing, "Sow in July.", :correction)
    } else {
      team.fanta.send(Server.grouping.add_to_topic([ask(team.awa, team.dori, "And?", 1)], fencing))
    }

    expect team.awa.send(telling(as_listed)) fails e and e.code == "changed_elsewhere"
    expect to_tell(team, team.dori) == ["Fencing 15"]
  })
}

test "an old version that was read from paper leaves the correction owed" with scenarios {
  play(() => {
    Scene { team, fencing, .. } = new_scene([:wind])
    answer(team, fencing, "Sow in July.", :correction)
    _ = team.awa.send(telling(errand_on_list(team.awa, team.dori, fencing), version: 1))
    expect to_tell(team, team.dori) == ["Fencing 0 correction"]
    expect team.awa.send(telling(errand_on_list(team.awa, team.dori, fencing), version: 1)) fails e
      and e.message.contains("wasn't waiting for that version")

    _ = tell(team.awa, team.dori, fencing)
    team.fanta.send(Server.grouping.add_to_topic([ask(team.awa, team.dori, "And?", 0)], fencing))
    expect team.awa.send(telling(errand_on_list(team.awa, team.dori, fencing), version: 1)) fails e
      and e.message == "The village has already heard a newer version."
  })
}

test "of two agents who record the same answer at once, one is told of the other" with scenarios {
  play(() => {
    team = new_team()
    topic = answered_topic(team, "Sowing", [ask(team.awa, team.dori, "When?", 10)])
    call = telling(errand_on_list(team.awa, team.dori, topic))
    agents: List<TestClient> = [team.awa, team.bouba]
    replies = tasks.map_index(2, i => agents[i].post_call(call))
    expect replies.count(reply => reply.status() == 200) == 1
    expect replies.count(reply => reply.contains("has already recorded this as told.")) == 1
  })
}

test "a telling and its follow-up are saved once, even if the server crashes" with scenarios {
  play(() => {
    team = new_team()
    topic = answered_topic(team, "Sowing", [ask(team.awa, team.dori, "When?", 10)])
    errand = errand_on_list(team.awa, team.dori, topic)
    report = Report { told_on: days_ago(0), version: 1, follow_up: "How?" }
    call = Server.tellings.tell(Seen.of(errand), report, all_heard(errand))
    same_call = team.awa.with_header("idempotency-key", "one-telling")
    _ = simulate(() => same_call.post_call(call))
    _ = same_call.send(call)

    kill()
    start([])
    visit = team.awa.send(Server.visits.plan(team.dori))
    expect visit.deliveries.is_empty() and visit.unanswered.map(it => copy it.text) == ["How?"]
  })
}
