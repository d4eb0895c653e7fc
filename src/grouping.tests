import server/scenarios
import ./helpers { ask, new_scene, new_team, new_topic }
import ./main { play }
import ./questions

test "a question leaves the inbox when it's grouped, and comes back with its date" with scenarios {
  play(() => {
    team = new_team()
    (sow, _) = (ask(team.awa, team.tera, "When do we sow?", 9), ask(team.awa, team.tera, "How?", 1))
    topic = new_topic(team, "Sowing", [sow])
    inbox = Server.questions.unsorted_in(team.tera)
    expect team.awa.send(inbox).map(it => it.days_waited) == [1]
    team.fanta.send(Server.grouping.take_out(sow, topic))
    expect team.awa.send(inbox).map(it => it.days_waited) == [1, 9]
  })
}

test "a question that's chosen twice, or is in the topic already, joins it once" with scenarios {
  play(() => {
    scene = new_scene([:goats], inbox: [:wind])
    chosen = [scene.wind, scene.goats, scene.wind]
    scene.team.fanta.send(Server.grouping.add_to_topic(chosen, scene.fencing))
    expect scene.listed() == ["Goats 45", "Wind 15"]
    _ = scene.record(5, except: [(scene.wind, :not_reached)])
    expect scene.heard() == ["Goats 44"]
  })
}

test "only an agronomist groups questions" with scenarios {
  play(() => {
    team = new_team()
    (sow, how) = (ask(team.awa, team.tera, "When?", 9), ask(team.awa, team.tera, "How?", 1))
    topic = new_topic(team, "Sowing", [sow])
    for other in [team.awa, team.coordinator] {
      expect other.send(Server.grouping.start_topic([how], "Mine")) fails e
        and e.message == "Only an agronomist can do that."
      expect other.send(Server.grouping.add_to_topic([how], topic)) fails e and e.kind is :forbidden
      expect other.send(Server.grouping.take_out(sow, topic)) fails e and e.kind is :forbidden
    }
  })
}

test "a screen that's behind can't move or withdraw a question that's been dealt with"
    with scenarios {
  play(() => {
    team = new_team()
    [sow, how, why] =
      ["When?", "How?", "Why?"].map(text => ask(team.awa, team.tera, text, 1)) else never
    _ = new_topic(team, "Sowing", [sow])
    team.awa.send(Server.questions.withdraw(why))

    expect new_topic(team, "Other", [how, sow]) fails e
      and e.message == "“When?” has already been grouped under “Sowing”."
    expect new_topic(team, "Other", [how, why]) fails e
      and e.message == "“Why?” has been withdrawn."
    expect new_topic(team, "Other", []) fails e and e.message == "Choose at least one question."
    expect team.fanta.send(Server.grouping.take_out(sow, "another")) fails e
      and e.message == "That question has already been moved."
    expect team.awa.send(Server.questions.withdraw(sow)) fails e
      and e.message.contains("is in a topic now")
    expect team.awa.send(Server.questions.unsorted_in(team.tera)).map(it => copy it.id) == [how]
  })
}
