import server/scenarios
import ./grouping
import ./helpers { answer, answered_topic, ask, new_team, new_topic, tell, to_tell }
import ./main { play }

test "a visit lists the longest wait first, by each village's own date" with scenarios {
  play(() => {
    team = new_team()
    _ = answered_topic(team, "Goats", [ask(team.awa, team.tera, "Goats?", 5)])
    sowing = [(team.dori, 40), (team.tera, 2), (team.tera, 12)]
    _ = answered_topic(team, "Sowing", sowing.map(((at, age)) => ask(team.awa, at, "When?", age)))
    _ = answered_topic(team, "Termites", [ask(team.awa, team.tera, "Termites?", 20)])
    _ = new_topic(team, "Wells", [ask(team.awa, team.tera, "Wells?", 30)])
    _ = ask(team.awa, team.tera, "Salt?", 50)

    expect to_tell(team, team.tera) == ["Termites 20", "Sowing 12", "Goats 5"]
    expect to_tell(team, team.dori) == ["Sowing 40"]
    expect to_tell(team, team.kaya) == []
    visit = team.awa.send(Server.visits.plan(team.tera))
    expect visit.unanswered.map(it => "{it.text} {it.days_waited}") == ["Salt? 50", "Wells? 30"]
  })
}

test "a village that's added to an answered topic is owed a telling of its own" with scenarios {
  play(() => {
    team = new_team()
    topic = answered_topic(team, "Sowing", [ask(team.awa, team.tera, "When?", 9)])
    _ = tell(team.awa, team.tera, topic)

    // Tera asked a second time before it was told, but that's only grouped now.
    late = [ask(team.awa, team.dori, "When?", 25), ask(team.awa, team.tera, "But when?", 4)]
    team.fanta.send(Server.grouping.add_to_topic(late, topic))
    expect to_tell(team, team.dori) == ["Sowing 25"] and to_tell(team, team.tera) == ["Sowing 4"]
    _ = tell(team.bouba, team.dori, topic)
    expect to_tell(team, team.dori) == [] and to_tell(team, team.tera) == ["Sowing 4"]
  })
}

test "a correction is owed to those who heard the old advice, and a rewording isn't"
    with scenarios {
  play(() => {
    team = new_team()
    asked = [ask(team.awa, team.tera, "When?", 9), ask(team.awa, team.dori, "When?", 7)]
    topic = answered_topic(team, "Sowing", asked)
    _ = tell(team.awa, team.tera, topic)
    answer(team, topic, "Sow in the month of June.", :rewording)
    expect to_tell(team, team.tera) == []

    scenarios.wait(24h)
    answer(team, topic, "Sow in July.", :correction)
    scenarios.wait(48h)
    expect to_tell(team, team.tera) == ["Sowing 2 correction"]
    expect to_tell(team, team.dori) == ["Sowing 10"]
    _ = tell(team.awa, team.tera, topic)
    expect to_tell(team, team.tera) == []
  })
}
