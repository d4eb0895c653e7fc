import test_tabs { css }
import server/scenarios { becomes_true, wait }
import ./grouping
import ./helpers { answer, answered_topic, ask, new_team, new_topic, tell, to_tell }
import ./main { play }
import ./topics
import ./tellings

test "a visit lists the longest wait first, by each village's own date" with scenarios {
  play(() => {
    team = new_team()
    _ = answered_topic(team, "Goats", [ask(team.awa, team.tera, "Goats?", 5)])
    sowing = [(team.dori, 40), (team.tera, 2), (team.tera, 12)]
    _ = answered_topic(team, "Sowing", sowing.map(((at, age)) => ask(team.awa, at, "When?", age)))
    _ = answered_topic(team, "Termites", [ask(team.awa, team.tera, "Termites?", 20)])
    _ = new_topic(team, "Wells", [ask(team.awa, team.tera, "Wells?", 30)])
    _ = ask(team.awa, team.tera, "Salt?", 50)

    expect to_tell(team, team.tera) == ["Termites 20", "Sowing 12", "Goats 5"]
    expect to_tell(team, team.dori) == ["Sowing 40"]
    expect to_tell(team, team.kaya) == []
    visit = team.awa.send(Server.visits.plan(team.tera))
    expect visit.unanswered.map(it => "{it.text} {it.days_waited}") == ["Salt? 50", "Wells? 30"]
  })
}

test "a village that's added to an answered topic is owed a telling of its own" with scenarios {
  play(() => {
    team = new_team()
    topic = answered_topic(team, "Sowing", [ask(team.awa, team.tera, "When?", 9)])
    _ = tell(team.awa, team.tera, topic)

    // Tera asked a second time before it was told, but that's only grouped now.
    late = [ask(team.awa, team.dori, "When?", 25), ask(team.awa, team.tera, "But when?", 4)]
    team.fanta.send(Server.grouping.add_to_topic(late, topic))
    expect to_tell(team, team.dori) == ["Sowing 25"] and to_tell(team, team.tera) == ["Sowing 4"]
    _ = tell(team.bouba, team.dori, topic)
    expect to_tell(team, team.dori) == [] and to_tell(team, team.tera) == ["Sowing 4"]
  })
}

test "a correction is owed to those who heard the old advice, and a rewording isn't"
    with scenarios {
  play(() => {
    team = new_team()
    asked = [ask(team.awa, team.tera, "When?", 9), ask(team.awa, team.dori, "When?", 7)]
    topic = answered_topic(team, "Sowing", asked)
    _ = tell(team.awa, team.tera, topic)
    answer(team, topic, "Sow in the month of June.", :rewording)
    expect to_tell(team, team.tera) == []

    wait(24h)
    answer(team, topic, "Sow in July.", :correction)
    wait(48h)
    expect to_tell(team, team.tera) == ["Sowing 2 correction"]
    expect to_tell(team, team.dori) == ["Sowing 10"]
    _ = tell(team.awa, team.tera, topic)
    expect to_tell(team, team.tera) == []
  })
}

test "a rewording can be saved again as a correction" with scenarios {
  play(() => {
    team = new_team()
    topic = answered_topic(team, "Sowing", [ask(team.awa, team.tera, "When?", 9)])
    _ = tell(team.awa, team.tera, topic)
    answer(team, topic, "Sow in July.", :rewording)
    answer(team, topic, "Sow in July.", :correction)
    expect to_tell(team, team.tera) == ["Sowing 0 correction"]
  })
}

test "a village that was told an answer is owed its correction, even with no question left there"
    with scenarios {
  play(() => {
    team = new_team()
    question = ask(team.awa, team.tera, "When?", 9)
    topic = answered_topic(team, "Sowing", [question])
    first = tell(team.awa, team.tera, topic)
    answer(team, topic, "Sow in July.", :correction)
    _ = tell(team.awa, team.tera, topic)
    team.awa.send(Server.tellings.undo(first))
    team.fanta.send(Server.grouping.take_out(question, topic))

    answer(team, topic, "Sow in August.", :correction)
    expect to_tell(team, team.tera) == ["Sowing 0 correction"]
    expect team.awa.send(Server.topics.get(topic)).stage is :being_carried
  })
}

// ## Through the page

test "an agent works down a village's list, and brings back a follow-up" with scenarios, test_tabs {
  play(() => {
    team = new_team()
    _ = answered_topic(team, "Goats", [ask(team.awa, team.tera, "Goats?", 11)])
    _ = answered_topic(team, "Sowing", [ask(team.awa, team.tera, "When?", 28)])
    _ = answered_topic(team, "Wells", [ask(team.awa, team.tera, "Wells?", 12)])
    wait(48h)
    tab = team.awa.open_tab("/visits/{team.tera}")
    expect tab.is_visible("3 answers to tell")
    expect tab.texts(css(".delivery h3")) == ["Sowing", "Wells", "Goats"]
    expect tab.texts(css(".wait")) == ["Waiting 30 days", "Waiting 14 days", "Waiting 13 days"]
    expect tab.texts(css(".wait.danger")) == ["Waiting 30 days"]
    expect tab.texts(css(".wait.warning")) == ["Waiting 14 days"]

    tab.click("Mark as told: Sowing")
    tab.click("All heard")
    tab.type("Told on", "2027-03-02")
    tab.type("Follow-up question (optional)", "And if the rain is late?")
    tab.type("Who asked it? (optional)", "Hadiza")
    tab.click("Record the telling")
    expect tab.texts(css(".delivery h3")) == ["Wells", "Goats"]
    expect tab.texts(css(".unanswered small"))
      == ["Hadiza asked on Mar 2, 2027, after hearing Sowing"]
    expect tab.texts(css(".unanswered .wait")) == ["Waiting 1 day"]

    wait(1s)
    tab.click("Mark as told: Wells")
    expect tab.value("Told on") == "2027-03-02"
  })
}

test "only a village's agents are offered its buttons" with scenarios, test_tabs {
  play(() => {
    team = new_team()
    _ = answered_topic(team, "Sowing", [ask(team.awa, team.tera, "When?", 3)])
    _ = ask(team.awa, team.tera, "Salt?", 1)
    for other in [team.bouba, team.fanta, team.coordinator] {
      tab = other.open_tab("/visits/{team.tera}")
      expect tab.is_visible("Sow in June.") and tab.is_visible("Salt?")
      expect not tab.is_visible("Mark as told: Sowing") and not tab.is_visible("Withdraw Salt?")
    }
  })
}

test "an agent is stopped once if the answer is corrected under them" with scenarios, test_tabs {
  play(() => {
    team = new_team()
    topic = answered_topic(team, "Sowing", [ask(team.awa, team.tera, "When?", 3)])
    tab = team.awa.open_tab("/visits/{team.tera}")
    tab.click("Mark as told: Sowing")
    tab.click("All heard")
    tab.click("Today")
    answer(team, topic, "Sow in July.", :correction)
    expect becomes_true(5s, () => tab.is_visible("Sow in July."))
    wait(1s)
    tab.type("Version you read out", "1")
    tab.click("Record the telling")
    expect tab.has_text(css("body"), "has changed since")
    expect to_tell(team, team.tera) == ["Sowing 3"]

    wait(1s)
    tab.click("Record the telling")
    expect tab.has_text(css(".delivery"), "What this village heard on Mar 1, 2027 is out of date.")
  })
}

test "a telling from an older printed list doesn't pass for the correction"
    with scenarios, test_tabs {
  play(() => {
    team = new_team()
    topic = answered_topic(team, "Sowing", [ask(team.awa, team.tera, "When?", 3)])

    // Awa leaves on March 1 with version 1 on paper, tells it on the 3rd and is back on the 5th.
    wait(24h)
    answer(team, topic, "Sow in July.", :correction)
    wait(72h)
    tab = team.awa.open_tab("/visits/{team.tera}")
    tab.click("Mark as told: Sowing")
    tab.click("All heard")
    tab.type("Told on", "2027-03-03")
    tab.click("Record the telling")
    expect to_tell(team, team.tera) == ["Sowing 7"]
    expect tab.attribute("Version you read out", "aria-invalid") == "true"

    tab.type("Version you read out", "1")
    tab.click("Record the telling")
    expect to_tell(team, team.tera) == ["Sowing 3 correction"]
  })
}

test "a question that's withdrawn stops waiting, but stays on record" with scenarios, test_tabs {
  play(() => {
    team = new_team()
    for text in ["Salt?", "Wells?"] { _ = ask(team.awa, team.tera, text, 40) }
    tab = team.awa.open_tab("/visits/{team.tera}")
    tab.click("Withdraw Salt?")
    tab.click("Withdraw it")
    tab.click("1 withdrawn question")
    expect tab.texts(css(".unanswered q")) == ["Wells?"]
    expect tab.texts(css(".withdrawn q")) == ["Salt?"]
  })
}

test "a village with nothing to hear says so" with scenarios, test_tabs {
  play(() => {
    team = new_team()
    tab = team.awa.open_tab("/visits/{team.dori}")
    expect tab.is_visible("Liptako · Fulfulde · awa, bouba")
    expect tab.is_visible("There's no answer waiting to be carried here.")
    tab.visit("/visits/nowhere")
    expect tab.is_visible("There's no such village.")
  })
}
