import test_tabs { css }
import server/scenarios
import ./helpers { answered_topic, ask, days_ago, new_team }
import ./main { play }
import ./people { invited }
import ./topics
import ./villages
import ./visits

test "an agent asks for their own villages, and nobody else does" with scenarios {
  play(() => {
    team = new_team()
    _ = ask(team.awa, team.tera, "When do we sow?", 3)
    expect ask(team.bouba, team.tera, "Why?", 0) fails e
      and e.message == "You aren't assigned to Tera."
    for other in [team.fanta, team.coordinator] {
      expect ask(other, team.tera, "Why?", 0) fails e
        and e.message == "Only a field agent can do that."
    }

    listed = team.fanta.send(Server.questions.unsorted_in(team.tera))
    expect listed.map(it => "{it.text} {it.asked_on} {it.days_waited} {it.typed_by}")
      == ["When do we sow? 2027-02-26 3 awa"]
  })
}

test "a question is dated from a year ago up to today" with scenarios {
  play(() => {
    team = new_team()
    for age in [0, 365] { _ = ask(team.awa, team.tera, "When do we sow?", age) }
    expect ask(team.awa, team.tera, "Why?", -1) fails e and e.message == "That day hasn't come yet."
    expect ask(team.awa, team.tera, "Why?", 366) fails e and e.message.contains("over a year ago")
  })
}

test "only a village's own agents see who asked, while they're assigned there" with scenarios {
  play(() => {
    team = new_team()
    asking = Asking { village_id: team.tera, text: "Why?", asked_on: days_ago(0), farmer: "Hadiza" }
    _ = team.awa.send(Server.questions.ask(asking))
    listing = Server.questions.unsorted_in(team.tera)
    expect team.awa.send(listing)[0].farmer == "Hadiza"
    expect [team.bouba, team.fanta, team.coordinator].all(it => it.send(listing)[0].farmer is none)

    team.coordinator.send(Server.villages.unassign(team.tera, team.awa_id))
    expect team.awa.send(listing)[0].farmer is none
  })
}

test "a village's list and a topic's screen name only the reader's own villages' farmers"
    with scenarios {
  play(() => {
    team = new_team()
    at_tera = Asking {
      village_id: team.tera,
      text: "Why?",
      asked_on: days_ago(2),
      farmer: "Hadiza",
    }

    at_kaya = Asking { ..at_tera, village_id: team.kaya, asked_on: days_ago(1), farmer: "Moussa" }
    asked = [
      team.awa.send(Server.questions.ask(at_tera)),
      team.bouba.send(Server.questions.ask(at_kaya)),
    ]
    topic = answered_topic(team, "Sowing", asked)
    _ = team.awa.send(Server.questions.ask(Asking { ..at_tera, farmer: "Aïcha" }))

    visit = team.awa.send(Server.visits.plan(team.tera))
    expect visit.deliveries[0].questions[0].farmer == "Hadiza"
      and visit.unanswered[0].farmer == "Aïcha"
    elsewhere = team.awa.send(Server.visits.plan(team.kaya))
    expect elsewhere.deliveries[0].questions[0].farmer is none

    seen_by_each = [team.awa, team.bouba, team.fanta, team.coordinator].map(reader => {
      standings = reader.send(Server.topics.get(topic)).standings
      standings.map(it => copy (it.questions[0].farmer else "-")).join(" ")
    })

    expect seen_by_each == ["Hadiza -", "- Moussa", "- -", "- -"]
  })
}

test "withdrawing a question erases the farmer's name" with scenarios {
  play(() => {
    team = new_team()
    asking = Asking { village_id: team.tera, text: "Why?", asked_on: days_ago(0), farmer: "Hadiza" }
    team.awa.send(Server.questions.withdraw(team.awa.send(Server.questions.ask(asking))))
    expect team.awa.send(Server.visits.plan(team.tera)).withdrawn[0].farmer is none
  })
}

test "either of a village's agents can withdraw its question, and no other" with scenarios {
  play(() => {
    team = new_team()
    (at_tera, at_dori) = (ask(team.awa, team.tera, "Why?", 0), ask(team.awa, team.dori, "How?", 0))
    expect team.bouba.send(Server.questions.withdraw(at_tera)) fails e and e.kind is :forbidden
    team.bouba.send(Server.questions.withdraw(at_dori))
    expect team.awa.send(Server.questions.unsorted_in(team.tera)).size == 1
    expect team.awa.send(Server.questions.unsorted_in(team.dori)).is_empty()
  })
}

// ## Through the page

test "an agent types in a batch of questions, and withdraws one" with scenarios, test_tabs {
  play(() => {
    tab = new_team().awa.open_tab("/ask")
    expect tab.texts(css("option")) == ["Choose a village", "Dori, Liptako", "Tera, Liptako"]
    expect tab.value("Asked on") == ""
    tab.type("Village", "Tera, Liptako")
    tab.type("Asked on", "2027-02-20")
    tab.type("Question", "When do we sow?")
    tab.type("Farmer's name (optional)", "Hadiza")
    tab.click("Save the question")
    tab.type("Question", "How deep?")
    tab.click("Save the question")
    expect tab.texts(css(".question q")) == ["How deep?", "When do we sow?"]
    expect tab.texts(css(".question small"))
      == ["Tera asked on Feb 20, 2027", "Hadiza asked on Feb 20, 2027"]

    tab.click("Withdraw How deep?")
    tab.click("Withdraw it")
    expect tab.texts(css(".question q")) == ["When do we sow?"]
  })
}

test "a mistake is explained, and what was typed stays" with scenarios, test_tabs {
  play(() => {
    team = new_team()
    tab = team.awa.open_tab("/ask?village={team.tera}")
    tab.click("Today")
    tab.type("Question", " ")
    tab.click("Save the question")
    expect tab.is_visible("Enter the question, in up to 1,000 characters.")
    tab.type("Question", "When do we sow?")
    tab.type("Asked on", "2027-03-02")
    tab.click("Save the question")
    expect tab.is_visible("That day hasn't come yet.")
      and tab.value("Question") == "When do we sow?"
  })
}

test "a question is saved once, whatever the network does" with scenarios, test_tabs {
  play(() => {
    team = new_team()
    tab = team.awa.open_tab("/ask?village={team.tera}")
    tab.type("Question", "When do we sow?")
    tab.click("Today")
    tab.set_network(each(:lost_request(1), :lost_reply(1), :repeat(5s)))
    tab.click("Save the question")
    scenarios.wait(45s)
    expect team.awa.send(Server.questions.unsorted_in(team.tera)).size == 1
    expect tab.value("Question") == ""
  })
}

test "an agent who has no villages is told whom to ask" with scenarios, test_tabs {
  play(() => {
    tab = invited("awa", :agent).0.open_tab("/ask")
    expect tab.has_text(css("main"), "Ask your coordinator to assign you to one.")
  })
}
