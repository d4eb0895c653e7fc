import test_tabs { css }
import server/scenarios { becomes_true, wait }
import ./grouping
import ./helpers { answer, answered_topic, ask, new_scene, new_team, new_topic, tell }
import ./main { play }
import ./tellings

test "a topic stays open until every village has heard it, and opens again for another"
    with scenarios, test_tabs {
  play(() => {
    team = new_team()
    asked = [ask(team.awa, team.tera, "When?", 4), ask(team.awa, team.dori, "What day?", 20)]
    topic = new_topic(team, "Sowing", asked)
    tab = team.fanta.open_tab("/topics/{topic}")
    expect tab.texts(css("hgroup span")) == ["Needs an answer", "Heard in 0 of 2 villages"]
    tab.type("Answer", "Sow in June.")
    tab.click("Save the answer")
    expect tab.texts(css(".answer p")) == ["Sow in June."]
    expect tab.texts(css(".standing h3 a")) == ["Dori", "Tera"]
    expect tab.texts(css(".standing .wait")) == ["Waiting 20 days", "Waiting 4 days"]

    _ = tell(team.bouba, team.dori, topic)
    wait(5s)
    expect tab.texts(css("hgroup span")) == ["Being carried back", "Heard in 1 of 2 villages"]
    expect tab.texts(css(".standing h3 a")) == ["Tera", "Dori"]
    expect tab.texts(css(".told")) == ["bouba told version 1 on Mar 1, 2027, after 20 days"]
    expect tab.is_visible("Take out When?") and not tab.is_visible("Take out What day?")

    _ = tell(team.awa, team.tera, topic)
    wait(5s)
    expect tab.texts(css("hgroup span")) == ["Heard by all", "Heard in 2 of 2 villages"]

    team.fanta.send(Server.grouping.add_to_topic([ask(team.bouba, team.kaya, "And us?", 0)], topic))
    wait(5s)
    expect tab.texts(css("hgroup span")) == ["Being carried back", "Heard in 2 of 3 villages"]
    expect tab.texts(css(".standing .wait")) == ["Since today", "Heard", "Heard"]
  })
}

test "an agronomist corrects an answer, and its topic opens again" with scenarios, test_tabs {
  play(() => {
    team = new_team()
    topic = answered_topic(team, "Sowing", [ask(team.awa, team.tera, "When?", 4)])
    _ = tell(team.awa, team.tera, topic)
    tab = team.fanta.open_tab("/topics/{topic}")
    tab.click("Edit the answer")
    expect tab.has_text(css("fieldset"), "That's 1 village so far.")
    tab.type("Answer", "Sow in July.")
    tab.click("Save the answer")
    expect tab.is_visible("Say whether the advice itself has changed.")
    tab.click("Yes, it's a correction")
    tab.click("Save the answer")
    expect tab.texts(css("hgroup span")) == ["Being carried back", "Heard in 0 of 1 village"]
    expect tab.is_visible("Hasn't heard the correction yet.")
    tab.click("Earlier versions")
    expect tab.texts(css(".answer p")) == ["Sow in July.", "Sow in June."]
  })
}

test "one agronomist's edit doesn't overwrite another's unseen" with scenarios, test_tabs {
  play(() => {
    team = new_team()
    topic = answered_topic(team, "Sowing", [ask(team.awa, team.tera, "When?", 4)])
    tab = team.fanta.open_tab("/topics/{topic}")
    tab.click("Edit the answer")
    tab.type("Answer", "Sow in May.")
    tab.click("No, only the wording")
    answer(team, topic, "Sow in July.", :correction)
    tab.click("Save the answer")
    expect tab.has_text(css("body"), "This changed to “Sow in July.” while you were editing")
    expect team.awa.send(Server.topics.get(topic)).answers.size == 2
  })
}

test "only an agronomist is offered the editor, or can take a question out"
    with scenarios, test_tabs {
  play(() => {
    team = new_team()
    topic = new_topic(team, "Sowing", [ask(team.awa, team.tera, "When?", 4)])
    agent = team.awa.open_tab("/topics/{topic}")
    expect agent.is_visible("An agronomist hasn't answered this yet.")
    expect agent.count(css("main button")) == 0

    team.fanta.open_tab("/topics/{topic}").click("Take out When?")
    expect becomes_true(5s, () => agent.is_visible("No village is in this topic now."))
  })
}

test "every role sees whether each question in a topic was heard, and when"
    with scenarios, test_tabs {
  play(() => {
    scene = new_scene([:goats, :termites, :wind])
    team = scene.team
    telling =
      scene.record(4, except: [(scene.goats, :did_not_fit("No")), (scene.wind, :not_reached)])
    for reader in [team.awa, team.fanta, team.coordinator] {
      shown =
        reader.open_tab("/topics/{scene.fencing}").texts(css(".standing :is(q, .badge:not(.wait))"))
      expect shown
        == ["Termites", "Heard on Mar 4, 2027", "Wind", "Not heard yet", "Goats", "Sent back"]
    }

    _ = scene.record(5)
    tab = team.fanta.open_tab("/topics/{scene.fencing}")
    expect tab.texts(css(".hearing")) == ["Heard on Mar 4, 2027", "Heard on Mar 5, 2027"]
    team.awa.send(Server.tellings.undo(telling))
    wait(5s)
    expect tab.texts(css(".hearing")) == ["Not heard yet", "Not heard yet", "Heard on Mar 5, 2027"]
  })
}
