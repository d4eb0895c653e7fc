import test_tabs { css }
import server/scenarios { wait }
import ./grouping
import ./helpers { Team, answered_topic, ask, new_team, new_topic, tell }
import ./main { play }

fn team_with_topics() -> Team {
  team = new_team()
  goats = answered_topic(team, "Goats", [ask(team.awa, team.tera, "Les chèvres?", 50)])
  _ = tell(team.awa, team.tera, goats)

  asked = [(team.dori, 40), (team.kaya, 8), (team.kaya, 1)].map(
    ((village, age)) => ask(team.bouba, village, "When?", age)
  )
  sowing = answered_topic(team, "Sowing", asked + [ask(team.awa, team.tera, "When?", 12)])
  _ = tell(team.awa, team.dori, sowing)

  _ = new_topic(team, "Wells", [ask(team.awa, team.tera, "How deep?", 20)])
  stray = ask(team.awa, team.tera, "Salt?", 3)
  team.fanta.send(Server.grouping.take_out(stray, new_topic(team, "A mistake", [stray])))
  team
}

test "the board has each topic's stage, and who is still owed it" with scenarios, test_tabs {
  play(() => {
    tab = team_with_topics().awa.open_tab("/topics")
    expect tab.texts(css("tbody a")) == ["Wells", "Sowing", "Goats"]
    expect tab.texts(css(".stage")) == ["Needs an answer", "Being carried back", "Heard by all"]
    expect tab.texts(css("tbody small")) == ["Owed to Tera", "Owed to Tera, Kaya"]
    expect tab.texts(css(".heard-count")) == ["0 of 1", "1 of 3", "1 of 1"]
    expect ["value", "max"].map(
      name => tab.attribute(css("tr:nth-child(2) progress"), name) else ""
    ) == ["1", "3"]
    expect tab.texts(css(".wait")) == ["Waiting 20 days", "Waiting 12 days"]
  })
}

test "the board is searched by its questions and answers, filtered and sorted"
    with scenarios, test_tabs {
  play(() => {
    tab = team_with_topics().fanta.open_tab("/topics")
    tab.type("Search", "CHEVRES june")
    wait(1s)
    expect tab.texts(css("tbody a")) == ["Goats"]
    tab.visit("/topics?sort=title")
    expect tab.texts(css("tbody a")) == ["Goats", "Sowing", "Wells"]
    tab.visit("/topics?sort=longest_wait")
    expect tab.texts(css("tbody a")) == ["Sowing", "Wells", "Goats"]
    tab.visit("/topics?filter=stage:being_carried")
    expect tab.texts(css("tbody a")) == ["Sowing"]
  })
}

test "an empty board says so" with scenarios, test_tabs {
  play(() => {
    expect new_team().fanta.open_tab("/topics").is_visible("No questions have been grouped yet.")
  })
}
