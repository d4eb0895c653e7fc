import test_tabs { css }
import server/scenarios { wait }
import ./helpers { answer, answered_topic, ask, new_team, tell }
import ./main { play }

test "a village's history has each wait from asking to hearing" with scenarios, test_tabs {
  play(() => {
    team = new_team()
    sowing =
      answered_topic(team, "Sowing", [4, 9].map(age => ask(team.awa, team.dori, "When?", age)))
    goats = answered_topic(team, "Goats", [ask(team.awa, team.dori, "Goats?", 1)])
    wait(72h)
    _ = tell(team.bouba, team.dori, sowing, 1)
    _ = tell(team.awa, team.dori, goats, 3)
    answer(team, goats, "Fence them out.", :correction)
    _ = tell(team.awa, team.dori, goats)

    tab = team.awa.open_tab("/visits/{team.dori}")
    column = "tbody td:nth-child"
    expect tab.texts(css("tbody a")) == ["Goats", "Sowing", "Goats"]
    expect tab.texts(css("{column}(2)")) == ["Mar 4, 2027", "Mar 3, 2027", "Mar 1, 2027"]
    expect tab.texts(css("{column}(3)")) == ["awa", "bouba", "awa"]
    expect tab.texts(css("{column}(4)")) == ["Correction", "11 days", "1 day"]
    expect tab.count("Undo Goats") == 2 and tab.count("Undo Sowing") == 0
  })
}

test "an agent notes how a telling went, and then undoes it" with scenarios, test_tabs {
  play(() => {
    team = new_team()
    _ = answered_topic(team, "Sowing", [ask(team.awa, team.tera, "When?", 9)])
    tab = team.awa.open_tab("/visits/{team.tera}")
    expect tab.is_visible("Nothing has been told here yet.")
    tab.click("Mark as told: Sowing")
    tab.type("How did it go? (optional)", "Twenty came.")
    tab.click("Record the telling")
    expect tab.texts(css("tbody small")) == ["Twenty came."]

    wait(1s)
    tab.click("Undo Sowing")
    tab.click("Undo it")
    expect tab.texts(css(".delivery .wait")) == ["Waiting 9 days"]
  })
}
