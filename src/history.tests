import calls { Seen }
import test_tabs { css }
import server/scenarios { wait }
import ./helpers {
  Team, answer, answered_topic, ask, days_ago, errand_on_list, in_inbox, new_team,
  team_with_fencing, tell, to_tell,
}
import ./main { play }
import ./people
import ./tellings { Report }
import ./villages
import ./waits

test "a village's history has each wait from asking to hearing" with scenarios, test_tabs {
  play(() => {
    team = new_team()
    sowing =
      answered_topic(team, "Sowing", [4, 9].map(age => ask(team.awa, team.dori, "When?", age)))
    goats = answered_topic(team, "Goats", [ask(team.awa, team.dori, "Goats?", 1)])
    wait(72h)
    _ = tell(team.bouba, team.dori, sowing, 1)
    _ = tell(team.awa, team.dori, goats, 3)
    answer(team, goats, "Fence them out.", :correction)
    _ = tell(team.awa, team.dori, goats)

    tab = team.awa.open_tab("/visits/{team.dori}")
    column = "tbody td:nth-child"
    expect tab.texts(css("tbody a")) == ["Goats", "Sowing", "Goats"]
    expect tab.texts(css("{column}(2)")) == ["Mar 4, 2027", "Mar 3, 2027", "Mar 1, 2027"]
    expect tab.texts(css("{column}(3)")) == ["awa", "bouba", "awa"]
    expect tab.texts(css("{column}(4)")) == ["Correction", "11 days", "1 day"]
    expect tab.count("Undo Goats") == 2 and tab.count("Undo Sowing") == 0
  })
}

test "an agent notes how a telling went, and then undoes it" with scenarios, test_tabs {
  play(() => {
    team = new_team()
    _ = answered_topic(team, "Sowing", [ask(team.awa, team.tera, "When?", 9)])
    tab = team.awa.open_tab("/visits/{team.tera}")
    expect tab.is_visible("Nothing has been told here yet.")
    tab.click("Mark as told: Sowing")
    tab.click("Today")
    tab.click("All heard")
    tab.type("How did it go? (optional)", "Twenty came.")
    tab.click("Record the telling")
    expect tab.texts(css("tbody small")) == ["Twenty came."]

    wait(1s)
    tab.click("Undo Sowing")
    expect tab.has_text(css("dialog"), "Your note is deleted")
    tab.click("Undo it")
    expect tab.texts(css(".delivery .wait")) == ["Waiting 9 days"]
  })
}

// Awa records Fencing as told in Dori, with a note and a follow-up. This returns the telling's id.
fn awa_tells(team: Team, fencing: Str) -> Text {
  errand = errand_on_list(team.awa, team.dori, fencing)
  report = Report { told_on: days_ago(0), version: 1, note: "All came.", follow_up: "And sheep?" }
  team.awa.send(Server.tellings.tell(Seen.of(errand), report, helpers.all_heard(errand)))
}

test "an agent undoes the telling of a colleague who has left" with scenarios, test_tabs {
  play(() => {
    (team, fencing) = team_with_fencing()
    undoing = Server.tellings.undo(awa_tells(team, fencing))
    tab = team.bouba.open_tab("/visits/{team.dori}")
    expect tab.is_visible("All came.") and not tab.is_visible("Undo Fencing")
    expect team.bouba.send(undoing) fails e and e.kind is :forbidden

    team.coordinator.send(Server.people.set_disabled(team.awa_id, true))
    for other in [team.coordinator, team.fanta] {
      expect not other.open_tab("/visits/{team.dori}").is_visible("Undo Fencing")
      expect other.send(undoing) fails e and e.kind is :forbidden
    }

    wait(5s)
    tab.click("Undo Fencing")
    expect tab.has_text(css("dialog"), "awa recorded this telling.")
    expect tab.has_text(css("dialog"), "Their note is deleted")
    tab.click("Undo it")
    expect tab.texts(css(".delivery h3")) == ["Fencing"] and not tab.is_visible("All came.")
    expect tab.texts(css(".delivery .wait")) == ["Waiting 40 days"]
    neediest = team.fanta.send(Server.waits.overview()).villages[0]
    expect neediest.village.id == team.dori and neediest.attention is :neglected
    expect in_inbox(team) == ["And sheep? 0"]
  })
}

test "an undoing is refused if the recorder is assigned again before it's confirmed"
    with scenarios, test_tabs {
  hesitation = each(0s, 5s)  // In five seconds the page hears of it, and the button goes.
  play(() => {
    (team, fencing) = team_with_fencing()
    undoing = Server.tellings.undo(awa_tells(team, fencing))
    team.coordinator.send(Server.villages.unassign(team.dori, team.awa_id))
    expect team.awa.send(undoing) fails e and e.message == "You aren't assigned to Dori."

    tab = team.bouba.open_tab("/visits/{team.dori}")
    tab.click("Undo Fencing")
    team.coordinator.send(Server.villages.assign(team.dori, team.awa_id))
    wait(hesitation)
    tab.click("Undo it")
    expect tab.has_text(css("dialog"), "Only the agent who recorded a telling can undo it")
    tab.click("Cancel")
    expect tab.count(css("dialog")) == 0 and not tab.is_visible("Undo Fencing")
    expect to_tell(team, team.dori) == []

    team.awa.send(undoing)
    expect to_tell(team, team.dori) == ["Fencing 40"]
  })
}
