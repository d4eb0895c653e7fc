import test_tabs { BrowserTab, css }
import server/scenarios
import ./account { UserName, signed_in }
import ./helpers { Team, answered_topic, ask, new_team }
import ./main { play }
import ./people { invited }
import ./roles { Role }

// Gives the agents' names for Tera, Dori and Kaya.
fn assigned(team: Team) -> List<Text> {
  team.coordinator.send(Server.villages.list()).map(it => it.agents.map(a => copy a.name).join(" "))
}

test "a coordinator adds a village, renames it and assigns an agent" with scenarios, test_tabs {
  play(() => {
    _ = invited("awa", :agent)
    tab = signed_in("admin").open_tab("/villages")
    expect tab.is_visible("There are no villages yet.")
    tab.click("Add a village")
    tab.type("Village name", "Terra")
    tab.type("District or commune", "Tillabéri")
    tab.type("Language spoken", "Zarma")
    tab.click("Save")
    tab.click("Edit Terra")
    tab.type("Village name", "Téra")
    tab.click("Save")
    expect tab.texts(css("tbody td"))[..3] == ["Téra", "Tillabéri", "Zarma"]

    tab.type("Agents for Téra", "a")
    expect tab.texts(css("[role=option]")) == ["awa"]
    tab.click(css("[role=option]"))
    tab.reload()
    expect tab.has_text(css(".chip"), "awa")
    tab.click(css(".chip-remove"))
    tab.reload()
    expect tab.count(css(".chip")) == 0
  })
}

test "a district can't have two villages of one name, however it's spelled" with scenarios {
  play(() => {
    team = new_team()
    twin = Details { name: " TÉRA", district: "liptako", language: "Zarma" }
    expect team.coordinator.send(Server.villages.add(twin)) fails e
      and e.message == "Tera in Liptako is already listed."

    dori = Details { name: "Dori", district: "Liptako", language: "Fulfulde" }
    expect team.coordinator.send(Server.villages.update(team.dori, Edit.of(dori, twin))) fails e
      and e.message == "Tera in Liptako is already listed."

    _ = team.coordinator.send(Server.villages.add(Details { ..twin, district: "Gourma" }))
  })
}

test "a village isn't listed twice for a space that can't be seen" with scenarios {
  gap = each("  ", " \t", "\u{a0} ", " \u{2003}", " \u{200b}", "\u{feff} ")
  play(() => {
    coordinator = signed_in("admin")
    listed = Details { name: "Tin Akoff", district: "Gorom Gorom", language: "Tamasheq" }
    _ = coordinator.send(Server.villages.add(listed))
    for twin in [
      Details { ..listed, name: Label("Tin{gap}Akoff") },
      Details { ..listed, name: Label("{gap}Tin Akoff{gap}") },
      Details { ..listed, district: Label("Gorom{gap}Gorom") },
    ] {
      expect coordinator.send(Server.villages.add(twin)) fails e
        and e.message == "Tin Akoff in Gorom Gorom is already listed."
    }
  })
}

test "an agent can't assign themselves" with scenarios {
  play(() => {
    team = new_team()
    expect team.awa.send(Server.villages.assign(team.kaya, team.awa_id)) fails e
      and e.message == "Only a coordinator can do that."
    expect assigned(team) == ["awa", "awa bouba", "bouba"]
  })
}

test "an agent who leaves or changes role loses their villages" with scenarios {
  play(() => {
    team = new_team()
    team.coordinator.send(Server.people.set_role(team.awa_id, :agent))
    expect assigned(team) == ["awa", "awa bouba", "bouba"]
    team.coordinator.send(Server.people.set_role(team.awa_id, :agronomist))
    expect assigned(team) == ["", "bouba", "bouba"]
    team.coordinator.send(Server.people.set_disabled(team.bouba_id, true))
    expect assigned(team) == ["", "", ""]

    for id in [team.awa_id, team.bouba_id, "nobody"] {
      expect team.coordinator.send(Server.villages.assign(team.tera, id)) fails e
        and e.message.starts_with("Only a field agent")
    }
  })
}

test "an invited agent loses their villages if the invitation is withdrawn, or sent with another role"
    with scenarios {
  play(() => {
    team = new_team()
    team.coordinator.send(Server.people.invite("cy", "cy@example.com", :agent))
    listed = team.coordinator.send(Server.people.list())
    cy = listed.first_where(it => it.name == "cy") else panic("they aren't listed")
    team.coordinator.send(Server.villages.assign(team.tera, cy.id))
    expect assigned(team) == ["awa cy", "awa bouba", "bouba"]

    if each(true, false) {
      team.coordinator.send(Server.people.withdraw(cy.id))
    } else {
      team.coordinator.send(Server.people.invite("cy", "cy@example.com", :agronomist))
    }

    expect assigned(team) == ["awa", "awa bouba", "bouba"]
  })
}

// ## Namesakes

// Invites someone who doesn't accept, and returns their id.
fn invite(team: Team, name: UserName, email: Str, role: Role = :agent) -> Text {
  team.coordinator.send(Server.people.invite(name, email, role))
  everyone = team.coordinator.send(Server.people.list())
  copy (everyone.first_where(it => it.email == email) else panic("they aren't listed")).id
}

fn assigned_to_kaya(tab: BrowserTab) -> List<Text> {
  tab.texts(css("tbody tr:nth-child(2) .chip")).map(chip => Text(chip.replace("×", "").trim()))
}

fn offered_for_kaya(tab: BrowserTab, typed: Str) -> List<Text> {
  tab.type("Agents for Kaya", typed)
  tab.texts(css("[role=option]"))
}

test "a coordinator tells two agents of one name apart by their addresses, which nobody else is sent"
    with scenarios, test_tabs {
  play(() => {
    team = new_team()
    topic = answered_topic(team, "Sowing", [ask(team.bouba, team.kaya, "When?", 3)])
    _ = invite(team, "Amadou Diallo", "amadou.d@example.com")
    _ = invite(team, "amadou diallo", "a.diallo@example.com")
    (first, second) =
      ("Amadou Diallo (amadou.d@example.com)", "amadou diallo (a.diallo@example.com)")
    tab = team.coordinator.open_tab("/villages")
    expect offered_for_kaya(tab, "Amadou") == [first, second]
    expect offered_for_kaya(tab, "AWA@ex") == ["awa"]
    expect offered_for_kaya(tab, "a.diallo") == [second]
    tab.click(css("[role=option]"))
    tab.reload()
    expect assigned_to_kaya(tab) == [second, "bouba"]

    for other in [team.bouba, team.fanta] {
      elsewhere = other.open_tab("/")
      for path in ["/villages", "/people", "/waits", "/topics/{topic}", "/visits/{team.kaya}"] {
        elsewhere.visit(path)
      }

      sent = elsewhere.received_text()
      expect sent.contains("amadou diallo")
      expect not sent.contains("a.diallo") and not sent.contains("amadou.d")
    }
  })
}

test "a name is the same whatever its capitals, accents or spacing" with scenarios, test_tabs {
  twin: UserName = each("Aïcha Bâ", "AICHA BA", " Aïcha  Bâ ", "Aïcha\u{a0}Bâ", "Ai\u{308}cha Bâ")
  play(() => {
    team = new_team()
    _ = invite(team, "Aïcha Bâ", "one@example.com")
    _ = invite(team, twin, "two@example.com")
    _ = invite(team, "Aïcha Barry", "three@example.com")
    offered = offered_for_kaya(team.coordinator.open_tab("/villages"), "aicha ba")
    expect offered.size == 3 and offered[2] == "Aïcha Barry"
    expect offered[0].ends_with("(one@example.com)") and offered[1].ends_with("(two@example.com)")
  })
}

test "any other field agent is a namesake, even if assigned or disabled, and nobody else is"
    with scenarios, test_tabs {
  play(() => {
    team = new_team()
    twin = invite(team, "Bouba", "twin@example.com", :agronomist)
    tab = team.coordinator.open_tab("/villages")
    expect assigned_to_kaya(tab) == ["bouba"]

    team.coordinator.send(Server.people.set_role(twin, :agent))
    tab.reload()
    expect assigned_to_kaya(tab) == ["bouba (bouba@example.com)"]
    expect offered_for_kaya(tab, "bou") == ["Bouba (twin@example.com)"]

    team.coordinator.send(Server.people.set_disabled(twin, true))
    tab.reload()
    expect assigned_to_kaya(tab) == ["bouba (bouba@example.com)"]
    expect offered_for_kaya(tab, "@example.com") == ["awa"]
  })
}
