import server/scenarios
import ./helpers { ask, days_ago, new_team }
import ./main { play }
import ./villages

test "an agent asks for their own villages, and nobody else does" with scenarios {
  play(() => {
    team = new_team()
    _ = ask(team.awa, team.tera, "When do we sow?", 3)
    expect ask(team.bouba, team.tera, "Why?", 0) fails e
      and e.message == "You aren't assigned to Tera."
    for other in [team.fanta, team.coordinator] {
      expect ask(other, team.tera, "Why?", 0) fails e
        and e.message == "Only a field agent can do that."
    }

    listed = team.fanta.send(Server.questions.unsorted_in(team.tera))
    expect listed.map(it => "{it.text} {it.asked_on} {it.days_waited} {it.typed_by}")
      == ["When do we sow? 2027-02-26 3 awa"]
  })
}

test "a question is dated from a year ago up to today" with scenarios {
  play(() => {
    team = new_team()
    for age in [0, 365] { _ = ask(team.awa, team.tera, "When do we sow?", age) }
    expect ask(team.awa, team.tera, "Why?", -1) fails e and e.message == "That day hasn't come yet."
    expect ask(team.awa, team.tera, "Why?", 366) fails e and e.message.contains("over a year ago")
  })
}

test "only a village's own agents see who asked, while they're assigned there" with scenarios {
  play(() => {
    team = new_team()
    asking = Asking { village_id: team.tera, text: "Why?", asked_on: days_ago(0), farmer: "Hadiza" }
    _ = team.awa.send(Server.questions.ask(asking))
    listing = Server.questions.unsorted_in(team.tera)
    expect team.awa.send(listing)[0].farmer == "Hadiza"
    expect [team.bouba, team.fanta, team.coordinator].all(it => it.send(listing)[0].farmer is none)

    team.coordinator.send(Server.villages.unassign(team.tera, team.awa_id))
    expect team.awa.send(listing)[0].farmer is none
  })
}

test "either of a village's agents can withdraw its question, and no other" with scenarios {
  play(() => {
    team = new_team()
    (at_tera, at_dori) = (ask(team.awa, team.tera, "Why?", 0), ask(team.awa, team.dori, "How?", 0))
    expect team.bouba.send(Server.questions.withdraw(at_tera)) fails e and e.kind is :forbidden
    team.bouba.send(Server.questions.withdraw(at_dori))
    expect team.awa.send(Server.questions.unsorted_in(team.tera)).size == 1
    expect team.awa.send(Server.questions.unsorted_in(team.dori)).is_empty()
  })
}
