import server/scenarios
import ./helpers { ask, new_team, new_topic }
import ./main { play }

const blank = Wording { title: "Sowing", text: none }
const first = Wording { title: "Sowing", text: "Sow in June." }
const second = Wording { title: "Sowing", text: "Sow in July." }

test "only an agronomist answers, and never over an answer that they haven't seen" with scenarios {
  play(() => {
    team = new_team()
    topic = new_topic(team, "Sowing", [ask(team.awa, team.tera, "When do we sow?", 9)])
    writing = Server.answers.write(topic, Edit.of(blank, first), none)
    for other in [team.awa, team.coordinator] {
      expect other.send(writing) fails e and e.message == "Only an agronomist can do that."
    }

    expect team.fanta.send(writing) == first
    expect team.fanta.send(Server.answers.write(topic, Edit.of(blank, second), :correction)) fails e
      and e.code == "changed_elsewhere"
  })
}

test "a change to an answer has to say whether it's a correction" with scenarios {
  play(() => {
    team = new_team()
    topic = new_topic(team, "Sowing", [ask(team.awa, team.tera, "When do we sow?", 9)])
    _ = team.fanta.send(Server.answers.write(topic, Edit.of(blank, first), none))
    expect team.fanta.send(Server.answers.write(topic, Edit.of(first, second), none)) fails e
      and e.message == "Say whether the advice itself has changed."
    expect team.fanta.send(Server.answers.write(topic, Edit.of(first, blank), :rewording)) fails e
      and e.message == "An answer can be changed, but not removed."

    renamed = Wording { ..first, title: "When to sow" }
    expect team.fanta.send(Server.answers.write(topic, Edit.of(first, renamed), none)) == renamed
  })
}
