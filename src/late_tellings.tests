// Tellings that are typed in after the trip, when the topic may have gained questions since.
import time { Date }
import server/scenarios { wait }
import ./grouping
import ./helpers { Team, answered_topic, ask, days_ago, new_team, tell, to_tell }
import ./ledger { days_between }
import ./main { play }
import ./topics { Stage }
import ./visits

fn march(day: Int) -> Date { Date.of(2027, 3, day) else panic("no such day") }

fn wait_until(day: Int) { wait(24h * days_between(days_ago(0), march(day))) }

// On March 1, Sowing is answered and holds Tera's question A, of February 20. Tera's question B, of
// February 25, is in the inbox.
data Sowing { team: Team, topic: Text, b: Text }

fn new_sowing() -> Sowing {
  team = new_team()
  topic = answered_topic(team, "Sowing", [ask(team.awa, team.tera, "A", 9)])
  Sowing { topic, b: ask(team.awa, team.tera, "B", 4), team }
}

fn Sowing.add(self, question_id: Str, on: Int) {
  wait_until(on)
  @team.fanta.send(Server.grouping.add_to_topic([question_id], @topic))
}

// Records that Tera was told on that day of March, and returns the telling's id.
fn Sowing.record(self, told_on: Int) -> Text {
  tell(@team.awa, @team.tera, @topic, days_between(march(told_on), days_ago(0)))
}

// Gives each question that has been heard, with the days that it waited.
fn Sowing.heard(self) -> List<Text> {
  asked = @team.fanta.send(Server.topics.get(@topic)).standings.flat_map(it => copy it.questions)
  asked.filter(it => it.heard_on is not none).map(it => "{it.text} {it.days_waited}")
}

// Gives each question on Tera's list, with the days that it has waited.
fn Sowing.owed(self) -> List<Text> {
  listed = @team.awa.send(Server.visits.plan(@team.tera)).deliveries
  listed.flat_map(it => copy it.questions).map(it => "{it.text} {it.days_waited}")
}

fn Sowing.stage(self) -> Stage { @team.fanta.send(Server.topics.get(@topic)).stage }

test "a question that joined after the visit is owed a telling of its own" with scenarios {
  play(() => {
    sowing = new_sowing()
    sowing.add(sowing.b, 5)
    wait_until(6)
    _ = sowing.record(2)
    expect sowing.heard() == ["A 10"]
    expect sowing.owed() == ["B 9"] and to_tell(sowing.team, sowing.team.tera) == ["Sowing 9"]
    expect sowing.stage() is :being_carried

    _ = sowing.record(6)
    expect sowing.heard() == ["A 10", "B 9"] and sowing.stage() is :heard_by_all
  })
}
