// The project that most scenes start from.
import calls { Edit, Seen }
import time { Date }
import server/scenarios { TestClient }
import ./account { signed_in }
import ./answers { Revision, Wording }
import ./grouping
import ./inbox
import ./people { invited }
import ./questions
import ./records { AnswerText, Label, QuestionText, Title }
import ./tellings { Errand, Report }
import ./topics
import ./villages
import ./visits

// Awa is the agent for Tera and Dori, Bouba for Dori and Kaya, and Fanta is the agronomist.
pub data Team {
  coordinator: TestClient,
  fanta: TestClient,
  awa: TestClient,
  bouba: TestClient,
  awa_id: Text,
  bouba_id: Text,
  tera: Text,
  dori: Text,
  kaya: Text,
}

pub fn new_team() -> Team {
  coordinator = signed_in("admin")
  ((awa, awa_id), (bouba, bouba_id)) = (invited("awa", :agent), invited("bouba", :agent))
  Team {
    tera: add_village(coordinator, "Tera", [awa_id]),
    dori: add_village(coordinator, "Dori", [awa_id, bouba_id]),
    kaya: add_village(coordinator, "Kaya", [bouba_id]),
    fanta: invited("fanta", :agronomist).0,
    coordinator,
    awa,
    bouba,
    awa_id,
    bouba_id,
  }
}

pub fn add_village(coordinator: TestClient, name: Label, agent_ids: [Text]) -> Text {
  details = villages.Details { name, district: "Liptako", language: "Fulfulde" }
  id = coordinator.send(Server.villages.add(details))
  for agent_id in agent_ids { coordinator.send(Server.villages.assign(id, agent_id)) }
  id
}

// A scene starts on March 1, 2027. This counts back from the day that it has reached.
pub fn days_ago(days: Int) -> Date {
  time.date(Clock.now()).plus_days(-days) else panic("too far")
}

// Types in a question that was asked `age` days ago, and returns its id.
pub fn ask(agent: TestClient, village_id: Str, text: QuestionText, age: Int) -> Text {
  agent.send(Server.questions.ask(questions.Asking { village_id, text, asked_on: days_ago(age) }))
}

pub fn new_topic(team: Team, title: Title, question_ids: List<Text>) -> Text {
  team.fanta.send(Server.grouping.start_topic(question_ids, title))
}

// Starts a topic, and answers it with "Sow in June."
pub fn answered_topic(team: Team, title: Title, question_ids: List<Text>) -> Text {
  id = new_topic(team, title, question_ids)
  change = Edit.of(Wording { title, text: none }, Wording { title, text: "Sow in June." })
  _ = team.fanta.send(Server.answers.write(id, change, none))
  id
}

// "Fencing" is answered today, and holds Dori's one question, which was asked 40 days ago.
pub fn team_with_fencing() -> (Team, Text) {
  team = new_team()
  fencing = answered_topic(team, "Fencing", [ask(team.awa, team.dori, "Goats?", 40)])
  (team, fencing)
}

// Gives each question in the inbox, as its words and its wait in days.
pub fn in_inbox(team: Team) -> List<Text> {
  rows = team.fanta.send(Server.inbox.get()).to_group
  rows.map(row => "{row.question.text} {row.question.days_waited}")
}

// Writes a topic's next version.
pub fn answer(team: Team, topic_id: Str, text: AnswerText, revision: Revision) {
  saved = team.fanta.send(Server.topics.get(topic_id)).wording
  _ = team.fanta.send(
    Server.answers.write(topic_id, Edit.of(saved, Wording { ..saved, text }), revision)
  )
}

// Gives each line of a village's list, as its title and its wait in days.
pub fn to_tell(team: Team, village_id: Str) -> List<Text> {
  team.fanta.send(Server.visits.plan(village_id)).deliveries.map(it => {
    "{it.title} {it.days_waited}{if it.is_correction { " correction" } else { "" }}"
  })
}

pub fn errand_on_list(reader: TestClient, village_id: Str, topic_id: Str) -> Errand {
  listed = reader.send(Server.visits.plan(village_id)).deliveries
  copy (listed.first_where(it => it.topic_id == topic_id) else panic("it isn't on the list")).errand
}

// Records that the latest version was told `age` days ago, and returns the telling's id.
pub fn tell(agent: TestClient, village_id: Str, topic_id: Str, age: Int = 0) -> Text {
  errand = errand_on_list(agent, village_id, topic_id)
  report = Report { told_on: days_ago(age), version: errand.latest_version }
  agent.send(Server.tellings.tell(Seen.of(errand), report))
}
