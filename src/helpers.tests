// The project that most scenes start from.
import time { Date }
import server/scenarios { TestClient }
import ./account { signed_in }
import ./grouping
import ./people { invited }
import ./questions
import ./records { Label, QuestionText, Title }
import ./villages

// Awa is the agent for Tera and Dori, Bouba for Dori and Kaya, and Fanta is the agronomist.
pub data Team {
  coordinator: TestClient,
  fanta: TestClient,
  awa: TestClient,
  bouba: TestClient,
  awa_id: Text,
  bouba_id: Text,
  tera: Text,
  dori: Text,
  kaya: Text,
}

pub fn new_team() -> Team {
  coordinator = signed_in("admin")
  ((awa, awa_id), (bouba, bouba_id)) = (invited("awa", :agent), invited("bouba", :agent))
  Team {
    tera: add_village(coordinator, "Tera", [awa_id]),
    dori: add_village(coordinator, "Dori", [awa_id, bouba_id]),
    kaya: add_village(coordinator, "Kaya", [bouba_id]),
    fanta: invited("fanta", :agronomist).0,
    coordinator,
    awa,
    bouba,
    awa_id,
    bouba_id,
  }
}

pub fn add_village(coordinator: TestClient, name: Label, agent_ids: [Text]) -> Text {
  details = villages.Details { name, district: "Liptako", language: "Fulfulde" }
  id = coordinator.send(Server.villages.add(details))
  for agent_id in agent_ids { coordinator.send(Server.villages.assign(id, agent_id)) }
  id
}

// A scene starts on March 1, 2027. This counts back from the day that it has reached.
pub fn days_ago(days: Int) -> Date {
  time.date(Clock.now()).plus_days(-days) else panic("too far")
}

// Types in a question that was asked `age` days ago, and returns its id.
pub fn ask(agent: TestClient, village_id: Str, text: QuestionText, age: Int) -> Text {
  agent.send(Server.questions.ask(questions.Asking { village_id, text, asked_on: days_ago(age) }))
}

pub fn new_topic(team: Team, title: Title, question_ids: List<Text>) -> Text {
  team.fanta.send(Server.grouping.start_topic(question_ids, title))
}
