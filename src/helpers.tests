// The project that most scenes start from.
import server/scenarios { TestClient }
import ./account { signed_in }
import ./people { invited }
import ./records { Label }
import ./villages

// Awa is the agent for Tera and Dori, Bouba for Dori and Kaya, and Fanta is the agronomist.
pub data Team {
  coordinator: TestClient,
  fanta: TestClient,
  awa: TestClient,
  bouba: TestClient,
  awa_id: Text,
  bouba_id: Text,
  tera: Text,
  dori: Text,
  kaya: Text,
}

pub fn new_team() -> Team {
  coordinator = signed_in("admin")
  ((awa, awa_id), (bouba, bouba_id)) = (invited("awa", :agent), invited("bouba", :agent))
  Team {
    tera: add_village(coordinator, "Tera", [awa_id]),
    dori: add_village(coordinator, "Dori", [awa_id, bouba_id]),
    kaya: add_village(coordinator, "Kaya", [bouba_id]),
    fanta: invited("fanta", :agronomist).0,
    coordinator,
    awa,
    bouba,
    awa_id,
    bouba_id,
  }
}

pub fn add_village(coordinator: TestClient, name: Label, agent_ids: [Text]) -> Text {
  details = villages.Details { name, district: "Liptako", language: "Fulfulde" }
  id = coordinator.send(Server.villages.add(details))
  for agent_id in agent_ids { coordinator.send(Server.villages.assign(id, agent_id)) }
  id
}
