// What the tests share: a team, the steps that it takes, and one scene that most start from.
import calls { Edit, Seen }
import test_tabs { BrowserTab }
import time { Date }
import server/scenarios { TestClient, wait }
import ./account { signed_in }
import ./answers { Revision, Wording }
import ./cards { Errand }
import ./grouping
import ./history { ShownAttempt, ShownTelling }
import ./inbox
import ./ledger { days_between }
import ./people { invited }
import ./questions { Asking }
import ./records { AnswerText, Label, Outcome, QuestionText, Title }
import ./tellings { Report }
import ./topics { Stage }
import ./villages
import ./visits

// Awa is the agent for Tera and Dori, Bouba for Dori and Kaya, and Fanta is the agronomist.
pub data Team {
  coordinator: TestClient,
  fanta: TestClient,
  awa: TestClient,
  bouba: TestClient,
  awa_id: Text,
  bouba_id: Text,
  tera: Text,
  dori: Text,
  kaya: Text,
}

pub fn new_team() -> Team {
  coordinator = signed_in("admin")
  ((awa, awa_id), (bouba, bouba_id)) = (invited("awa", :agent), invited("bouba", :agent))
  Team {
    tera: add_village(coordinator, "Tera", [awa_id]),
    dori: add_village(coordinator, "Dori", [awa_id, bouba_id]),
    kaya: add_village(coordinator, "Kaya", [bouba_id]),
    fanta: invited("fanta", :agronomist).0,
    coordinator,
    awa,
    bouba,
    awa_id,
    bouba_id,
  }
}

pub fn add_village(coordinator: TestClient, name: Label, agent_ids: [Text]) -> Text {
  details = villages.Details { name, district: "Liptako", language: "Fulfulde" }
  id = coordinator.send(Server.villages.add(details))
  for agent_id in agent_ids { coordinator.send(Server.villages.assign(id, agent_id)) }
  id
}

// A scene starts on March 1, 2027. This counts back from the day that it has reached.
pub fn days_ago(days: Int) -> Date {
  time.date(Clock.now()).plus_days(-days) else panic("too far")
}

pub fn march(day: Int) -> Date { Date.of(2027, 3, day) else panic("no such day") }

pub fn wait_until(day: Int) { wait(24h * days_between(days_ago(0), march(day))) }

// Types in a question that was asked `age` days ago, and returns its id.
pub fn ask(agent: TestClient, village_id: Str, text: QuestionText, age: Int) -> Text {
  agent.send(Server.questions.ask(Asking { village_id, text, asked_on: days_ago(age) }))
}

pub fn new_topic(team: Team, title: Title, question_ids: List<Text>) -> Text {
  team.fanta.send(Server.grouping.start_topic(question_ids, title))
}

// Starts a topic, and answers it with "Sow in June."
pub fn answered_topic(team: Team, title: Title, question_ids: List<Text>) -> Text {
  id = new_topic(team, title, question_ids)
  change = Edit.of(Wording { title, text: none }, Wording { title, text: "Sow in June." })
  _ = team.fanta.send(Server.answers.write(id, change, none))
  id
}

// Returns how many questions moved.
pub fn move_all(team: Team, from_id: Str, to_id: Str) -> Int {
  team.fanta.send(Server.grouping.move_all(from_id, to_id))
}

// Gives each question in the inbox, as its words and its wait in days.
pub fn in_inbox(team: Team) -> List<Text> {
  rows = team.fanta.send(Server.inbox.get()).to_group
  rows.map(row => "{row.question.text} {row.question.days_waited}")
}

// Writes a topic's next version.
pub fn answer(team: Team, topic_id: Str, text: AnswerText, revision: Revision) {
  saved = team.fanta.send(Server.topics.get(topic_id)).wording
  _ = team.fanta.send(
    Server.answers.write(topic_id, Edit.of(saved, Wording { ..saved, text }), revision)
  )
}

// Gives each line of a village's list, as its title and its wait in days.
pub fn to_tell(team: Team, village_id: Str) -> List<Text> {
  team.fanta.send(Server.visits.plan(village_id)).deliveries.map(it => {
    "{it.title} {it.days_waited}{if it.is_correction { " correction" } else { "" }}"
  })
}

// These two give a village's history, with the latest to be recorded first.
pub fn told_in(team: Team, village_id: Str) -> List<ShownTelling> {
  team.awa.send(Server.history.of_village(village_id))
}

pub fn tried_in(team: Team, village_id: Str) -> List<ShownAttempt> {
  team.awa.send(Server.history.attempts_at(village_id))
}

// Gives each telling as its title, agent and day, and then each attempt as those and its reason.
pub fn history_of(team: Team, village_id: Str) -> List<Text> {
  told_in(team, village_id).map(it => "{it.title} {it.told_by} {it.told_on}")
    + tried_in(team, village_id).map(it => "{it.title} {it.tried_by} {it.tried_on} {it.reason}")
}

pub fn errand_on_list(reader: TestClient, village_id: Str, topic_id: Str) -> Errand {
  listed = reader.send(Server.visits.plan(village_id)).deliveries
  copy (listed.first_where(it => it.topic_id == topic_id) else panic("it isn't on the list")).errand
}

pub fn all_heard(errand: Errand) -> Map<Text, Outcome> {
  Map.of(errand.question_ids, id => (copy id, Outcome.heard))
}

// Records that the latest version was told `age` days ago, and returns the telling's id. Every
// question is heard, apart from those that `except` names by id.
pub fn tell(
  agent: TestClient,
  village_id: Str,
  topic_id: Str,
  age: Int = 0,
  except: [(Text, Outcome)] = [],
) -> Text {
  errand = errand_on_list(agent, village_id, topic_id)
  report = Report { told_on: days_ago(age), version: errand.latest_version }
  var outcomes = all_heard(errand)
  for (id, outcome) in except { outcomes[id] = outcome }
  agent.send(Server.tellings.tell(Seen.of(errand), report, outcomes))
}

// ## The scene

// The questions that a scene can start with. `age` is in days on March 1, so Goats was asked on
// January 20, Termites and Thorns on February 9, and Wind and Posts on February 19.
pub table Sample | text: Str  | age: Int {
  goats          | "Goats"    | 40
  termites       | "Termites" | 20
  wind           | "Wind"     | 10
  thorns         | "Thorns"   | 20
  posts          | "Posts"    | 10
}

// Thorns is Kaya's, Posts is Tera's, and the others are Dori's. Only Goats has a farmer's name.
fn Sample.ask(self, team: Team) -> Text {
  (agent, village_id) = match self {
    :thorns => (team.bouba, team.kaya)
    :posts => (team.awa, team.tera)
    :goats | :termites | :wind => (team.awa, team.dori)
  }

  farmer: Label? = if self is :goats { "Hadiza" } else { none }
  asking = Asking { village_id, text: QuestionText(@text), asked_on: days_ago(@age), farmer }
  agent.send(Server.questions.ask(asking))
}

// The ids of a scene's topics and questions. One that it doesn't have is blank.
pub data Scene { team: Team, fencing: Text, hedges: Text, goats: Text, termites: Text, wind: Text }

// On March 1, Fanta starts "Fencing" with the first of these lists, and answers it. She starts
// "Hedges" with the second, if there is one, and leaves the third in the inbox. The scene goes on
// from the day of March that `on` gives.
pub fn new_scene(
  fencing: [Sample],
  hedges: [Sample] = [],
  inbox: [Sample] = [],
  is_hedges_answered: Bool = true,
  on: Int = 6,
) -> Scene {
  team = new_team()
  ids = Map.of(fencing + hedges + inbox, it => (it, it.ask(team)))
  in_hedges = hedges.map(it => copy ids[it])
  scene = Scene {
    fencing: answered_topic(team, "Fencing", fencing.map(it => copy ids[it])),
    hedges: if hedges.is_empty() {
      ""
    } else if is_hedges_answered {
      answered_topic(team, "Hedges", in_hedges)
    } else {
      new_topic(team, "Hedges", in_hedges)
    },
    goats: ids.get(:goats) else "",
    termites: ids.get(:termites) else "",
    wind: ids.get(:wind) else "",
    team,
  }

  wait_until(on)
  scene
}

// Fanta puts a question in Fencing on that day of March.
pub fn Scene.add(self, question_id: Str, on: Int) {
  wait_until(on)
  @team.fanta.send(Server.grouping.add_to_topic([question_id], @fencing))
}

// Awa records that Dori was told Fencing on that day of March. This returns the telling's id.
pub fn Scene.record(self, told_on: Int, except: [(Text, Outcome)] = []) -> Text {
  tell(@team.awa, @team.dori, @fencing, days_between(march(told_on), days_ago(0)), except: except)
}

// Awa opens the form for that, and enters March 4.
pub fn Scene.open_form(self) -> BrowserTab {
  tab = @team.awa.open_tab("/visits/{@team.dori}")
  tab.click("Mark as told: Fencing")
  tab.type("Told on", "2027-03-04")
  tab
}

// Gives each question in Fencing that has been heard, with the days that it waited.
pub fn Scene.heard(self) -> List<Text> {
  standings = @team.fanta.send(Server.topics.get(@fencing)).standings
  asked = standings.flat_map(it => copy it.questions)
  asked.filter(it => it.heard_on is not none).map(it => "{it.text} {it.days_waited}")
}

// Gives each question on Dori's card for Fencing, with the days that it has waited.
pub fn Scene.listed(self) -> List<Text> {
  cards = @team.awa.send(Server.visits.plan(@team.dori)).deliveries
  asked = cards.filter(it => it.topic_id == @fencing).flat_map(it => copy it.questions)
  asked.map(it => "{it.text} {it.days_waited}")
}

pub fn Scene.stage(self) -> Stage { @team.fanta.send(Server.topics.get(@fencing)).stage }
