// The project's villages, and the agents who are assigned to them.
import calls { Edit }
import fields
import time { Date }
import server/backend { Tx, User }
import ../share/likeness
import ./access { Member }
import ./account
import ./records { Assignment, Label, Village }
import ./roles
import ./state { database, State }

pub data Details { name: Label, district: Label, language: Label }

pub Details is fields.Fields

pub fn Details.new(village: Village) -> Details {
  Details { name: village.name, district: village.district, language: village.language }
}

pub data Agent { key id: Text, name: Text }

pub Agent is fields.Fields

pub data ListedVillage { key id: Text, details: Details, agents: List<Agent> }

pub ListedVillage is fields.Fields

pub fn listed(db: State, id: Str, village: Village) -> ListedVillage {
  ListedVillage { id, details: Details(village), agents: agents_of(db, id) }
}

fn agents_of(db: State, village_id: Str) -> List<Agent> {
  ids = db.assignments.all().under(village_id).keys().map(key => copy key.1)
  ids.map(id => Agent { id, name: account.name_of(db, id) }).sorted_by(agent => copy agent.name)
}

export query list(user: User, db: State) -> List<ListedVillage> {
  access.villages(db, access.viewer(user)).map(((id, village)) => listed(db, id, village))
}

// Someone who can be assigned to a village. Unlike an Agent, this is only sent to a coordinator.
pub data Candidate { key id: Text, name: Text, email: Text, has_namesake: Bool }

export query agents(user: User) -> List<Candidate> {
  _ = access.viewer(user, :manage)
  field_agents = database.members()
    .list().items
    .filter(it => roles.with_rank(it.role) is :agent)
    .map(it => (copy it, account.name_of(database.state(), it.id)))

  // One who is disabled counts too, since they may be the one that the coordinator is looking for.
  var name_counts = Map<Text, Int>()
  for (_, name) in field_agents { name_counts.get_or_insert(likeness.spelling(name), 0) += 1 }

  field_agents.filter(((it, _)) => is_working_agent(it.role, it.disabled)).map(((it, name)) => {
    has_namesake = name_counts[likeness.spelling(name)] > 1
    Candidate { id: it.id, name, email: it.name, has_namesake }
  })
}

fn is_working_agent(rank: Int, is_disabled: Bool) -> Bool {
  roles.with_rank(rank) is :agent and not is_disabled
}

export mutation add(edit db: State, edit tx: Tx, details: Details) -> Text {
  coordinator = access.actor(tx, :manage)
  id = tx.new_id()
  save(edit db, coordinator, id, details, time.date(tx.now))
  id
}

export mutation update(edit db: State, edit tx: Tx, id: Text, change: Edit<Details>) -> Details {
  coordinator = access.actor(tx, :manage)
  saved = access.village(db, coordinator, id)
  details = change.over(Details(saved))
  save(edit db, coordinator, id, details, saved.added_on)
  details
}

fn save(edit db: State, coordinator: Member, id: Str, details: Details, added_on: Date) {
  Details { name, district, language } = details
  village = Village { name, district, language, added_on }
  for (other_id, other) in access.villages(db, coordinator) {
    if other_id != id and spelling(other) == spelling(village) {
      fail calls.invalid("{other.name} in {other.district} is already listed.", field: "name")
    }
  }

  db.villages.put(id, village)
}

fn spelling(village: Village) -> (Text, Text) {
  (likeness.spelling(village.name), likeness.spelling(village.district))
}

export mutation assign(edit db: State, edit tx: Tx, village_id: Text, agent_id: Text) {
  _ = access.village(db, access.actor(tx, :manage), village_id)
  if not (tx.members.get(agent_id) is some(it) and is_working_agent(it.role, it.disabled)) {
    fail calls.invalid("Only a field agent whose account is enabled can be assigned to a village.")
  }

  db.assignments.put((village_id, agent_id), Assignment {})
}

export mutation unassign(edit db: State, edit tx: Tx, village_id: Text, agent_id: Text) {
  _ = access.actor(tx, :manage)
  db.assignments.remove((village_id, agent_id))
}

// Without this, a village would seem to be looked after by someone who can no longer visit it, and
// nobody could undo their tellings.
pub fn unassign_everywhere(edit db: State, agent_id: Str) {
  claim has_no_villages(db, agent_id)

  for key in db.assignments.all_with_key(it => it.agent, agent_id).keys() {
    db.assignments.remove(key)
  }
}

pub spec fn has_no_villages(db: State, agent_id: Str) -> Bool {
  every village_id: Text { db.assignments.row((village_id, agent_id)) is none }
}
