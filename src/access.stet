// Who may see and do what. Queries and mutations get every row from these functions, apart from
// people's names and a village's assignments, and don't test the user themselves.
import calls
import time { Date }
import server/backend { Tx, User }
import server/private_rows { Private }
import server/store
import ./records { Attempt, Farmer, Question, Reason, Telling, Topic, Village }
import ./roles { Role }
import ./state { State }

// To carry is to ask and tell for villages, and to advise is to group and answer questions.
pub type Action = read_board | carry | advise | manage

table may(role: Role, action: Action) -> Bool {
  :newcomer    | _           => false
  _            | :read_board => true
  :agent       | :carry      => true
  :agronomist  | :advise     => true
  :coordinator | :manage     => true
  _            | _           => false
}

table refusal(action: Action) -> Str {
  :read_board => "A coordinator hasn't given you a role yet."
  :carry      => "Only a field agent can do that."
  :advise     => "Only an agronomist can do that."
  :manage     => "Only a coordinator can do that."
}

// Someone who has been let in. Only this module can make one, so no export can skip the test.
pub check Member { pub readonly id: Text, pub readonly role: Role }

fn permit(id: Str, rank: Int, action: Action) -> Member {
  role = roles.with_rank(rank)
  if not may(role, action) { fail calls.forbidden(refusal(action)) }
  Member { id, role }
}

// Every query begins with this.
pub fn viewer(user: User, action: Action = :read_board) -> Member {
  permit(user.id, user.role, action)
}

// Every mutation begins with this. It goes by the Tx, since that's who `State.rules` judges.
pub fn actor(tx: Tx, action: Action) -> Member { permit(tx.user_id, tx.role, action) }

pub fn allowed(user: User) -> List<Action> {
  Action.all.filter(action => may(roles.with_rank(user.role), action))
}

// ## Villages

pub fn villages(db: State, _member: Member) -> List<(Text, Village)> { db.villages.all().to_list() }

pub fn village(db: State, _member: Member, id: Str) -> Village {
  db.villages.get(id) else fail calls.not_found("There's no such village.")
}

pub fn is_assigned(db: State, member: Member, village_id: Str) -> Bool {
  member.role is :agent and db.assignments.has((village_id, member.id))
}

pub fn own_villages(db: State, member: Member) -> List<(Text, Village)> {
  villages(db, member).filter(((id, _)) => is_assigned(db, member, id))
}

pub fn check_assigned(db: State, member: Member, village_id: Str) {
  name = village(db, member, village_id).name
  if not is_assigned(db, member, village_id) {
    fail calls.forbidden("You aren't assigned to {name}.")
  }
}

// ## Questions

pub fn question(db: State, _member: Member, id: Str) -> Question {
  db.questions.get(id) else fail calls.not_found("There's no such question.")
}

pub fn questions(db: State, _member: Member) -> List<Question> { db.questions.all().values() }

pub fn questions_from(db: State, _member: Member, village_id: Str) -> List<(Text, Question)> {
  claim every (id, question) in result {
    db.questions.row(id) == question and question.village_id == village_id
  }

  claim every id: Text {
    if db.questions.row(id) is some(question) and question.village_id == village_id {
      result.has((id, question))
    }
  }

  claim every i in 0..result.size {
    every j in 0..i { result[i].0 != result[j].0 }
  }

  db.questions.all_with_key(it => it.village, village_id).to_list()
}

pub fn question_ids_from(db: State, _member: Member, village_id: Str) -> List<Text> {
  db.questions.all_with_key(it => it.village, village_id).keys()
}

pub fn unsorted_questions(db: State, _member: Member) -> List<(Text, Question)> {
  db.questions.all_by(it => it.inbox).to_list()
}

pub fn questions_in(db: State, _member: Member, topic_id: Str) -> List<Question> {
  db.questions.all_with_key(it => it.topic, topic_id).values()
}

pub fn question_ids_in(db: State, _member: Member, topic_id: Str) -> List<Text> {
  db.questions.all_with_key(it => it.topic, topic_id).keys()
}

pub fn questions_of_thread(
  db: State,
  _member: Member,
  village_id: Str,
  topic_id: Str,
) -> List<(Text, Question)> {
  db.questions.all_with_key(it => it.thread, (village_id, topic_id)).to_list()
}

// Those that were heard in this telling, or that it has left in the inbox.
pub fn question_ids_marked_by(db: State, _member: Member, telling_id: Str) -> List<Text> {
  db.questions.all_with_key(it => it.telling, telling_id).keys()
}

pub fn questions_settled_by(db: State, _member: Member, telling_id: Str) -> List<Question> {
  db.questions
    .all_with_key(it => it.telling, telling_id)
    .values()
    .filter(it => it.hearing is not none)
}

// The questions that these tellings didn't fit, wherever they are now.
pub fn questions_sent_back_by(
  db: State,
  _member: Member,
  tellings: [Telling],
) -> List<(Text, Question)> {
  ids = tellings.flat_map(telling => telling.outcomes.keys().filter(id => telling.did_not_fit(id)))
  db.questions.get_all(Set.of(ids).keys())
}

// ## Farmers

// Returns the name of the farmer who asked, if it was noted and the member works in their village.
pub fn farmer(db: State, member: Member, question_id: Str) -> Text? {
  claim if result is not none {
    member.role is :agent
      and db.farmers.row(question_id) is some(row)
      and db.assignments.row((row.owner, member.id)) is not none
  }

  stored = try visible_farmer(db, member, question_id)
  Text((try stored.read(private_rows.read_as(stored.owner))).name)
}

// Returns the saved data with no farmers' names but those that the member may see on these
// questions. A reply that's made from this can't give away any other, whatever code makes it. The
// copy is cheap, since it shares its tables with the original.
pub fn redacted(db: State, member: Member, question_ids: [Text]) -> State {
  claim identical(result, State { ..db, farmers: result.farmers })

  var visible = copy db
  visible.farmers = table_of(question_ids.map(id => (copy id, visible_farmer(db, member, id))))
  visible
}

fn visible_farmer(db: State, member: Member, question_id: Str) -> Private<Farmer>? {
  stored = try db.farmers.get(question_id)
  if is_assigned(db, member, stored.owner) { stored } else { none }
}

fn table_of(rows: [(Text, Private<Farmer>?)]) -> store.Table<Text, Private<Farmer>> {
  var farmers = store.Table<Text, Private<Farmer>>()
  for (id, row) in rows {
    if row is some(stored) { farmers.put(id, stored) }
  }

  farmers
}

// ## Topics

pub fn topics(db: State, _member: Member) -> List<(Text, Topic)> { db.topics.all().to_list() }

pub fn topic(db: State, _member: Member, id: Str) -> Topic {
  db.topics.get(id) else fail calls.not_found("There's no such topic.")
}

pub fn has_topic(db: State, _member: Member, id: Str) -> Bool { db.topics.has(id) }

// ## Tellings

pub fn tellings_at(db: State, _member: Member, village_id: Str) -> List<(Text, Telling)> {
  db.tellings.all_with_key(it => it.village, village_id).to_list()
}

pub fn tellings_of(db: State, _member: Member, topic_id: Str) -> List<Telling> {
  db.tellings.all_with_key(it => it.topic, topic_id).values()
}

pub fn tellings_of_thread(
  db: State,
  _member: Member,
  village_id: Str,
  topic_id: Str,
) -> List<(Text, Telling)> {
  db.tellings.all_with_key(it => it.thread, (village_id, topic_id)).to_list()
}

// What one telling says of a question that it didn't fit.
pub data Misfit { topic_id: Text, version: Int, told_on: Date, told_by: Text, reason: Reason }

// In the order that they were recorded. This copies no telling, since one may have many reasons.
pub fn misfits_of(db: State, _member: Member, question_id: Str) -> List<Misfit> {
  claim every id: Text {
    if db.tellings.row(id) is some(telling) and misfit_in(telling, question_id) is some(it) {
      result.has(it)
    }
  }

  claim every it in result {
    any id: Text {
      db.tellings.row(id) is some(telling) and misfit_in(telling, question_id) == it
    }
  }

  db.tellings.all_with_key(it => it.misfit, question_id).keys().filter_map(id => {
    try db.tellings.read(id, telling => misfit_in(telling, question_id))
  })
}

fn misfit_in(telling: Telling, question_id: Str) -> Misfit? {
  :did_not_fit(reason) = try telling.outcomes.get(question_id) else return none
  Telling { topic_id, version, told_on, told_by, .. } = telling
  Misfit { topic_id, version, told_on, told_by, reason }
}

// ## Attempts

pub fn attempts_at(db: State, _member: Member, village_id: Str) -> List<(Text, Attempt)> {
  db.attempts.all_with_key(it => it.village, village_id).to_list()
}

pub fn attempts_of_thread(
  db: State,
  _member: Member,
  village_id: Str,
  topic_id: Str,
) -> List<(Text, Attempt)> {
  db.attempts.all_with_key(it => it.thread, (village_id, topic_id)).to_list()
}

// ## Undoing

// This is for a telling or an attempt. An agent who is disabled or given another role has lost
// their assignments too.
pub fn may_undo(db: State, member: Member, village_id: Str, recorder_id: Str) -> Bool {
  is_assigned(db, member, village_id)
    and (recorder_id == member.id or not db.assignments.has((village_id, recorder_id)))
}

pub fn telling_to_undo(db: State, member: Member, id: Str) -> Telling {
  telling = db.tellings.get(id) else fail calls.not_found("That telling has already been undone.")
  check_may_undo(db, member, telling.village_id, telling.told_by, "a telling")
  telling
}

pub fn attempt_to_undo(db: State, member: Member, id: Str) -> Attempt {
  attempt = db.attempts.get(id) else fail calls.not_found("That attempt has already been undone.")
  check_may_undo(db, member, attempt.village_id, attempt.tried_by, "an attempt")
  attempt
}

fn check_may_undo(db: State, member: Member, village_id: Str, recorder_id: Str, what: Str) {
  check_assigned(db, member, village_id)
  if not may_undo(db, member, village_id, recorder_id) {
    fail calls.forbidden(
      "Only the agent who recorded {what} can undo it, while they're assigned to its village."
    )
  }
}
