// How an agent records that an answer was told in a village.
import calls { Seen }
import time { Date }
import server/backend { Tx }
import ./access { Member }
import ./account
import ./ledger
import ./owed
import ./questions
import ./records { Hearing, Label, Note, Question, QuestionText, Telling, Version }
import ./state { State }
import ./thread { Thread }

// What an agent's list said was to be told. If the answer is changed or another question joins it,
// they have to look again before they record it.
pub data Errand { village_id: Text, topic_id: Text, latest_version: Int, question_ids: List<Text> }

pub fn errand(db: State, member: Member, village_id: Str, topic_id: Str) -> Errand {
  claim succeeds == (db.topics.row(topic_id) is not none)
  claim if succeeds { result.village_id == village_id and result.topic_id == topic_id and is_current(db, result) }

  Errand {
    village_id,
    topic_id,
    latest_version: access.topic(db, member, topic_id).answers.size,
    question_ids: unheard_questions(db, member, village_id, topic_id).map(row => copy row.0),
  }
}

pub spec fn is_current(db: State, errand: Errand) -> Bool {
  errand.latest_version == owed.answers(db, errand.topic_id).size
    and (every id: Text {
      errand.question_ids.has(id) == owed.is_unheard(db, errand.village_id, errand.topic_id, id)
    })
}

pub fn unheard_questions(
  db: State,
  member: Member,
  village_id: Str,
  topic_id: Str,
) -> List<(Text, Question)> {
  claim every id: Text { (any row in result { row.0 == id }) == owed.is_unheard(db, village_id, topic_id, id) }

  access.questions_of_thread(db, member, village_id, topic_id).filter(row => row.1.hearing is none)
}

// `version` is the one that was read out, which may be older than the latest if the list was
// printed.
pub data Report {
  told_on: Date,
  version: Version,
  note: Note? = none,
  follow_up: QuestionText? = none,
  farmer: Label? = none,
}

export mutation tell(edit db: State, edit tx: Tx, seen: Seen<Errand>, report: Report) -> Text {
  agent = access.actor(tx, :carry)
  Errand { village_id, topic_id, .. } = seen.value
  Report { told_on, version, note, .. } = report
  access.check_assigned(db, agent, village_id)

  thread = ledger.thread_of(db, agent, village_id, topic_id)
  check_is_owed(db, thread)
  seen.check_unchanged(errand(db, agent, village_id, topic_id))
  check_report(thread, report, time.date(tx.now))
  telling = Telling { village_id, topic_id, version, told_on, told_by: agent.id, note }
  check_settles_something(thread, telling)

  id = tx.new_id()
  db.tellings.insert(id, telling)
  settle(edit db, seen.value.question_ids, id, telling)
  add_follow_up(edit db, edit tx, telling, report)
  id
}

fn check_is_owed(db: State, thread: Thread) {
  if thread.waiting_since() is not none { return }
  last = thread.tellings.last() else fail calls.invalid("This village is no longer in that topic.")
  fail calls.invalid("{account.name_of(db, last.told_by)} has already recorded this as told.")
}

fn check_report(thread: Thread, report: Report, today: Date) {
  answer = thread.answers.get(report.version - 1)
    else fail calls.invalid("That answer hasn't been written yet.")
  if report.version < (thread.heard_version() else 0) {
    fail calls.invalid("The village has already heard a newer version.", field: "version")
  }

  if report.told_on > today { fail wrong_day("That day hasn't come yet.") }
  if report.told_on < answer.written_on {
    fail wrong_day("That version of the answer wasn't written until {answer.written_on}.")
  }

  if thread.last_told_on() is some(last) and report.told_on < last {
    fail wrong_day("The village was last told this on {last}, which is after that day.")
  }
}

fn wrong_day(reason: Str) -> calls.CallError { calls.invalid(reason, field: "told_on") }

fn check_settles_something(thread: Thread, telling: Telling) {
  if thread.questions.any(question => question.is_settled_by(telling)) { return }
  as_told = Thread { ..thread, answers: thread.answers[..telling.version] }
  if as_told.first_missed_correction() is some(since) and since <= telling.told_on { return }

  joined_on = thread.questions.filter(it => it.hearing is none).map(it => it.joined_on()).min()
    else fail wrong_day("On that day, the village wasn't waiting for that version of the answer.")
  fail wrong_day(
    "On that day, the village wasn't waiting for this answer. Its question joined the topic on {joined_on}."
  )
}

// A question that was asked, or joined the topic, after the day told stays unheard.
fn settle(edit db: State, question_ids: [Text], telling_id: Str, telling: Telling) {
  hearing = Hearing { telling_id, on: telling.told_on }
  for id in question_ids {
    invariant every other: Text {
      is_only_settled((old db).questions.row(other), db.questions.row(other), telling_id, telling)
    }

    question = db.questions.get(id) else continue
    if question.is_settled_by(telling) { db.questions.put(id, Question { ..question, hearing }) }
  }
}

spec fn is_only_settled(was: Question?, now: Question?, telling_id: Str, telling: Telling) -> Bool {
  earlier = was else return now is none
  hearing = Hearing { telling_id, on: telling.told_on }
  now == was or (earlier.is_settled_by(telling) and now == Question { ..earlier, hearing })
}

fn add_follow_up(edit db: State, edit tx: Tx, telling: Telling, report: Report) {
  text = report.follow_up else return
  follow_up = Question {
    village_id: telling.village_id,
    text,
    asked_on: telling.told_on,
    typed_by: telling.told_by,
    follows_topic_id: telling.topic_id,
  }

  _ = questions.add(edit db, edit tx, follow_up, report.farmer)
}

// For a telling that was recorded by mistake. The village's wait goes on from where it began.
export mutation undo(edit db: State, edit tx: Tx, id: Text) {
  agent = access.actor(tx, :carry)
  telling = db.tellings.get(id) else fail calls.not_found("That telling has already been undone.")
  access.check_assigned(db, agent, telling.village_id)
  if not access.may_undo(db, agent, telling) {
    fail calls.forbidden("Only the agent who recorded a telling can undo it.")
  }

  unsettle(edit db, id)
  db.tellings.remove(id)
}

fn unsettle(edit db: State, telling_id: Str) {
  ids = db.questions.all_with_key(it => it.telling, telling_id).keys()
  for done, id in ids {
    invariant every other: Text {
      is_only_unsettled((old db).questions.row(other), db.questions.row(other), telling_id)
    }

    invariant every i in 0..done { db.questions.row(ids[i])?.hearing is none }

    _ = db.questions.update(id, question => { question.hearing = none })
  }
}

spec fn is_only_unsettled(was: Question?, now: Question?, telling_id: Str) -> Bool {
  earlier = was else return now is none
  now == was
    or (earlier.hearing?.telling_id == telling_id and now == Question { ..earlier, hearing: none })
}
