// How an agent records that an answer was told in a village.
import calls { Seen }
import time { Date }
import server/backend { Tx }
import ./access { Member }
import ./cards { Errand }
import ./ledger
import ./outcomes
import ./owed
import ./questions
import ./records { Label, Note, Outcome, Question, QuestionText, Telling, Version }
import ./rules
import ./state { State }
import ./thread { Thread }
import ./too_late

// `version` is the one that was read out, which may be older than the latest if the list was
// printed.
pub data Report {
  told_on: Date,
  version: Version,
  note: Note? = none,
  follow_up: QuestionText? = none,
  farmer: Label? = none,
}

// `marked` has an outcome for each of the errand's questions, by id.
export mutation tell(
  edit db: State,
  edit tx: Tx,
  seen: Seen<Errand>,
  report: Report,
  marked: Map<Text, Outcome>,
) -> Text {
  spec reported = Telling {
    village_id: seen.value.village_id,
    topic_id: seen.value.topic_id,
    version: report.version,
    told_on: report.told_on,
    told_by: old tx.user_id,
    note: report.note,
    outcomes: marked,
  }

  // A valid telling is accepted, and no other.
  claim succeeds
    == (rules.is_agent_of(old db, old tx, reported.village_id)
      and (old db).villages.row(reported.village_id) is not none
      and cards.is_current(old db, seen.value)
      and could_have_happened(old db, reported, time.date(old tx.now))
      and outcomes.are_possible(old db, reported)
      and brings_news(old db, reported))

  claim if succeeds {
    db.tellings.row(result) == reported and db.tellings.differs_only_at(old db.tellings, result)
  }

  // Each outcome is carried out, and no other question changes.
  claim if succeeds {
    every id: Text {
      if (old db).questions.row(id) is some(it) {
        db.questions.row(id) == outcomes.as_left(it, id, result, reported)
      }
    }
  }

  // Whatever else becomes of it, a question that isn't marked Heard still waits from the day asked.
  claim if succeeds {
    every id: Text {
      if owed.unheard(old db, id) is some(was) and marked.get(id) is not some(:heard) {
        owed.unheard(db, id) is some(now)
          and now.village_id == was.village_id
          and now.asked_on == was.asked_on
      }
    }
  }

  // A follow-up is a new question from the same village, dated the day of the telling.
  claim if succeeds and report.follow_up is some(text) {
    any id: Text {
      (old db).questions.row(id) is none
        and db.questions.row(id) == Question {
          village_id: reported.village_id,
          text,
          asked_on: reported.told_on,
          typed_by: reported.told_by,
          follows_topic_id: reported.topic_id,
        }
    }
  }

  agent = access.actor(tx, :carry)
  Errand { village_id, topic_id, .. } = seen.value
  Report { told_on, version, note, .. } = report
  access.check_assigned(db, agent, village_id)
  telling = Telling {
    village_id,
    topic_id,
    version,
    told_on,
    told_by: agent.id,
    note,
    outcomes: marked,
  }

  check_telling(db, agent, seen, telling, time.date(tx.now))

  id = tx.new_id()
  db.tellings.insert(id, telling)
  outcomes.carry_out(edit db, id, telling)
  add_follow_up(edit db, edit tx, telling, report)
  id
}

fn check_telling(db: State, agent: Member, seen: Seen<Errand>, telling: Telling, today: Date) {
  proved require seen.value.village_id == telling.village_id
    and seen.value.topic_id == telling.topic_id

  claim succeeds
    == (cards.is_current(db, seen.value)
      and could_have_happened(db, telling, today)
      and outcomes.are_possible(db, telling)
      and brings_news(db, telling))

  Telling { village_id, topic_id, .. } = telling
  proof news_is_owed(db, telling)
  thread = too_late.owed_thread(db, agent, village_id, topic_id, seen.value.question_ids)
  proof threads_judge_as_rows_do(db, thread, telling, today)
  cards.check_is_current(db, agent, seen)
  check_report(thread, telling, today)
  outcomes.check(db, agent, telling)
  check_has_news(thread, telling)
}

fn check_report(thread: Thread, telling: Telling, today: Date) {
  claim succeeds == fits(thread, telling, today)

  answer = thread.answers.get(telling.version - 1)
    else fail calls.invalid("That answer hasn't been written yet.")
  if telling.version < (thread.heard_version() else 0) {
    fail calls.invalid("The village has already heard a newer version.", field: "version")
  }

  if telling.told_on > today { fail wrong_day("That day hasn't come yet.") }
  if telling.told_on < answer.written_on {
    fail wrong_day("That version of the answer wasn't written until {answer.written_on}.")
  }

  if thread.last_told_on() is some(last) and telling.told_on < last {
    fail wrong_day("The village was last told this on {last}, which is after that day.")
  }
}

fn wrong_day(reason: Str) -> calls.CallError { calls.invalid(reason, field: "told_on") }

fn check_has_news(thread: Thread, telling: Telling) {
  proved require telling.version <= thread.answers.size

  claim succeeds == has_news(thread, telling)

  if telling.outcomes.any((_, outcome) => outcome is not :not_reached) { return }
  as_told = Thread { ..thread, answers: thread.answers[..telling.version] }
  if as_told.first_missed_correction() is some(since) and since <= telling.told_on { return }

  unheard = thread.questions.filter(it => it.hearing is none)
  if unheard.any(it => it.had_joined_by(telling.told_on)) {
    fail calls.invalid(
      "Nobody was reached, so this isn't a telling. Use “Couldn't tell it” instead."
    )
  }

  joined_on = unheard.map(it => it.joined_on()).min()
    else fail wrong_day("On that day, the village wasn't waiting for that version of the answer.")
  fail wrong_day(
    "On that day, the village wasn't waiting for this answer. Its question joined the topic on {joined_on}."
  )
}

fn add_follow_up(edit db: State, edit tx: Tx, telling: Telling, report: Report) {
  text = report.follow_up else return
  follow_up = Question {
    village_id: telling.village_id,
    text,
    asked_on: telling.told_on,
    typed_by: telling.told_by,
    follows_topic_id: telling.topic_id,
  }

  _ = questions.add(edit db, edit tx, follow_up, report.farmer)
}

// For a telling that was recorded by mistake. The village's wait goes on from where it began.
export mutation undo(edit db: State, edit tx: Tx, id: Text) {
  claim succeeds
    == ((old db).tellings.row(id) is some(it)
      and rules.is_agent_of(old db, old tx, it.village_id)
      and (it.told_by == old tx.user_id
        or (old db).assignments.row((it.village_id, it.told_by)) is none)
      and (old db).villages.row(it.village_id) is not none)
  claim if succeeds {
    db.tellings.row(id) is none and db.tellings.differs_only_at(old db.tellings, id)
  }

  claim if succeeds and (old db).tellings.row(id) is some(undone) {
    every question_id: Text {
      db.questions.row(question_id)
        == outcomes.as_restored((old db).questions.row(question_id), id, undone.topic_id)
    }
  }

  agent = access.actor(tx, :carry)
  telling = access.telling_to_undo(db, agent, id)
  if not access.has_topic(db, agent, telling.topic_id) {
    panic("a telling's topic is never removed")
  }

  outcomes.take_back(edit db, agent, id, telling.topic_id)
  db.tellings.remove(id)
}

// ## For the claims

spec fn could_have_happened(db: State, telling: Telling, today: Date) -> Bool {
  answer = owed.answers(db, telling.topic_id).get(telling.version - 1) else return false
  answer.written_on <= telling.told_on <= today
    and (every id: Text {
      if owed.told(db, telling.village_id, telling.topic_id, id) is some(earlier) {
        earlier.version <= telling.version and earlier.told_on <= telling.told_on
      }
    })
}

// Whether it reached anyone, or carries a correction that the village was owed by then.
spec fn brings_news(db: State, telling: Telling) -> Bool {
  (any _, outcome in telling.outcomes { outcome is not :not_reached })
    or (any i, answer in owed.answers(db, telling.topic_id) {
      i < telling.version
        and answer.is_correction
        and answer.written_on <= telling.told_on
        and owed.has_only_heard_before(db, telling.village_id, telling.topic_id, i)
    })
}

// `fits` and `has_news` say the same of a thread as those do of the saved rows.
spec fn fits(thread: Thread, telling: Telling, today: Date) -> Bool {
  answer = thread.answers.get(telling.version - 1) else return false
  answer.written_on <= telling.told_on <= today
    and (every it in thread.tellings {
      it.version <= telling.version and it.told_on <= telling.told_on
    })
}

spec fn has_news(thread: Thread, telling: Telling) -> Bool {
  (any _, outcome in telling.outcomes { outcome is not :not_reached })
    or (any i in 0..telling.version {
      thread.has_missed(i) and thread.answers[i].written_on <= telling.told_on
    })
}

// So a valid telling is never refused as too late.
proof fn news_is_owed(db: State, telling: Telling) {
  claim if outcomes.are_possible(db, telling) and brings_news(db, telling) {
    owed.is_owed(db, telling.village_id, telling.topic_id)
  }

  owed.unheard_questions_are_owed(db)
  owed.missed_corrections_are_owed(db, telling.village_id, telling.topic_id)
}

proof fn threads_judge_as_rows_do(db: State, thread: Thread, telling: Telling, today: Date) {
  require ledger.is_whole(db, telling.village_id, telling.topic_id, thread)

  claim fits(thread, telling, today) == could_have_happened(db, telling, today)
  claim has_news(thread, telling) == brings_news(db, telling)

  prove every i, answer in thread.answers {
    thread.has_missed(i)
      == (answer.is_correction
        and owed.has_only_heard_before(db, telling.village_id, telling.topic_id, i))
  }
}
