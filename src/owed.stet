// What a village is owed, said of the saved rows and straight from NOTES.md. Only claims use these.
// They call no index and none of the code that they check, so that one slip can't change both.
import time { Date }
import ./records { Answer, Question, Telling }
import ./state { State }

// The question that has this id, if this village asked it and it's waiting to be grouped.
pub spec fn unsorted(db: State, village_id: Str, id: Str) -> Question? {
  question = db.questions.row(id) else return none
  is_in_inbox = question.topic_id is none and not question.is_withdrawn
  if is_in_inbox and question.village_id == village_id { question } else { none }
}

// The question that has this id, if this village asked it in this topic.
pub spec fn asked(db: State, village_id: Str, topic_id: Str, id: Str) -> Question? {
  question = db.questions.row(id) else return none
  if question.village_id == village_id and question.topic_id == topic_id { question } else { none }
}

// The question that has this id, if its village is still waiting to hear, in a topic or the inbox.
pub spec fn unheard(db: State, id: Str) -> Question? {
  question = db.questions.row(id) else return none
  if question.hearing is none and not question.is_withdrawn { question } else { none }
}

// Whether the question belongs on this village's card for this topic.
pub spec fn is_on_card(db: State, village_id: Str, topic_id: Str, id: Str) -> Bool {
  unheard(db, id) is some(it) and it.village_id == village_id and it.topic_id == topic_id
}

// The telling that has this id, if it told this topic's answer in this village.
pub spec fn told(db: State, village_id: Str, topic_id: Str, id: Str) -> Telling? {
  telling = db.tellings.row(id) else return none
  if telling.village_id == village_id and telling.topic_id == topic_id { telling } else { none }
}

// Whether this version of the topic's answer, or a newer one, didn't fit the question.
pub spec fn is_ruled_out(db: State, question_id: Str, topic_id: Str, version: Int) -> Bool {
  any id: Text {
    db.tellings.row(id) is some(it)
      and it.topic_id == topic_id
      and it.version >= version
      and it.outcomes.get(question_id) is some(:did_not_fit(_))
  }
}

pub spec fn answers(db: State, topic_id: Str) -> [Answer] {
  topic = db.topics.row(topic_id) else return []
  topic.answers
}

pub spec fn is_in_topic(db: State, village_id: Str, topic_id: Str) -> Bool {
  any id: Text {
    asked(db, village_id, topic_id, id) is not none
      or told(db, village_id, topic_id, id) is not none
  }
}

// Whether the village has been told this answer, but only in versions from before `answers[i]`.
pub spec fn has_only_heard_before(db: State, village_id: Str, topic_id: Str, i: Int) -> Bool {
  (any id: Text { told(db, village_id, topic_id, id) is not none })
    and (every id: Text {
      if told(db, village_id, topic_id, id) is some(telling) { telling.version <= i }
    })
}

// Whether the village asked a question on this day, and hasn't heard the answer.
pub spec fn has_asked_on(db: State, village_id: Str, topic_id: Str, day: Date) -> Bool {
  any id: Text {
    asked(db, village_id, topic_id, id) is some(question)
      and question.hearing is none
      and question.asked_on == day
  }
}

// Whether the village had asked about the topic by this day, or been told its answer.
pub spec fn had_come_in_by(db: State, village_id: Str, topic_id: Str, day: Date) -> Bool {
  (any id: Text {
    asked(db, village_id, topic_id, id) is some(it) and it.asked_on <= day
  })
    or (any id: Text {
      told(db, village_id, topic_id, id) is some(it) and it.told_on <= day
    })
}

// Whether advice that the village heard had been corrected by this day, and it hasn't been told so.
pub spec fn was_corrected_by(db: State, village_id: Str, topic_id: Str, day: Date) -> Bool {
  any i, answer in answers(db, topic_id) {
    answer.is_correction
      and answer.written_on <= day
      and has_only_heard_before(db, village_id, topic_id, i)
  }
}

pub spec fn is_owed_a_correction(db: State, village_id: Str, topic_id: Str) -> Bool {
  any i, answer in answers(db, topic_id) {
    answer.is_correction and has_only_heard_before(db, village_id, topic_id, i)
  }
}

pub spec fn is_owed_from(db: State, village_id: Str, topic_id: Str, day: Date) -> Bool {
  has_asked_on(db, village_id, topic_id, day)
    or (was_corrected_by(db, village_id, topic_id, day)
      and had_come_in_by(db, village_id, topic_id, day))
}

pub spec fn is_owed(db: State, village_id: Str, topic_id: Str) -> Bool {
  any day: Date { is_owed_from(db, village_id, topic_id, day) }
}

// Whether `since` is the first day from which the village is owed this topic's answer.
pub spec fn began_waiting(db: State, village_id: Str, topic_id: Str, since: Date) -> Bool {
  is_owed_from(db, village_id, topic_id, since)
    and (every day: Date {
      not is_owed_from(db, village_id, topic_id, day) or since <= day
    })
}

pub spec fn has_waited(db: State, village_id: Str, topic_id: Str, today: Date, days: Int) -> Bool {
  any since: Date {
    began_waiting(db, village_id, topic_id, since)
      and days == today.day_number() - since.day_number()
  }
}

// Whether the village is still waiting for something from at least `days` ago.
pub spec fn is_kept_waiting(db: State, village_id: Str, today: Date, days: Int) -> Bool {
  last_day = today.day_number() - days
  (any id: Text {
    unsorted(db, village_id, id) is some(it) and it.asked_on.day_number() <= last_day
  })
    or (any topic_id: Text {
      any since: Date {
        began_waiting(db, village_id, topic_id, since) and since.day_number() <= last_day
      }
    })
}

// ## Lemmas

// However the rules above are worded, a question that hasn't been heard leaves its village owed.
pub proof fn unheard_questions_are_owed(db: State) {
  claim every id: Text {
    if db.questions.row(id) is some(it) and it.hearing is none and it.topic_id is some(topic_id) {
      asked(db, it.village_id, topic_id, id) == it
        and is_owed_from(db, it.village_id, topic_id, it.asked_on)
        and is_owed(db, it.village_id, topic_id)
    }
  }
}

// So does a correction that it has missed.
pub proof fn missed_corrections_are_owed(db: State, village_id: Str, topic_id: Str) {
  claim if is_owed_a_correction(db, village_id, topic_id) { is_owed(db, village_id, topic_id) }

  prove every id: Text {
    every i, answer in answers(db, topic_id) {
      if told(db, village_id, topic_id, id) is some(it)
          and answer.is_correction
          and has_only_heard_before(db, village_id, topic_id, i) {
        is_owed_from(db, village_id, topic_id, it.told_on)
          or is_owed_from(db, village_id, topic_id, answer.written_on)
      }
    }
  }
}

// And no wait begins before the village had asked about the topic, or been told of it.
pub proof fn no_wait_begins_before_asking(db: State, village_id: Str, topic_id: Str, since: Date) {
  require began_waiting(db, village_id, topic_id, since)

  claim any id: Text {
    (asked(db, village_id, topic_id, id) is some(question) and question.asked_on <= since)
      or (told(db, village_id, topic_id, id) is some(telling) and telling.told_on <= since)
  }
}

pub proof fn day_numbers_keep_order(a: Date, b: Date) {
  claim (a <= b) == (a.day_number() <= b.day_number())

  time.day_number_matches_epoch_day(a)
  time.day_number_matches_epoch_day(b)
  time.epoch_day_is_monotonic(b, a)
}

// So what's proved of `access.redacted`'s copy is true of the saved data too.
pub proof fn names_do_not_matter(
  a: State,
  b: State,
  village_id: Str,
  topic_id: Str,
  today: Date,
  days: Int,
) {
  require identical(b, State { ..a, farmers: b.farmers })

  claim is_owed_a_correction(a, village_id, topic_id)
    == is_owed_a_correction(b, village_id, topic_id)
  claim is_owed(a, village_id, topic_id) == is_owed(b, village_id, topic_id)
  claim has_waited(a, village_id, topic_id, today, days)
    == has_waited(b, village_id, topic_id, today, days)

  prove every day: Date {
    is_owed_from(a, village_id, topic_id, day) == is_owed_from(b, village_id, topic_id, day)
  }

  prove every since: Date {
    began_waiting(a, village_id, topic_id, since) == began_waiting(b, village_id, topic_id, since)
  }
}
