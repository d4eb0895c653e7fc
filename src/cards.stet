// A card is one answer on a village's list, with the questions there that are still owed it. This
// works out what's on one, both to show it and to check what an agent records on it.
import calls { Seen }
import time { Date }
import ./access { Member }
import ./answers { ShownAnswer }
import ./attempts { RecentAttempts }
import ./ledger
import ./owed
import ./questions { ShownQuestion }
import ./records { Question }
import ./state { State }

// `questions` is empty if the village is only owed a correction.
pub data Card {
  key topic_id: Text,
  title: Text,
  answers: List<ShownAnswer>,
  questions: List<ShownQuestion>,
  days_waited: Int,
  is_correction: Bool,
  last_told_on: Date?,
  attempts: RecentAttempts?,
  errand: Errand,
}

// The part of a card that the page sends back with a telling, to say what the agent was looking at.
// If the answer is changed or another question joins it, they have to look again.
pub data Errand { village_id: Text, topic_id: Text, latest_version: Int, question_ids: List<Text> }

pub fn card(
  db: State,
  member: Member,
  village_id: Str,
  topic_id: Str,
  days_waited: Int,
  today: Date,
) -> Card {
  claim if db.is_valid() { succeeds == (db.topics.row(topic_id) is not none) }
  claim if succeeds {
    result.topic_id == topic_id
      and result.days_waited == days_waited
      and has_true_contents(db, village_id, result)
  }

  topic = access.topic(db, member, topic_id)
  thread = ledger.thread_of(db, member, village_id, topic_id)
  unheard = unheard_questions(db, member, village_id, topic_id)
  prove if db.is_valid() {
    every row in unheard { db.has_rows_of(row.1) }
  }

  Card {
    topic_id,
    title: topic.title,
    answers: answers.shown(db, topic),
    questions: questions.oldest_first(db, member, today, unheard),
    days_waited,
    is_correction: thread.first_missed_correction() is not none,
    last_told_on: thread.last_told_on(),
    attempts: attempts.recent(db, member, village_id, topic_id, thread.last_told_on()),
    errand: errand(db, member, village_id, topic_id),
  }
}

fn errand(db: State, member: Member, village_id: Str, topic_id: Str) -> Errand {
  claim succeeds == (db.topics.row(topic_id) is not none)
  claim if succeeds {
    result.village_id == village_id and result.topic_id == topic_id and is_current(db, result)
  }

  Errand {
    village_id,
    topic_id,
    latest_version: access.topic(db, member, topic_id).answers.size,
    question_ids: unheard_questions(db, member, village_id, topic_id).map(row => copy row.0),
  }
}

pub fn unheard_questions(
  db: State,
  member: Member,
  village_id: Str,
  topic_id: Str,
) -> List<(Text, Question)> {
  claim every id: Text {
    (any row in result { row.0 == id }) == owed.is_on_card(db, village_id, topic_id, id)
  }

  claim every (id, question) in result { db.questions.row(id) == question }
  claim every i in 1..result.size { result[i - 1].0 < result[i].0 }

  access.questions_of_thread(db, member, village_id, topic_id).filter(row => row.1.hearing is none)
}

// Refuses an errand if its card has changed since.
pub fn check_is_current(db: State, agent: Member, seen: Seen<Errand>) {
  claim succeeds == (db.topics.row(seen.value.topic_id) is not none and is_current(db, seen.value))

  current = errand(db, agent, seen.value.village_id, seen.value.topic_id)
  prove if is_current(db, seen.value) { seen.value.question_ids == current.question_ids } by {
    same_members_sorted(seen.value.question_ids, current.question_ids, (a, b) => a < b)
  }

  seen.check_unchanged(current)
}

// ## For the claims

pub spec fn has_true_contents(db: State, village_id: Str, card: Card) -> Bool {
  topic_id = card.topic_id
  answers.are_shown(owed.answers(db, topic_id), card.answers)
    and card.is_correction == owed.is_owed_a_correction(db, village_id, topic_id)
    and (every id: Text {
      (any it in card.questions { it.id == id }) == owed.is_on_card(db, village_id, topic_id, id)
    })
    and card.errand.village_id == village_id
    and card.errand.topic_id == topic_id
    and is_current(db, card.errand)
}

// Whether the errand has the latest version, and the unheard questions in the order of their ids.
pub spec fn is_current(db: State, errand: Errand) -> Bool {
  errand.latest_version == owed.answers(db, errand.topic_id).size
    and (every i in 1..errand.question_ids.size {
      errand.question_ids[i - 1] < errand.question_ids[i]
    })
    and (every id: Text {
      errand.question_ids.has(id) == owed.is_on_card(db, errand.village_id, errand.topic_id, id)
    })
}
