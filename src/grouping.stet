// How an agronomist gathers similar questions into topics.
import calls
import time { Date }
import server/backend { Tx }
import ./access { Member }
import ./misfits
import ./owed
import ./records { Question, Title, Topic }
import ./roles { Role }
import ./state { State }

// Returns the new topic's id.
export mutation start_topic(
  edit db: State,
  edit tx: Tx,
  question_ids: List<Text>,
  title: Title,
) -> Text {
  claim if is_agronomist(old tx)
      and question_ids.size > 0
      and (every id in question_ids { is_in_inbox(old db, id) }) {
    succeeds
  }

  claim if succeeds {
    db.topics.row(result) == Topic { title }
      and have_joined(old db, db, result, time.date(old tx.now), id => {
        question_ids.has(id) and is_in_inbox(old db, id)
      })
  }

  agronomist = access.actor(tx, :advise)
  topic_id = tx.new_id()
  db.topics.insert(topic_id, Topic { title })
  chosen = chosen_from_inbox(db, agronomist, question_ids, topic_id)
  put_in_topic(edit db, chosen, topic_id, time.date(tx.now))
  topic_id
}

export mutation add_to_topic(
  edit db: State,
  edit tx: Tx,
  question_ids: List<Text>,
  topic_id: Text,
) {
  claim succeeds
    == (is_agronomist(old tx)
      and (old db).topics.row(topic_id) is not none
      and can_join(old db, question_ids, topic_id)
      and might_fit(old db, question_ids, topic_id))
  claim if succeeds {
    have_joined(old db, db, topic_id, time.date(old tx.now), id => {
      question_ids.has(id) and is_in_inbox(old db, id)
    })
  }

  agronomist = access.actor(tx, :advise)
  check_might_fit(db, agronomist, question_ids, topic_id)
  chosen = chosen_from_inbox(db, agronomist, question_ids, topic_id)
  put_in_topic(edit db, chosen, topic_id, time.date(tx.now))
}

fn check_might_fit(db: State, agronomist: Member, question_ids: [Text], topic_id: Str) {
  claim succeeds == (db.topics.row(topic_id) is not none and might_fit(db, question_ids, topic_id))

  topic = access.topic(db, agronomist, topic_id)
  latest = topic.answers.size
  id = question_ids.first_where(it => misfits.rule_out(db, agronomist, it, topic_id, latest))
    else return
  text = access.question(db, agronomist, id).text
  fail calls.invalid(
    "Version {latest} of “{topic.title}” didn't fit “{text}”. Write a newer version first."
  )
}

// Returns the chosen questions, without any that are in the topic already. If someone else has
// withdrawn one meanwhile, or grouped it elsewhere, the whole choice is refused.
fn chosen_from_inbox(
  db: State,
  agronomist: Member,
  question_ids: [Text],
  topic_id: Str,
) -> List<Text> {
  claim succeeds == can_join(db, question_ids, topic_id)
  claim if succeeds {
    every id: Text {
      result.has(id) == (question_ids.has(id) and is_in_inbox(db, id))
    }
  }

  if question_ids.is_empty() { fail calls.invalid("Choose at least one question.") }
  question_ids.filter(id => {
    question = access.question(db, agronomist, id)
    if question.is_withdrawn { fail calls.invalid("“{question.text}” has been withdrawn.") }
    current = question.topic_id else return true
    if current == topic_id { return false }
    title = access.topic(db, agronomist, current).title
    fail calls.invalid("“{question.text}” has already been grouped under “{title}”.")
  })
}

// Takes an unheard question out of its topic, which leaves it in the inbox. It names the topic,
// since the screen may be out of date.
export mutation take_out(edit db: State, edit tx: Tx, question_id: Text, topic_id: Text) {
  claim succeeds
    == (is_agronomist(old tx)
      and (old db).questions.row(question_id) is some(it)
      and it.topic_id == topic_id
      and it.hearing is none)
  claim if succeeds {
    is_in_inbox(db, question_id) and db.questions.differs_only_at(old db.questions, question_id)
  }

  question = access.question(db, access.actor(tx, :advise), question_id)
  if question.topic_id != topic_id { fail calls.invalid("That question has already been moved.") }
  if question.hearing is not none {
    fail calls.invalid("The village has heard this answer, so its question stays here.")
  }

  db.questions.put(question_id, Question { ..question, topic_id: none, grouped_on: none })
}

// Moves a topic's questions to another, and returns how many moved. One that has been heard stays
// with the answer that it heard.
export mutation move_all(edit db: State, edit tx: Tx, from_id: Text, to_id: Text) -> Int {
  claim succeeds == (is_agronomist(old tx) and can_move(old db, from_id, to_id))
  claim if succeeds {
    have_joined(
      old db,
      db,
      to_id,
      time.date(old tx.now),
      id => owed.unheard(old db, id)?.topic_id == from_id,
    )
  }

  // Farmers' names, titles, answers, tellings and attempts stay as they were.
  claim identical(db, State { ..old db, questions: db.questions })
  claim if fails { identical(db, old db) }

  // No village stops waiting because of a move, or has its wait start again.
  claim every id: Text {
    if (old db).questions.row(id) is some(it) and it.topic_id is not none and it.hearing is none {
      db.questions.row(id)?.topic_id is some(topic_id)
        and owed.is_owed_from(db, it.village_id, topic_id, it.asked_on)
    }
  }

  agronomist = access.actor(tx, :advise)
  title = access.topic(db, agronomist, from_id).title
  if to_id == from_id {
    fail calls.invalid("Choose a topic other than “{title}” itself.")
  }

  if access.question_ids_in(db, agronomist, from_id).is_empty() {
    fail calls.invalid("“{title}” has no question to move.")
  }

  unheard = unheard_ids(db, agronomist, from_id)
  if unheard.is_empty() {
    fail calls.invalid("Every question in “{title}” has been heard, so there's none to move.")
  }

  check_might_fit(db, agronomist, unheard, to_id)
  put_in_topic(edit db, unheard, to_id, time.date(tx.now))
  unheard.size
}

fn unheard_ids(db: State, agronomist: Member, topic_id: Str) -> List<Text> {
  claim succeeds and every id in result { owed.unheard(db, id)?.topic_id == topic_id }
  claim succeeds and every id: Text {
    if owed.unheard(db, id)?.topic_id == topic_id { result.has(id) }
  }

  access.question_ids_in(db, agronomist, topic_id)
    .filter(id => access.question(db, agronomist, id).hearing is none)
}

// The questions may come from the inbox or from another topic. Either way they join today.
fn put_in_topic(edit db: State, question_ids: [Text], topic_id: Str, today: Date) {
  proved require every id in question_ids { db.questions.row(id)?.is_withdrawn == false }

  claim have_joined(old db, db, topic_id, today, id => question_ids.has(id))

  for done, id in question_ids {
    invariant have_joined(old db, db, topic_id, today, other => question_ids[..done].has(other))

    _ = db.questions.update(id, question => {
      question = Question {
        ..question,
        topic_id: Text(topic_id),
        grouped_on: today,
        sent_back: none,
      }
    })
  }
}

// ## For the claims

spec fn is_agronomist(tx: Tx) -> Bool { tx.role == Role.agronomist.rank() }

spec fn is_in_inbox(db: State, id: Str) -> Bool {
  db.questions.row(id) is some(it) and it.topic_id is none and not it.is_withdrawn
}

// A question that's there already is let through, so that sending the same choice twice is
// harmless.
spec fn can_join(db: State, question_ids: [Text], topic_id: Str) -> Bool {
  question_ids.size > 0
    and (every id in question_ids {
      is_in_inbox(db, id) or db.questions.row(id)?.topic_id == topic_id
    })
}

spec fn might_fit(db: State, question_ids: [Text], topic_id: Str) -> Bool {
  every id in question_ids {
    not owed.is_ruled_out(db, id, topic_id, owed.answers(db, topic_id).size)
  }
}

spec fn can_move(db: State, from_id: Str, to_id: Str) -> Bool {
  from_id != to_id
    and db.topics.row(from_id) is not none
    and db.topics.row(to_id) is not none
    and (any id: Text { owed.unheard(db, id)?.topic_id == from_id })
    and (every id: Text {
      if owed.unheard(db, id)?.topic_id == from_id {
        not owed.is_ruled_out(db, id, to_id, owed.answers(db, to_id).size)
      }
    })
}

// Whether the questions that `joins` picks have joined the topic today, with no other change to any
// question.
spec fn have_joined(
  before: State,
  after: State,
  topic_id: Str,
  today: Date,
  joins: fn(Text) -> Bool,
) -> Bool {
  every id: Text {
    if joins(id) and before.questions.row(id) is some(it) {
      after.questions.row(id)
        == Question { ..it, topic_id: Text(topic_id), grouped_on: today, sent_back: none }
    } else {
      after.questions.row(id) == before.questions.row(id)
    }
  }
}
