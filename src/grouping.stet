// How an agronomist gathers similar questions into topics.
import calls
import time { Date }
import server/backend { Tx }
import ./access { Member }
import ./records { Question, Title, Topic }
import ./state { State }

// Returns the new topic's id.
export mutation start_topic(
  edit db: State,
  edit tx: Tx,
  question_ids: List<Text>,
  title: Title,
) -> Text {
  agronomist = access.actor(tx, :advise)
  topic_id = tx.new_id()
  db.topics.insert(topic_id, Topic { title })
  group(edit db, agronomist, question_ids, topic_id, time.date(tx.now))
  topic_id
}

export mutation add_to_topic(
  edit db: State,
  edit tx: Tx,
  question_ids: List<Text>,
  topic_id: Text,
) {
  agronomist = access.actor(tx, :advise)
  _ = access.topic(db, agronomist, topic_id)
  group(edit db, agronomist, question_ids, topic_id, time.date(tx.now))
}

// If someone else has dealt with one of the questions meanwhile, none of them is moved.
fn group(edit db: State, agronomist: Member, question_ids: [Text], topic_id: Str, today: Date) {
  if question_ids.is_empty() { fail calls.invalid("Choose at least one question.") }
  for id in question_ids {
    invariant every other: Text {
      is_only_grouped((old db).questions.row(other), db.questions.row(other), today)
    }

    question = access.question(db, agronomist, id)
    if question.is_withdrawn { fail calls.invalid("“{question.text}” has been withdrawn.") }
    if question.topic_id is some(current) {
      if current == topic_id { continue }
      title = access.topic(db, agronomist, current).title
      fail calls.invalid("“{question.text}” has already been grouped under “{title}”.")
    }

    db.questions.put(id, Question { ..question, topic_id: Text(topic_id), grouped_on: today })
  }
}

spec fn is_only_grouped(was: Question?, now: Question?, today: Date) -> Bool {
  earlier = was else return now is none
  topic_id = now?.topic_id else return now == was
  now == was
    or (earlier.is_unsorted() and now == Question { ..earlier, topic_id, grouped_on: today })
}

// Sends a question back to the inbox. It names the topic, since the screen may be out of date.
export mutation take_out(edit db: State, edit tx: Tx, question_id: Text, topic_id: Text) {
  question = access.question(db, access.actor(tx, :advise), question_id)
  if question.topic_id != topic_id { fail calls.invalid("That question has already been moved.") }
  if question.hearing is not none {
    fail calls.invalid("The village has heard this answer, so its question stays here.")
  }

  db.questions.put(question_id, Question { ..question, topic_id: none, grouped_on: none })
}
