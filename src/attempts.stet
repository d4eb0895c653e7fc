// How an agent records that an answer couldn't be told. Nothing that's owed depends on these rows.
import calls
import time { Date }
import server/backend { Tx }
import ./access { Member }
import ./account
import ./owed
import ./records { Attempt, Reason }
import ./rules
import ./state { State }
import ./too_late

// `card_ids` are the ids of the card's questions. It keeps that name because open pages send it.
export mutation record(
  edit db: State,
  edit tx: Tx,
  village_id: Text,
  topic_id: Text,
  tried_on: Date,
  reason: Reason,
  card_ids: List<Text> = [],
) -> Text {
  claim succeeds
    == (rules.is_agent_of(old db, old tx, village_id)
      and (old db).villages.row(village_id) is not none
      and owed.is_owed(old db, village_id, topic_id)
      and owed.answers(old db, topic_id).first() is some(first)
      and first.written_on <= tried_on <= time.date(old tx.now))

  // It's saved as it was reported, and nothing else changes.
  claim identical(db, State { ..old db, attempts: db.attempts })
  claim if succeeds {
    db.attempts.row(result)
        == Attempt { village_id, topic_id, tried_on, tried_by: old tx.user_id, reason }
      and db.attempts.differs_only_at(old db.attempts, result)
      and (old db).attempts.row(result) is none
  }

  agent = access.actor(tx, :carry)
  access.check_assigned(db, agent, village_id)
  thread = too_late.owed_thread(db, agent, village_id, topic_id, question_ids: card_ids)
  first = thread.answers.first() else fail calls.invalid("That answer hasn't been written yet.")
  if tried_on > time.date(tx.now) { fail wrong_day("That day hasn't come yet.") }
  if tried_on < first.written_on {
    fail wrong_day("This topic wasn't answered until {first.written_on}.")
  }

  id = tx.new_id()
  db.attempts.insert(id, Attempt { village_id, topic_id, tried_on, tried_by: agent.id, reason })
  id
}

fn wrong_day(reason: Str) -> calls.CallError { calls.invalid(reason, field: "tried_on") }

export mutation undo(edit db: State, edit tx: Tx, id: Text) {
  claim succeeds
    == ((old db).attempts.row(id) is some(it)
      and rules.is_agent_of(old db, old tx, it.village_id)
      and (it.tried_by == old tx.user_id
        or (old db).assignments.row((it.village_id, it.tried_by)) is none)
      and (old db).villages.row(it.village_id) is not none)
  claim identical(db, State { ..old db, attempts: db.attempts })
  claim if succeeds {
    db.attempts.row(id) is none and db.attempts.differs_only_at(old db.attempts, id)
  }

  _ = access.attempt_to_undo(db, access.actor(tx, :carry), id)
  db.attempts.remove(id)
}

// How many attempts a card counts, and the day, agent and reason of the latest.
pub data RecentAttempts { count: Int, tried_on: Date, tried_by: Text, reason: Text }

// Returns none if no attempt is dated after the last telling.
pub fn recent(
  db: State,
  member: Member,
  village_id: Str,
  topic_id: Str,
  last_told_on: Date?,
) -> RecentAttempts? {
  since = access.attempts_of_thread(db, member, village_id, topic_id)
    .filter(((_, it)) => it.tried_on > (last_told_on else return true))

  // A later id was recorded later.
  (_, latest) = try since.max_by(((id, it)) => (it.tried_on, copy id))
  RecentAttempts {
    count: since.size,
    tried_on: latest.tried_on,
    tried_by: account.name_of(db, latest.tried_by),
    reason: latest.reason,
  }
}
