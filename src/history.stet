// What has already been told or tried, for a village's screen and a topic's.
import fields
import time { Date }
import server/backend { User }
import ./access { Member }
import ./account
import ./ledger { days_between }
import ./records { Telling }
import ./roles { Role }
import ./state { State }

pub data OutcomeCounts { heard: Int, not_reached: Int, did_not_fit: Int }

pub OutcomeCounts is fields.Fields

// `days_waited` is for the oldest question that it settled, and is none if it settled none.
// `is_own` is whether the reader recorded it, which `told_by` can't say, since names may be shared.
pub data ShownTelling {
  key id: Text,
  topic_id: Text,
  title: Text,
  version: Int,
  told_on: Date,
  told_by: Text,
  note: Text?,
  days_waited: Int?,
  outcomes: OutcomeCounts,
  is_own: Bool,
  may_undo: Bool,
}

pub ShownTelling is fields.Fields

fn shown(db: State, member: Member, id: Str, telling: Telling) -> ShownTelling {
  claim succeeds == (db.topics.row(telling.topic_id) is not none)
  claim if succeeds {
    result.id == id
      and result.may_undo == access.may_undo(db, member, telling.village_id, telling.told_by)
  }

  settled = access.questions_settled_by(db, member, id)
  asked_on = settled.map(it => it.asked_on).min()
  ShownTelling {
    id,
    topic_id: telling.topic_id,
    title: access.topic(db, member, telling.topic_id).title,
    version: telling.version,
    told_on: telling.told_on,
    told_by: account.name_of(db, telling.told_by),
    note: telling.note.map(note => Text(note)),
    days_waited: asked_on.map(day => days_between(day, telling.told_on)),
    outcomes: OutcomeCounts {
      heard: settled.size,  // This also counts for a telling that was saved with no outcomes.
      not_reached: telling.outcomes.count((_, outcome) => outcome is :not_reached),
      did_not_fit: telling.outcomes.count((_, outcome) => outcome is :did_not_fit(_)),
    },
    is_own: telling.told_by == member.id,
    may_undo: access.may_undo(db, member, telling.village_id, telling.told_by),
  }
}

pub fn of_thread(db: State, member: Member, village_id: Str, topic_id: Str) -> List<ShownTelling> {
  claim if db.topics.row(topic_id) is not none { succeeds }

  rows = access.tellings_of_thread(db, member, village_id, topic_id)
  rows.map(((id, telling)) => shown(db, member, id, telling))
}

// The latest to be recorded comes first.
export query of_village(user: User, db: State, village_id: Text) -> List<ShownTelling> {
  // "Undo" is offered to just those who may.
  claim if succeeds {
    every it in result {
      db.tellings.row(it.id) is some(telling)
        and it.may_undo == is_free_to_undo(db, user, village_id, telling.told_by)
    }
  }

  member = access.viewer(user)
  rows = access.tellings_at(db, member, village_id)
  prove every (id, telling) in rows {
    db.tellings.row(id) == telling and telling.village_id == village_id
  }

  rows.map(((id, telling)) => shown(db, member, id, telling)).reversed()
}

pub data ShownAttempt {
  key id: Text,
  topic_id: Text,
  title: Text,
  tried_on: Date,
  tried_by: Text,
  reason: Text,
  is_own: Bool,
  may_undo: Bool,
}

pub ShownAttempt is fields.Fields

// The latest to be recorded comes first.
export query attempts_at(user: User, db: State, village_id: Text) -> List<ShownAttempt> {
  claim if succeeds {
    every it in result {
      db.attempts.row(it.id) is some(attempt)
        and it.may_undo == is_free_to_undo(db, user, village_id, attempt.tried_by)
    }
  }

  member = access.viewer(user)
  access.attempts_at(db, member, village_id)
    .map(((id, attempt)) => ShownAttempt {
      id,
      topic_id: attempt.topic_id,
      title: access.topic(db, member, attempt.topic_id).title,
      tried_on: attempt.tried_on,
      tried_by: account.name_of(db, attempt.tried_by),
      reason: attempt.reason,
      is_own: attempt.tried_by == member.id,
      may_undo: access.may_undo(db, member, attempt.village_id, attempt.tried_by),
    })
    .reversed()
}

// ## For the claims

spec fn is_free_to_undo(db: State, user: User, village_id: Str, recorder_id: Str) -> Bool {
  user.role == Role.agent.rank()
    and db.assignments.row((village_id, user.id)) is not none
    and (recorder_id == user.id or db.assignments.row((village_id, recorder_id)) is none)
}
