// The tests that `State.rules` puts to every change. Each compares the saved data before and after
// it. They don't call access.stet, so that one slip can't loosen both.
import time { Date }
import server/saved_state { Tx }
import ./owed
import ./records { Hearing, Outcome, Question, Telling, Topic }
import ./roles { Role }
import ./state { State }

pub fn is_agent_of(before: State, tx: Tx, village_id: Str) -> Bool {
  tx.role == Role.agent.rank() and before.assignments.has((village_id, tx.user_id))
}

pub fn only_coordinators_manage(before: State, after: State, tx: Tx) -> Bool {
  is_coordinator = tx.role >= Role.coordinator.rank()
  after.villages.all_changes(before.villages, (_, _, _) => is_coordinator)
    and after.assignments.all_changes(before.assignments, (_, _, _) => is_coordinator)
}

// ## Questions

pub fn only_its_agents_ask(before: State, after: State, tx: Tx) -> Bool {
  after.questions.all_new_values(
    before.questions,
    question => (question.village_id, question.typed_by, question.asked_on),
    ((village_id, typed_by, asked_on)) => {
      is_agent_of(before, tx, village_id)
        and typed_by == tx.user_id
        and asked_on <= time.date(tx.now)
    },
  )
}

pub fn questions_stay_as_asked(before: State, after: State) -> Bool {
  after.questions.all_changes(before.questions, (_, was, now) => match (was, now) {
    (some(earlier), some(later)) => is_same_asking(earlier, later)
    (some(_), none) => false
    (none, _) => true
  })
}

fn is_same_asking(earlier: Question, later: Question) -> Bool {
  later.village_id == earlier.village_id
    and later.asked_on == earlier.asked_on
    and later.text == earlier.text
    and later.typed_by == earlier.typed_by
    and later.follows_topic_id == earlier.follows_topic_id
}

pub fn only_its_agents_withdraw(before: State, after: State, tx: Tx) -> Bool {
  after.questions.all_new_values(
    before.questions,
    question => (question.is_withdrawn, question.village_id),
    ((_, village_id)) => is_agent_of(before, tx, village_id),
  )
}

// Question's `where` adds that a withdrawn question is in no topic afterward.
pub fn withdrawing_is_from_the_inbox_and_final(before: State, after: State) -> Bool {
  after.questions.all_changes(before.questions, (_, was, now) => match (was, now) {
    (some(earlier), _) if earlier.is_withdrawn => now == was
    (some(earlier), some(later)) if later.is_withdrawn => earlier.topic_id is none
    (none, some(later)) => not later.is_withdrawn
    else => true
  })
}

// This can be broken by withdrawing a question, or by saving a name.
pub fn withdrawn_questions_have_no_farmer(before: State, after: State) -> Bool {
  after.questions.all_changes(before.questions, (id, _, now) => {
    now?.is_withdrawn != true or not after.farmers.has(id)
  })
    and after.farmers.all_changes(before.farmers, (id, _, name) => {
      name is none or after.questions.get(id)?.is_withdrawn != true
    })
}

// A name's owner decides who can read it, so it has to be the village that asked.
pub fn farmers_belong_to_their_village(before: State, after: State, tx: Tx) -> Bool {
  after.farmers.all_changes(before.farmers, (question_id, _, name) => {
    after.questions.get(question_id) is some(question)
      and is_agent_of(before, tx, question.village_id)
      and (name is none or name?.owner == question.village_id)
  })
}

pub fn questions_refer_to_real_rows(before: State, after: State) -> Bool {
  after.questions.all_new_values(
    before.questions,
    it => it.village_id,
    id => after.villages.has(id),
  )
    and after.questions.all_new_values(
      before.questions,
      it => it.topic_id,
      topic_id => { after.topics.has(topic_id else return true) },
    )
    and after.villages.all_changes(before.villages, (_, _, now) => now is not none)
    and after.topics.all_changes(before.topics, (_, _, now) => now is not none)
}

// This reads every row, so it's for the data that a release starts with.
pub fn all_references_hold(db: State) -> Bool {
  claim result == db.is_valid()

  db.questions.all().values().all(it => {
    db.villages.has(it.village_id)
      and is_topic_or_none(db, it.topic_id)
      and is_topic_or_none(db, it.follows_topic_id)
  })
    and db.tellings.all()
      .values()
      .all(it => db.villages.has(it.village_id) and db.topics.has(it.topic_id))
}

fn is_topic_or_none(db: State, topic_id: Text?) -> Bool { db.topics.has(topic_id else return true) }

// ## Topics

pub fn only_agronomists_group(before: State, after: State, tx: Tx) -> Bool {
  after.questions.all_changes(before.questions, (id, was, now) => match (was, now) {
    (some(earlier), some(later)) if earlier.topic_id != later.topic_id => {
      earlier.hearing is none
        and (tx.role == Role.agronomist.rank()
          or is_sent_back(before, after, id, earlier, later)
          or is_brought_back(before, after, earlier, later))
    }
    else => true
  })
}

// Whether a new telling of its topic didn't fit the question, and it remembers when it had joined.
fn is_sent_back(before: State, after: State, id: Str, earlier: Question, later: Question) -> Bool {
  sent_back = later.sent_back else return false
  did_not_fit = after.tellings.read(sent_back.telling_id, telling => {
    earlier.topic_id == telling.topic_id and telling.outcomes.get(id) is some(:did_not_fit(_))
  })

  did_not_fit == true
    and not before.tellings.has(sent_back.telling_id)
    and sent_back.grouped_on == earlier.grouped_on
}

// Whether the telling that left the question in the inbox is undone, and it's back in that topic.
fn is_brought_back(before: State, after: State, earlier: Question, later: Question) -> Bool {
  sent_back = earlier.sent_back else return false
  before.tellings.read(sent_back.telling_id, it => later.topic_id == it.topic_id) == true
    and not after.tellings.has(sent_back.telling_id)
}

// Otherwise an undoing could move a question that the telling never sent back, or leave one behind.
// Question's `where` drops the mark from one that's grouped or withdrawn.
pub fn only_tellings_send_back(before: State, after: State) -> Bool {
  after.questions.all_changes(before.questions, (id, was, now) => match (was, now) {
    (some(earlier), some(later)) if earlier.sent_back != later.sent_back => {
      not later.is_unsorted() or is_sent_back(before, after, id, earlier, later)
    }
    (none, some(later)) => later.sent_back is none
    else => true
  })
}

// A question that's typed straight into a topic has no such day, so it joins on the day asked.
pub fn grouping_is_dated(before: State, after: State, tx: Tx) -> Bool {
  after.questions.all_changes(before.questions, (_, was, now) => match (was, now) {
    (some(earlier), some(later)) if earlier.topic_id != later.topic_id => {
      if later.topic_id is none {
        later.grouped_on is none
      } else if is_brought_back(before, after, earlier, later) {
        later.grouped_on == earlier.sent_back?.grouped_on
      } else {
        later.grouped_on == time.date(tx.now)
      }
    }
    (_, some(later)) => later.grouped_on == was?.grouped_on
    (_, none) => true
  })
}

pub fn misfits_rejoin_only_newer_answers(before: State, after: State) -> Bool {
  after.questions.all_changes(before.questions, (id, was, now) => match (was, now) {
    (some(earlier), some(later)) if earlier.topic_id != later.topic_id => {
      topic_id = later.topic_id else return true
      latest = before.topics.read(topic_id, topic => topic.answers.size) else return true
      is_brought_back(before, after, earlier, later)
        or not is_ruled_out(before, id, topic_id, latest)
    }
    else => true
  })
}

fn is_ruled_out(db: State, question_id: Str, topic_id: Str, version: Int) -> Bool {
  claim result == owed.is_ruled_out(db, question_id, topic_id, version)

  db.tellings.all_with_key(it => it.misfit, question_id).keys().any(id => {
    db.tellings.read(id, it => it.topic_id == topic_id and it.version >= version) == true
  })
}

pub fn only_agronomists_answer(before: State, after: State, tx: Tx) -> Bool {
  after.topics.all_changes(before.topics, (_, was, now) => {
    tx.role == Role.agronomist.rank()
      and now is some(later)
      and (if was is some(earlier) { keeps_versions(earlier, later) } else { true })
  })
}

fn keeps_versions(earlier: Topic, later: Topic) -> Bool {
  count = earlier.answers.size
  count <= later.answers.size and later.answers[..count] == earlier.answers[..]
}

// A correction's wait counts from this day, and no telling of the version can be earlier.
pub fn new_versions_are_dated(before: State, after: State, tx: Tx) -> Bool {
  after.topics.all_changes(before.topics, (_, was, now) => {
    answers = now?.answers else return true
    kept_count = min(was?.answers.size else 0, answers.size)
    answers[kept_count..].all(answer => {
      answer.written_on == time.date(tx.now) and answer.written_by == tx.user_id
    })
  })
}

// ## Tellings

pub fn only_its_agents_tell(before: State, after: State, tx: Tx) -> Bool {
  after.tellings.all_changes(before.tellings, (_, was, now) => match (was, now) {
    (none, some(telling)) => {
      is_agent_of(before, tx, telling.village_id) and telling.told_by == tx.user_id
    }
    (_, none) => true
    else => false  // A telling is never edited.
  })
}

pub fn only_its_agents_undo(before: State, after: State, tx: Tx) -> Bool {
  after.tellings.all_changes(before.tellings, (_, was, now) => match (was, now) {
    (some(telling), none) => may_undo(before, tx, telling.village_id, telling.told_by)
    else => true
  })
}

fn may_undo(before: State, tx: Tx, village_id: Str, recorder_id: Str) -> Bool {
  recorder_is_there = before.assignments.has((village_id, recorder_id))
  is_agent_of(before, tx, village_id) and (recorder_id == tx.user_id or not recorder_is_there)
}

pub fn tellings_follow_answers(before: State, after: State, tx: Tx) -> Bool {
  after.tellings.all_new_values(
    before.tellings,
    telling => (telling.topic_id, telling.version, telling.told_on),
    ((topic_id, version, told_on)) => {
      before.topics.get(topic_id) is some(topic)
        and topic.answers.get(version - 1) is some(answer)
        and answer.written_on <= told_on <= time.date(tx.now)
    },
  )
}

pub fn tellings_never_go_back(before: State, after: State) -> Bool {
  after.tellings.all_changes(before.tellings, (_, _, now) => {
    is_latest(before, now else return true)
  })
}

fn is_latest(before: State, telling: Telling) -> Bool {
  claim result == every id: Text {
    if owed.told(before, telling.village_id, telling.topic_id, id) is some(it) {
      it.version <= telling.version and it.told_on <= telling.told_on
    }
  }

  thread = before.tellings.all_with_key(it => it.thread, (telling.village_id, telling.topic_id))
  thread.values().all(it => it.version <= telling.version and it.told_on <= telling.told_on)
}

pub fn tellings_account_for_each_question(before: State, after: State) -> Bool {
  after.tellings.all_changes(before.tellings, (id, _, now) => {
    telling = now else return true
    leaves_none_out(before, telling) and carries_out_its_outcomes(before, after, id, telling)
  })
}

fn leaves_none_out(before: State, telling: Telling) -> Bool {
  claim result == every id: Text {
    if owed.is_on_card(before, telling.village_id, telling.topic_id, id) {
      telling.outcomes.has(id)
    }
  }

  thread = before.questions.all_with_key(it => it.thread, (telling.village_id, telling.topic_id))
  thread.to_list().all(((id, it)) => it.hearing is not none or telling.outcomes.has(id))
}

fn carries_out_its_outcomes(
  before: State,
  after: State,
  telling_id: Str,
  telling: Telling,
) -> Bool {
  telling.outcomes.all((id, outcome) => {
    before.questions.get(id) is some(earlier)
      and earlier.village_id == telling.village_id
      and earlier.topic_id == telling.topic_id
      and earlier.hearing is none
      and after.questions.get(id) is some(later)
      and match outcome {
        :heard => later.hearing?.telling_id == telling_id
        :not_reached => later == earlier
        :did_not_fit(_) =>
          later.sent_back?.telling_id == telling_id and earlier.had_joined_by(telling.told_on)
      }
  })
}

pub fn questions_need_their_own_telling(before: State, after: State) -> Bool {
  after.questions.all_changes(before.questions, (id, was, now) => {
    question = now else return true
    match (was?.hearing, question.hearing) {
      (none, some(hearing)) => is_by_new_telling(before, after, id, question, hearing)
      (some(hearing), none) => not after.tellings.has(hearing.telling_id)
      (earlier, later) => earlier == later
    }
  })
}

fn is_by_new_telling(
  before: State,
  after: State,
  id: Str,
  question: Question,
  hearing: Hearing,
) -> Bool {
  is_marked_heard = after.tellings.read(hearing.telling_id, telling => {
    telling.village_id == question.village_id
      and question.topic_id == telling.topic_id
      and telling.told_on == hearing.on
      and telling.outcomes.get(id) is some(:heard)
  })

  not before.tellings.has(hearing.telling_id) and is_marked_heard == true
}

pub fn misfits_are_heard_only_by_newer_versions(before: State, after: State) -> Bool {
  after.tellings.all_changes(before.tellings, (_, _, now) => {
    telling = now else return true
    telling.outcomes.all((id, outcome) => {
      outcome is not :heard or not is_ruled_out(before, id, telling.topic_id, telling.version)
    })
  })
}

pub fn questions_join_before_they_are_heard(before: State, after: State) -> Bool {
  after.questions.all_new_values(
    before.questions,
    question => (question.grouped_on else question.asked_on, question.hearing?.on),
    ((joined_on, heard_on)) => { joined_on <= (heard_on else return true) },
  )
}

pub fn undone_tellings_leave_nothing_heard(before: State, after: State) -> Bool {
  after.tellings.all_changes(before.tellings, (id, _, now) => {
    now is not none or after.questions.count_by(it => it.telling, id) == 0
  })
}

// ## Attempts

pub fn only_its_agents_attempt(before: State, after: State, tx: Tx) -> Bool {
  after.attempts.all_changes(before.attempts, (_, was, now) => match (was, now) {
    (none, some(it)) => is_agent_of(before, tx, it.village_id) and it.tried_by == tx.user_id
    (some(it), none) => may_undo(before, tx, it.village_id, it.tried_by)
    else => false  // An attempt is never edited.
  })
}

pub fn attempts_follow_answers(before: State, after: State, tx: Tx) -> Bool {
  after.attempts.all_new_values(
    before.attempts,
    attempt => (attempt.topic_id, attempt.tried_on),
    ((topic_id, tried_on)) => {
      before.topics.get(topic_id) is some(topic)
        and topic.answers.first() is some(first)
        and first.written_on <= tried_on <= time.date(tx.now)
    },
  )
}
