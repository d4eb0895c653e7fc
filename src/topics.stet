// A topic's own screen: its answer, and how far that has been carried.
import time { Date }
import server/backend { Now, User }
import ./access { Member }
import ./answers { ShownAnswer, Wording }
import ./history { ShownTelling }
import ./ledger { days_between }
import ./owed
import ./questions { ShownQuestion }
import ./roles
import ./state { State }
import ./thread { Thread }
import ./villages { ListedVillage }

// A topic is unused once all of its questions have been taken out or moved, unless it has been
// told.
pub type Stage = needs_answer | being_carried | heard_by_all | unused

// There's a thread for each village in the topic.
pub fn stage_of(threads: [Thread]) -> Stage {
  // A topic never closes on a village that hasn't heard.
  claim if result is :heard_by_all {
    every thread in threads {
      every question in thread.questions { question.hearing is not none }
    }
  }

  // It closes as soon as they all have, corrections included.
  claim (result is :heard_by_all)
    == (not threads.is_empty() and every thread in threads { thread.waiting_since() is none })

  claim (result is :unused) == threads.is_empty()
  claim (result is :needs_answer)
    == ((any thread in threads { thread.waiting_since() is not none })
      and (any thread in threads { thread.answers.is_empty() }))

  if threads.is_empty() { return :unused }
  if threads.all(thread => thread.waiting_since() is none) { return :heard_by_all }
  if threads.any(thread => thread.answers.is_empty()) { :needs_answer } else { :being_carried }
}

// One village's part in a topic. `days_waiting` is none once it's owed nothing. `sent_back` has
// its questions that the answer didn't fit, and that haven't rejoined.
pub data Standing {
  village: ListedVillage,
  days_waiting: Int?,
  needs_correction: Bool,
  questions: List<ShownQuestion>,
  sent_back: List<ShownQuestion>,
  tellings: List<ShownTelling>,
}

// The villages that have waited longest come first, and those that have heard come last.
pub data ShownTopic {
  id: Text,
  wording: Wording,
  stage: Stage,
  answers: List<ShownAnswer>,
  standings: List<Standing>,
}

export query get(user: User, db: State, now: Now, id: Text) -> ShownTopic {
  claim if db.is_valid() {
    succeeds == (roles.is_member(user.role) and db.topics.row(id) is not none)
  }

  claim if succeeds { is_true_topic(db, time.date(now), id, result) }

  // A topic is never shown as closed while it has a question that hasn't been heard.
  claim if succeeds and result.stage is :heard_by_all | :unused {
    every question_id: Text {
      if db.questions.row(question_id) is some(it) and it.topic_id == id { it.hearing is not none }
    }
  }

  (member, today) = (access.viewer(user), time.date(now))
  nameless = access.redacted(db, member, [])  // Then no name can affect which are found.
  visible = access.redacted(db, member, questions_to_show(nameless, member, id))
  topic = shown(visible, member, today, id)
  proof names_do_not_matter(db, visible, today, id, topic)
  proof owed.unheard_questions_are_owed(db)
  topic
}

// Returns the ids of the topic's questions, and of those that it has sent back.
fn questions_to_show(db: State, member: Member, id: Str) -> List<Text> {
  sent_back = access.questions_sent_back_by(db, member, access.tellings_of(db, member, id))
  access.question_ids_in(db, member, id) + sent_back.map(row => copy row.0)
}

fn shown(db: State, member: Member, today: Date, id: Str) -> ShownTopic {
  claim if db.is_valid() { succeeds == (db.topics.row(id) is not none) }
  claim if succeeds { is_true_topic(db, today, id, result) }

  topic = access.topic(db, member, id)
  ShownTopic {
    id,
    wording: Wording(topic),
    stage: stage(db, member, id),
    answers: answers.shown(db, topic),
    standings: standings(db, member, today, id),
  }
}

fn stage(db: State, member: Member, id: Str) -> Stage {
  claim if db.topics.row(id) is not none { succeeds }
  claim if succeeds { result == true_stage(db, id) }

  stage_of(ledger.threads_in(db, member, ledger.villages_in(db, member, id), id))
}

fn standings(db: State, member: Member, today: Date, id: Str) -> List<Standing> {
  claim if db.is_valid() { succeeds }
  claim if succeeds {
    every village_id: Text {
      owed.is_in_topic(db, village_id, id) == (any it in result { it.village.id == village_id })
    }
  }

  claim if succeeds {
    every it in result { is_true_standing(db, today, id, it) }
  }

  ledger.villages_in(db, member, id)
    .map(village_id => standing(db, member, today, village_id, id))
    .sorted_by(it => -(it.days_waiting else -1))
}

fn standing(db: State, member: Member, today: Date, village_id: Str, topic_id: Str) -> Standing {
  claim if db.is_valid() and owed.is_in_topic(db, village_id, topic_id) { succeeds }
  claim if succeeds {
    is_true_standing(db, today, topic_id, result) and result.village.id == village_id
  }

  thread = ledger.thread_of(db, member, village_id, topic_id)
  asked = access.questions_of_thread(db, member, village_id, topic_id)
  sent_back = access.questions_sent_back_by(db, member, thread.tellings)
    .filter(((_, it)) => it.topic_id != topic_id)
  Standing {
    village: villages.listed(db, village_id, access.village(db, member, village_id)),
    days_waiting: thread.waiting_since().map(since => days_between(since, today)),
    needs_correction: thread.first_missed_correction() is not none,
    questions: questions.oldest_first(db, member, today, asked),
    sent_back: questions.oldest_first(db, member, today, sent_back),
    tellings: history.of_thread(db, member, village_id, topic_id),
  }
}

// ## For the claims

// The stage that the saved rows give.
pub spec fn true_stage(db: State, topic_id: Str) -> Stage {
  if any village_id: Text { owed.is_owed(db, village_id, topic_id) } {
    return if owed.answers(db, topic_id).is_empty() { :needs_answer } else { :being_carried }
  }

  if any village_id: Text { owed.is_in_topic(db, village_id, topic_id) } {
    :heard_by_all
  } else {
    :unused
  }
}

// Whether it has the stage that the saved rows give, and each of its villages with their true wait.
spec fn is_true_topic(db: State, today: Date, id: Str, topic: ShownTopic) -> Bool {
  topic.stage == true_stage(db, id)
    and (every village_id: Text {
      owed.is_in_topic(db, village_id, id)
        == (any it in topic.standings { it.village.id == village_id })
    })
    and (every it in topic.standings { is_true_standing(db, today, id, it) })
}

spec fn is_true_standing(db: State, today: Date, topic_id: Str, standing: Standing) -> Bool {
  if standing.needs_correction != owed.is_owed_a_correction(db, standing.village.id, topic_id) {
    return false
  }

  days = standing.days_waiting else return not owed.is_owed(db, standing.village.id, topic_id)
  owed.has_waited(db, standing.village.id, topic_id, today, days)
}

// What's true of the redacted data is true of the saved data.
proof fn names_do_not_matter(a: State, b: State, today: Date, id: Str, topic: ShownTopic) {
  require identical(b, State { ..a, farmers: b.farmers })

  claim is_true_topic(a, today, id, topic) == is_true_topic(b, today, id, topic)

  prove true_stage(a, id) == true_stage(b, id)
  prove every village_id: Text {
    owed.is_in_topic(a, village_id, id) == owed.is_in_topic(b, village_id, id)
  }

  prove every it in topic.standings {
    is_true_standing(a, today, id, it) == is_true_standing(b, today, id, it)
  } by {
    owed.names_do_not_matter(a, b, it.village.id, id, today, it.days_waiting else 0)
  }
}
