// Gathers what each village is waiting for. Every screen's waits come from here.
import time { Date }
import ./access { Member }
import ./owed
import ./records { Question }
import ./state { State }
import ./thread { Thread }

pub fn days_between(first: Date, last: Date) -> Int { last.day_number() - first.day_number() }

pub fn thread_of(db: State, member: Member, village_id: Str, topic_id: Str) -> Thread {
  claim if succeeds {
    every id: Text {
      if unheard(db, village_id, id) is some(question) and question.topic_id == topic_id {
        result.questions.has(question)
      }
    }
  }

  claim succeeds == (db.topics.row(topic_id) is not none)
  claim if succeeds { is_whole(db, village_id, topic_id, result) }

  // So its wait is the one that the saved rows give.
  claim if succeeds { has_true_wait(db, village_id, topic_id, result) }

  Thread {
    answers: access.topic(db, member, topic_id).answers,
    questions: access.questions_of_thread(db, member, village_id, topic_id).map(row => copy row.1),
    tellings: access.tellings_of_thread(db, member, village_id, topic_id).map(row => copy row.1),
  }
}

// Returns the ids of the villages that have asked about a topic, or been told its answer.
pub fn villages_in(db: State, member: Member, topic_id: Str) -> List<Text> {
  claim every village_id: Text {
    result.has(village_id) == owed.is_in_topic(db, village_id, topic_id)
  }

  claim every i in 0..result.size {
    every j in 0..i { result[i] != result[j] }
  }

  askers = access.questions_in(db, member, topic_id).map(question => copy question.village_id)
  hearers = access.tellings_of(db, member, topic_id).map(telling => copy telling.village_id)
  prove every village_id in askers { owed.is_in_topic(db, village_id, topic_id) }
  prove every village_id in hearers { owed.is_in_topic(db, village_id, topic_id) }
  Set.of(askers + hearers).keys()
}

// Returns each of these villages' threads, in the same order.
pub fn threads_in(db: State, member: Member, village_ids: [Text], topic_id: Str) -> List<Thread> {
  claim if succeeds {
    result.size == village_ids.size and every i, thread in result {
      has_true_wait(db, village_ids[i], topic_id, thread)
        and thread.answers[..] == owed.answers(db, topic_id)
    }
  }

  village_ids.map(village_id => thread_of(db, member, village_id, topic_id))
}

// One thing that a village is waiting for: a topic's answer, or else a question that's in no topic
// yet. It's ready if there's an answer to tell.
pub data Debt { topic_id: Text?, since: Date, is_ready: Bool }

// Returns all that a village is waiting for.
pub fn debts_to(db: State, member: Member, village_id: Str) -> List<Debt> {
  // No unheard question drops off the list, or is made to look newer, however it's grouped.
  claim if succeeds {
    every id: Text {
      if unheard(db, village_id, id) is some(question) { is_listed(question, result) }
    }
  }

  // The longest wait comes first.
  claim if succeeds {
    every i in 1..result.size { result[i - 1].since <= result[i].since }
  }

  in_inbox = debts_in_inbox(db, member, village_id)
  in_topics = debts_in_topics(db, member, village_id, topics_of(db, member, village_id))
  longest_first(in_inbox, in_topics)
}

fn longest_first(some_debts: [Debt], others: [Debt]) -> List<Debt> {
  claim every debt in some_debts { result.has(debt) }
  claim every debt in others { result.has(debt) }
  claim every i in 1..result.size { result[i - 1].since <= result[i].since }

  (some_debts + others).sorted_by(debt => debt.since)
}

pub fn asked_by(db: State, member: Member, village_id: Str) -> List<Question> {
  claim every id: Text {
    if unheard(db, village_id, id) is some(question) { result.has(question) }
  }

  access.questions_from(db, member, village_id).map(row => copy row.1)
}

fn debts_in_inbox(db: State, member: Member, village_id: Str) -> List<Debt> {
  claim lists_all(db, village_id, none, result)

  asked = asked_by(db, member, village_id)
  var debts = List<Debt>()
  for done, question in asked {
    invariant every i in 0..done { not asked[i].is_unsorted() or is_listed(asked[i], debts) }

    if question.is_unsorted() {
      debts.push(Debt { topic_id: none, since: question.asked_on, is_ready: false })
    }
  }

  debts
}

// A village is owed a correction to whatever it was told, even if its question has since moved.
fn topics_of(db: State, member: Member, village_id: Str) -> List<Text> {
  claim every id: Text {
    if unheard(db, village_id, id)?.topic_id is some(topic_id) { result.has(topic_id) }
  }

  asked = asked_by(db, member, village_id).filter_map(question => copy question.topic_id)
  told = access.tellings_at(db, member, village_id).map(row => copy row.1.topic_id)
  Set.of(asked + told).keys()
}

fn debts_in_topics(db: State, member: Member, village_id: Str, topic_ids: [Text]) -> List<Debt> {
  claim if succeeds {
    every topic_id in topic_ids { lists_all(db, village_id, topic_id, result) }
  }

  var debts = List<Debt>()
  for done, topic_id in topic_ids {
    invariant every i in 0..done { lists_all(db, village_id, topic_ids[i], debts) }

    thread = thread_of(db, member, village_id, topic_id)
    since = thread.waiting_since() else continue
    debts.push(Debt { topic_id, since, is_ready: not thread.answers.is_empty() })
  }

  debts
}

// ## For the claims

// Whether the thread has all of this village's rows in this topic, and no others.
pub spec fn is_whole(db: State, village_id: Str, topic_id: Str, thread: Thread) -> Bool {
  thread.answers[..] == owed.answers(db, topic_id)
    and (every id: Text {
      if owed.asked(db, village_id, topic_id, id) is some(it) { thread.questions.has(it) }
    })
    and (every question in thread.questions {
      any id: Text { owed.asked(db, village_id, topic_id, id) == question }
    })
    and (every id: Text {
      if owed.told(db, village_id, topic_id, id) is some(it) { thread.tellings.has(it) }
    })
    and (every telling in thread.tellings {
      any id: Text { owed.told(db, village_id, topic_id, id) == telling }
    })
}

pub spec fn has_true_wait(db: State, village_id: Str, topic_id: Str, thread: Thread) -> Bool {
  since = thread.waiting_since() else return not owed.is_owed(db, village_id, topic_id)
  owed.began_waiting(db, village_id, topic_id, since)
}

// The question that has this id, if this village asked it and is still waiting to hear.
spec fn unheard(db: State, village_id: Str, id: Str) -> Question? {
  question = db.questions.row(id) else return none
  is_open = question.hearing is none and not question.is_withdrawn
  if is_open and question.village_id == village_id { question } else { none }
}

spec fn is_listed(question: Question, debts: [Debt]) -> Bool {
  any debt in debts {
    debt.topic_id == question.topic_id and debt.since <= question.asked_on
  }
}

spec fn lists_all(db: State, village_id: Str, topic_id: Text?, debts: [Debt]) -> Bool {
  every id: Text {
    if unheard(db, village_id, id) is some(question) and question.topic_id == topic_id {
      is_listed(question, debts)
    }
  }
}
