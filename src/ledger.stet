// Gathers what each village is waiting for. Every screen's waits come from here.
import time { Date }
import ./access { Member }
import ./owed
import ./records { Question }
import ./state { State }
import ./thread { Thread }

pub fn days_between(first: Date, last: Date) -> Int { last.day_number() - first.day_number() }

pub fn thread_of(db: State, member: Member, village_id: Str, topic_id: Str) -> Thread {
  claim succeeds == (db.topics.row(topic_id) is not none)
  claim if succeeds { is_whole(db, village_id, topic_id, result) }

  // So its wait is the one that the saved rows give.
  claim if succeeds { has_true_wait(db, village_id, topic_id, result) }
  claim if succeeds { has_true_corrections(db, village_id, topic_id, result) }

  thread = Thread {
    answers: access.topic(db, member, topic_id).answers,
    questions: access.questions_of_thread(db, member, village_id, topic_id).map(row => copy row.1),
    tellings: access.tellings_of_thread(db, member, village_id, topic_id).map(row => copy row.1),
  }

  proof whole_threads_are_true(db, village_id, topic_id, thread)
  thread
}

// Returns the ids of the villages that have asked about a topic, or been told its answer.
pub fn villages_in(db: State, member: Member, topic_id: Str) -> List<Text> {
  claim every village_id: Text {
    result.has(village_id) == owed.is_in_topic(db, village_id, topic_id)
  }

  claim every i in 0..result.size {
    every j in 0..i { result[i] != result[j] }
  }

  askers = access.questions_in(db, member, topic_id).map(question => copy question.village_id)
  hearers = access.tellings_of(db, member, topic_id).map(telling => copy telling.village_id)
  prove every village_id in askers { owed.is_in_topic(db, village_id, topic_id) }
  prove every village_id in hearers { owed.is_in_topic(db, village_id, topic_id) }
  Set.of(askers + hearers).keys()
}

// Returns each of these villages' threads, in the same order.
pub fn threads_in(db: State, member: Member, village_ids: [Text], topic_id: Str) -> List<Thread> {
  claim if db.topics.row(topic_id) is not none { succeeds }
  claim if succeeds {
    result.size == village_ids.size and every i, thread in result {
      has_true_wait(db, village_ids[i], topic_id, thread)
        and thread.answers[..] == owed.answers(db, topic_id)
    }
  }

  village_ids.map(village_id => thread_of(db, member, village_id, topic_id))
}

// A village waits for a topic's answer, or else for a question that's in no topic yet.
pub type Subject = topic(id: Text) | question(id: Text)

// One thing that a village is waiting for. It's ready if there's an answer to tell.
pub data Debt { subject: Subject, since: Date, is_ready: Bool }

// Returns all that a village is waiting for.
pub fn debts_to(db: State, member: Member, village_id: Str) -> List<Debt> {
  claim if db.is_valid() { succeeds }

  // No unheard question drops off the list, or is made to look newer, however it's grouped.
  claim if succeeds {
    every id: Text {
      if owed.unheard(db, id) is some(it) and it.village_id == village_id {
        has_debt_for(id, it, result)
      }
    }
  }

  // Nor does anything else that's owed, such as a correction.
  claim if succeeds { lists_all(db, village_id, result) }

  // No debt is made up or doubled, and each has its true day and readiness.
  claim if succeeds {
    every debt in result { is_true(db, village_id, debt) }
  }

  claim if succeeds { are_distinct(result) }

  // The longest wait comes first.
  claim if succeeds {
    every i in 1..result.size { result[i - 1].since <= result[i].since }
  }

  proof owed.unheard_questions_are_owed(db)
  in_inbox = debts_in_inbox(db, member, village_id)
  in_topics = debts_in_topics(db, member, village_id, topics_of(db, member, village_id))
  longest_first(in_inbox, in_topics)
}

fn longest_first(some_debts: [Debt], others: [Debt]) -> List<Debt> {
  claim every debt in some_debts { result.has(debt) }
  claim every debt in others { result.has(debt) }
  claim every debt in result { some_debts.has(debt) or others.has(debt) }
  claim if are_distinct(some_debts + others) { are_distinct(result) }
  claim every i in 1..result.size { result[i - 1].since <= result[i].since }

  (some_debts + others).sorted_by(debt => debt.since)
}

pub fn asked_by(db: State, member: Member, village_id: Str) -> List<Question> {
  claim every id: Text {
    if db.questions.row(id) is some(question) and question.village_id == village_id {
      result.has(question)
    }
  }

  claim every question in result {
    question.village_id == village_id and any id: Text { db.questions.row(id) == question }
  }

  access.questions_from(db, member, village_id).map(row => copy row.1)
}

fn debts_in_inbox(db: State, member: Member, village_id: Str) -> List<Debt> {
  claim every id: Text {
    if owed.unsorted(db, village_id, id) is not none {
      any debt in result { debt.subject == :question(id) }
    }
  }

  claim every debt in result {
    debt.subject is :question(_) and is_true(db, village_id, debt)
  }

  claim are_distinct(result)

  access.questions_from(db, member, village_id)
    .filter(((_, question)) => question.is_unsorted())
    .map(((id, question)) => Debt {
      subject: :question(id),
      since: question.asked_on,
      is_ready: false,
    })
}

// A village is owed a correction to whatever it was told, even if its question has since moved.
fn topics_of(db: State, member: Member, village_id: Str) -> List<Text> {
  claim every topic_id: Text {
    if owed.is_in_topic(db, village_id, topic_id) { result.has(topic_id) }
  }

  claim every i in 0..result.size {
    every j in 0..i { result[i] != result[j] }
  }

  claim if db.is_valid() {
    every id in result { db.topics.row(id) is not none }
  }

  asked = asked_by(db, member, village_id).filter_map(question => copy question.topic_id)
  told = access.tellings_at(db, member, village_id).map(row => copy row.1.topic_id)
  prove every question_id: Text {
    if db.questions.row(question_id) is some(it)
        and it.village_id == village_id
        and it.topic_id is some(id) {
      asked.has(id)
    }
  }

  prove every telling_id: Text {
    if db.tellings.row(telling_id) is some(it) and it.village_id == village_id {
      told.has(it.topic_id)
    }
  }

  prove if db.is_valid() {
    every id in asked { db.topics.row(id) is not none }
  }

  prove if db.is_valid() {
    every id in told { db.topics.row(id) is not none }
  }

  Set.of(asked + told).keys()
}

fn debts_in_topics(db: State, member: Member, village_id: Str, topic_ids: [Text]) -> List<Debt> {
  proved require every i in 0..topic_ids.size {
    every j in 0..i { topic_ids[i] != topic_ids[j] }
  }

  claim if succeeds {
    every id in topic_ids {
      if owed.is_owed(db, village_id, id) {
        any debt in result { debt.subject == :topic(id) }
      }
    }
  }

  claim if succeeds {
    every debt in result { debt.subject is :topic(_) and is_true(db, village_id, debt) }
  }

  claim if succeeds { are_distinct(result) }
  claim if every id in topic_ids { db.topics.row(id) is not none } { succeeds }

  var debts = List<Debt>()
  for done, topic_id in topic_ids {
    invariant every i in 0..done {
      if owed.is_owed(db, village_id, topic_ids[i]) {
        any debt in debts { debt.subject == :topic(topic_ids[i]) }
      }
    }

    invariant every debt in debts {
      is_true(db, village_id, debt) and any i in 0..done { debt.subject == :topic(topic_ids[i]) }
    }

    invariant are_distinct(debts)

    thread = thread_of(db, member, village_id, topic_id)
    since = thread.waiting_since() else continue
    debts.push(Debt { subject: :topic(topic_id), since, is_ready: not thread.answers.is_empty() })
  }

  debts
}

// ## For the claims

// Whether the thread has all of this village's rows in this topic, and no others.
pub spec fn is_whole(db: State, village_id: Str, topic_id: Str, thread: Thread) -> Bool {
  thread.answers[..] == owed.answers(db, topic_id)
    and (every id: Text {
      if owed.asked(db, village_id, topic_id, id) is some(it) { thread.questions.has(it) }
    })
    and (every question in thread.questions {
      any id: Text { owed.asked(db, village_id, topic_id, id) == question }
    })
    and (every id: Text {
      if owed.told(db, village_id, topic_id, id) is some(it) { thread.tellings.has(it) }
    })
    and (every telling in thread.tellings {
      any id: Text { owed.told(db, village_id, topic_id, id) == telling }
    })
}

proof fn whole_threads_are_true(db: State, village_id: Str, topic_id: Str, thread: Thread) {
  require is_whole(db, village_id, topic_id, thread)

  claim has_true_wait(db, village_id, topic_id, thread)
  claim has_true_corrections(db, village_id, topic_id, thread)

  prove every i, answer in thread.answers {
    thread.has_missed(i)
      == (answer.is_correction and owed.has_only_heard_before(db, village_id, topic_id, i))
  }

  prove every day: Date {
    thread.had_come_in_by(day) == owed.had_come_in_by(db, village_id, topic_id, day)
  }

  prove if thread.waiting_since() is some(since) {
    owed.is_owed_from(db, village_id, topic_id, since)
  }

  prove every day: Date {
    if owed.is_owed_from(db, village_id, topic_id, day) {
      thread.waiting_since() is some(since) and since <= day
    }
  }
}

pub spec fn has_true_corrections(
  db: State,
  village_id: Str,
  topic_id: Str,
  thread: Thread,
) -> Bool {
  (thread.first_missed_correction() is not none)
    == owed.is_owed_a_correction(db, village_id, topic_id)
}

pub spec fn has_true_wait(db: State, village_id: Str, topic_id: Str, thread: Thread) -> Bool {
  since = thread.waiting_since() else return not owed.is_owed(db, village_id, topic_id)
  owed.began_waiting(db, village_id, topic_id, since)
}

spec fn has_debt_for(id: Text, question: Question, debts: [Debt]) -> Bool {
  subject: Subject = if question.topic_id is some(topic_id) {
    :topic(topic_id)
  } else {
    :question(id)
  }

  any debt in debts { debt.subject == subject and debt.since <= question.asked_on }
}

pub spec fn lists_all(db: State, village_id: Str, debts: [Debt]) -> Bool {
  (every id: Text {
    if owed.is_owed(db, village_id, id) {
      any debt in debts { debt.subject == :topic(id) }
    }
  })
    and (every id: Text {
      if owed.unsorted(db, village_id, id) is not none {
        any debt in debts { debt.subject == :question(id) }
      }
    })
}

pub spec fn is_true(db: State, village_id: Str, debt: Debt) -> Bool {
  match debt.subject {
    :topic(id) => owed.began_waiting(db, village_id, id, debt.since)
      and debt.is_ready == (owed.answers(db, id).size > 0)
    :question(id) => owed.unsorted(db, village_id, id)?.asked_on == debt.since and not debt.is_ready
  }
}

pub spec fn are_distinct(debts: [Debt]) -> Bool {
  every i in 0..debts.size {
    every j in 0..i { debts[i].subject != debts[j].subject }
  }
}
