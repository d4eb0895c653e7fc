// Gathers what each village is waiting for. Every screen's waits come from here.
import time { Date }
import ./access { Member }
import ./state { State }
import ./thread { Thread }

pub fn days_between(first: Date, last: Date) -> Int { last.day_number() - first.day_number() }

pub fn thread_of(db: State, member: Member, village_id: Str, topic_id: Str) -> Thread {
  Thread {
    answers: access.topic(db, member, topic_id).answers,
    questions: access.questions_of_thread(db, member, village_id, topic_id).map(row => copy row.1),
    tellings: access.tellings_of_thread(db, member, village_id, topic_id).map(row => copy row.1),
  }
}

// Returns the ids of the villages that have asked about a topic, or been told its answer.
pub fn villages_in(db: State, member: Member, topic_id: Str) -> List<Text> {
  askers = access.questions_in(db, member, topic_id).map(question => copy question.village_id)
  hearers = access.tellings_of(db, member, topic_id).map(telling => copy telling.village_id)
  Set.of(askers + hearers).keys()
}

// One thing that a village is waiting for: a topic's answer, or else a question that's in no topic
// yet. It's ready if there's an answer to tell.
pub data Debt { topic_id: Text?, since: Date, is_ready: Bool }

// Returns all that a village is waiting for, longest wait first.
pub fn debts_to(db: State, member: Member, village_id: Str) -> List<Debt> {
  var debts = List<Debt>(), topic_ids = Set<Text>()
  for (_, question) in access.questions_from(db, member, village_id) {
    if question.topic_id is some(topic_id) { topic_ids.add(topic_id) }
    if question.is_unsorted() {
      debts.push(Debt { topic_id: none, since: question.asked_on, is_ready: false })
    }
  }

  // A village is owed a correction to whatever it was told, even if its question has since moved.
  for (_, telling) in access.tellings_at(db, member, village_id) { topic_ids.add(telling.topic_id) }

  for topic_id in topic_ids {
    thread = thread_of(db, member, village_id, topic_id)
    since = thread.waiting_since() else continue
    debts.push(Debt { topic_id, since, is_ready: not thread.answers.is_empty() })
  }

  longest_first(debts)
}

fn longest_first(debts: [Debt]) -> List<Debt> {
  claim is_permutation(result, debts)
  claim every i in 1..result.size { result[i - 1].since <= result[i].since }

  debts.sorted_by(debt => debt.since)
}
