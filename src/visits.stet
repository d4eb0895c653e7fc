// The list of answers that an agent takes to a village.
import time { Date }
import server/backend { Now, User }
import ./access { Member }
import ./answers { ShownAnswer }
import ./ledger
import ./questions { ShownQuestion }
import ./state { State }
import ./tellings { Errand }
import ./villages { ListedVillage }

// An answer that's waiting to be told. `questions` are the ones that are owed it, so there are
// none if it's only a correction.
pub data Delivery {
  key topic_id: Text,
  title: Text,
  answers: List<ShownAnswer>,
  questions: List<ShownQuestion>,
  days_waited: Int,
  is_correction: Bool,
  last_told_on: Date?,
  errand: Errand,
}

// The lists have the longest wait first. Withdrawing a question ends its wait, so those are shown
// too.
pub data Visit {
  village: ListedVillage,
  today: Date,
  may_tell: Bool,
  deliveries: List<Delivery>,
  unanswered: List<ShownQuestion>,
  withdrawn: List<ShownQuestion>,
}

export query plan(user: User, db: State, now: Now, village_id: Text) -> Visit {
  (member, today) = (access.viewer(user), time.date(now))
  withdrawn = access.questions_from(db, member, village_id).filter(((_, it)) => it.is_withdrawn)
  Visit {
    village: villages.listed(db, village_id, access.village(db, member, village_id)),
    today,
    may_tell: access.is_assigned(db, member, village_id),
    deliveries: deliveries(db, member, today, village_id),
    unanswered: unanswered(db, member, today, village_id),
    withdrawn: questions.oldest_first(db, member, today, withdrawn),
  }
}

fn deliveries(db: State, member: Member, today: Date, village_id: Str) -> List<Delivery> {
  ledger.debts_to(db, member, village_id).filter_map(debt => {
    if not debt.is_ready { return none }
    :topic(topic_id) = debt.subject else return none
    topic = access.topic(db, member, topic_id)
    thread = ledger.thread_of(db, member, village_id, topic_id)
    unheard = tellings.unheard_questions(db, member, village_id, topic_id)
    Delivery {
      topic_id,
      title: topic.title,
      answers: answers.shown(db, topic),
      questions: questions.oldest_first(db, member, today, unheard),
      days_waited: ledger.days_between(debt.since, today),
      is_correction: thread.first_missed_correction() is not none,
      last_told_on: thread.last_told_on(),
      errand: tellings.errand(db, member, village_id, topic_id),
    }
  })
}

fn unanswered(db: State, member: Member, today: Date, village_id: Str) -> List<ShownQuestion> {
  waiting = access.questions_from(db, member, village_id).filter(((_, question)) => {
    topic_id = question.topic_id else return question.is_unsorted()
    access.topic(db, member, topic_id).answers.is_empty()
  })

  questions.oldest_first(db, member, today, waiting)
}
