// The list of answers that an agent takes to a village.
import time { Date }
import server/backend { Now, User }
import ./access { Member }
import ./cards { Card }
import ./ledger
import ./owed
import ./questions { ShownQuestion }
import ./roles
import ./state { State }
import ./villages { ListedVillage }

// `deliveries` is the list of cards. The lists have the longest wait first. Withdrawing a question
// ends its wait, so those are shown too.
pub data Visit {
  village: ListedVillage,
  today: Date,
  may_tell: Bool,
  deliveries: List<Card>,
  unanswered: List<ShownQuestion>,
  withdrawn: List<ShownQuestion>,
}

export query plan(user: User, db: State, now: Now, village_id: Text) -> Visit {
  claim if db.is_valid() {
    succeeds == (roles.is_member(user.role) and db.villages.row(village_id) is not none)
  }

  claim if succeeds { is_true_visit(db, time.date(now), village_id, result) }

  // Whatever the village has asked and not heard is somewhere on the agent's screen.
  claim if succeeds { shows_all_unheard(db, village_id, result) }

  (member, today) = (access.viewer(user), time.date(now))
  visible = access.redacted(db, member, access.question_ids_from(db, member, village_id))
  planned = visit(visible, member, today, village_id)
  proof names_do_not_matter(db, visible, today, village_id, planned)
  planned
}

fn visit(db: State, member: Member, today: Date, village_id: Str) -> Visit {
  claim if db.is_valid() { succeeds == (db.villages.row(village_id) is not none) }
  claim if succeeds { is_true_visit(db, today, village_id, result) }
  claim if succeeds { shows_all_unheard(db, village_id, result) }

  proof owed.unheard_questions_are_owed(db)
  withdrawn = access.questions_from(db, member, village_id).filter(((_, it)) => it.is_withdrawn)
  Visit {
    village: villages.listed(db, village_id, access.village(db, member, village_id)),
    today,
    may_tell: access.is_assigned(db, member, village_id),
    deliveries: list_of_cards(db, member, today, village_id),
    unanswered: unanswered(db, member, today, village_id),
    withdrawn: questions.oldest_first(db, member, today, withdrawn),
  }
}

fn list_of_cards(db: State, member: Member, today: Date, village_id: Str) -> List<Card> {
  claim if db.is_valid() { succeeds }
  claim if succeeds { is_true_list(db, today, village_id, result) }

  ready = ready_debts(db, member, village_id)
  prove every i in 1..ready.size {
    ready[i - 1].since.day_number() <= ready[i].since.day_number()
  } by {
    owed.day_numbers_keep_order(ready[i - 1].since, ready[i].since)
  }

  ready.map(debt => {
    :topic(topic_id) = debt.subject else panic("only a topic has an answer to tell")
    cards.card(db, member, village_id, topic_id, ledger.days_between(debt.since, today), today)
  })
}

fn ready_debts(db: State, member: Member, village_id: Str) -> List<ledger.Debt> {
  claim if db.is_valid() { succeeds }
  claim if succeeds {
    every id: Text {
      if owed.is_owed(db, village_id, id) and owed.answers(db, id).size > 0 {
        any it in result { it.subject == :topic(id) }
      }
    }
  }

  claim if succeeds {
    every debt in result { debt.is_ready and ledger.is_true(db, village_id, debt) }
  }

  claim if succeeds { ledger.are_distinct(result) }
  claim if succeeds {
    every i in 1..result.size { result[i - 1].since <= result[i].since }
  }

  ledger.debts_to(db, member, village_id).filter(debt => debt.is_ready)
}

fn unanswered(db: State, member: Member, today: Date, village_id: Str) -> List<ShownQuestion> {
  claim if db.is_valid() { succeeds }
  claim if succeeds {
    every id: Text {
      (any it in result { it.id == id }) == is_unanswered(db, village_id, id)
    }
  }

  waiting = access.questions_from(db, member, village_id).filter(((_, question)) => {
    topic_id = question.topic_id else return question.is_unsorted()
    access.topic(db, member, topic_id).answers.is_empty()
  })

  prove every row in waiting {
    db.questions.row(row.0) == row.1 and row.1.village_id == village_id
  }

  prove every row in waiting { is_unanswered(db, village_id, row.0) }
  prove every id: Text {
    if is_unanswered(db, village_id, id) and db.questions.row(id) is some(it) {
      waiting.has((id, it))
    }
  }

  questions.oldest_first(db, member, today, waiting)
}

// ## For the claims

spec fn is_true_visit(db: State, today: Date, village_id: Str, visit: Visit) -> Bool {
  is_true_list(db, today, village_id, visit.deliveries)
    and (every id: Text {
      (any it in visit.unanswered { it.id == id }) == is_unanswered(db, village_id, id)
    })
}

spec fn shows_all_unheard(db: State, village_id: Str, visit: Visit) -> Bool {
  every id: Text {
    if owed.unheard(db, id)?.village_id == village_id {
      (any it in visit.unanswered { it.id == id })
        or (any card in visit.deliveries {
          any it in card.questions { it.id == id }
        })
    }
  }
}

// Whether the list has each answer that the village is owed, once, with the longest wait first.
spec fn is_true_list(db: State, today: Date, village_id: Str, list: [Card]) -> Bool {
  (every id: Text {
    if owed.is_owed(db, village_id, id) and owed.answers(db, id).size > 0 {
      any it in list { it.topic_id == id }
    }
  })
    and (every it in list {
      owed.has_waited(db, village_id, it.topic_id, today, it.days_waited)
        and it.answers.size > 0
        and cards.has_true_contents(db, village_id, it)
    })
    and (every i in 0..list.size {
      every j in 0..i { list[i].topic_id != list[j].topic_id }
    })
    and (every i in 1..list.size { list[i - 1].days_waited >= list[i].days_waited })
}

spec fn is_unanswered(db: State, village_id: Str, id: Str) -> Bool {
  question = db.questions.row(id) else return false
  if question.village_id != village_id or question.is_withdrawn { return false }
  topic_id = question.topic_id else return true
  owed.answers(db, topic_id).is_empty()
}

// What's true of the redacted data is true of the saved data.
proof fn names_do_not_matter(a: State, b: State, today: Date, village_id: Str, visit: Visit) {
  require identical(b, State { ..a, farmers: b.farmers })

  claim is_true_visit(a, today, village_id, visit) == is_true_visit(b, today, village_id, visit)
  claim shows_all_unheard(a, village_id, visit) == shows_all_unheard(b, village_id, visit)

  prove every id: Text {
    owed.is_owed(a, village_id, id) == owed.is_owed(b, village_id, id)
  } by {
    owed.names_do_not_matter(a, b, village_id, id, today, 0)
  }

  prove every it in visit.deliveries {
    owed.has_waited(a, village_id, it.topic_id, today, it.days_waited)
      == owed.has_waited(b, village_id, it.topic_id, today, it.days_waited)
  } by {
    owed.names_do_not_matter(a, b, village_id, it.topic_id, today, it.days_waited)
  }
}
