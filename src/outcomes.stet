// What became of each question when an answer was told.
import calls { CallError }
import ./access { Member }
import ./cards
import ./misfits
import ./owed
import ./records { Hearing, Outcome, Question, SentBack, Telling }
import ./state { State }

// Refuses a telling unless it has a possible outcome for each question on the card, and no other.
pub fn check(db: State, agent: Member, telling: Telling) {
  claim succeeds == are_possible(db, telling)

  on_card = cards.unheard_questions(db, agent, telling.village_id, telling.topic_id)
  check_each(db, agent, telling, on_card)
  question_ids = Set.of(on_card.map(row => copy row.0))
  if telling.outcomes.any((id, _) => not question_ids.has(id)) {
    fail calls.invalid("One of those questions isn't waiting for this answer.")
  }
}

// Every question that's at fault is refused at once.
fn check_each(db: State, agent: Member, telling: Telling, rows: [(Text, Question)]) {
  claim succeeds == every (id, question) in rows { is_possible(db, telling, id, question) }

  problems = rows.filter_map(((id, question)) => problem(db, agent, telling, id, question))
  if not problems.is_empty() { fail calls.invalid_fields(problems) }
}

fn problem(db: State, agent: Member, telling: Telling, id: Str, question: Question) -> CallError? {
  claim (result is none) == is_possible(db, telling, id, question)

  outcome = telling.outcomes.get(id) else return at(id, "Say what became of this question.")
  if outcome is :not_reached { return none }
  if not question.had_joined_by(telling.told_on) {
    return at(
      id,
      "This question joined the topic on {question.joined_on()}, after the day told. It can only be Not reached.",
    )
  }

  if outcome is :heard and misfits.rule_out(db, agent, id, telling.topic_id, telling.version) {
    return at(
      id,
      "This question can only be Heard with a newer version than the one that didn't fit it.",
    )
  }

  none
}

fn at(question_id: Str, message: Str) -> CallError {
  calls.invalid(message, field: "outcome-{question_id}")
}

pub fn carry_out(edit db: State, telling_id: Str, telling: Telling) {
  claim every id: Text {
    db.questions.row(id) == as_left((old db).questions.row(id), id, telling_id, telling)
  }

  for id, outcome in telling.outcomes {
    invariant every other: Text {
      db.questions.row(other)
        == (if _rest.has(other) {
          (old db).questions.row(other)
        } else {
          as_left((old db).questions.row(other), other, telling_id, telling)
        })
    }

    _ = db.questions.update(id, question => match outcome {
      :heard => question.hearing = Hearing { telling_id, on: telling.told_on }
      :not_reached => {}
      :did_not_fit(_) => {
        sent_back = SentBack { telling_id, grouped_on: question.grouped_on }
        question = Question { ..question, topic_id: none, grouped_on: none, sent_back }
      }
    })
  }
}

// Reopens the questions that the telling settled, and returns those that it has left in the inbox.
pub fn take_back(edit db: State, agent: Member, telling_id: Str, topic_id: Str) {
  claim every id: Text {
    db.questions.row(id) == as_restored((old db).questions.row(id), telling_id, topic_id)
  }

  ids = access.question_ids_marked_by(db, agent, telling_id)
  for done, id in ids {
    invariant every other: Text {
      db.questions.row(other)
        == (if ids[..done].has(other) {
          as_restored((old db).questions.row(other), telling_id, topic_id)
        } else {
          (old db).questions.row(other)
        })
    }

    _ = db.questions.update(id, question => {
      if question.sent_back is some(SentBack { grouped_on, .. }) {
        question = Question { ..question, topic_id: Text(topic_id), grouped_on, sent_back: none }
      } else {
        question.hearing = none
      }
    })
  }
}

// ## For the claims

pub spec fn are_possible(db: State, telling: Telling) -> Bool {
  (every id, _ in telling.outcomes {
    owed.is_on_card(db, telling.village_id, telling.topic_id, id)
  })
    and (every id: Text {
      if owed.asked(db, telling.village_id, telling.topic_id, id) is some(it)
          and it.hearing is none {
        is_possible(db, telling, id, it)
      }
    })
}

spec fn is_possible(db: State, telling: Telling, id: Str, question: Question) -> Bool {
  had_joined = question.asked_on <= telling.told_on
    and (question.grouped_on else question.asked_on) <= telling.told_on
  match telling.outcomes.get(id) {
    none => false
    some(:not_reached) => true
    some(:did_not_fit(_)) => had_joined
    some(:heard) => had_joined and not owed.is_ruled_out(db, id, telling.topic_id, telling.version)
  }
}

// A question as the telling leaves it.
pub spec fn as_left(was: Question?, id: Str, telling_id: Str, telling: Telling) -> Question? {
  question = was else return none
  match telling.outcomes.get(id) {
    some(:heard) => Question { ..question, hearing: Hearing { telling_id, on: telling.told_on } }
    some(:did_not_fit(_)) => Question {
      ..question,
      topic_id: none,
      grouped_on: none,
      sent_back: SentBack { telling_id, grouped_on: question.grouped_on },
    }
    some(:not_reached) | none => question
  }
}

// A question as the undoing of a telling of this topic leaves it.
pub spec fn as_restored(was: Question?, telling_id: Str, topic_id: Str) -> Question? {
  question = was else return none
  if question.hearing?.telling_id == telling_id { return Question { ..question, hearing: none } }
  if question.sent_back is some(it) and it.telling_id == telling_id {
    Question { ..question, topic_id: Text(topic_id), grouped_on: it.grouped_on, sent_back: none }
  } else {
    question
  }
}
