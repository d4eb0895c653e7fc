// Tells an agent why the card that they were recording has left the village's list.
import calls { CallError }
import ./access { Member }
import ./account
import ./ledger
import ./owed
import ./records { Question, Telling }
import ./state { State }
import ./thread { Thread }

// Returns the thread that a telling or an attempt is for, or refuses if nothing is owed there.
// `question_ids` are those that the agent's card had, and only serve to explain a refusal.
pub fn owed_thread(
  db: State,
  agent: Member,
  village_id: Str,
  topic_id: Str,
  question_ids: [Text],
) -> Thread {
  claim succeeds == (db.topics.row(topic_id) is not none and owed.is_owed(db, village_id, topic_id))
  claim if succeeds { ledger.is_whole(db, village_id, topic_id, result) }

  thread = ledger.thread_of(db, agent, village_id, topic_id)
  if thread.waiting_since() is none {
    fail refusal(db, cause(db, agent, village_id, topic_id, question_ids))
  }

  thread
}

fn refusal(db: State, why: Cause) -> CallError {
  calls.invalid(match why {
    :told(agent_id) => "{account.name_of(db, agent_id)} has already recorded this as told."
    :left_unheard([one]) => "The question “{one.text}” has left the topic, and hasn't been heard."
    :left_unheard(all) => "{all.size} questions have left the topic, and haven't been heard."
    :heard_elsewhere(count) => "{count.with_noun("question has", "questions have")} left the topic, and been heard in another."
    :not_in_topic => "This village is no longer in that topic."
  })
}

type Cause =
  | told(agent_id: Text)
  | left_unheard(List<Question>)
  | heard_elsewhere(count: Int)
  | not_in_topic

fn cause(db: State, agent: Member, village_id: Str, topic_id: Str, question_ids: [Text]) -> Cause {
  // A colleague is named only for a telling of their own that left nobody waiting.
  claim if succeeds and result is :told(agent_id) {
    any id: Text {
      owed.told(db, village_id, topic_id, id) is some(it)
        and it.told_by == agent_id
        and (every _, outcome in it.outcomes { outcome is not :not_reached })
    }
  }

  // Nobody is told that a question was told when it wasn't.
  claim if succeeds and result is :told(_) {
    every id in question_ids { was_told(db, village_id, topic_id, id) }
  }

  tellings = access.tellings_of_thread(db, agent, village_id, topic_id)
  telling_ids = Set.of(tellings.map(row => copy row.0))
  prove every id in telling_ids { owed.told(db, village_id, topic_id, id) is not none }
  untold = question_ids.filter(id => not is_settled_by(access.question(db, agent, id), telling_ids))
  prove every id in question_ids { untold.has(id) or was_told(db, village_id, topic_id, id) }
  if not untold.is_empty() { return having_left(db, agent, untold) }

  // The card may also have been kept on the list by a question that joined it later.
  (_, last) = tellings.last() else return :not_in_topic
  unreached = last.outcomes.keys().filter(id => last.outcomes.get(id) is some(:not_reached))
  if unreached.is_empty() { :told(last.told_by) } else { having_left(db, agent, unreached) }
}

fn is_settled_by(question: Question, telling_ids: Set<Text>) -> Bool {
  (question.hearing?.telling_id else question.sent_back?.telling_id) is some(id)
    and telling_ids.has(id)
}

fn having_left(db: State, agent: Member, ids: [Text]) -> Cause {
  unheard = ids.map(id => access.question(db, agent, id)).filter(it => it.hearing is none)
  if unheard.is_empty() { :heard_elsewhere(ids.size) } else { :left_unheard(unheard) }
}

// ## For the claims

// Whether a telling of this topic in this village has marked the question Heard, or sent it back.
spec fn was_told(db: State, village_id: Str, topic_id: Str, id: Str) -> Bool {
  question = db.questions.row(id) else return false
  (question.hearing is some(it) and owed.told(db, village_id, topic_id, it.telling_id) is not none)
    or (question.sent_back is some(it)
      and owed.told(db, village_id, topic_id, it.telling_id) is not none)
}
