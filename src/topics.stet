// A topic's own screen: its answer, and how far that has been carried.
import time { Date }
import server/backend { Now, User }
import ./access { Member }
import ./answers { ShownAnswer, Wording }
import ./history { ShownTelling }
import ./ledger { days_between }
import ./questions { ShownQuestion }
import ./state { State }
import ./thread { Thread }
import ./villages { ListedVillage }

// A topic is unused once all of its questions have been taken out.
pub type Stage = needs_answer | being_carried | heard_by_all | unused

// There's a thread for each village in the topic.
pub fn stage_of(threads: [Thread]) -> Stage {
  // A topic never closes on a village that hasn't heard.
  claim if result is :heard_by_all {
    every thread in threads {
      every question in thread.questions { question.hearing is not none }
    }
  }

  // It closes as soon as they all have, corrections included.
  claim (result is :heard_by_all)
    == (not threads.is_empty() and every thread in threads { thread.waiting_since() is none })

  if threads.is_empty() { return :unused }
  if threads.all(thread => thread.waiting_since() is none) { return :heard_by_all }
  if threads.any(thread => thread.answers.is_empty()) { :needs_answer } else { :being_carried }
}

// One village's part in a topic. `days_waiting` is none once it's owed nothing.
pub data Standing {
  village: ListedVillage,
  days_waiting: Int?,
  needs_correction: Bool,
  questions: List<ShownQuestion>,
  tellings: List<ShownTelling>,
}

// The villages that have waited longest come first, and those that have heard come last.
pub data ShownTopic {
  id: Text,
  wording: Wording,
  stage: Stage,
  answers: List<ShownAnswer>,
  standings: List<Standing>,
}

export query get(user: User, db: State, now: Now, id: Text) -> ShownTopic {
  member = access.viewer(user)
  topic = access.topic(db, member, id)
  village_ids = ledger.villages_in(db, member, id)
  standings = village_ids.map(village_id => standing(db, member, time.date(now), village_id, id))
  ShownTopic {
    id,
    wording: Wording(topic),
    stage: stage_of(village_ids.map(village_id => ledger.thread_of(db, member, village_id, id))),
    answers: answers.shown(db, topic),
    standings: standings.sorted_by(it => -(it.days_waiting else -1)),
  }
}

fn standing(db: State, member: Member, today: Date, village_id: Str, topic_id: Str) -> Standing {
  thread = ledger.thread_of(db, member, village_id, topic_id)
  asked = access.questions_of_thread(db, member, village_id, topic_id)
  told = access.tellings_of_thread(db, member, village_id, topic_id)
  Standing {
    village: villages.listed(db, village_id, access.village(db, member, village_id)),
    days_waiting: thread.waiting_since().map(since => days_between(since, today)),
    needs_correction: thread.first_missed_correction() is not none,
    questions: questions.oldest_first(db, member, today, asked),
    tellings: told.map(((id, telling)) => history.shown(db, member, id, telling)),
  }
}
