// Works out whether a village is still owed a topic's answer, and since when. Nothing saved says
// that a topic is open or closed, so it can't be closed by mistake.
import time { Date }
import ./records { Answer, Question, Telling }

// One village's part in one topic: what it asked, and what it has been told.
pub data Thread { answers: List<Answer>, questions: List<Question>, tellings: List<Telling> }

// Returns the day that the village's wait began, or none if it's owed nothing.
pub fn Thread.waiting_since(self) -> Date? {
  // No question is left out, or made to look newer than it is.
  claim every question in @questions {
    question.hearing is not none or (result is some(since) and since <= question.asked_on)
  }

  // Nor is a correction.
  claim every i in 0..@answers.size {
    not @has_missed(i) or (result is some(since) and since <= @answers[i].written_on)
  }

  // And no wait is made up.
  claim if result is some(since) {
    (any question in @questions { question.hearing is none and question.asked_on == since })
      or (any i in 0..@answers.size { @has_missed(i) and @answers[i].written_on == since })
  }

  match (@first_unheard_question(), @first_missed_correction()) {
    (some(asked_on), some(corrected_on)) => if asked_on < corrected_on {
      asked_on
    } else {
      corrected_on
    }
    (asked_on, none) => asked_on
    (none, corrected_on) => corrected_on
  }
}

// Whether `answers[i]` is a correction, and the village has only been told versions from before it.
pub spec fn Thread.has_missed(self, i: Int) -> Bool {
  0 <= i < @answers.size
    and @answers[i].is_correction
    and not @tellings.is_empty()
    and (every telling in @tellings { telling.version <= i })
}

fn Thread.first_unheard_question(self) -> Date? {
  @questions.filter(it => it.hearing is none).map(it => it.asked_on).min()
}

// A village that has heard nothing has nothing to be corrected.
pub fn Thread.first_missed_correction(self) -> Date? {
  claim every i in 0..@answers.size {
    not @has_missed(i) or (result is some(since) and since <= @answers[i].written_on)
  }

  claim if result is some(since) {
    any i in 0..@answers.size { @has_missed(i) and @answers[i].written_on == since }
  }

  heard = try @heard_version()
  if heard >= @answers.size { return none }
  @answers[heard..].filter(it => it.is_correction).map(it => it.written_on).min()
}

// The newest version that the village has been told.
pub fn Thread.heard_version(self) -> Int? { @tellings.map(it => Int(it.version)).max() }

pub fn Thread.last_told_on(self) -> Date? { @tellings.map(it => it.told_on).max() }
