// Works out whether a village is still owed a topic's answer, and since when. Nothing saved says
// that a topic is open or closed, so it can't be closed by mistake.
import time { Date }
import ./records { Answer, Question, Telling }

// One village's part in one topic: what it asked, and what it has been told.
pub data Thread { answers: List<Answer>, questions: List<Question>, tellings: List<Telling> }

// Returns the day that the village's wait began, or none if it's owed nothing.
pub fn Thread.waiting_since(self) -> Date? {
  // No question is left out, or made to look newer than it is.
  claim every question in @questions {
    question.hearing is not none or (result is some(since) and since <= question.asked_on)
  }

  // Nor is a correction, which counts from when it was written or the village first came in.
  claim every i in 0..@answers.size {
    not @has_missed(i)
      or (result is some(since) and (since <= @answers[i].written_on or @has_nothing_before(since)))
  }

  // And no wait is made up.
  claim if result is some(since) {
    (any question in @questions { question.hearing is none and question.asked_on == since })
      or (@had_come_in_by(since)
        and any i in 0..@answers.size { @has_missed(i) and @answers[i].written_on <= since })
  }

  earlier(@first_unheard_question(), @owed_a_correction_since())
}

fn earlier(first: Date?, second: Date?) -> Date? {
  match (first, second) {
    (some(a), some(b)) => if a < b { a } else { b }
    (day, none) | (none, day) => day
  }
}

// Whether `answers[i]` is a correction, and the village has only been told versions from before it.
pub spec fn Thread.has_missed(self, i: Int) -> Bool {
  0 <= i < @answers.size
    and @answers[i].is_correction
    and not @tellings.is_empty()
    and (every telling in @tellings { telling.version <= i })
}

pub spec fn Thread.had_come_in_by(self, day: Date) -> Bool {
  (any it in @questions { it.asked_on <= day }) or (any it in @tellings { it.told_on <= day })
}

pub spec fn Thread.has_nothing_before(self, day: Date) -> Bool {
  (every it in @questions { day <= it.asked_on }) and (every it in @tellings { day <= it.told_on })
}

fn Thread.first_unheard_question(self) -> Date? {
  @questions.filter(it => it.hearing is none).map(it => it.asked_on).min()
}

// A village may be told an old version long after it was corrected. It wasn't waiting for the
// correction before it had asked.
fn Thread.owed_a_correction_since(self) -> Date? {
  written_on = try @first_missed_correction()
  first_asked_on = @questions.map(it => it.asked_on).min()
  came_in_on = try earlier(first_asked_on, @tellings.map(it => it.told_on).min())
  if written_on < came_in_on { came_in_on } else { written_on }
}

// A village that has heard nothing has nothing to be corrected.
pub fn Thread.first_missed_correction(self) -> Date? {
  claim every i in 0..@answers.size {
    not @has_missed(i) or (result is some(since) and since <= @answers[i].written_on)
  }

  claim if result is some(since) {
    any i in 0..@answers.size { @has_missed(i) and @answers[i].written_on == since }
  }

  heard = try @heard_version()
  if heard >= @answers.size { return none }
  @answers[heard..].filter(it => it.is_correction).map(it => it.written_on).min()
}

// The newest version that the village has been told.
pub fn Thread.heard_version(self) -> Int? { @tellings.map(it => Int(it.version)).max() }

pub fn Thread.last_told_on(self) -> Date? { @tellings.map(it => it.told_on).max() }
