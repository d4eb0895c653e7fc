import ./helpers { march }
import ./records { Hearing }

fn asked(day: Int) -> Question {
  Question { village_id: "v", text: "Why?", asked_on: march(day), typed_by: "awa", topic_id: "t" }
}

fn heard(day: Int) -> Question {
  Question { ..asked(day), hearing: Hearing { telling_id: "1", on: march(day) } }
}

fn written(day: Int, is_correction: Bool = false) -> Answer {
  Answer { text: "Because.", written_by: "fanta", written_on: march(day), is_correction }
}

fn told(version: Int) -> Telling {
  Telling { village_id: "v", topic_id: "t", version, told_on: march(20), told_by: "awa" }
}

test "a wait runs from the earliest question that hasn't been heard" {
  thread = Thread { answers: [written(2)], questions: [], tellings: [told(1)] }
  expect thread.waiting_since() is none
  expect Thread { ..thread, questions: [heard(3)] }.waiting_since() is none
  expect Thread { ..thread, questions: [asked(9), heard(3), asked(5), asked(5)] }.waiting_since()
    == march(5)
}

test "a village is owed the first correction after the newest version that it heard" {
  answers = [written(2), written(4), written(6, true), written(8, true), written(10)]
  thread = Thread { answers, questions: [heard(1)], tellings: [] }
  expect Thread { ..thread, tellings: [told(each(1, 2))] }.waiting_since() == march(6)
  expect Thread { ..thread, tellings: [told(3), told(1)] }.waiting_since() == march(8)
  expect Thread { ..thread, tellings: [told(each(4, 5))] }.waiting_since() is none
}

test "a village that has heard nothing waits from its own question, and not from a correction" {
  answers = [written(2), written(6, true)]
  expect Thread { answers, questions: [asked(9)], tellings: [] }.waiting_since() == march(9)
  expect Thread { answers, questions: [asked(9)], tellings: [told(1)] }.waiting_since() == march(9)
  expect Thread { answers, questions: [asked(3)], tellings: [told(1)] }.waiting_since() == march(3)
}

test "a correction is owed from the day that it was written, unless the village came in later" {
  thread = Thread { answers: [written(2), written(6, true)], questions: [], tellings: [told(1)] }
  expect Thread { ..thread, questions: [asked(9), heard(3)] }.waiting_since() == march(6)
  expect Thread { ..thread, questions: [heard(12), heard(9)] }.waiting_since() == march(9)
  expect thread.waiting_since() == march(20)
}
