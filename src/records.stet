// The rows that the server saves. A form shows the message that follows each `where`.
import time { Date }
import server/store

pub type UserName = Text
  where not it.is_blank() and it.char_count() <= 100, "Enter a name of up to 100 characters."

pub type Label = Text
  where not it.is_blank() and it.char_count() <= 60, "Enter a name of up to 60 characters."

pub type QuestionText = Text
  where not it.is_blank() and it.char_count() <= 1_000,
    "Enter the question, in up to 1,000 characters."

pub type Title = Text
  where not it.is_blank() and it.char_count() <= 120, "Enter a title of up to 120 characters."

pub type AnswerText = Text
  where not it.is_blank() and it.char_count() <= 4_000,
    "Enter the answer, in up to 4,000 characters."

// ## Villages

// `language` is the one that answers are told in there.
pub data Village { name: Label, district: Label, language: Label }

// An agent's posting to a village. Its key says all that there is to know.
pub data Assignment {}

pub data AssignmentIndexes { agent: store.Index<Text> }

pub AssignmentIndexes is store.Indexes<(Text, Text), Assignment> {
  fn add_keys(edit self, key: (Text, Text), _row: Assignment) { @agent.add(key.1) }
}

// ## Questions

// What one village asked. `typed_by` is an agent's id.
pub data Question {
  village_id: Text,
  text: QuestionText,
  asked_on: Date,
  typed_by: Text,
  topic_id: Text? = none,
  is_withdrawn: Bool = false,
} where not is_withdrawn or topic_id is none

pub fn Question.is_unsorted(self) -> Bool { @topic_id is none and not @is_withdrawn }

pub data QuestionIndexes { village: store.Index<Text> }

pub QuestionIndexes is store.Indexes<Text, Question> {
  fn add_keys(edit self, _id: Text, question: Question) { @village.add(question.village_id) }
}

pub data Farmer { name: Label }

// ## Topics

// One version of a topic's answer. A correction changes the advice, and not just its wording.
pub data Answer { text: AnswerText, written_by: Text, written_on: Date, is_correction: Bool }

// A group of similar questions. `answers` has each version of its answer, oldest first.
pub data Topic { title: Title, answers: List<Answer> = [] }
