// The rows that the server saves. A form shows the message that follows each `where`.
import time { Date }
import server/store

pub type UserName = Text
  where not it.is_blank() and it.char_count() <= 100, "Enter a name of up to 100 characters."

pub type Label = Text
  where not it.is_blank() and it.char_count() <= 60, "Enter a name of up to 60 characters."

pub type QuestionText = Text
  where not it.is_blank() and it.char_count() <= 1_000,
    "Enter the question, in up to 1,000 characters."

pub type Title = Text
  where not it.is_blank() and it.char_count() <= 120, "Enter a title of up to 120 characters."

pub type AnswerText = Text
  where not it.is_blank() and it.char_count() <= 4_000,
    "Enter the answer, in up to 4,000 characters."

pub type Note = Text where it.char_count() <= 1_000, "Keep the note to 1,000 characters."

pub type Reason = Text
  where not it.is_blank() and it.char_count() <= 1_000, "Give a reason, in up to 1,000 characters."

// ## Villages

// `language` is the one that answers are told in there.
pub data Village { name: Label, district: Label, language: Label, added_on: Date }

// An agent's posting to a village. Its key says all that there is to know.
pub data Assignment {}

pub data AssignmentIndexes { agent: store.Index<Text> }

pub AssignmentIndexes is store.Indexes<(Text, Text), Assignment> {
  fn add_keys(edit self, key: (Text, Text), _row: Assignment) { @agent.add(key.1) }
}

// ## Questions

// When a question's answer reached its village, and by which telling.
pub data Hearing { telling_id: Text, on: Date }

// The telling that sent a question back to the inbox, and the question's `grouped_on` until then.
pub data SentBack { telling_id: Text, grouped_on: Date? }

// What one village asked. `typed_by` is an agent's id, and a follow-up has the id of the topic
// whose answer prompted it. `grouped_on` is the day that an agronomist put it in its topic.
// `sent_back` lasts until it's next grouped or withdrawn, and lets an undoing return it.
pub data Question {
  village_id: Text,
  text: QuestionText,
  asked_on: Date,
  typed_by: Text,
  follows_topic_id: Text? = none,
  topic_id: Text? = none,
  hearing: Hearing? = none,
  is_withdrawn: Bool = false,
  grouped_on: Date? = none,
  sent_back: SentBack? = none,
}
  where not is_withdrawn or topic_id is none,
    hearing is none or topic_id is not none,
    (hearing?.on else asked_on) >= asked_on,
    sent_back is none or (topic_id is none and not is_withdrawn)

pub fn Question.is_unsorted(self) -> Bool { @topic_id is none and not @is_withdrawn }

// The day that it joined its topic. With no `grouped_on`, it was typed straight into the topic, or
// saved by a release that didn't keep the day.
pub fn Question.joined_on(self) -> Date { @grouped_on else @asked_on }

pub fn Question.had_joined_by(self, day: Date) -> Bool { @asked_on <= day and @joined_on() <= day }

// `thread` is by village id and topic id, and `telling` by the telling that it was heard in, or
// that has left it in the inbox.
pub data QuestionIndexes {
  village: store.Index<Text>,
  topic: store.Index<Text>,
  thread: store.Index<(Text, Text)>,
  telling: store.Index<Text>,
  inbox: store.Index<Date>,
}

pub QuestionIndexes is store.Indexes<Text, Question> {
  fn add_keys(edit self, _id: Text, question: Question) {
    @village.add(question.village_id)
    if question.is_unsorted() { @inbox.add(question.asked_on) }
    if question.hearing is some(hearing) { @telling.add(hearing.telling_id) }
    if question.sent_back is some(sent_back) { @telling.add(sent_back.telling_id) }
    if question.topic_id is some(topic_id) {
      @topic.add(topic_id)
      @thread.add((question.village_id, topic_id))
    }
  }
}

pub data Farmer { name: Label }

// ## Topics

// One version of a topic's answer. A correction changes the advice, and not just its wording.
pub data Answer { text: AnswerText, written_by: Text, written_on: Date, is_correction: Bool }

// A group of similar questions. `answers` has each version of its answer, oldest first.
pub data Topic { title: Title, answers: List<Answer> = [] }

// ## Tellings

// An answer's versions are numbered from 1.
pub type Version = Int where it >= 1

// What became of one question when its answer was told.
pub type Outcome = heard | not_reached | did_not_fit(reason: Reason)

// An agent's record of having told one version of a topic's answer in one village. `outcomes` is by
// question id, and is empty if it was saved by a release that didn't ask for them.
pub data Telling {
  village_id: Text,
  topic_id: Text,
  version: Version,
  told_on: Date,
  told_by: Text,
  note: Note? = none,
  outcomes: Map<Text, Outcome> = Map(),
}

pub fn Telling.did_not_fit(self, question_id: Str) -> Bool {
  @outcomes.get(question_id) is some(:did_not_fit(_))
}

// `misfit` is by each question that it didn't fit.
pub data TellingIndexes {
  village: store.Index<Text>,
  topic: store.Index<Text>,
  thread: store.Index<(Text, Text)>,
  misfit: store.Index<Text>,
}

pub TellingIndexes is store.Indexes<Text, Telling> {
  fn add_keys(edit self, _id: Text, telling: Telling) {
    @village.add(telling.village_id)
    @topic.add(telling.topic_id)
    @thread.add((telling.village_id, telling.topic_id))
    add_misfits(edit @misfit, telling)
  }
}

fn add_misfits(edit index: store.Index<Text>, telling: Telling) {
  claim every id: Text {
    index.has(id) == ((old index).has(id) or telling.did_not_fit(id))
  }

  for id, outcome in telling.outcomes {
    if outcome is :did_not_fit(_) { index.add(id) }
  }
}

// ## Attempts

// An agent's record of having been unable to tell a topic's answer in one village.
pub data Attempt {
  village_id: Text,
  topic_id: Text,
  tried_on: Date,
  tried_by: Text,
  reason: Reason,
}

// `thread` is by village id and topic id.
pub data AttemptIndexes { village: store.Index<Text>, thread: store.Index<(Text, Text)> }

pub AttemptIndexes is store.Indexes<Text, Attempt> {
  fn add_keys(edit self, _id: Text, attempt: Attempt) {
    @village.add(attempt.village_id)
    @thread.add((attempt.village_id, attempt.topic_id))
  }
}
