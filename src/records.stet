// The rows that the server saves. A form shows the message that follows each `where`.
import server/store

pub type UserName = Text
  where not it.is_blank() and it.char_count() <= 100, "Enter a name of up to 100 characters."

pub type Label = Text
  where not it.is_blank() and it.char_count() <= 60, "Enter a name of up to 60 characters."

// `language` is the one that answers are told in there.
pub data Village { name: Label, district: Label, language: Label }

// An agent's posting to a village. Its key says all that there is to know.
pub data Assignment {}

pub data AssignmentIndexes { agent: store.Index<Text> }

pub AssignmentIndexes is store.Indexes<(Text, Text), Assignment> {
  fn add_keys(edit self, key: (Text, Text), _row: Assignment) { @agent.add(key.1) }
}
