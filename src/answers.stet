// How an agronomist writes a topic's answer, and changes it later.
import calls { Edit }
import time { Date }
import server/backend { Tx }
import ./access
import ./account
import ./records { Answer, AnswerText, Title, Topic }
import ./state { State }

pub data ShownAnswer {
  key version: Int,
  text: Text,
  author: Text,
  written_on: Date,
  is_correction: Bool,
}

// Returns each version of the topic's answer, oldest first.
pub fn shown(db: State, topic: Topic) -> List<ShownAnswer> {
  claim are_shown(topic.answers, result)

  List.filled_by(topic.answers.size, i => {
    Answer { text, written_by, written_on, is_correction } = topic.answers[i]
    author = account.name_of(db, written_by)
    ShownAnswer { version: i + 1, text, author, written_on, is_correction }
  })
}

pub spec fn are_shown(saved: [Answer], shown: [ShownAnswer]) -> Bool {
  shown.size == saved.size
    and (every i, it in shown { it.version == i + 1 and it.text == saved[i].text })
}

// `text` is none until the topic has been answered.
pub data Wording { title: Title, text: AnswerText? }

pub fn Wording.new(topic: Topic) -> Wording {
  Wording { title: topic.title, text: topic.answers.last()?.text }
}

// A correction has to be carried back to the villages that heard an earlier version.
pub type Revision = rewording | correction

export mutation write(
  edit db: State,
  edit tx: Tx,
  topic_id: Text,
  change: Edit<Wording>,
  revision: Revision?,
) -> Wording {
  agronomist = access.actor(tx, :advise)
  var topic = access.topic(db, agronomist, topic_id)
  saved = Wording(topic)
  wanted = change.over(saved)
  topic.title = wanted.title

  // The same words can be saved again as a correction, if they were taken for a rewording before.
  is_correction = saved.text is not none and revision == :correction
  if wanted.text != saved.text or is_correction {
    text = wanted.text else fail calls.invalid("An answer can be changed, but not removed.")
    if saved.text is not none and revision is none {
      fail calls.invalid("Say whether the advice itself has changed.", field: "revision")
    }

    written_on = time.date(tx.now)
    topic.answers.push(Answer { text, written_by: agronomist.id, written_on, is_correction })
  }

  db.topics.put(topic_id, topic)
  wanted
}
