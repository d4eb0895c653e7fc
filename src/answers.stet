// How an agronomist writes a topic's answer, and changes it later.
import calls { Edit }
import time { Date }
import server/backend { Tx }
import ./access
import ./account
import ./records { Answer, AnswerText, Title, Topic }
import ./roles { Role }
import ./state { State }

pub data ShownAnswer {
  key version: Int,
  text: Text,
  author: Text,
  written_on: Date,
  is_correction: Bool,
}

// Returns each version of the topic's answer, oldest first.
pub fn shown(db: State, topic: Topic) -> List<ShownAnswer> {
  claim are_shown(topic.answers, result)

  List.filled_by(topic.answers.size, i => {
    Answer { text, written_by, written_on, is_correction } = topic.answers[i]
    author = account.name_of(db, written_by)
    ShownAnswer { version: i + 1, text, author, written_on, is_correction }
  })
}

// `text` is none until the topic has been answered.
pub data Wording { title: Title, text: AnswerText? }

pub fn Wording.new(topic: Topic) -> Wording {
  Wording { title: topic.title, text: topic.answers.last()?.text }
}

// A correction has to be carried back to the villages that heard an earlier version.
pub type Revision = rewording | correction

export mutation write(
  edit db: State,
  edit tx: Tx,
  topic_id: Text,
  change: Edit<Wording>,
  revision: Revision?,
) -> Wording {
  // A new answer or a correction is accepted, unless someone else has changed the topic meanwhile.
  claim succeeds
    == (old tx.role == Role.agronomist.rank()
      and (old db).topics.row(topic_id) is some(topic)
      and change.over(Wording(topic)) returns wanted
      and is_explained(topic, wanted, revision))

  // It's saved as it was written, and counts as a correction just when the agronomist says so.
  claim if succeeds and (old db).topics.row(topic_id) is some(was) {
    change.over(Wording(was)) returns wanted
      and wanted == result
      and db.topics.row(topic_id) is some(now)
      and is_written(was, now, wanted, revision)
  }

  agronomist = access.actor(tx, :advise)
  var topic = access.topic(db, agronomist, topic_id)
  saved = Wording(topic)
  wanted = change.over(saved)
  topic.title = wanted.title

  // The same words can be saved again as a correction, if they were taken for a rewording before.
  is_correction = saved.text is not none and revision == :correction
  if wanted.text != saved.text or is_correction {
    text = wanted.text else fail calls.invalid("An answer can be changed, but not removed.")
    if saved.text is not none and revision is none {
      fail calls.invalid("Say whether the advice itself has changed.", field: "revision")
    }

    written_on = time.date(tx.now)
    topic.answers.push(Answer { text, written_by: agronomist.id, written_on, is_correction })
  }

  db.topics.put(topic_id, topic)
  wanted
}

// ## For the claims

pub spec fn are_shown(saved: [Answer], shown: [ShownAnswer]) -> Bool {
  shown.size == saved.size
    and (every i, it in shown { it.version == i + 1 and it.text == saved[i].text })
}

spec fn is_explained(topic: Topic, wanted: Wording, revision: Revision?) -> Bool {
  latest = topic.answers.last() else return true
  wanted.text is some(text) and (text == latest.text or revision is not none)
}

spec fn is_written(was: Topic, now: Topic, wanted: Wording, revision: Revision?) -> Bool {
  is_correction = was.answers.size > 0 and revision == :correction
  is_new = is_correction or wanted.text != was.answers.last()?.text
  now.title == wanted.title
    and now.answers.size == was.answers.size + Int(is_new)
    and now.answers.last()?.text == wanted.text
    and (not is_new or now.answers.last()?.is_correction == is_correction)
}
