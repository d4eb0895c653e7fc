// An agronomist's work: questions to group, and topics to answer.
import time { Date }
import server/backend { Now, User }
import ./access { Member }
import ./board { TopicSummary }
import ./likeness
import ./questions { ShownQuestion }
import ./state { State }

// `alike_ids` are the other questions in the inbox that seem to ask the same thing.
pub data Unsorted { question: ShownQuestion, alike_ids: List<Text> }

// Both lists have the longest wait first.
pub data Inbox { to_group: List<Unsorted>, to_answer: List<TopicSummary> }

export query get(user: User, db: State, now: Now) -> Inbox {
  (agronomist, today) = (access.viewer(user, :advise), time.date(now))
  visible = access.redacted(db, agronomist, [])  // An agronomist sees no farmer's name.
  Inbox {
    to_group: to_group(visible, agronomist, today),
    to_answer: to_answer(visible, agronomist, today),
  }
}

fn to_group(db: State, member: Member, today: Date) -> List<Unsorted> {
  waiting = questions.oldest_first(db, member, today, access.unsorted_questions(db, member))
  keywords = waiting.map(question => likeness.keywords(question.text))
  List.filled_by(waiting.size, i => {
    var alike_ids = List<Text>()
    for j, other in waiting {
      if j != i and likeness.score(keywords[i], keywords[j]) > 0 { alike_ids.push(other.id) }
    }

    Unsorted { question: waiting[i], alike_ids }
  })
}

fn to_answer(db: State, member: Member, today: Date) -> List<TopicSummary> {
  access.topics(db, member)
    .filter(((_, topic)) => topic.answers.is_empty())
    .map(((id, topic)) => board.summary(db, member, today, id, topic))
    .filter(summary => summary.stage is :needs_answer)
    .sorted_by(summary => -(summary.longest_wait else 0))
}
