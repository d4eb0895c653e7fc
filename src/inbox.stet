// An agronomist's work: questions to group, and topics to answer.
import time { Date }
import server/backend { Now, User }
import ../share/likeness
import ./access { Member }
import ./board { TopicSummary }
import ./questions { ShownQuestion }
import ./state { State }

// `alike_count` is how many others in the inbox seem to ask the same thing. The page works out
// which they are, since a list for each question would grow with the square of the inbox.
pub data Unsorted { question: ShownQuestion, alike_count: Int }

// Both lists have the longest wait first.
pub data Inbox { to_group: List<Unsorted>, to_answer: List<TopicSummary> }

export query get(user: User, db: State, now: Now) -> Inbox {
  (agronomist, today) = (access.viewer(user, :advise), time.date(now))
  visible = access.redacted(db, agronomist, [])  // An agronomist sees no farmer's name.
  Inbox {
    to_group: to_group(visible, agronomist, today),
    to_answer: to_answer(visible, agronomist, today),
  }
}

fn to_group(db: State, member: Member, today: Date) -> List<Unsorted> {
  waiting = questions.oldest_first(db, member, today, access.unsorted_questions(db, member))
  counts = likeness.alike_counts(waiting.map(question => likeness.keywords(question.text)))
  List.filled_by(waiting.size, i => Unsorted { question: waiting[i], alike_count: counts[i] })
}

fn to_answer(db: State, member: Member, today: Date) -> List<TopicSummary> {
  access.topics(db, member)
    .filter(((_, topic)) => topic.answers.is_empty())
    .map(((id, topic)) => board.summary(db, member, today, id, topic))
    .filter(summary => summary.stage is :needs_answer)
    .sorted_by(summary => -(summary.longest_wait else 0))
}
