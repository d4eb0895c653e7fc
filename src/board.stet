// Every topic, a page at a time, since the board grows for as long as the project runs.
import fields
import text_search
import time { Date }
import extra/data_table { Query, ServerPage }
import server/backend { Now, User }
import ./access { Member }
import ./ledger { days_between }
import ./records { Topic }
import ./state { State }
import ./topics { Stage }

// `waiting` names the villages that are still owed the answer, longest wait first.
pub data TopicSummary {
  key id: Text,
  title: Text,
  stage: Stage,
  village_count: Int,
  waiting: List<Text>,
  longest_wait: Int?,
}

pub TopicSummary is fields.Fields

pub fn summary(db: State, member: Member, today: Date, id: Str, topic: Topic) -> TopicSummary {
  claim if succeeds {
    result.id == id and result.stage == topics.true_stage(db, id)
  }

  village_ids = ledger.villages_in(db, member, id)
  threads = ledger.threads_in(db, member, village_ids, id)
  var waiting = List<(Date, Text)>()
  for i, thread in threads {
    since = thread.waiting_since() else continue
    waiting.push((since, access.village(db, member, village_ids[i]).name))
  }

  waiting.sort()
  TopicSummary {
    id,
    title: topic.title,
    stage: topics.stage_of(threads),
    village_count: threads.size,
    waiting: waiting.map(((_, name)) => copy name),
    longest_wait: waiting.first().map(((since, _)) => days_between(since, today)),
  }
}

export query page(user: User, db: State, now: Now, query: Query) -> ServerPage<TopicSummary> {
  claim if succeeds {
    every row in result.rows { row.stage == topics.true_stage(db, row.id) }
  }

  member = access.viewer(user)
  (words, stages) = (query.search_words(), query.filter_values("stage"))
  var found = List<TopicSummary>()
  for (id, topic) in access.topics(db, member).reversed() {
    invariant every it in found { it.stage == topics.true_stage(db, it.id) }

    if not is_on_board(db, member, id, topic) or not has_words(db, member, id, topic, words) {
      continue
    }

    row = summary(db, member, time.date(now), id, topic)
    if stages.is_empty() or stages.has(row.stage.name) { found.push(row) }
  }

  query.page_of(in_order(found, query.order("-longest_wait")))
}

// A topic that has neither a question nor an answer has nothing left to read, or to join.
pub fn is_on_board(db: State, member: Member, id: Str, topic: Topic) -> Bool {
  not topic.answers.is_empty() or not access.question_ids_in(db, member, id).is_empty()
}

// The search looks in the title, the current answer and the questions.
fn has_words(db: State, member: Member, id: Str, topic: Topic, words: [Text]) -> Bool {
  if words.is_empty() { return true }
  asked = access.questions_in(db, member, id).map(question => Text(question.text)).join(" ")
  all_text = text_search.fold("{topic.title} {topic.answers.last()?.text else ""} {asked}")
  words.all(word => all_text.contains(word))
}

fn in_order(rows: [TopicSummary], order: data_table.Sort) -> List<TopicSummary> {
  claim every row in result { rows.has(row) }

  sign = if order.is_descending { -1 } else { 1 }
  if order.field == "title" {
    by_title = rows.sorted_by(row => text_search.fold(row.title))
    return if order.is_descending { by_title.reversed() } else { by_title }
  }

  rows.sorted_by(row => (row.longest_wait is none, sign * (row.longest_wait else 0)))
}
