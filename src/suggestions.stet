// Finds the topics on the board that a question might belong to.
import server/backend { User }
import ../share/likeness
import ./access { Member }
import ./board
import ./records { Topic }
import ./state { State }

// `answer` is none until there is one.
pub data Suggestion { key id: Text, title: Text, answer: Text? }

pub fn Suggestion.new(id: Str, topic: Topic) -> Suggestion {
  Suggestion { id, title: topic.title, answer: topic.answers.last().map(it => Text(it.text)) }
}

const most_suggestions = 4

// Gives the best match first. `text` is a question, or part of a title. The topic `except_id` is
// left out, and doesn't use up a place.
export query for_text(
  user: User,
  db: State,
  text: Text,
  except_id: Text? = none,
) -> List<Suggestion> {
  member = access.viewer(user)
  if text.is_blank() { return [] }

  (wanted, spelled) = (likeness.keywords(text), likeness.spelling(text))
  var scored = List<(Int, Suggestion)>()
  for (id, topic) in access.topics(db, member).reversed() {
    if except_id == id or not board.is_on_board(db, member, id, topic) { continue }
    score = best_score(db, member, id, topic, wanted) + title_score(topic, spelled)
    if score > 0 { scored.push((score, Suggestion(id, topic))) }
  }

  scored.sort_by(((score, _)) => -score)
  scored.truncate(most_suggestions)
  scored.map(((_, suggestion)) => copy suggestion)
}

// Only a few topics are offered, so a whole title has to beat any number that contain it.
fn title_score(topic: Topic, spelled: Str) -> Int {
  title = likeness.spelling(topic.title)
  if title == spelled { 2 } else { Int(title.contains(spelled)) }
}

// Each question is compared by itself, or a topic that had many would be like everything.
fn best_score(db: State, member: Member, id: Str, topic: Topic, wanted: Set<Text>) -> Int {
  asked = access.questions_in(db, member, id).map(question => Text(question.text))
  scores =
    (asked + [Text(topic.title)]).map(text => likeness.score(wanted, likeness.keywords(text)))
  scores.max() else 0
}
