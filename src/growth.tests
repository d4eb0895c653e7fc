// A reply that grows faster than the data is refused in the end, and takes its screen with it.
import extra/data_table { Query }
import server/scenarios
import ./attempts
import ./board
import ./grouping
import ./helpers { Team, answered_topic, ask, days_ago, new_team, tell }
import ./history
import ./inbox
import ./main { play }
import ./questions
import ./suggestions
import ./topics
import ./visits
import ./waits

// Every question has the same words and village, so that each row is related to all the others.
const wording = "Goats eat our seedlings"

// Adds `count` questions to the inbox, as many to the shared topic, and as many told topics.
// Each of those has an attempt, and a question that it didn't fit.
fn grow(team: Team, shared_topic: Str, count: Int) {
  for _ in 0..count {
    ids = [0, 1, 2, 3].map(age => ask(team.awa, team.tera, wording, age))
    team.fanta.send(Server.grouping.add_to_topic([ids[1]], shared_topic))
    topic = answered_topic(team, wording, [ids[2], ids[3]])
    _ = team.awa.send(Server.attempts.record(team.tera, topic, days_ago(0), wording))
    _ = tell(team.awa, team.tera, topic, except: [(ids[3], :did_not_fit(wording))])
  }
}

fn reply_sizes(team: Team, topic: Str) -> List<(Str, Int)> {
  replies = [
    ("inbox", team.fanta.post_call(Server.inbox.get())),
    ("board", team.awa.post_call(Server.board.page(Query {}))),
    ("topic", team.awa.post_call(Server.topics.get(topic))),
    ("visit", team.awa.post_call(Server.visits.plan(team.tera))),
    ("history", team.awa.post_call(Server.history.of_village(team.tera))),
    ("attempts", team.awa.post_call(Server.history.attempts_at(team.tera))),
    ("unsorted", team.awa.post_call(Server.questions.unsorted_in(team.tera))),
    ("overview", team.awa.post_call(Server.waits.overview())),
    ("suggestions", team.awa.post_call(Server.suggestions.for_text(wording))),
  ]

  expect replies.all(((_, reply)) => reply.status() == 200)
  replies.map(((name, reply)) => (name, reply.body.size))
}

test "twice the data makes no reply more than twice as long" with scenarios {
  play(() => {
    team = new_team()
    topic = answered_topic(team, wording, [ask(team.awa, team.tera, wording, 0)])
    grow(team, topic, 20)
    before = reply_sizes(team, topic)
    grow(team, topic, 20)

    var too_long = List<Text>()
    for i, (name, size) in reply_sizes(team, topic) {
      if size > 2 * before[i].1 { too_long.push("{name}: from {before[i].1} to {size} bytes") }
    }

    expect too_long == []
  })
}
