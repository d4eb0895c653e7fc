// Plays generated histories on the real server, and compares each village's list with a plain model
// that keeps its own books. The model counts days, and knows nothing of versions or indexes.
import extra/data_table { Query }
import server/scenarios { wait }
import ./board { TopicSummary }
import ./grouping
import ./helpers { Team, answer, answered_topic, ask, days_ago, new_team, tell }
import ./main { play }
import ./questions { Asking }
import ./records { Outcome }
import ./tellings
import ./topics
import ./visits
import ./waits

// There are two villages and two topics.
type Which = Int where 0 <= it <= 1
type Age = Int where 0 <= it <= 40

// How many days after the visit a telling is typed in.
type Delay = Int where 0 <= it <= 3

type Step =
  | ask(village: Which, age: Age, topic: Which?)
  | ask_in_topic(village: Which, age: Delay, topic: Which)
  | move(question: u8, topic: Which?)
  | tell(village: Which, topic: Which)
  | tell_late(village: Which, topic: Which, delay: Delay)
  | undo_last_telling
  | correct(topic: Which)
  | reword(topic: Which)
  | next_day

data Asked {
  id: Text,
  village: Int,
  day: Int,
  topic: Int? = none,
  joined_on: Int = 0,
  heard_in: Text? = none,
}

data Told { id: Text, village: Int, topic: Int, day: Int, outdated_on: Int? = none }

data Model {
  team: Team,
  villages: List<Text>,
  topics: List<Text> = [],
  asked: List<Asked> = [],
  told: List<Told> = [],
  written_on: List<Int> = [0, 0],  // for each topic's latest version
  today: Int = 0,
}

fn new_model() -> Model {
  team = new_team()
  var model = Model { villages: [team.tera, team.dori], team }
  for topic in 0..2 {
    id = ask(model.team.awa, model.villages[topic], "Why?", 5)
    model.topics.push(answered_topic(model.team, "Topic", [id]))
    model.asked.push(Asked { id, village: topic, day: -5, topic })
  }

  // A telling can only be late if the answer has been there for some days.
  model.pass_days(3)
  model
}

fn Model.pass_days(edit self, count: Int) {
  wait(24h * count)
  @today += count
}

fn Asked.is_owed(self, village: Int, topic: Int) -> Bool {
  @village == village and @topic == topic and @heard_in is none
}

fn Model.last_told(self, village: Int, topic: Int) -> Told? {
  @told.last_where(it => it.village == village and it.topic == topic)
}

fn Model.days_owed(self, village: Int, topic: Int) -> Int? {
  var days = @asked.filter(it => it.is_owed(village, topic)).map(it => it.day)
  if @last_told(village, topic)?.outdated_on is some(day) { days.push(day) }
  days.min().map(day => @today - day)
}

// Takes a step on the server and in the model, unless the page wouldn't offer it.
fn Model.apply(edit self, step: Step) {
  match step {
    :ask(village, age, topic) => {
      id = ask(@team.awa, @villages[village], "Why?", age)
      @asked.push(Asked { id, village, day: @today - age })
      @move(@asked.size - 1, topic)
    }
    :ask_in_topic(village, age, topic) => {
      asking = Asking {
        village_id: @villages[village],
        text: "Why?",
        asked_on: days_ago(age),
        topic_id: @topics[topic],
      }

      id = @team.awa.send(Server.questions.ask(asking))
      @asked.push(Asked { id, village, day: @today - age, topic, joined_on: @today - age })
    }
    :move(question, topic) => @move(Int(question) % @asked.size, topic)
    :tell(village, topic) => @tell(village, topic, 0)
    :tell_late(village, topic, delay) => @tell(village, topic, delay)
    :undo_last_telling => {
      undone = @told.pop() else return
      @team.awa.send(Server.tellings.undo(undone.id))
      for edit it in @asked {
        if it.heard_in == undone.id { it.heard_in = none }
      }
    }
    :correct(topic) => {
      answer(@team, @topics[topic], "Do otherwise.", :correction)
      @written_on[topic] = @today
      for edit it in @told {
        if it.topic == topic { it.outdated_on = it.outdated_on else @today }
      }
    }
    :reword(topic) => {
      answer(@team, @topics[topic], "Put it so, on day {@today}.", :rewording)
      @written_on[topic] = @today
    }
    :next_day => @pass_days(1)
  }
}

fn Model.move(edit self, index: Int, topic: Which?) {
  question = copy @asked[index]
  if question.heard_in is not none { return }
  if question.topic is some(from) {
    @team.fanta.send(Server.grouping.take_out(question.id, @topics[from]))
  }

  if topic is some(to) {
    @team.fanta.send(Server.grouping.add_to_topic([question.id], @topics[to]))
  }

  @asked[index].topic = topic
  @asked[index].joined_on = @today
}

// The visit is no earlier than the answer, or the last telling there.
fn Model.tell(edit self, village: Int, topic: Int, delay: Int) {
  if @days_owed(village, topic) is none { return }
  last_told = @last_told(village, topic)
  day = max(@today - delay, max(@written_on[topic], last_told?.day else 0))
  missed = @asked
    .filter(it => it.is_owed(village, topic) and it.joined_on > day)
    .map(it => (copy it.id, Outcome.not_reached))
  first_joined = @asked.filter(it => it.is_owed(village, topic)).map(it => it.joined_on).min()
  if last_told?.outdated_on is none and first_joined is some(joined_on) and joined_on > day {
    expect tell(@team.awa, @villages[village], @topics[topic], @today - day, except: missed) fails e
      and e.field == "told_on"
      and e.message.contains("{days_ago(@today - joined_on)}")
    return
  }

  id = tell(@team.awa, @villages[village], @topics[topic], @today - day, except: missed)
  @told.push(Told { id, village, topic, day })
  for edit it in @asked {
    if it.is_owed(village, topic) and it.day <= day and it.joined_on <= day { it.heard_in = id }
  }
}

fn Model.check_village(self, village: Int) {
  listed = @team.awa.send(Server.visits.plan(@villages[village])).deliveries
  for topic, id in @topics {
    delivery = listed.first_where(it => it.topic_id == id)
    expect delivery?.days_waited == @days_owed(village, topic)
    owed = @asked.filter(it => it.is_owed(village, topic)).sorted_by(it => it.day)
    expect (delivery?.questions else []).map(it => copy it.id) == owed.map(it => copy it.id)
  }

  to_tell = [0, 1].filter_map(topic => @days_owed(village, topic))
  expect listed.map(it => it.days_waited) == to_tell.sorted().reversed()

  unsorted = @asked.filter(it => it.village == village and it.topic is none)
  rows = @team.awa.send(Server.waits.overview()).villages
  row = rows.first_where(it => it.village.id == @villages[village]) else panic("it isn't listed")
  expect row.open.map(it => it.days)
    == (to_tell + unsorted.map(it => @today - it.day)).sorted().reversed()
}

// The board's row and the topic's own screen have to agree with the villages' lists.
fn Model.check_topic(self, topic: Int, board_rows: [TopicSummary]) {
  owed_days = [(0, "Tera"), (1, "Dori")]
    .filter_map(((village, name)) => @days_owed(village, topic).map(days => (-days, Text(name))))
    .sorted()
  village_count = [0, 1].count(village => {
    @last_told(village, topic) is not none
      or @asked.any(it => it.village == village and it.topic == topic)
  })

  row = board_rows.first_where(it => it.id == @topics[topic]) else panic("it isn't listed")
  expect row.waiting == owed_days.map(it => copy it.1)
  expect row.longest_wait == owed_days.first().map(it => -it.0)
  expect row.village_count == village_count
  expect (row.stage is :heard_by_all) == (village_count > 0 and owed_days.is_empty())

  shown = @team.awa.send(Server.topics.get(@topics[topic]))
  expect shown.stage == row.stage and shown.standings.size == village_count
  expect shown.standings[..owed_days.size].map(it => it.days_waiting)
    == owed_days.map(it => some(-it.0))
}

test "every village is owed just what a plain model says" (steps: [Step; 24]) with scenarios {
  set_time_limit(5m)
  play(() => {
    var model = new_model()

    // Few histories would have a late telling just after a move, so each ends with some.
    last_trip =
      [(0, 0), (0, 1), (1, 0), (1, 1)].map(((village, topic)) => Step.tell_late(village, topic, 3))
    for step in steps.list() + last_trip {
      model.apply(step)
      for village in 0..2 { model.check_village(village) }
      board_rows = model.team.awa.send(Server.board.page(Query {})).rows
      for topic in 0..2 { model.check_topic(topic, board_rows) }
    }
  })
}
