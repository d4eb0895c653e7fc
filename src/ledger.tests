// Plays generated histories on the real server, and compares each village's list with a plain model
// that keeps its own books. The model counts days, and knows nothing of indexes.
import calls { Seen }
import extra/data_table { Query }
import server/scenarios { TestClient, wait }
import ./attempts
import ./board { TopicSummary }
import ./cards { Errand }
import ./grouping
import ./helpers {
  Team, all_heard, answer, answered_topic, ask, days_ago, errand_on_list, new_team, tell,
}
import ./history { OutcomeCounts }
import ./main { play }
import ./questions { Asking }
import ./records { Outcome, Reason }
import ./tellings { Report }
import ./topics
import ./visits
import ./waits

// There are two villages and two topics.
type Which = Int where 0 <= it <= 1
type Age = Int where 0 <= it <= 40

// How many days after the visit a telling is typed in.
type Delay = Int where 0 <= it <= 3

// The outcomes that a card's questions are given, in turn.
type Mark = heard | not_reached | did_not_fit
type Marks = [Mark; 3]

type Step =
  | ask(village: Which, age: Age, topic: Which?)
  | ask_in_topic(village: Which, age: Delay, topic: Which)
  | move(question: u8, topic: Which?)
  | move_all(from: Which)
  | tell(village: Which, topic: Which)
  | tell_late(village: Which, topic: Which, delay: Delay)
  | tell_with(village: Which, topic: Which, delay: Delay, marks: Marks)
  | undo_last_telling
  | undo_any_telling(telling: u8)
  | withdraw(question: u8)
  | attempt(village: Which, topic: Which, delay: Delay)
  | undo_attempt(attempt: u8)
  | correct(topic: Which)
  | reword(topic: Which)
  | next_day

data Asked {
  id: Text,
  village: Int,
  day: Int,
  topic: Int? = none,
  joined_on: Int = 0,
  heard_in: Text? = none,
  left_in_inbox_by: Text? = none,
  is_withdrawn: Bool = false,
}

data Told {
  id: Text,
  village: Int,
  topic: Int,
  day: Int,
  version: Int,
  marks: List<(Text, Mark)>,
  by: Text,
  took_card_off: Bool = false,
  outdated_on: Int? = none,
}

data Tried { id: Text, village: Int, topic: Int, day: Int, reason: Text }

data Model {
  team: Team,
  villages: List<Text>,
  topics: List<Text> = [],
  asked: List<Asked> = [],
  told: List<Told> = [],
  tried: List<Tried> = [],
  versions: List<Int> = [1, 1],
  written_on: List<Int> = [0, 0],  // for each topic's latest version
  today: Int = 0,
}

fn new_model() -> Model {
  team = new_team()
  var model = Model { villages: [team.tera, team.dori], team }
  for topic in 0..2 {
    id = ask(model.team.awa, model.villages[topic], "Why?", 5)
    model.topics.push(answered_topic(model.team, "Topic", [id]))
    model.asked.push(Asked { id, village: topic, day: -5, topic })
  }

  // A telling can only be late if the answer has been there for some days.
  model.pass_days(3)
  model
}

fn Model.pass_days(edit self, count: Int) {
  wait(24h * count)
  @today += count
}

fn Asked.is_owed(self, village: Int, topic: Int) -> Bool {
  @village == village and @topic == topic and @heard_in is none
}

fn Model.last_told(self, village: Int, topic: Int) -> Told? {
  @told.last_where(it => it.village == village and it.topic == topic)
}

fn Model.days_owed(self, village: Int, topic: Int) -> Int? {
  var days = @asked.filter(it => it.is_owed(village, topic)).map(it => it.day)
  if @last_told(village, topic)?.outdated_on is some(day) { days.push(day) }
  days.min().map(day => @today - day)
}

// Takes a step on the server and in the model, unless the page wouldn't offer it.
fn Model.apply(edit self, step: Step) {
  match step {
    :ask(village, age, topic) => {
      id = ask(@team.awa, @villages[village], "Why?", age)
      @asked.push(Asked { id, village, day: @today - age })
      @move(@asked.size - 1, topic)
    }
    :ask_in_topic(village, age, topic) => {
      asking = Asking {
        village_id: @villages[village],
        text: "Why?",
        asked_on: days_ago(age),
        topic_id: @topics[topic],
      }

      id = @team.awa.send(Server.questions.ask(asking))
      @asked.push(Asked { id, village, day: @today - age, topic, joined_on: @today - age })
    }
    :move(question, topic) => @move(Int(question) % @asked.size, topic)
    :move_all(from) => @move_all(from, 1 - from)
    :tell(village, topic) => @tell(village, topic, 0)
    :tell_late(village, topic, delay) => @tell(village, topic, delay)
    :tell_with(village, topic, delay, marks) => @tell(village, topic, delay, marks: marks)
    :undo_last_telling => if not @told.is_empty() { @undo(@told.size - 1) }
    :undo_any_telling(telling) => if not @told.is_empty() { @undo(Int(telling) % @told.size) }
    :withdraw(question) => {
      edit it = @asked[Int(question) % @asked.size]
      if it.topic is not none { return }
      @team.awa.send(Server.questions.withdraw(it.id))
      (it.is_withdrawn, it.left_in_inbox_by) = (true, none)
    }
    :attempt(village, topic, delay) => {
      if @days_owed(village, topic) is none { return }
      reason = Reason("Reason {Clock.now()}")
      id = @team.awa.send(
        Server.attempts.record(@villages[village], @topics[topic], days_ago(delay), reason)
      )
      @tried.push(Tried { id, village, topic, day: @today - delay, reason })
    }
    :undo_attempt(attempt) => if not @tried.is_empty() {
      @team.awa.send(Server.attempts.undo(@tried.remove(Int(attempt) % @tried.size).id))
    }
    :correct(topic) => {
      answer(@team, @topics[topic], "Do otherwise.", :correction)
      @written_on[topic] = @today
      @versions[topic] += 1
      for edit it in @told {
        if it.topic == topic { it.outdated_on = it.outdated_on else @today }
      }
    }
    :reword(topic) => {
      answer(@team, @topics[topic], "Put it so, after version {@versions[topic]}.", :rewording)
      @written_on[topic] = @today
      @versions[topic] += 1
    }
    :next_day => @pass_days(1)
  }
}

fn Model.move(edit self, index: Int, topic: Which?) {
  question = copy @asked[index]
  if question.heard_in is not none or question.is_withdrawn { return }
  if question.topic is some(from) {
    @team.fanta.send(Server.grouping.take_out(question.id, @topics[from]))
  }

  @asked[index].topic = none
  to = topic else return
  adding = Server.grouping.add_to_topic([question.id], @topics[to])
  if @misfits(question.id).has((to, @versions[to])) {
    expect @team.fanta.send(adding) fails e and e.message.contains("didn't fit")
    return
  }

  @team.fanta.send(adding)
  @asked[index] = Asked { ..question, topic, joined_on: @today, left_in_inbox_by: none }
}

fn Model.move_all(edit self, from: Int, to: Int) {
  moving = @asked.filter(it => it.topic == from and it.heard_in is none).map(it => copy it.id)
  call = Server.grouping.move_all(@topics[from], @topics[to])
  if moving.is_empty() {
    expect @team.fanta.send(call) fails e and e.message.ends_with("to move.")
  } else if moving.any(id => @misfits(id).has((to, @versions[to]))) {
    expect @team.fanta.send(call) fails e and e.message.contains("didn't fit")
  } else {
    expect @team.fanta.send(call) == moving.size
    for edit it in @asked {
      if moving.has(it.id) { (it.topic, it.joined_on) = (to, @today) }
    }
  }
}

// Gives each topic and version that didn't fit the question.
fn Model.misfits(self, id: Text) -> List<(Int, Int)> {
  @told.filter(it => it.marks.has((id, :did_not_fit))).map(it => (it.topic, it.version))
}

table outcome_of(mark: Mark) -> Outcome {
  :heard       => :heard
  :not_reached => :not_reached
  :did_not_fit => :did_not_fit("No")
}

// The visit is no earlier than the answer, or the last telling there.
fn Model.tell(edit self, village: Int, topic: Int, delay: Int, marks: Marks = [:heard; 3]) {
  if @days_owed(village, topic) is none { return }
  last_told = @last_told(village, topic)
  day = max(@today - delay, max(@written_on[topic], last_told?.day else 0))
  card = @asked.filter(it => it.is_owed(village, topic))
  given = List.filled_by(card.size, i => {
    (copy card[i].id, if card[i].joined_on > day { Mark.not_reached } else { marks[i % 3] })
  })

  outcomes = given.map(((id, mark)) => (copy id, outcome_of(mark)))
  if last_told?.outdated_on is none and given.all(it => it.1 is :not_reached) {
    joined_on = card.map(it => it.joined_on).min() else panic("nothing is owed")
    expect tell(
      @team.awa,
      @villages[village],
      @topics[topic],
      @today - day,
      except: outcomes,
    ) fails e
      and (if joined_on > day {
        e.field == "told_on" and e.message.contains("{days_ago(@today - joined_on)}")
      } else {
        e.message.starts_with("Nobody was reached")
      })

    return
  }

  // Dori's two agents take turns.
  by: Text = if village == 1 and @told.size % 2 == 1 { "bouba" } else { "awa" }
  id = tell(@agent(by), @villages[village], @topics[topic], @today - day, except: outcomes)
  @told.push(Told { id, village, topic, day, version: @versions[topic], marks: given, by })
  for edit it in @asked {
    if given.has((it.id, :heard)) { it.heard_in = id }
    if given.has((it.id, :did_not_fit)) { (it.topic, it.left_in_inbox_by) = (none, id) }
  }

  @told[@told.size - 1].took_card_off = @days_owed(village, topic) is none
}

fn Model.agent(self, name: Str) -> TestClient {
  if name == "awa" { @team.awa } else { @team.bouba }
}

fn Model.undo(edit self, index: Int) {
  undone = @told.remove(index)
  @agent(undone.by).send(Server.tellings.undo(undone.id))
  for edit it in @asked {
    if it.heard_in == undone.id { it.heard_in = none }
    if it.left_in_inbox_by == undone.id { (it.topic, it.left_in_inbox_by) = (undone.topic, none) }
  }
}

// Gives how many attempts the card counts, and the latest one's reason.
fn Model.attempts(self, village: Int, topic: Int) -> (Int, Text)? {
  last_told = @last_told(village, topic)?.day else -1
  counted = @tried.filter(it => it.village == village and it.topic == topic and it.day > last_told)
  (counted.size, (try counted.sorted_by(it => it.day).last()).reason)
}

fn Model.check_history(self, village: Int) {
  counts = @told.filter(it => it.village == village).map(told => OutcomeCounts {
    heard: told.marks.count(it => it.1 is :heard),
    not_reached: told.marks.count(it => it.1 is :not_reached),
    did_not_fit: told.marks.count(it => it.1 is :did_not_fit),
  })

  told = @team.awa.send(Server.history.of_village(@villages[village]))
  expect told.map(it => it.outcomes) == counts.reversed()
}

fn Model.check_village(self, village: Int) {
  visit = @team.awa.send(Server.visits.plan(@villages[village]))
  listed = visit.deliveries
  for topic, id in @topics {
    delivery = listed.first_where(it => it.topic_id == id)
    expect delivery?.days_waited == @days_owed(village, topic)
    owed = @asked.filter(it => it.is_owed(village, topic)).sorted_by(it => it.day)
    expect (delivery?.questions else []).map(it => copy it.id) == owed.map(it => copy it.id)
    if delivery is some(card) {
      expect card.attempts.map(it => (it.count, copy it.reason)) == @attempts(village, topic)
    }
  }

  for question in visit.unanswered + listed.flat_map(it => copy it.questions) {
    expect question.misfits.map(it => (copy it.topic.id, it.version))
      == @misfits(question.id).map(((topic, version)) => (copy @topics[topic], version))
  }

  to_tell = [0, 1].filter_map(topic => @days_owed(village, topic))
  expect listed.map(it => it.days_waited) == to_tell.sorted().reversed()

  unsorted = @asked.filter(it => it.village == village and it.topic is none and not it.is_withdrawn)
  rows = @team.awa.send(Server.waits.overview()).villages
  row = rows.first_where(it => it.village.id == @villages[village]) else panic("it isn't listed")
  expect row.open.map(it => it.days)
    == (to_tell + unsorted.map(it => @today - it.day)).sorted().reversed()
}

// The board's row and the topic's own screen have to agree with the villages' lists.
fn Model.check_topic(self, topic: Int, board_rows: [TopicSummary]) {
  owed_days = [(0, "Tera"), (1, "Dori")]
    .filter_map(((village, name)) => @days_owed(village, topic).map(days => (-days, Text(name))))
    .sorted()
  village_count = [0, 1].count(village => {
    @last_told(village, topic) is not none
      or @asked.any(it => it.village == village and it.topic == topic)
  })

  row = board_rows.first_where(it => it.id == @topics[topic]) else panic("it isn't listed")
  expect row.waiting == owed_days.map(it => copy it.1)
  expect row.longest_wait == owed_days.first().map(it => -it.0)
  expect row.village_count == village_count
  expect (row.stage is :heard_by_all) == (village_count > 0 and owed_days.is_empty())

  shown = @team.awa.send(Server.topics.get(@topics[topic]))
  expect shown.stage == row.stage and shown.standings.size == village_count
  expect shown.standings[..owed_days.size].map(it => it.days_waiting)
    == owed_days.map(it => some(-it.0))

  hearings = @asked.filter(it => it.topic == topic).map(question => {
    told = @told.first_where(it => question.heard_in == it.id)
    (copy question.id, told.map(it => days_ago(@today - it.day)))
  })

  listed = shown.standings.flat_map(it => copy it.questions).sorted_by(it => copy it.id)
  expect listed.map(it => (copy it.id, it.heard_on)) == hearings
}

fn Model.apply_and_check(edit self, step: Step) {
  @apply(step)
  for village in 0..2 {
    @check_village(village)
    @check_history(village)
  }

  board_rows = @team.awa.send(Server.board.page(Query {})).rows
  for topic in 0..2 { @check_topic(topic, board_rows) }
}

test "every village is owed just what a plain model says" (steps: [Step; 24]) with scenarios {
  set_time_limit(5m)
  play(() => {
    var model = new_model()

    // Few histories would have a late telling just after a move, so each ends with some.
    last_trip =
      [(0, 0), (0, 1), (1, 0), (1, 1)].map(((village, topic)) => Step.tell_late(village, topic, 3))
    for step in steps.list() + last_trip { model.apply_and_check(step) }
  })
}

// Few of those histories would send one question back again and again, so these are all about one.
type Turn =
  | mark(Mark)
  | move(topic: Which?)
  | move_all
  | undo(telling: u8)
  | reword(topic: Which)
  | next_day

test "a question that's sent back goes just where the model says" (turns: [Turn; 16])
    with scenarios {
  set_time_limit(5m)
  play(() => {
    var model = new_model()
    for turn in [Turn.mark(:did_not_fit)] + turns.list() {
      model.apply_and_check(match turn {
        :mark(mark) => :tell_with(0, Which(model.asked[0].topic else 0), 1, [mark; 3])
        :move(topic) => :move(0, topic)
        :move_all => :move_all(Which(model.asked[0].topic else 0))
        :undo(telling) => :undo_any_telling(telling)
        :reword(topic) => :reword(topic)
        :next_day => :next_day
      })
    }
  })
}

// These are all about Dori's card for the second topic, which an agent may have opened at any time.
type CardStep =
  | ask
  | tell(Marks)
  | move(question: u8, topic: Which?)
  | move_all
  | tell_other_topic(Mark)
  | undo(telling: u8)
  | correct

// `earlier` has the ids of the tellings that had been recorded by then.
data OpenCard { errand: Errand, earlier: List<Text> }

fn Model.check_refusal(self, card: OpenCard, message: Str) {
  tellings_here = @told.filter(it => it.village == 1 and it.topic == 1)
  untold = @asked.filter(it => {
    card.errand.question_ids.has(it.id)
      and not tellings_here.any(told => it.heard_in == told.id or it.left_in_inbox_by == told.id)
  })

  last = tellings_here.last_where(it => not card.earlier.has(it.id))
  if untold.any(it => it.heard_in is none) {
    expect message.contains("left the topic") and message.ends_with("n't been heard.")
  } else if not untold.is_empty() {
    expect message.contains("left the topic") and message.ends_with("been heard in another.")
  } else if last is some(told) and told.took_card_off {
    expect message == "{told.by} has already recorded this as told."
  } else if last is not none {
    expect message.contains("left the topic")
  } else {
    expect message == "This village is no longer in that topic."
  }
}

test "a card that has left the list is refused for the reason that the model gives" (
  steps: [CardStep; 12],
) with scenarios {
  set_time_limit(5m)
  play(() => {
    var model = new_model(), cards = List<OpenCard>()
    (bouba, dori, topic_id) = (copy model.team.bouba, copy model.villages[1], copy model.topics[1])
    for step in [CardStep.ask] + steps.list() + [CardStep.ask, :move_all] {
      model.apply(match step {
        :ask => :ask_in_topic(1, 0, 1)
        :tell(marks) => :tell_with(1, 1, 0, marks)
        :move(question, topic) => :move(question, topic)
        :move_all => :move_all(1)
        :tell_other_topic(mark) => :tell_with(1, 0, 0, [mark; 3])
        :undo(telling) => :undo_any_telling(telling)
        :correct => :correct(1)
      })

      if model.days_owed(1, 1) is not none {
        errand = errand_on_list(bouba, dori, topic_id)
        cards.push(OpenCard { errand, earlier: model.told.map(it => copy it.id) })
        continue
      }

      for card in cards {
        report = Report { told_on: days_ago(0), version: card.errand.latest_version }
        telling = Server.tellings.tell(Seen.of(card.errand), report, all_heard(card.errand))
        attempt = Server.attempts.record(
          dori,
          topic_id,
          days_ago(0),
          "Rain",
          card_ids: card.errand.question_ids,
        )
        for call in [telling, attempt] {
          model.check_refusal(card, bouba.post_call(call).text_at("message"))
        }
      }
    }
  })
}
