// Plays generated histories on the real server, and compares each village's list with a plain model
// that keeps its own books. The model knows nothing of versions, dates or indexes.
import server/scenarios { wait }
import ./grouping
import ./helpers { Team, answer, answered_topic, ask, new_team, tell }
import ./main { play }
import ./tellings
import ./visits
import ./waits

// There are two villages and two topics.
type Which = Int where 0 <= it <= 1
type Age = Int where 0 <= it <= 40

type Step =
  | ask(village: Which, age: Age, topic: Which?)
  | move(question: u8, topic: Which?)
  | tell(village: Which, topic: Which)
  | undo_last_telling
  | correct(topic: Which)
  | reword(topic: Which)
  | next_day

data Asked { id: Text, village: Int, day: Int, topic: Int? = none, heard_in: Text? = none }
data Told { id: Text, village: Int, topic: Int, outdated_on: Int? = none }

data Model {
  team: Team,
  villages: List<Text>,
  topics: List<Text> = [],
  asked: List<Asked> = [],
  told: List<Told> = [],
  today: Int = 0,
}

fn new_model() -> Model {
  team = new_team()
  var model = Model { villages: [team.tera, team.dori], team }
  for topic in 0..2 {
    id = ask(model.team.awa, model.villages[topic], "Why?", 5)
    model.topics.push(answered_topic(model.team, "Topic", [id]))
    model.asked.push(Asked { id, village: topic, day: -5, topic })
  }

  model
}

fn Model.days_owed(self, village: Int, topic: Int) -> Int? {
  unheard = @asked.filter(it => it.village == village and it.topic == topic and it.heard_in is none)
  var days = unheard.map(it => it.day)
  last_told = @told.last_where(it => it.village == village and it.topic == topic)
  if last_told?.outdated_on is some(day) { days.push(day) }
  days.min().map(day => @today - day)
}

// Takes a step on the server and in the model, unless the page wouldn't offer it.
fn Model.apply(edit self, step: Step) {
  match step {
    :ask(village, age, topic) => {
      id = ask(@team.awa, @villages[village], "Why?", age)
      @asked.push(Asked { id, village, day: @today - age })
      @move(@asked.size - 1, topic)
    }
    :move(question, topic) => @move(Int(question) % @asked.size, topic)
    :tell(village, topic) => if @days_owed(village, topic) is not none { @tell(village, topic) }
    :undo_last_telling => {
      undone = @told.pop() else return
      @team.awa.send(Server.tellings.undo(undone.id))
      for edit it in @asked {
        if it.heard_in == undone.id { it.heard_in = none }
      }
    }
    :correct(topic) => {
      answer(@team, @topics[topic], "Do otherwise.", :correction)
      for edit it in @told {
        if it.topic == topic { it.outdated_on = it.outdated_on else @today }
      }
    }
    :reword(topic) => answer(@team, @topics[topic], "Put it so, on day {@today}.", :rewording)
    :next_day => {
      wait(24h)
      @today += 1
    }
  }
}

fn Model.move(edit self, index: Int, topic: Which?) {
  question = copy @asked[index]
  if question.heard_in is not none { return }
  if question.topic is some(from) {
    @team.fanta.send(Server.grouping.take_out(question.id, @topics[from]))
  }

  if topic is some(to) {
    @team.fanta.send(Server.grouping.add_to_topic([question.id], @topics[to]))
  }

  @asked[index].topic = topic
}

fn Model.tell(edit self, village: Int, topic: Int) {
  id = tell(@team.awa, @villages[village], @topics[topic])
  @told.push(Told { id, village, topic })
  for edit it in @asked {
    if it.village == village and it.topic == topic { it.heard_in = it.heard_in else id }
  }
}

fn Model.check_village(self, village: Int) {
  listed = @team.awa.send(Server.visits.plan(@villages[village])).deliveries
  for topic, id in @topics {
    expect listed.first_where(it => it.topic_id == id)?.days_waited == @days_owed(village, topic)
  }

  to_tell = [0, 1].filter_map(topic => @days_owed(village, topic))
  expect listed.map(it => it.days_waited) == to_tell.sorted().reversed()

  unsorted = @asked.filter(it => it.village == village and it.topic is none)
  rows = @team.awa.send(Server.waits.overview()).villages
  row = rows.first_where(it => it.village.id == @villages[village]) else panic("it isn't listed")
  expect row.open.map(it => it.days)
    == (to_tell + unsorted.map(it => @today - it.day)).sorted().reversed()
}

test "every village is owed just what a plain model says" (steps: [Step; 24]) with scenarios {
  set_time_limit(5m)
  play(() => {
    var model = new_model()
    for step in steps {
      model.apply(step)
      for village in 0..2 { model.check_village(village) }
    }
  })
}
