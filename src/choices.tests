// A screen stays open while its address and its rows change, and a choice that was made there can
// outlive its reason. These play generated steps, and check that just the choices that still stand
// are shown and saved.
import test_server { NetworkMode }
import test_tabs { BrowserTab, css }
import server/scenarios { wait }
import ./grouping
import ./helpers { Scene, Team, answer, answered_topic, ask, in_inbox, new_scene, to_tell }
import ./main { play }
import ./questions { ShownQuestion }
import ./records { AnswerText, QuestionText }
import ./topics
import ./visits

// ## The topic that a question joins

fn joining(tab: BrowserTab) -> Text? {
  if not tab.is_visible("This question will join") { return none }
  tab.texts(css(".suggestion strong")).first()
}

fn save_for_kaya(tab: BrowserTab, question: Str) {
  tab.type("Village", "Kaya, Liptako")
  tab.type("Asked on", "2027-02-27")
  tab.type("Question", question)
  tab.click("Save the question")
}

fn newest_in_kaya(team: Team) -> ShownQuestion {
  saved = team.fanta.send(Server.visits.plan(team.kaya))
  asked = saved.unanswered + saved.deliveries.flat_map(it => copy it.questions)
  asked.max_by(it => copy it.id) else panic("Kaya has asked nothing")
}

test "the topic that Add a village chose lasts through a reload, until that choice ends"
    with scenarios, test_tabs {
  is_saved = each(true, false)
  play(() => {
    Scene { team, fencing, .. } = new_scene([:goats], on: 1)
    tab = team.bouba.open_tab("/topics/{fencing}")
    tab.click("Add a village")
    tab.reload()
    expect joining(tab) == "Fencing"
    if is_saved { save_for_kaya(tab, "Thorns") } else { tab.click("Not this one") }
    expect to_tell(team, team.kaya) == (if is_saved { ["Fencing 2"] } else { [] })

    tab.reload()
    expect joining(tab) is none
    tab.click("Board")
    tab.back()
    expect joining(tab) is none
    save_for_kaya(tab, "How deep is a well?")
    expect in_inbox(team) == ["How deep is a well? 2"]

    tab.click("Board")
    tab.click("Fencing")
    tab.click("Add a village")
    expect joining(tab) == "Fencing"
  })
}

test "the choice has ended even if the page never hears that its question was saved"
    with scenarios, test_tabs {
  fault: NetworkMode = each(:late_reply(1500ms), :late_request(1500ms))
  goes_back = each(true, false)
  play(() => {
    Scene { team, fencing, .. } = new_scene([:goats], on: 1)
    tab = team.bouba.open_tab("/topics/{fencing}")
    tab.click("Add a village")
    tab.set_network(fault)
    save_for_kaya(tab, "Thorns")
    if goes_back { tab.back() } else { tab.reload() }
    wait(5s)
    if goes_back { tab.forward() }
    expect to_tell(team, team.kaya) == ["Fencing 2"]
    expect tab.is_visible("Save the question") and joining(tab) is none
  })
}

test "a question that's refused keeps its topic, and its words, through a reload"
    with scenarios, test_tabs {
  play(() => {
    Scene { team, fencing, .. } = new_scene([:goats], on: 1)
    tab = team.bouba.open_tab("/topics/{fencing}")
    tab.click("Add a village")
    tab.type("Village", "Kaya, Liptako")
    tab.type("Asked on", "2027-03-02")
    tab.type("Question", "Thorns")
    tab.click("Save the question")
    expect tab.texts(css(".day-field .field-error")) == ["That day hasn't come yet."]
    expect joining(tab) == "Fencing"
    tab.reload()
    expect joining(tab) == "Fencing" and tab.value("Question") == "Thorns"
  })
}

test "going to Ask on a bad connection doesn't choose the topic afresh" with scenarios, test_tabs {
  play(() => {
    Scene { team, fencing, .. } = new_scene([:goats], on: 1)
    tab = team.bouba.open_tab("/topics/{fencing}")
    tab.click("Add a village")
    tab.click("Not this one")
    tab.set_network(:late_reply(1500ms), only: "asking_choices")
    tab.click("Ask")
    expect joining(tab) is none
    wait(5s)
    expect joining(tab) is none and tab.address() == "/ask"
  })
}

test "words that were left unsaved are back when Add a village is pressed again"
    with scenarios, test_tabs {
  play(() => {
    Scene { team, fencing, .. } = new_scene([:goats], on: 1)
    tab = team.bouba.open_tab("/topics/{fencing}")
    tab.click("Add a village")
    tab.type("Question", "Thorns")
    for link in ["Board", "Fencing", "Add a village"] { tab.click(link) }
    expect joining(tab) == "Fencing" and tab.value("Question") == "Thorns"
  })
}

test "Add a village works for one question even if the browser can store nothing"
    with scenarios, test_tabs {
  play(() => {
    Scene { team, fencing, .. } = new_scene([:goats], on: 1)
    tab = team.bouba.open_tab("/topics/{fencing}")
    tab.set_storage_full(true)
    tab.click("Add a village")
    save_for_kaya(tab, "Thorns")
    expect to_tell(team, team.kaya) == ["Fencing 2"]
    tab.reload()
    expect joining(tab) is none
  })
}

type AskStep = go_to_ask | go_back | pick_sowing | refuse_topic | reword_fencing | save

// `linked` is the topic that "Add a village" chose, and `picked` is the agent's own choice.
data AskModel {
  is_at_ask: Bool = false,
  has_link_ended: Bool = false,
  linked: Text? = none,
  picked: Text? = none,
}

fn AskModel.topic(self) -> Text? { @picked else @linked }

const about_sowing = "When do we sow millet?"

fn AskModel.apply(edit self, step: AskStep, team: Team, fencing: Str, tab: BrowserTab) {
  match step {
    :go_to_ask => {
      tab.click("Ask")
      (@is_at_ask, @linked) = (true, none)
    }
    :go_back => {
      if not @is_at_ask { return }
      tab.back()
      @is_at_ask = false
      if not @has_link_ended { @linked = "Fencing" }
    }
    :pick_sowing => {
      if @topic() is not none { tab.click("Not this one") }
      tab.click("Same as Sowing")
      (@has_link_ended, @linked, @picked) = (true, none, "Sowing")
    }
    :refuse_topic => {
      if @topic() is none { return }
      tab.click("Not this one")
      (@has_link_ended, @linked, @picked) = (true, none, none)
    }
    :reword_fencing => answer(team, fencing, AnswerText("Fence them, {Clock.now()}."), :rewording)
    :save => {
      tab.click("Save the question")
      expect newest_in_kaya(team).topic?.title == @topic()
      (@has_link_ended, @linked, @picked) = (true, none, none)
      tab.type("Question", about_sowing)
    }
  }
}

test "a question joins only a topic that the agent still means" (steps: [AskStep; 8])
    with scenarios, test_tabs {
  set_time_limit(5m)
  play(() => {
    Scene { team, fencing, .. } = new_scene([:goats], on: 1)
    _ = answered_topic(team, "Sowing", [ask(team.awa, team.tera, about_sowing, 1)])
    tab = team.bouba.open_tab("/topics/{fencing}")
    tab.click("Add a village")
    tab.type("Village", "Kaya, Liptako")
    tab.type("Asked on", "2027-02-27")
    tab.type("Question", about_sowing)

    var model = AskModel { linked: "Fencing" }
    for step in steps.list() + [AskStep.save] {
      wait(2s)
      model.apply(step, team, fencing, tab)
      wait(2s)
      expect joining(tab) == model.topic()
      expect tab.value("Question") == about_sowing and tab.value("Asked on") == "2027-02-27"
    }
  })
}

type Move = add_a_village(is_fencing: Bool) | ask | board | back | forward | reload | refuse | save

// A place in the tab's history. `topic` is what "Add a village" chose there, until that has ended.
data Stop { is_form: Bool, topic: Text? = none }

data TabModel { stops: List<Stop> = [Stop { is_form: false }], at: Int = 0 }

fn TabModel.follow(edit self, tab: BrowserTab, link: Str, stop: Stop) {
  before = tab.address()
  tab.click(link)
  if tab.address() == before { return }
  @stops.truncate(@at + 1)
  @stops.push(stop)
  @at += 1
}

fn TabModel.apply(edit self, move: Move, team: Team, tab: BrowserTab) {
  here = copy @stops[@at]
  match move {
    :add_a_village(is_fencing) => {
      topic: Text = if is_fencing { "Fencing" } else { "Sowing" }
      for link in [Text("Board"), topic] { @follow(tab, link, Stop { is_form: false }) }
      @follow(tab, "Add a village", Stop { is_form: true, topic })
    }
    :ask => @follow(tab, "Ask", Stop { is_form: true })
    :board => @follow(tab, "Board", Stop { is_form: false })
    :back => if @at > 0 {
      tab.back()
      @at -= 1
    }
    :forward => if @at < @stops.size - 1 {
      tab.forward()
      @at += 1
    }
    :reload => tab.reload()
    :refuse => if here.topic is not none {
      tab.click("Not this one")
      for edit it in @stops { it.topic = none }
    }
    :save => if here.is_form {
      question = "Why {Clock.now().ms()}?"
      save_for_kaya(tab, question)
      saved = newest_in_kaya(team)
      expect saved.text == question and saved.topic?.title == here.topic
      for edit it in @stops { it.topic = none }
    }
  }
}

fn TabModel.apply_and_check(edit self, move: Move, team: Team, tab: BrowserTab) {
  @apply(move, team, tab)
  wait(1s)
  expect tab.is_visible("Save the question") == @stops[@at].is_form
  expect joining(tab) == @stops[@at].topic
}

test "no way through the tab's history brings back a choice that has ended, or loses one that hasn't" (
  moves: [Move; 8],
) with scenarios, test_tabs {
  set_time_limit(5m)
  play(() => {
    team = new_scene([:goats], on: 1).team
    _ = answered_topic(team, "Sowing", [ask(team.awa, team.tera, about_sowing, 1)])
    tab = team.bouba.open_tab("/visits")
    var model = TabModel {}
    for move in [Move.add_a_village(true)] + moves.list() + [Move.save] {
      model.apply_and_check(move, team, tab)
    }

    // Then it looks in again at every place that it has been.
    while model.at > 0 { model.apply_and_check(:back, team, tab) }
  })
}

// ## Ticks in the inbox

const wordings: List<QuestionText> = ["A", "B", "C"]

type Which = Int where 0 <= it <= 2

// A colleague moves a question into Fencing, or out of it. In `add_unseen`, they take the ticked
// ones out again before the page has heard that they went in.
type InboxStep = toggle(Which) | colleague_moves(Which) | add_ticked | add_unseen
type Place = unticked | ticked | grouped

data InboxModel { team: Team, fencing: Text, ids: List<Text>, places: List<Place> }

fn InboxModel.those(self, place: Place) -> List<Int> { [0, 1, 2].filter(i => @places[i] == place) }

fn InboxModel.take_out(edit self, i: Int) {
  @team.fanta.send(Server.grouping.take_out(@ids[i], @fencing))
  @places[i] = :unticked
}

fn InboxModel.apply(edit self, step: InboxStep, tab: BrowserTab) {
  match step {
    :toggle(i) => {
      if @places[i] is :grouped { return }
      tab.click("Select {wordings[i]}")
      @places[i] = if @places[i] is :ticked { :unticked } else { :ticked }
    }
    :colleague_moves(i) if @places[i] is :grouped => @take_out(i)
    :colleague_moves(i) => {
      @team.fanta.send(Server.grouping.add_to_topic([@ids[i]], @fencing))
      @places[i] = :grouped
    }
    :add_ticked | :add_unseen => @add_ticked(tab, is_unseen: step is :add_unseen)
  }
}

fn InboxModel.add_ticked(edit self, tab: BrowserTab, is_unseen: Bool) {
  ticked = @those(:ticked)
  if ticked.is_empty() { return }
  tab.click("Put in a topic")
  tab.type("Or find a topic on the board", "Fencing")
  if is_unseen { tab.set_network(:late_reply(10s)) }
  tab.click("Add to Fencing")
  for i in ticked { @places[i] = :grouped }
  held = @team.fanta.send(Server.topics.get(@fencing)).standings.flat_map(it => copy it.questions)
  expect [0, 1, 2].filter(i => held.any(it => it.id == @ids[i])) == @those(:grouped)

  if is_unseen {
    for i in ticked { @take_out(i) }
    tab.set_network(:ok)
    wait(1m)
  }
}

test "a question is ticked only if it has been since it last came into the inbox" (
  steps: [InboxStep; 10],
) with scenarios, test_tabs {
  set_time_limit(5m)
  play(() => {
    Scene { team, fencing, .. } = new_scene([:goats], on: 1)
    ids = wordings.map(text => ask(team.awa, team.tera, text, 1))
    tab = team.fanta.open_tab("/inbox")
    for text in wordings { tab.click("Select {text}") }

    var model = InboxModel { team, fencing, ids, places: List.filled(3, Place.ticked) }
    for step in steps {
      model.apply(step, tab)
      wait(5s)
      for i, text in wordings {
        expect tab.count("Select {text}") == Int(model.places[i] is not :grouped)
        if model.places[i] is not :grouped {
          expect tab.is_checked("Select {text}") == (model.places[i] is :ticked)
        }
      }

      count = model.those(:ticked).size
      expect tab.texts(css(".selection strong")).first()
        == (if count > 0 { some("{count} selected") } else { none })
    }
  })
}
