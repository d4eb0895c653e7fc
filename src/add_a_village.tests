// The choice that "Add a village" makes on a topic's screen. Its address outlives it, so these
// check that it's shown and saved for just as long as it holds.
import test_server { NetworkMode }
import test_tabs { BrowserTab, css }
import server/scenarios { wait }
import ./helpers {
  Scene, Team, answer, answered_topic, ask, days_ago, in_inbox, new_scene, new_team, to_tell,
}
import ./main { play }
import ./questions { Asking, ShownQuestion }
import ./records { AnswerText }
import ./visits

const about_sowing = "When do we sow millet?"

fn joining(tab: BrowserTab) -> Text? {
  if not tab.is_visible("This question will join") { return none }
  tab.texts(css(".suggestion strong")).first()
}

fn save_for_kaya(tab: BrowserTab, question: Str) {
  tab.type("Village", "Kaya, Liptako")
  tab.type("Asked on", "2027-02-27")
  tab.type("Question", question)
  tab.click("Save the question")
}

fn newest_in_kaya(team: Team) -> ShownQuestion {
  saved = team.fanta.send(Server.visits.plan(team.kaya))
  asked = saved.unanswered + saved.deliveries.flat_map(it => copy it.questions)
  asked.max_by(it => copy it.id) else panic("Kaya has asked nothing")
}

test "an agent adds a village from a topic's screen" with scenarios, test_tabs {
  play(() => {
    team = new_team()
    topic = answered_topic(team, "Fencing", [ask(team.awa, team.tera, "Goats?", 9)])
    expect not team.fanta.open_tab("/topics/{topic}").is_visible("Add a village")
    tab = team.bouba.open_tab("/topics/{topic}")
    tab.click("Add a village")
    tab.type("Village", "Dori, Liptako")
    tab.type("Question", "And sheep?")
    tab.click("Today")
    tab.click("Save the question")
    expect to_tell(team, team.dori) == ["Fencing 0"]

    stray = Asking { village_id: team.dori, text: "Why?", asked_on: days_ago(0), topic_id: "none" }
    expect team.bouba.send(Server.questions.ask(stray)) fails e
      and e.message == "There's no such topic."
  })
}

test "going to Ask drops the topic that Add a village chose, and keeps what was typed"
    with scenarios, test_tabs {
  goes_to_ask = each(true, false)
  play(() => {
    Scene { team, fencing, .. } = new_scene([:goats], on: 1)
    tab = team.bouba.open_tab("/topics/{fencing}")
    tab.click("Add a village")
    tab.type("Village", "Kaya, Liptako")
    tab.type("Question", "When do we sow?")
    if goes_to_ask { tab.click("Ask") }
    expect tab.is_visible("This question will join") == not goes_to_ask
    expect tab.value("Village") == team.kaya and tab.value("Question") == "When do we sow?"

    tab.click("Today")
    tab.click("Save the question")
    if goes_to_ask {
      expect in_inbox(team) == ["When do we sow? 0"] and to_tell(team, team.kaya) == []
    } else {
      expect in_inbox(team) == [] and to_tell(team, team.kaya) == ["Fencing 0"]
    }
  })
}

test "the topic that Add a village chose lasts through a reload, until that choice ends"
    with scenarios, test_tabs {
  is_saved = each(true, false)
  play(() => {
    Scene { team, fencing, .. } = new_scene([:goats], on: 1)
    tab = team.bouba.open_tab("/topics/{fencing}")
    tab.click("Add a village")
    tab.reload()
    expect joining(tab) == "Fencing"
    if is_saved { save_for_kaya(tab, "Thorns") } else { tab.click("Not this one") }
    expect to_tell(team, team.kaya) == (if is_saved { ["Fencing 2"] } else { [] })

    tab.reload()
    expect joining(tab) is none
    tab.click("Board")
    tab.back()
    expect joining(tab) is none
    save_for_kaya(tab, "How deep is a well?")
    expect in_inbox(team) == ["How deep is a well? 2"]

    tab.click("Board")
    tab.click("Fencing")
    tab.click("Add a village")
    expect joining(tab) == "Fencing"
  })
}

test "the choice has ended even if the page never hears that its question was saved"
    with scenarios, test_tabs {
  fault: NetworkMode = each(:late_reply(1500ms), :late_request(1500ms))
  goes_back = each(true, false)
  play(() => {
    Scene { team, fencing, .. } = new_scene([:goats], on: 1)
    tab = team.bouba.open_tab("/topics/{fencing}")
    tab.click("Add a village")
    tab.set_network(fault)
    save_for_kaya(tab, "Thorns")
    if goes_back { tab.back() } else { tab.reload() }
    wait(5s)
    if goes_back { tab.forward() }
    expect to_tell(team, team.kaya) == ["Fencing 2"]
    expect tab.is_visible("Save the question") and joining(tab) is none
  })
}

test "a question that's refused keeps its topic, and its words, through a reload"
    with scenarios, test_tabs {
  play(() => {
    Scene { team, fencing, .. } = new_scene([:goats], on: 1)
    tab = team.bouba.open_tab("/topics/{fencing}")
    tab.click("Add a village")
    tab.type("Village", "Kaya, Liptako")
    tab.type("Asked on", "2027-03-02")
    tab.type("Question", "Thorns")
    tab.click("Save the question")
    expect tab.texts(css(".day-field .field-error")) == ["That day hasn't come yet."]
    expect joining(tab) == "Fencing"
    tab.reload()
    expect joining(tab) == "Fencing" and tab.value("Question") == "Thorns"
  })
}

test "going to Ask on a bad connection doesn't choose the topic afresh" with scenarios, test_tabs {
  play(() => {
    Scene { team, fencing, .. } = new_scene([:goats], on: 1)
    tab = team.bouba.open_tab("/topics/{fencing}")
    tab.click("Add a village")
    tab.click("Not this one")
    tab.set_network(:late_reply(1500ms), only: "asking_choices")
    tab.click("Ask")
    expect joining(tab) is none
    wait(5s)
    expect joining(tab) is none and tab.address() == "/ask"
  })
}

test "words that were left unsaved are back when Add a village is pressed again"
    with scenarios, test_tabs {
  play(() => {
    Scene { team, fencing, .. } = new_scene([:goats], on: 1)
    tab = team.bouba.open_tab("/topics/{fencing}")
    tab.click("Add a village")
    tab.type("Question", "Thorns")
    for link in ["Board", "Fencing", "Add a village"] { tab.click(link) }
    expect joining(tab) == "Fencing" and tab.value("Question") == "Thorns"
  })
}

test "Add a village works for one question even if the browser can store nothing"
    with scenarios, test_tabs {
  play(() => {
    Scene { team, fencing, .. } = new_scene([:goats], on: 1)
    tab = team.bouba.open_tab("/topics/{fencing}")
    tab.set_storage_full(true)
    tab.click("Add a village")
    save_for_kaya(tab, "Thorns")
    expect to_tell(team, team.kaya) == ["Fencing 2"]
    tab.reload()
    expect joining(tab) is none
  })
}

test "picking a suggestion at Ask ends the choice that Back would return to"
    with scenarios, test_tabs {
  play(() => {
    Scene { team, fencing, .. } = new_scene([:goats])
    _ = answered_topic(team, "Sowing", [ask(team.awa, team.tera, about_sowing, 1)])
    tab = team.bouba.open_tab("/topics/{fencing}")
    for link in ["Add a village", "Ask"] { tab.click(link) }
    tab.type("Question", about_sowing)
    wait(2s)
    tab.click("Same as Sowing")
    tab.back()
    expect tab.address().starts_with("/ask?topic={fencing}#") and joining(tab) == "Sowing"
    tab.reload()
    expect tab.is_visible("Save the question") and joining(tab) is none
  })
}

test "a question that's saved in another tab doesn't end the choice" with scenarios, test_tabs {
  play(() => {
    Scene { team, fencing, .. } = new_scene([:goats])
    first = team.bouba.open_tab("/topics/{fencing}", browser: "phone")
    first.click("Add a village")
    save_for_kaya(team.bouba.open_tab("/ask", browser: "phone"), "How deep is a well?")
    expect in_inbox(team) == ["How deep is a well? 7"]

    first.reload()
    expect joining(first) == "Fencing"
    save_for_kaya(first, "Thorns")
    expect newest_in_kaya(team).text == "Thorns" and to_tell(team, team.kaya) == ["Fencing 7"]
    expect in_inbox(team) == ["How deep is a well? 7"]
  })
}

// ## Generated steps

type AskStep = go_to_ask | go_back | pick_sowing | refuse_topic | reword_fencing | save

// `linked` is the topic that "Add a village" chose, and `picked` is the agent's own choice.
data AskModel {
  is_at_ask: Bool = false,
  has_link_ended: Bool = false,
  linked: Text? = none,
  picked: Text? = none,
}

fn AskModel.topic(self) -> Text? { @picked else @linked }

fn AskModel.apply(edit self, step: AskStep, team: Team, fencing: Str, tab: BrowserTab) {
  match step {
    :go_to_ask => {
      tab.click("Ask")
      (@is_at_ask, @linked) = (true, none)
    }
    :go_back => {
      if not @is_at_ask { return }
      tab.back()
      @is_at_ask = false
      if not @has_link_ended { @linked = "Fencing" }
    }
    :pick_sowing => {
      if @topic() is not none { tab.click("Not this one") }
      tab.click("Same as Sowing")
      (@has_link_ended, @linked, @picked) = (true, none, "Sowing")
    }
    :refuse_topic => {
      if @topic() is none { return }
      tab.click("Not this one")
      (@has_link_ended, @linked, @picked) = (true, none, none)
    }
    :reword_fencing => answer(team, fencing, AnswerText("Fence them, {Clock.now()}."), :rewording)
    :save => {
      tab.click("Save the question")
      expect newest_in_kaya(team).topic?.title == @topic()
      (@has_link_ended, @linked, @picked) = (true, none, none)
      tab.type("Question", about_sowing)
    }
  }
}

test "a question joins only a topic that the agent still means" (steps: [AskStep; 8])
    with scenarios, test_tabs {
  set_time_limit(5m)
  play(() => {
    Scene { team, fencing, .. } = new_scene([:goats], on: 1)
    _ = answered_topic(team, "Sowing", [ask(team.awa, team.tera, about_sowing, 1)])
    tab = team.bouba.open_tab("/topics/{fencing}")
    tab.click("Add a village")
    tab.type("Village", "Kaya, Liptako")
    tab.type("Asked on", "2027-02-27")
    tab.type("Question", about_sowing)

    var model = AskModel { linked: "Fencing" }
    for step in steps.list() + [AskStep.save] {
      wait(2s)
      model.apply(step, team, fencing, tab)
      wait(2s)
      expect joining(tab) == model.topic()
      expect tab.value("Question") == about_sowing and tab.value("Asked on") == "2027-02-27"
    }
  })
}

type Move = add_a_village(is_fencing: Bool) | ask | board | back | forward | reload | refuse | save

// A place in the tab's history. `topic` is what "Add a village" chose there, until that has ended.
data Stop { is_form: Bool, topic: Text? = none }

data TabModel { stops: List<Stop> = [Stop { is_form: false }], at: Int = 0 }

fn TabModel.follow(edit self, tab: BrowserTab, link: Str, stop: Stop) {
  before = tab.address()
  tab.click(link)
  if tab.address() == before { return }
  @stops.truncate(@at + 1)
  @stops.push(stop)
  @at += 1
}

fn TabModel.apply(edit self, move: Move, team: Team, tab: BrowserTab) {
  here = copy @stops[@at]
  match move {
    :add_a_village(is_fencing) => {
      topic: Text = if is_fencing { "Fencing" } else { "Sowing" }
      for link in [Text("Board"), topic] { @follow(tab, link, Stop { is_form: false }) }
      @follow(tab, "Add a village", Stop { is_form: true, topic })
    }
    :ask => @follow(tab, "Ask", Stop { is_form: true })
    :board => @follow(tab, "Board", Stop { is_form: false })
    :back => if @at > 0 {
      tab.back()
      @at -= 1
    }
    :forward => if @at < @stops.size - 1 {
      tab.forward()
      @at += 1
    }
    :reload => tab.reload()
    :refuse => if here.topic is not none {
      tab.click("Not this one")
      for edit it in @stops { it.topic = none }
    }
    :save => if here.is_form {
      question = "Why {Clock.now().ms()}?"
      save_for_kaya(tab, question)
      saved = newest_in_kaya(team)
      expect saved.text == question and saved.topic?.title == here.topic
      for edit it in @stops { it.topic = none }
    }
  }
}

fn TabModel.apply_and_check(edit self, move: Move, team: Team, tab: BrowserTab) {
  @apply(move, team, tab)
  wait(1s)
  expect tab.is_visible("Save the question") == @stops[@at].is_form
  expect joining(tab) == @stops[@at].topic
}

test "no way through the tab's history brings back a choice that has ended, or loses one that hasn't" (
  moves: [Move; 8],
) with scenarios, test_tabs {
  set_time_limit(5m)
  play(() => {
    team = new_scene([:goats], on: 1).team
    _ = answered_topic(team, "Sowing", [ask(team.awa, team.tera, about_sowing, 1)])
    tab = team.bouba.open_tab("/visits")
    var model = TabModel {}
    for move in [Move.add_a_village(true)] + moves.list() + [Move.save] {
      model.apply_and_check(move, team, tab)
    }

    // Then it looks in again at every place that it has been.
    while model.at > 0 { model.apply_and_check(:back, team, tab) }
  })
}
