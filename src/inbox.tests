import test_tabs { BrowserTab, css }
import server/scenarios { wait }
import ./grouping
import ./helpers { Scene, Team, answered_topic, ask, new_scene, new_team, new_topic, to_tell }
import ./main { play }
import ./people { invited }
import ./records { QuestionText }
import ./topics

test "an agronomist gathers similar questions into a topic, and answers it"
    with scenarios, test_tabs {
  play(() => {
    team = new_team()
    _ = ask(team.awa, team.tera, "Goats eat our seedlings", 3)
    _ = ask(team.awa, team.tera, "How deep is a zaï pit?", 9)
    _ = ask(team.bouba, team.kaya, "How do we stop goats eating the trees?", 21)
    tab = team.fanta.open_tab("/")
    expect tab.is_visible("3 questions to group")
    expect tab.texts(css(".unsorted .wait"))
      == ["Waiting 21 days", "Waiting 9 days", "Waiting 3 days"]
    expect tab.texts(css(".gather")) == ["Select with 1 similar", "Select with 1 similar"]

    tab.click(css("li:first-child .gather"))
    expect tab.is_visible("2 selected") and not tab.is_checked("Select How deep is a zaï pit?")
    tab.click("Put in a topic")
    tab.type("Title for a new topic", "Goats")
    tab.click("Start the topic")
    tab.type("Answer", "Fence each tree with thorns.")
    tab.click("Save the answer")
    expect to_tell(team, team.kaya) == ["Goats 21"] and to_tell(team, team.tera) == ["Goats 3"]

    tab.click("Inbox")
    expect tab.texts(css(".unsorted q")) == ["How deep is a zaï pit?"]
  })
}

test "an agronomist adds a question to a topic that's suggested, or one that they find"
    with scenarios, test_tabs {
  play(() => {
    team = new_team()
    _ = answered_topic(team, "Fencing", [ask(team.awa, team.tera, "Goats eat our seedlings", 3)])
    _ = answered_topic(team, "Livestock", [
      ask(team.awa, team.tera, "Where should cattle graze?", 2),
    ])
    _ = ask(team.bouba, team.kaya, "Goats are eating the trees", 21)
    tab = team.fanta.open_tab("/inbox")
    tab.click("Select Goats are eating the trees")
    tab.click("Put in a topic")
    expect tab.texts(css(".suggestion strong")) == ["Fencing"]
    tab.type("Or find a topic on the board", "live")
    tab.click("Add to Livestock")
    expect tab.is_visible("Every question is in a topic.")
    expect to_tell(team, team.kaya) == ["Livestock 21"]
  })
}

test "topics to answer are listed by their longest wait" with scenarios, test_tabs {
  play(() => {
    team = new_team()
    _ = new_topic(team, "Wells", [ask(team.awa, team.tera, "How deep?", 5)])
    _ = new_topic(team, "Salt", [2, 8].map(age => ask(team.awa, team.dori, "Salt?", age)))
    _ = answered_topic(team, "Sowing", [ask(team.awa, team.tera, "When?", 30)])
    tab = team.fanta.open_tab("/inbox")
    expect tab.texts(css(".to-answer a")) == ["Salt", "Wells"]
    expect tab.texts(css(".to-answer .wait")) == ["Waiting 8 days", "Waiting 5 days"]
  })
}

test "an agronomist is told if a colleague has grouped one of their questions first"
    with scenarios, test_tabs {
  play(() => {
    team = new_team()
    (taken, _) = (ask(team.awa, team.tera, "When?", 2), ask(team.awa, team.tera, "How?", 1))
    tab = team.fanta.open_tab("/inbox")
    for text in ["When?", "How?"] { tab.click("Select {text}") }
    tab.click("Put in a topic")
    tab.type("Title for a new topic", "Mine")
    _ = new_topic(team, "Theirs", [taken])
    wait(5s)
    tab.click("Start the topic")
    expect tab.is_visible("“When?” has already been grouped under “Theirs”.")
    tab.click("Cancel")
    expect tab.is_visible("1 selected") and tab.texts(css(".to-answer a")) == ["Theirs"]
  })
}

test "a topic whose questions have all been taken out isn't waiting for an answer" with scenarios {
  play(() => {
    team = new_team()
    question = ask(team.awa, team.tera, "When?", 4)
    topic = new_topic(team, "Sowing", [question])
    expect team.fanta.send(Server.inbox.get()).to_answer.map(it => copy it.id) == [topic]
    team.fanta.send(Server.grouping.take_out(question, topic))
    expect team.fanta.send(Server.inbox.get()).to_answer.is_empty()
  })
}

// ## Ticks

test "a question that's taken out of its topic comes back unticked" with scenarios, test_tabs {
  play(() => {
    Scene { team, fencing, .. } = new_scene([:goats], on: 1)
    ids = [ask(team.awa, team.tera, "A", 3), ask(team.awa, team.tera, "B", 2)]
    _ = ask(team.awa, team.tera, "C", 1)
    colleague = invited("issa", :agronomist).0
    tab = team.fanta.open_tab("/inbox")
    tab.click("Select A")
    tab.click("Put in a topic")
    tab.type("Or find a topic on the board", "Fencing")
    tab.click("Add to Fencing")
    tab.click("Select B")
    colleague.send(Server.grouping.take_out(ids[0], fencing))
    wait(5s)
    expect not tab.is_checked("Select A") and tab.is_visible("1 selected")

    tab.click("Put in a topic")
    tab.type("Title for a new topic", "Mine")
    tab.click("Start the topic")
    expect tab.texts(css(".standing q")) == ["B"]
  })
}

const wordings: List<QuestionText> = ["A", "B", "C"]

type Which = Int where 0 <= it <= 2

// A colleague moves a question into Fencing, or out of it. In `add_unseen`, they take the ticked
// ones out again before the page has heard that they went in.
type InboxStep = toggle(Which) | colleague_moves(Which) | add_ticked | add_unseen
type Place = unticked | ticked | grouped

data InboxModel { team: Team, fencing: Text, ids: List<Text>, places: List<Place> }

fn InboxModel.those(self, place: Place) -> List<Int> { [0, 1, 2].filter(i => @places[i] == place) }

fn InboxModel.take_out(edit self, i: Int) {
  @team.fanta.send(Server.grouping.take_out(@ids[i], @fencing))
  @places[i] = :unticked
}

fn InboxModel.apply(edit self, step: InboxStep, tab: BrowserTab) {
  match step {
    :toggle(i) => {
      if @places[i] is :grouped { return }
      tab.click("Select {wordings[i]}")
      @places[i] = if @places[i] is :ticked { :unticked } else { :ticked }
    }
    :colleague_moves(i) if @places[i] is :grouped => @take_out(i)
    :colleague_moves(i) => {
      @team.fanta.send(Server.grouping.add_to_topic([@ids[i]], @fencing))
      @places[i] = :grouped
    }
    :add_ticked | :add_unseen => @add_ticked(tab, is_unseen: step is :add_unseen)
  }
}

fn InboxModel.add_ticked(edit self, tab: BrowserTab, is_unseen: Bool) {
  ticked = @those(:ticked)
  if ticked.is_empty() { return }
  tab.click("Put in a topic")
  tab.type("Or find a topic on the board", "Fencing")
  if is_unseen { tab.set_network(:late_reply(10s)) }
  tab.click("Add to Fencing")
  for i in ticked { @places[i] = :grouped }
  held = @team.fanta.send(Server.topics.get(@fencing)).standings.flat_map(it => copy it.questions)
  expect [0, 1, 2].filter(i => held.any(it => it.id == @ids[i])) == @those(:grouped)

  if is_unseen {
    for i in ticked { @take_out(i) }
    tab.set_network(:ok)
    wait(1m)
  }
}

test "a question is ticked only if it has been since it last came into the inbox" (
  steps: [InboxStep; 10],
) with scenarios, test_tabs {
  set_time_limit(5m)
  play(() => {
    Scene { team, fencing, .. } = new_scene([:goats], on: 1)
    ids = wordings.map(text => ask(team.awa, team.tera, text, 1))
    tab = team.fanta.open_tab("/inbox")
    for text in wordings { tab.click("Select {text}") }

    var model = InboxModel { team, fencing, ids, places: List.filled(3, Place.ticked) }
    for step in steps {
      model.apply(step, tab)
      wait(5s)
      for i, text in wordings {
        expect tab.count("Select {text}") == Int(model.places[i] is not :grouped)
        if model.places[i] is not :grouped {
          expect tab.is_checked("Select {text}") == (model.places[i] is :ticked)
        }
      }

      count = model.those(:ticked).size
      expect tab.texts(css(".selection strong")).first()
        == (if count > 0 { some("{count} selected") } else { none })
    }
  })
}
