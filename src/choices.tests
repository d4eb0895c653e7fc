// A screen stays open while its address and its rows change, and a choice that was made there can
// outlive its reason. These play generated steps, and check that just the choices that still stand
// are shown and saved.
import test_tabs { BrowserTab, css }
import server/scenarios { wait }
import ./helpers { Team, answer, answered_topic, ask, team_with_fencing }
import ./main { play }
import ./records { AnswerText }
import ./visits

// ## The topic that a question joins

type AskStep = go_to_ask | go_back | pick_sowing | refuse_topic | reword_fencing | save

// `linked` is the topic that "Add a village" chose, and `picked` is the agent's own choice.
data AskModel { is_at_ask: Bool = false, linked: Text? = none, picked: Text? = none }

fn AskModel.topic(self) -> Text? { @picked else @linked }

const about_sowing = "When do we sow millet?"

fn AskModel.apply(edit self, step: AskStep, team: Team, fencing: Str, tab: BrowserTab) {
  match step {
    :go_to_ask => {
      tab.click("Ask")
      (@is_at_ask, @linked) = (true, none)
    }
    :go_back => {
      if not @is_at_ask { return }
      tab.back()
      (@is_at_ask, @linked) = (false, "Fencing")
    }
    :pick_sowing => {
      if @topic() is not none { tab.click("Not this one") }
      tab.click("Same as Sowing")
      (@linked, @picked) = (none, "Sowing")
    }
    :refuse_topic => {
      if @topic() is not none { tab.click("Not this one") }
      (@linked, @picked) = (none, none)
    }
    :reword_fencing => answer(team, fencing, AnswerText("Fence them, {Clock.now()}."), :rewording)
    :save => {
      tab.click("Save the question")
      saved = team.fanta.send(Server.visits.plan(team.kaya))
      asked = saved.unanswered + saved.deliveries.flat_map(it => copy it.questions)
      expect asked.max_by(it => copy it.id) is some(newest) and newest.topic?.title == @topic()
      (@linked, @picked) = (none, none)
      tab.type("Question", about_sowing)
    }
  }
}

test "a question joins only a topic that the agent still means" (steps: [AskStep; 8])
    with scenarios, test_tabs {
  set_time_limit(5m)
  play(() => {
    (team, fencing) = team_with_fencing()
    _ = answered_topic(team, "Sowing", [ask(team.awa, team.tera, about_sowing, 1)])
    tab = team.bouba.open_tab("/topics/{fencing}")
    tab.click("Add a village")
    tab.type("Village", "Kaya, Liptako")
    tab.type("Asked on", "2027-02-27")
    tab.type("Question", about_sowing)

    var model = AskModel { linked: "Fencing" }
    for step in steps.list() + [AskStep.save] {
      wait(2s)
      model.apply(step, team, fencing, tab)
      wait(2s)
      is_joining = tab.is_visible("This question will join")
      shown = tab.texts(css(".suggestion strong")).first()
      expect (if is_joining { shown } else { none }) == model.topic()
      expect tab.value("Question") == about_sowing and tab.value("Asked on") == "2027-02-27"
    }
  })
}
