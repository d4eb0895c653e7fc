import test_tabs { css }
import server/saved_state
import server/scenarios { wait }
import ./grouping
import ./helpers { answer, answered_topic, ask, march, new_scene, new_team, tell }
import ./main { play }
import ./questions
import ./records { Answer, Assignment, Hearing, Outcome, Question, QuestionText, Topic, Village }
import ./tellings

test "a village's history has each wait from asking to hearing" with scenarios, test_tabs {
  play(() => {
    team = new_team()
    sowing =
      answered_topic(team, "Sowing", [4, 9].map(age => ask(team.awa, team.dori, "When?", age)))
    goats = answered_topic(team, "Goats", [ask(team.awa, team.dori, "Goats?", 1)])
    wait(72h)
    _ = tell(team.bouba, team.dori, sowing, 1)
    _ = tell(team.awa, team.dori, goats, 3)
    answer(team, goats, "Fence them out.", :correction)
    _ = tell(team.awa, team.dori, goats)

    tab = team.awa.open_tab("/visits/{team.dori}")
    column = "tbody td:nth-child"
    expect tab.texts(css("tbody a")) == ["Goats", "Sowing", "Goats"]
    expect tab.texts(css("{column}(2)")) == ["Mar 4, 2027", "Mar 3, 2027", "Mar 1, 2027"]
    expect tab.texts(css("{column}(3)")) == ["awa", "bouba", "awa"]
    expect tab.texts(css("{column}(4)")) == ["Correction", "11 days", "1 day"]
    expect tab.count("Undo Goats") == 2 and tab.count("Undo Sowing") == 0
  })
}

test "a village's history counts each telling's outcomes" with scenarios, test_tabs {
  play(() => {
    scene = new_scene([:goats, :termites, :wind])
    team = scene.team
    _ = scene.record(4, except: [(scene.goats, :did_not_fit("No")), (scene.wind, :not_reached)])
    later = ["Posts", "Thorns"].map(text => ask(team.awa, team.dori, QuestionText(text), 3))
    team.fanta.send(Server.grouping.add_to_topic(later, scene.fencing))
    _ = scene.record(
      6,
      except: later.map(id => (copy id, Outcome.not_reached)) + [(scene.wind, :did_not_fit("No"))],
    )

    tab = team.fanta.open_tab("/visits/{team.dori}")
    expect tab.texts(css("tbody td:nth-child(4)")) == ["None heard", "23 days"]
    expect tab.texts(css("tbody td:nth-child(5)"))
      == ["0 heard, 2 not reached, 1 didn't fit", "1 heard, 1 not reached, 1 didn't fit"]
  })
}

// The rows of a telling on March 4 that settled three questions, as saved before there were
// outcomes.
fn saved_with_no_outcomes() -> State {
  var db = State {}
  db.villages.put("dori", Village {
    name: "Dori",
    district: "Liptako",
    language: "Fulfulde",
    added_on: march(1),
  })

  db.assignments.put(("dori", "awa"), Assignment {})
  written = Answer {
    text: "Use thorns.",
    written_by: "fanta",
    written_on: march(1),
    is_correction: false,
  }

  db.topics.put("fencing", Topic { title: "Fencing", answers: [written] })
  db.tellings.put("old", Telling {
    village_id: "dori",
    topic_id: "fencing",
    version: 1,
    told_on: march(4),
    told_by: "awa",
  })

  for day in ["2027-01-20", "2027-02-09", "2027-02-19"] {
    db.questions.put(day, Question {
      village_id: "dori",
      text: "Why?",
      asked_on: Date.parse(day) else panic("no such day"),
      typed_by: "awa",
      topic_id: "fencing",
      grouped_on: march(1),
      hearing: Hearing { telling_id: "old", on: march(4) },
    })
  }

  db
}

test "a telling that was saved with no outcomes keeps what it settled, and can be undone" {
  before = saved_with_no_outcomes()
  var tx = saved_state.fake_tx("awa", march(6).start_of_day(), Role.agent.rank())
  awa = access.actor(tx, :carry)
  asked = questions.oldest_first(before, awa, march(6), access.questions_from(before, awa, "dori"))
  expect asked.all(it => it.heard_on == march(4))
    and asked.map(it => it.days_waited) == [43, 23, 13]
  expect of_thread(before, awa, "dori", "fencing").map(it => it.outcomes)
    == [OutcomeCounts { heard: 3, not_reached: 0, did_not_fit: 0 }]

  var after = copy before
  tellings.undo(edit after, edit tx, "old")
  saved_state.run_rules(before, after, edit tx)
  expect tx.broken_rule is none
  expect ledger.debts_to(after, awa, "dori") is [debt]
    and debt.is_ready
    and days_between(debt.since, march(6)) == 45
}
