import calls { Seen }
import test_tabs { BrowserTab, css }
import server/scenarios { wait }
import ./grouping
import ./helpers {
  answer, ask, errand_on_list, in_inbox, march, new_scene, to_tell, told_in, wait_until,
}
import ./main { play }
import ./questions { Asking }
import ./tellings { Report }
import ./villages

test "a question that wasn't reached stays on the list, with its whole wait" with scenarios {
  play(() => {
    scene = new_scene([:goats, :termites, :wind])
    _ = scene.record(4, except: [(scene.wind, :not_reached)])
    expect scene.heard() == ["Goats 43", "Termites 23"] and scene.listed() == ["Wind 15"]
    expect scene.stage() is :being_carried
    _ = scene.record(5)
    expect scene.heard() == ["Goats 43", "Termites 23", "Wind 14"]
  })
}

test "a telling has an outcome for each question on the card, and for no other" with scenarios {
  play(() => {
    scene = new_scene([:goats, :termites, :wind])
    team = scene.team
    errand = errand_on_list(team.awa, team.dori, scene.fencing)
    report = Report { told_on: march(4), version: 1 }
    var marked = helpers.all_heard(errand)
    _ = marked.swap_remove(scene.wind)
    expect team.awa.send(Server.tellings.tell(Seen.of(errand), report, marked)) fails e
      and e.field == "outcome-{scene.wind}"

    stray =
      each("nothing", ask(team.awa, team.dori, "Salt", 9), ask(team.awa, team.tera, "Salt", 9))
    expect scene.record(4, except: [(stray, :heard)]) fails e
      and e.message == "One of those questions isn't waiting for this answer."
    expect scene.heard() == []
  })
}

test "a correction can be told though no question was reached" with scenarios {
  play(() => {
    scene = new_scene([:goats, :termites, :wind])
    missed = [(copy scene.wind, Outcome.not_reached)]
    _ = scene.record(4, except: missed)
    expect scene.record(5, except: missed) fails e and e.message.starts_with("Nobody was reached")

    answer(scene.team, scene.fencing, "Use wire.", :correction)
    expect to_tell(scene.team, scene.team.dori) == ["Fencing 15 correction"]
    _ = scene.record(6, except: missed)
    expect to_tell(scene.team, scene.team.dori) == ["Fencing 15"]
  })
}

// ## Through the page

fn problems(tab: BrowserTab) -> List<Text> { tab.texts(css(".field-error, .form-error")) }

// Gives each outcome that's chosen, as its label.
fn chosen(tab: BrowserTab) -> List<Text> {
  labels = ["Goats", "Termites", "Wind"].flat_map(question => {
    ["Heard", "Not reached", "Didn't fit"].map(outcome => "{outcome}: {question}")
  })

  labels.filter(label => tab.count(label) == 1 and tab.is_checked(label))
}

test "a refused telling saves nothing, and the form keeps its entries" with scenarios, test_tabs {
  play(() => {
    scene = new_scene([:goats, :termites, :wind])
    team = scene.team
    tab = scene.open_form()
    expect chosen(tab) == []
    expect tab.texts(css(".outcome legend + small"))[2] == "Dori asked on Feb 19, 2027"
    tab.type("Follow-up question (optional)", "And sheep?")
    for label in ["Not reached: Goats", "Heard: Termites"] { tab.click(label) }
    tab.click("Record the telling")
    expect problems(tab) == ["Say what became of this question."]
    expect tab.texts(css(".outcome:has(.field-error) legend")) == ["Wind"]
    expect chosen(tab) == ["Not reached: Goats", "Heard: Termites"]

    for label in ["Didn't fit: Goats", "Heard: Wind"] { tab.click(label) }
    for reason in [Text(" "), "é".repeat(1_001)] {
      tab.type("Why didn't it fit?", reason)
      tab.click("Record the telling")
      expect problems(tab) == ["Give a reason, in up to 1,000 characters."]
      expect tab.attribute("Why didn't it fit?", "aria-invalid") == "true"
      expect tab.value("Why didn't it fit?") == reason
      expect chosen(tab) == ["Didn't fit: Goats", "Heard: Termites", "Heard: Wind"]
    }

    for question in ["Goats", "Termites", "Wind"] { tab.click("Not reached: {question}") }
    tab.click("Record the telling")
    expect problems(tab)
      == ["Nobody was reached, so this isn't a telling. Use “Couldn't tell it” instead."]
    expect chosen(tab) == ["Not reached: Goats", "Not reached: Termites", "Not reached: Wind"]

    tab.click("All heard")
    expect chosen(tab) == ["Heard: Goats", "Heard: Termites", "Heard: Wind"]
    expect told_in(team, team.dori) == [] and in_inbox(team) == []

    tab.click("Record the telling")
    expect scene.heard() == ["Goats 43", "Termites 23", "Wind 13"]
    expect scene.stage() is :heard_by_all and in_inbox(team) == ["And sheep? 2"]
  })
}

test "a question that joined after the day told can only be Not reached" with scenarios, test_tabs {
  play(() => {
    scene = new_scene([:goats, :termites, :wind], on: 5)
    team = scene.team
    posts = Asking {
      village_id: team.dori,
      text: "Posts",
      asked_on: march(2),
      topic_id: scene.fencing,
    }

    _ = team.bouba.send(Server.questions.ask(posts))
    team.fanta.send(
      Server.grouping.add_to_topic([ask(team.awa, team.dori, "Thorns", 8)], scene.fencing)
    )
    wait_until(6)

    tab = scene.open_form()
    tab.click("All heard")
    tab.click("Record the telling")
    expect tab.texts(css(".outcome:has(.field-error) legend")) == ["Thorns"]
    expect problems(tab) == [
      "This question joined the topic on Mar 5, 2027, after the day told. It can only be Not reached.",
    ]

    for label in ["Not reached: Posts", "Not reached: Thorns"] { tab.click(label) }
    tab.click("Record the telling")
    expect tab.texts(css(".delivery q")) == ["Thorns", "Posts"]
    expect tab.texts(css(".delivery .wait")) == ["Waiting 9 days"]
  })
}

test "each question that joined too late is refused at once" with scenarios, test_tabs {
  play(() => {
    scene = new_scene([:goats, :termites, :wind], on: 5)
    team = scene.team
    for (text, day) in [(records.QuestionText("Posts"), 5), ("Thorns", 6)] {
      wait_until(day)
      team.fanta.send(
        Server.grouping.add_to_topic([ask(team.awa, team.dori, text, 8)], scene.fencing)
      )
    }

    tab = scene.open_form()
    tab.click("All heard")
    tab.click("Record the telling")
    expect problems(tab) is [first, second]
      and first.contains("Mar 5, 2027")
      and second.contains("Mar 6, 2027")
  })
}

test "no outcome is chosen when the form is opened again" with scenarios, test_tabs {
  ending = each("Cancel", "Record the telling", "reload")
  play(() => {
    tab = new_scene([:goats, :termites, :wind]).open_form()
    tab.click("All heard")
    tab.click("Not reached: Wind")
    if ending == "reload" { tab.reload() } else { tab.click(ending) }
    wait(1s)
    tab.click("Mark as told: Fencing")
    expect tab.is_visible("Heard: Wind") and chosen(tab) == []
  })
}

test "an open form keeps its outcomes if its agent is unassigned for a while"
    with scenarios, test_tabs {
  play(() => {
    scene = new_scene([:goats, :wind])
    team = scene.team
    tab = scene.open_form()
    for label in ["All heard", "Not reached: Wind"] { tab.click(label) }
    team.coordinator.send(Server.villages.unassign(team.dori, team.awa_id))
    wait(5s)
    expect tab.count(css(".telling-form")) == 0
    team.coordinator.send(Server.villages.assign(team.dori, team.awa_id))
    wait(5s)
    expect chosen(tab) == ["Heard: Goats", "Not reached: Wind"]
  })
}

test "All heard clears the refusals that it answers" with scenarios, test_tabs {
  play(() => {
    tab = new_scene([:goats, :termites, :wind]).open_form()
    tab.click("Record the telling")
    expect problems(tab).size == 3
    tab.click("All heard")
    expect problems(tab) == []
  })
}

test "a reason outlasts a change of outcome, and is only saved with Didn't fit"
    with scenarios, test_tabs {
  (last_choice, saved): (Str, List<Text>) = each(("Didn't fit", ["They jump it"]), ("Heard", []))
  play(() => {
    tab = new_scene([:goats, :termites, :wind]).open_form()
    tab.click("Didn't fit: Goats")
    tab.type("Why didn't it fit?", "They jump it")
    for label in ["All heard", "Didn't fit: Goats"] { tab.click(label) }
    expect tab.value("Why didn't it fit?") == "They jump it"
    tab.click("{last_choice}: Goats")
    tab.click("Record the telling")
    expect tab.count(css(".delivery")) == 0 and tab.texts(css(".misfit p")) == saved
  })
}

test "each outcome stays with its question when the card changes" with scenarios, test_tabs {
  play(() => {
    scene = new_scene([:goats, :termites, :wind])
    team = scene.team
    tab = scene.open_form()
    tab.click("All heard")
    tab.click("Not reached: Termites")
    team.fanta.send(Server.grouping.take_out(scene.goats, scene.fencing))
    wait(5s)
    expect chosen(tab) == ["Not reached: Termites", "Heard: Wind"]

    tab.click("Record the telling")
    expect tab.has_text(css("body"), "has changed since") and scene.heard() == []
    wait(1s)
    tab.click("Record the telling")
    expect scene.heard() == ["Wind 13"] and scene.listed() == ["Termites 25"]
  })
}

test "the printed list has boxes for each question's outcome, and room for a reason"
    with scenarios, test_tabs {
  play(() => {
    team = new_scene([:goats, :termites, :wind]).team
    tab = team.awa.open_tab("/visits/{team.dori}")
    expect not tab.is_visible("Reason")
    tab.set_printing(true)
    boxes: List<Text> = ["Heard", "Not reached", "Didn't fit"]
    expect tab.texts(css(".question + .print-only .tick-box")) == boxes + boxes + boxes
    expect tab.texts(css(".question + .print-only .write-in")) == ["Reason", "Reason", "Reason"]
  })
}
