// Tellings that are typed in after the trip, when the topic may have gained questions since.
import calls { Seen }
import test_tabs { css }
import server/scenarios { wait }
import ./grouping
import ./helpers {
  Scene, answer, ask, days_ago, errand_on_list, history_of, march, new_scene, tell, to_tell,
  told_in, wait_until,
}
import ./main { play }
import ./questions { Asking }
import ./records { Outcome }
import ./tellings { Report }
import ./waits

test "a question that joined after the visit is owed a telling of its own" with scenarios {
  play(() => {
    scene = new_scene([:goats], inbox: [:wind], on: 1)
    scene.add(scene.wind, 5)
    wait_until(6)
    _ = scene.record(2, except: [(scene.wind, :not_reached)])
    expect scene.heard() == ["Goats 41"]
    expect scene.listed() == ["Wind 15"] and to_tell(scene.team, scene.team.dori) == ["Fencing 15"]
    expect scene.stage() is :being_carried

    _ = scene.record(6)
    expect scene.heard() == ["Goats 41", "Wind 15"] and scene.stage() is :heard_by_all
  })
}

test "a question that joined on the day told is settled" with scenarios {
  play(() => {
    scene = new_scene([:goats], inbox: [:wind], on: 1)
    scene.add(scene.wind, 5)
    wait_until(6)

    // A screen that's behind adds it again, which isn't a second joining.
    scene.add(scene.wind, 6)
    _ = scene.record(5)
    expect scene.heard() == ["Goats 44", "Wind 14"] and to_tell(scene.team, scene.team.dori) == []
  })
}

test "a telling that would settle nothing is refused, with the day that the question joined"
    with scenarios {
  play(() => {
    scene = new_scene([:goats], inbox: [:wind], on: 1)
    team = scene.team
    c = ask(team.awa, team.tera, "C", 9)
    scene.add(c, 5)
    wait_until(6)
    seen = Seen.of(errand_on_list(team.awa, team.tera, scene.fencing))
    report = Report { told_on: march(2), version: 1, follow_up: "How?" }
    marked = Map.of([c], id => (copy id, Outcome.not_reached))
    expect team.awa.send(Server.tellings.tell(seen, report, marked)) fails e
      and e.field == "told_on"
      and e.message.ends_with("Its question joined the topic on 2027-03-05.")

    expect told_in(team, team.tera).is_empty()
    expect team.awa.send(Server.questions.unsorted_in(team.tera)).is_empty()
    expect to_tell(team, team.tera) == ["Fencing 14"]
  })
}

test "a refusal names the first day that would settle something" with scenarios {
  play(() => {
    scene = new_scene([:goats], inbox: [:wind], on: 1)
    _ = scene.record(1)
    c = ask(scene.team.awa, scene.team.dori, "C", 0)
    scene.add(c, 4)
    scene.add(scene.wind, 5)
    expect scene.record(3, except: [(scene.wind, :not_reached), (c, :not_reached)]) fails e
      and e.message.ends_with("2027-03-04.")
    _ = scene.record(4, except: [(scene.wind, :not_reached)])
    expect scene.heard() == ["Goats 40", "C 3"] and scene.listed() == ["Wind 14"]
  })
}

test "a question that's typed straight into a topic joins on the day asked" with scenarios {
  play(() => {
    scene = new_scene([:goats], inbox: [:wind], on: 1)
    team = scene.team
    wait_until(6)
    asking = Asking {
      village_id: team.kaya,
      text: "C",
      asked_on: march(2),
      topic_id: scene.fencing,
    }

    _ = team.bouba.send(Server.questions.ask(asking))
    _ = tell(team.bouba, team.kaya, scene.fencing, 4)
    expect scene.heard() == ["C 0"]
  })
}

test "a telling that's recorded late doesn't settle what was asked since" with scenarios {
  play(() => {
    Scene { team, fencing, .. } = new_scene([:wind])
    again = Asking {
      village_id: team.dori,
      text: "Again?",
      asked_on: days_ago(1),
      topic_id: fencing,
    }

    id = team.awa.send(Server.questions.ask(again))
    expect tell(team.awa, team.dori, fencing, 3) fails e and e.field == "outcome-{id}"
    missed = [(id, Outcome.not_reached)]
    _ = tell(team.awa, team.dori, fencing, 3, except: missed)
    expect to_tell(team, team.dori) == ["Fencing 1"]
    expect tell(team.awa, team.dori, fencing, 2, except: missed) fails e
      and e.message.contains("wasn't waiting")
    expect tell(team.awa, team.dori, fencing, 4) fails e and e.message.contains("last told this on")
    _ = tell(team.awa, team.dori, fencing, 1)
    expect to_tell(team, team.dori) == []
  })
}

test "a question that's taken out and put back joins on the latest day" with scenarios {
  play(() => {
    scene = new_scene([:goats], inbox: [:wind], on: 1)
    scene.add(scene.wind, 1)
    wait_until(3)
    scene.team.fanta.send(Server.grouping.take_out(scene.wind, scene.fencing))
    scene.add(scene.wind, 5)
    wait_until(6)
    expect scene.record(4) fails e and e.message.contains("joined the topic on 2027-03-05")
    _ = scene.record(4, except: [(scene.wind, :not_reached)])
    expect scene.heard() == ["Goats 43"] and scene.listed() == ["Wind 15"]
  })
}

test "a late telling settles a correction, and leaves a question that joined since" with scenarios {
  play(() => {
    scene = new_scene([:goats], inbox: [:wind], on: 1)
    _ = scene.record(1)
    wait_until(2)
    answer(scene.team, scene.fencing, "Use wire.", :correction)
    scene.add(scene.wind, 5)
    wait_until(6)
    expect to_tell(scene.team, scene.team.dori) == ["Fencing 15 correction"]
    _ = scene.record(3, except: [(scene.wind, :not_reached)])
    expect to_tell(scene.team, scene.team.dori) == ["Fencing 15"] and scene.listed() == ["Wind 15"]
  })
}

test "undoing a telling doesn't change the day that a question joined" with scenarios {
  play(() => {
    scene = new_scene([:goats], inbox: [:wind], on: 1)
    scene.add(scene.wind, 5)
    wait_until(6)
    scene.team.awa.send(Server.tellings.undo(scene.record(2, except: [(scene.wind, :not_reached)])))
    expect scene.listed() == ["Goats 45", "Wind 15"]
      and to_tell(scene.team, scene.team.dori) == ["Fencing 45"]
    expect scene.record(2) fails e and e.message.contains("joined the topic on 2027-03-05")
    _ = scene.record(2, except: [(scene.wind, :not_reached)])
    expect scene.heard() == ["Goats 41"] and scene.listed() == ["Wind 15"]
  })
}

// ## Through the page

const still_owed = "1 question is still owed a telling, so “Fencing” stays on the list."

test "the page says when a telling leaves a question owed" with scenarios, test_tabs {
  play(() => {
    scene = new_scene([:goats], inbox: [:wind], on: 1)
    scene.add(scene.wind, 5)
    wait_until(6)
    tab = scene.team.awa.open_tab("/visits/{scene.team.dori}")
    tab.click("Mark as told: Fencing")
    tab.type("Told on", "2027-03-02")
    for label in ["Heard: Goats", "Not reached: Wind"] { tab.click(label) }
    tab.click("Record the telling")
    expect tab.is_visible(still_owed)
    expect tab.texts(css(".delivery q")) == ["Wind"]
    expect tab.texts(css(".delivery .wait")) == ["Waiting 15 days"]
    expect tab.texts(css(".delivery > .muted"))
      == ["This was told here on Mar 2, 2027, but a question is still owed a telling of its own."]

    wait(15s)
    tab.click("Mark as told: Fencing")
    tab.click("Not reached: Wind")
    tab.click("Record the telling")
    expect tab.has_text(css(".telling-form"), "Its question joined the topic on Mar 5, 2027.")
    expect tab.attribute("Told on", "aria-invalid") == "true"

    tab.type("Told on", "2027-03-06")
    tab.click("Heard: Wind")
    tab.click("Record the telling")
    expect tab.is_visible("“Fencing” is recorded as told.") and tab.count(css(".delivery")) == 0
    expect not tab.has_text(css("body"), "still owed")
  })
}

test "the page says so too if the question was asked after the visit" with scenarios, test_tabs {
  play(() => {
    scene = new_scene([:goats], inbox: [:wind], on: 1)
    wait_until(5)
    scene.add(ask(scene.team.awa, scene.team.dori, "C", 2), 5)
    tab = scene.team.awa.open_tab("/visits/{scene.team.dori}")
    tab.click("Mark as told: Fencing")
    tab.type("Told on", "2027-03-02")
    for label in ["Heard: Goats", "Not reached: C"] { tab.click(label) }
    tab.click("Record the telling")
    expect tab.is_visible(still_owed)
    expect tab.texts(css(".delivery > .muted"))
      == ["This was told here on Mar 2, 2027, and has been asked again."]
  })
}

test "the page doesn't say that a question is owed if only a correction is"
    with scenarios, test_tabs {
  play(() => {
    scene = new_scene([:goats], inbox: [:wind], on: 1)
    answer(scene.team, scene.fencing, "Use wire.", :correction)
    tab = scene.team.awa.open_tab("/visits/{scene.team.dori}")
    tab.click("Mark as told: Fencing")
    tab.click("Today")
    tab.click("All heard")
    tab.type("Version you read out", "1")
    tab.click("Record the telling")
    expect tab.has_text(css(".delivery"), "is out of date.")
    expect not tab.has_text(css("body"), "still owed")
  })
}

test "an earlier telling is refused until a later one is undone, and then both go in by their days"
    with scenarios, test_tabs {
  play(() => {
    scene = new_scene([:goats, :wind])
    Scene { team, fencing, goats, wind, .. } = scene
    later = tell(team.bouba, team.dori, fencing, age: 2, except: [(goats, :not_reached)])
    tab = scene.open_form()
    tab.type("Told on", "2027-03-02")
    tab.click("Heard: Goats")
    tab.click("Record the telling")
    expect tab.texts(css(".day-field .field-error"))
      == ["The village was last told this on Mar 4, 2027, which is after that day."]
    expect tab.attribute("Told on", "aria-invalid") == "true"

    team.bouba.send(Server.tellings.undo(later))
    _ = scene.record(2, except: [(wind, :not_reached)])
    _ = tell(team.bouba, team.dori, fencing, age: 2)
    tab.reload()
    expect history_of(team, team.dori) == ["Fencing bouba 2027-03-04", "Fencing awa 2027-03-02"]
    expect tab.texts(css("tbody td:nth-child(4)")) == ["13 days", "41 days"]
    expect scene.stage() is :heard_by_all
    expect team.fanta.send(Server.waits.overview()).typical_wait == 27
  })
}
