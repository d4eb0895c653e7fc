// Questions that an answer didn't fit.
import tasks
import test_tabs { css }
import server/scenarios
import ./grouping
import ./helpers { Scene, answer, in_inbox, new_scene, new_topic, to_tell, wait_until }
import ./main { play }
import ./questions
import ./records { Outcome }
import ./tellings
import ./topics
import ./visits
import ./waits

// On March 4, Goats didn't fit, Termites was heard and Wind wasn't reached.
fn one_of_each(scene: Scene) -> Text {
  scene.record(4, except: [(scene.goats, :did_not_fit("They jump it")), (scene.wind, :not_reached)])
}

fn is_dori_neglected(scene: Scene) -> Bool {
  neediest = scene.team.fanta.send(Server.waits.overview()).villages[0]
  neediest.village.id == scene.team.dori and neediest.attention is :neglected
}

fn typical_wait(scene: Scene) -> Int? {
  scene.team.fanta.send(Server.waits.overview()).typical_wait
}

test "a question that didn't fit goes back to the inbox, with its whole wait"
    with scenarios, test_tabs {
  play(() => {
    scene = new_scene([:goats, :termites, :wind])
    team = scene.team
    tab = scene.open_form()
    for label in ["Didn't fit: Goats", "Heard: Termites", "Not reached: Wind"] { tab.click(label) }
    expect tab.has_text(css(".outcome:has(textarea)"), "Everyone with a role can read this.")
    tab.type("Why didn't it fit?", "They jump it")
    tab.click("Record the telling")

    expect scene.heard() == ["Termites 23"] and typical_wait(scene) == 23
    expect to_tell(team, team.dori) == ["Fencing 15"] and scene.listed() == ["Wind 15"]
    expect in_inbox(team) == ["Goats 45"]
    expect is_dori_neglected(scene) and scene.stage() is :being_carried
  })
}

test "a village that no answer fitted is still neglected, and is owed a correction"
    with scenarios, test_tabs {
  play(() => {
    scene = new_scene([:goats, :termites, :wind])
    team = scene.team
    _ = scene.record(4, except: [
      (scene.goats, :did_not_fit("They jump it")),
      (scene.termites, :did_not_fit("They eat it")),
      (scene.wind, :did_not_fit("It blows down")),
    ])
    expect to_tell(team, team.dori) == []
    expect is_dori_neglected(scene) and typical_wait(scene) is none

    answer(team, scene.fencing, "Use wire.", :correction)
    expect to_tell(team, team.dori) == ["Fencing 0 correction"]
    tab = team.awa.open_tab("/visits/{team.dori}")
    tab.click("Mark as told: Fencing")
    expect tab.count(css(".outcome")) == 0 and not tab.is_visible("All heard")
    tab.click("Today")
    tab.type("Version you read out", "2")
    tab.click("Record the telling")
    expect to_tell(team, team.dori) == []
    expect in_inbox(team) == ["Goats 45", "Termites 25", "Wind 15"]
  })
}

test "a question that joined after the day told can't be sent back" with scenarios {
  play(() => {
    scene = new_scene([:goats, :termites, :wind])
    thorns = helpers.ask(scene.team.awa, scene.team.dori, "Thorns", 9)
    scene.team.fanta.send(Server.grouping.add_to_topic([thorns], scene.fencing))
    expect scene.record(5, except: [(thorns, :did_not_fit("No"))]) fails e
      and e.field == "outcome-{thorns}"
      and e.message.contains("2027-03-06")
  })
}

// ## What's shown

const misfit_line = "Version 1 of Fencing didn't fit when awa told it on Mar 4, 2027"

test "the inbox and the topic say why a question was sent back, until that's undone"
    with scenarios, test_tabs {
  play(() => {
    scene = new_scene([:goats, :termites, :wind])
    team = scene.team
    telling = one_of_each(scene)
    tab = team.fanta.open_tab("/inbox")
    expect tab.texts(css(".unsorted q")) == ["Goats"]
    expect tab.texts(css(".unsorted .wait")) == ["Waiting 45 days"]
    expect tab.texts(css(".unsorted .misfit > *")) == [misfit_line, "They jump it"]
    tab.click(css(".misfit a"))
    expect tab.texts(css(".sent-back q")) == ["Goats"]
    expect tab.texts(css(".sent-back .misfit > *")) == [misfit_line, "They jump it"]

    team.awa.send(Server.tellings.undo(telling))
    for path in ["inbox", "topics/{scene.fencing}", "visits/{team.dori}"] {
      tab.visit("/{path}")
      expect not tab.screen().contains("They jump it") and tab.count(css(".misfit")) == 0
    }
  })
}

test "the topic shows a question that it sent back once, wherever that has gone"
    with scenarios, test_tabs {
  play(() => {
    scene = new_scene([:goats, :termites, :wind])
    team = scene.team
    _ = one_of_each(scene)
    herding = new_topic(team, "Herding", [scene.goats])
    tab = team.coordinator.open_tab("/topics/{scene.fencing}")
    expect tab.has_text(css(".sent-back"), "Grouped under Herding")

    team.fanta.send(Server.grouping.take_out(scene.goats, herding))
    expect team.fanta.open_tab("/inbox").texts(css(".misfit p")) == ["They jump it"]
    answer(team, scene.fencing, "Build it higher.", :rewording)
    team.fanta.send(Server.grouping.add_to_topic([scene.goats], scene.fencing))
    tab.reload()
    expect tab.texts(css(".standing q")) == ["Goats", "Termites", "Wind"]
    expect tab.texts(css(".misfit p")) == ["They jump it"] and tab.count(css(".sent-back")) == 0
  })
}

test "a question that's sent back keeps its farmer, for its own village's agents" with scenarios {
  play(() => {
    scene = new_scene([:goats, :termites, :wind])
    team = scene.team
    asking = questions.Asking {
      village_id: team.tera,
      text: "Sheep",
      asked_on: helpers.march(2),
      farmer: "Hadiza",
      topic_id: scene.fencing,
    }

    sheep = team.awa.send(Server.questions.ask(asking))
    _ = helpers.tell(team.awa, team.tera, scene.fencing, except: [(sheep, :did_not_fit("No"))])
    expect team.awa.send(Server.questions.unsorted_in(team.tera))[0].farmer == "Hadiza"
    farmers = [team.awa, team.bouba, team.fanta].map(reader => {
      standings = reader.send(Server.topics.get(scene.fencing)).standings
      copy standings.flat_map(it => copy it.sent_back)[0].farmer
    })

    expect farmers == [some("Hadiza"), none, none]
  })
}

// ## Rejoining

test "a question rejoins, and is heard, only with a newer version than the one that didn't fit"
    with scenarios, test_tabs {
  play(() => {
    scene = new_scene([:goats, :termites, :wind])
    team = scene.team
    _ = one_of_each(scene)
    adding = Server.grouping.add_to_topic([scene.goats], scene.fencing)
    refusal = "Version 1 of “Fencing” didn't fit “Goats”. Write a newer version first."
    expect team.fanta.send(adding) fails e and e.message == refusal
    herding = new_topic(team, "Herding", [scene.goats])
    team.fanta.send(Server.grouping.take_out(scene.goats, herding))
    expect team.fanta.send(adding) fails e and e.message == refusal

    answer(team, scene.fencing, "Build it higher.", :rewording)
    team.fanta.send(adding)
    expect to_tell(team, team.dori) == ["Fencing 45"]

    wait_until(8)
    tab = scene.open_form()
    for label in ["Today", "All heard"] { tab.click(label) }
    tab.type("Version you read out", "1")
    tab.click("Record the telling")
    expect tab.texts(css(".outcome:has(.field-error) legend")) == ["Goats"]
    expect scene.heard() == ["Termites 23"]

    tab.type("Version you read out", "2")
    tab.click("Record the telling")
    expect scene.heard() == ["Goats 47", "Termites 23", "Wind 17"]
  })
}

test "each version that didn't fit counts, until its own telling is undone" with scenarios {
  play(() => {
    scene = new_scene([:goats, :termites, :wind])
    team = scene.team
    first = one_of_each(scene)
    adding = Server.grouping.add_to_topic([scene.goats], scene.fencing)
    answer(team, scene.fencing, "Build it higher.", :rewording)
    team.fanta.send(adding)
    second = scene.record(6, except: [(scene.goats, :did_not_fit("They dig"))])
    expect team.fanta.send(adding) fails e and e.message.starts_with("Version 2")

    team.awa.send(Server.tellings.undo(first))
    expect team.fanta.send(adding) fails e and e.message.starts_with("Version 2")
    herding = new_topic(team, "Herding", [scene.goats])
    team.fanta.send(Server.grouping.take_out(scene.goats, herding))
    team.awa.send(Server.tellings.undo(second))
    team.fanta.send(adding)
  })
}

// ## Undoing

test "undoing a telling brings back what it sent back, with its day of joining" with scenarios {
  play(() => {
    scene = new_scene([:goats, :termites, :wind])
    team = scene.team
    team.awa.send(Server.tellings.undo(one_of_each(scene)))
    expect scene.listed() == ["Goats 45", "Termites 25", "Wind 15"]
    expect to_tell(team, team.dori) == ["Fencing 45"] and in_inbox(team) == []

    _ = scene.record(4)
    expect scene.heard() == ["Goats 43", "Termites 23", "Wind 13"]
  })
}

test "a question that's brought back doesn't join any earlier than it had" with scenarios {
  play(() => {
    scene = new_scene([:goats, :termites, :wind], on: 3)
    team = scene.team
    team.fanta.send(Server.grouping.take_out(scene.goats, scene.fencing))
    team.fanta.send(Server.grouping.add_to_topic([scene.goats], scene.fencing))
    wait_until(6)
    team.awa.send(Server.tellings.undo(one_of_each(scene)))
    expect scene.record(2) fails e and e.message.contains("joined the topic on 2027-03-03")
  })
}

test "a question that has been grouped or withdrawn since stays where it is" with scenarios {
  since = each("grouped", "grouped and taken out", "withdrawn")
  play(() => {
    scene = new_scene([:goats, :termites, :wind])
    team = scene.team
    telling = one_of_each(scene)
    if since == "withdrawn" {
      team.awa.send(Server.questions.withdraw(scene.goats))
    } else {
      other = new_topic(team, "Herding", [scene.goats])
      if since != "grouped" {
        team.fanta.send(Server.grouping.take_out(scene.goats, other))
      }
    }

    team.awa.send(Server.tellings.undo(telling))
    expect to_tell(team, team.dori) == ["Fencing 25"]
    expect scene.listed() == ["Termites 25", "Wind 15"]
    visit = team.awa.send(Server.visits.plan(team.dori))
    places = visit.unanswered.map(it => it.topic?.title else "Inbox")
    expect places.join("") == match since {
      "grouped" => "Herding"
      "withdrawn" => ""
      else => "Inbox"
    }

    expect visit.withdrawn.size == Int(since == "withdrawn")
  })
}

test "a question that was sent back twice is brought back only by undoing the second"
    with scenarios {
  play(() => {
    scene = new_scene([:goats, :termites, :wind])
    team = scene.team
    first = one_of_each(scene)
    herding = helpers.answered_topic(team, "Herding", [scene.goats])
    misfit = [(copy scene.goats, Outcome.did_not_fit("No herder"))]
    second = helpers.tell(team.awa, team.dori, herding, except: misfit)
    team.awa.send(Server.tellings.undo(first))
    expect in_inbox(team) == ["Goats 45"]
    team.awa.send(Server.tellings.undo(second))
    expect to_tell(team, team.dori) == ["Herding 45", "Fencing 25"]
  })
}

test "a question that's grouped just as its telling is undone ends up in one topic" with scenarios {
  undoer = each(0, 1)
  play(() => {
    scene = new_scene([:goats, :termites, :wind])
    team = scene.team
    undoing = Server.tellings.undo(one_of_each(scene))
    starting = Server.grouping.start_topic([scene.goats], "Herding")
    replies = tasks.map_index(2, i => {
      if i == undoer { team.awa.post_call(undoing) } else { team.fanta.post_call(starting) }
    })

    expect replies[undoer].status() == 200 and in_inbox(team) == []
    if replies[1 - undoer].status() == 200 {
      expect scene.listed() == ["Termites 25", "Wind 15"]
    } else {
      expect replies[1 - undoer].contains("has already been grouped under")
      expect scene.listed() == ["Goats 45", "Termites 25", "Wind 15"]
    }
  })
}
