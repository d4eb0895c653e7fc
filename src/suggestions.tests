import test_tabs { BrowserTab, css }
import extra/data_table { Query }
import server/scenarios
import ./helpers {
  Scene, Team, answered_topic, ask, in_inbox, move_all, new_scene, new_team, new_topic, tell,
  to_tell,
}
import ./main { play }
import ./records { Title }
import ./grouping
import ./visits
import ./board

test "topics are suggested by their questions or their titles, best first" with scenarios {
  play(() => {
    team = new_team()
    _ = answered_topic(team, "Fencing", [ask(team.awa, team.tera, "Goats eat our seedlings", 1)])
    _ = new_topic(team, "Insects", [ask(team.awa, team.tera, "Termites eat the seedlings", 1)])
    _ = new_topic(team, "Watering", [ask(team.awa, team.tera, "How often for seedlings?", 1)])

    found = team.awa.send(Server.suggestions.for_text("A goat is eating my seedlings"))
    expect found.map(it => "{it.title}: {it.answer else "none"}")
      == ["Fencing: Sow in June.", "Insects: none"]
    expect team.awa.send(Server.suggestions.for_text("wat")).map(it => copy it.title)
      == ["Watering"]
    expect team.awa.send(Server.suggestions.for_text(" ")).is_empty()
  })
}

test "a topic is found by its title, however many newer ones have that in theirs" with scenarios {
  play(() => {
    team = new_team()
    for title in ["Goats", "Goats and fences", "Sick goats", "Young goats", "Manure from goats"] {
      _ = new_topic(team, Title(title), [ask(team.awa, team.tera, "Why?", 1)])
    }

    expect team.fanta.send(Server.suggestions.for_text("goats")).first()?.title == "Goats"
  })
}

test "a topic that's left out doesn't use up one of the four places" with scenarios {
  play(() => {
    team = new_team()
    ids = [1, 2, 3, 4, 5].map(age => new_topic(team, "Goats", [
      ask(team.awa, team.tera, "Why?", age),
    ]))
    found = team.fanta.send(Server.suggestions.for_text("goats", except_id: ids[4]))
    expect found.map(it => copy it.id) == ids[..4].reversed()
  })
}

test "an agent adds their village to a topic that's suggested as they type"
    with scenarios, test_tabs {
  play(() => {
    team = new_team()
    topic =
      answered_topic(team, "Fencing", [ask(team.awa, team.tera, "Goats eat our seedlings", 9)])
    _ = tell(team.awa, team.tera, topic)
    tab = team.bouba.open_tab("/ask?village={team.kaya}")
    tab.type("Asked on", "2027-02-27")
    tab.type("Question", "Why do goats eat the trees?")
    scenarios.wait(2s)
    tab.click("Same as Fencing")
    tab.click("Save the question")
    expect tab.is_visible("Saved. The answer is on the village's list, ready to tell.")
    expect to_tell(team, team.kaya) == ["Fencing 2"] and to_tell(team, team.tera) == []

    // The next question doesn't join that topic too.
    tab.type("Question", "How deep?")
    tab.click("Save the question")
    expect tab.texts(css(".question q")) == ["How deep?"]
  })
}

// Hedges had one question, which has been moved to Fencing or else taken out.
fn with_emptied_hedges(is_moved: Bool, is_answered: Bool) -> Scene {
  scene = new_scene([:goats], hedges: [:wind], is_hedges_answered: is_answered, on: 1)
  if is_moved {
    _ = move_all(scene.team, scene.hedges, scene.fencing)
  } else {
    scene.team.fanta.send(Server.grouping.take_out(scene.wind, scene.hedges))
  }

  scene
}

fn ask_about_hedges(team: Team) -> BrowserTab {
  tab = team.awa.open_tab("/ask?village={team.tera}")
  tab.click("Today")
  tab.type("Question", "How do we grow hedges?")
  scenarios.wait(2s)
  tab
}

test "a topic that has left the board isn't offered for asking, grouping or moving"
    with scenarios, test_tabs {
  is_moved = each(true, false)
  play(() => {
    Scene { team, fencing, .. } = with_emptied_hedges(is_moved, false)
    asking = ask_about_hedges(team)
    expect asking.count(css(".suggestion")) == 0
    asking.click("Save the question")
    expect in_inbox(team).has("How do we grow hedges? 0")

    grouping_tab = team.fanta.open_tab("/inbox")
    grouping_tab.click("Select How do we grow hedges?")
    grouping_tab.click("Put in a topic")
    grouping_tab.type("Or find a topic on the board", "Hedges")
    expect grouping_tab.is_visible("Nothing on the board looks like this.")

    moving = team.fanta.open_tab("/topics/{fencing}")
    moving.click("Move all to another topic")
    moving.type("Find the other topic", "Hedges")
    expect moving.is_visible("Nothing on the board looks like this.")
  })
}

test "an emptied topic is still offered if it has an answer" with scenarios, test_tabs {
  play(() => {
    tab = ask_about_hedges(with_emptied_hedges(true, true).team)
    expect tab.texts(css(".suggestion > *")) == ["Hedges", "Sow in June."]
  })
}

test "a question still joins a topic that was chosen before it was emptied"
    with scenarios, test_tabs {
  play(() => {
    Scene { team, fencing, hedges, .. } =
      new_scene([:goats], hedges: [:thorns], is_hedges_answered: false, on: 1)
    tab = ask_about_hedges(team)
    tab.click("Same as Hedges")
    _ = move_all(team, hedges, fencing)
    scenarios.wait(5s)
    tab.click("Save the question")
    expect team.awa.send(Server.visits.plan(team.tera)).unanswered[0].topic?.id == hedges
  })
}

// What becomes of a topic's one question.
type Fate = stays | is_moved | is_taken_out

test "the places go to the newest matches that have a question or an answer, as the board has" (
  drawn: [(Fate, Bool); 7],
) with scenarios {
  set_time_limit(2m)
  play(() => {
    Scene { team, fencing, .. } = new_scene([:goats], on: 1)
    var expected = List<Text>()
    for (fate, is_answered) in drawn.list() + [(Fate.is_moved, false)] {
      asked = ask(team.awa, team.tera, "Why?", 1)
      id = if is_answered {
        answered_topic(team, "Hedges", [asked])
      } else {
        new_topic(team, "Hedges", [asked])
      }

      match fate {
        :stays => {}
        :is_moved => _ = move_all(team, id, fencing)
        :is_taken_out => team.fanta.send(Server.grouping.take_out(asked, id))
      }

      if fate is :stays or is_answered { expected.insert(0, id) }
      found = team.awa.send(Server.suggestions.for_text("Hedges")).map(it => copy it.id)
      expect found == expected[..min(4, expected.size)]
    }

    on_board = team.awa.send(Server.board.page(Query {})).rows.map(it => copy it.id)
    expect on_board.sorted() == (expected + [fencing]).sorted()
  })
}

// These overlap as text and as keywords, and one is filler.
type Word = goat | goats | sick | the
type Phrase = List<Word> where 1 <= it.size <= 3

fn written(words: [Word], gap: Str = " ") -> Text { words.map(word => word.name).join(gap) }

test "every topic comes first for its own title, as that's drawn" (
  drawn: [(Phrase, Phrase); 8],
  has_wide_gaps: Bool,
) with scenarios {
  set_time_limit(2m)
  play(() => {
    team = new_team()
    var ids = Map<Text, Text>()
    for (title, question) in drawn {
      if ids.has(written(title)) { continue }
      asked = ask(team.awa, team.tera, written(question), 1)
      typed = written(title, gap: if has_wide_gaps { "  " } else { " " })
      ids[written(title)] = new_topic(team, Title(typed), [asked])
    }

    for title, id in ids {
      expect team.fanta.send(Server.suggestions.for_text(title.upper_ascii())).first()?.id == id
    }
  })
}
