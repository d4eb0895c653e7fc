import server/scenarios
import ./helpers { answered_topic, ask, new_team, new_topic }
import ./main { play }
import ./records { Title }

test "topics are suggested by their questions or their titles, best first" with scenarios {
  play(() => {
    team = new_team()
    _ = answered_topic(team, "Fencing", [ask(team.awa, team.tera, "Goats eat our seedlings", 1)])
    _ = new_topic(team, "Insects", [ask(team.awa, team.tera, "Termites eat the seedlings", 1)])
    _ = new_topic(team, "Watering", [ask(team.awa, team.tera, "How often for seedlings?", 1)])

    found = team.awa.send(Server.suggestions.for_text("A goat is eating my seedlings"))
    expect found.map(it => "{it.title}: {it.answer else "none"}")
      == ["Fencing: Sow in June.", "Insects: none"]
    expect team.awa.send(Server.suggestions.for_text("wat")).map(it => copy it.title)
      == ["Watering"]
    expect team.awa.send(Server.suggestions.for_text(" ")).is_empty()
  })
}

test "a topic is found by its title, however many newer ones have that in theirs" with scenarios {
  play(() => {
    team = new_team()
    for title in ["Goats", "Goats and fences", "Sick goats", "Young goats", "Manure from goats"] {
      _ = new_topic(team, Title(title), [ask(team.awa, team.tera, "Why?", 1)])
    }

    expect team.fanta.send(Server.suggestions.for_text("goats")).first()?.title == "Goats"
  })
}

test "a topic that's left out doesn't use up one of the four places" with scenarios {
  play(() => {
    team = new_team()
    ids = [1, 2, 3, 4, 5].map(age => new_topic(team, "Goats", [
      ask(team.awa, team.tera, "Why?", age),
    ]))
    found = team.fanta.send(Server.suggestions.for_text("goats", except_id: ids[4]))
    expect found.map(it => copy it.id) == ids[..4].reversed()
  })
}

// These overlap as text and as keywords, and one is filler.
type Word = goat | goats | sick | the
type Phrase = List<Word> where 1 <= it.size <= 3

fn written(words: [Word], gap: Str = " ") -> Text { words.map(word => word.name).join(gap) }

test "every topic comes first for its own title, as that's drawn" (
  drawn: [(Phrase, Phrase); 8],
  has_wide_gaps: Bool,
) with scenarios {
  set_time_limit(2m)
  play(() => {
    team = new_team()
    var ids = Map<Text, Text>()
    for (title, question) in drawn {
      if ids.has(written(title)) { continue }
      asked = ask(team.awa, team.tera, written(question), 1)
      typed = written(title, gap: if has_wide_gaps { "  " } else { " " })
      ids[written(title)] = new_topic(team, Title(typed), [asked])
    }

    for title, id in ids {
      expect team.fanta.send(Server.suggestions.for_text(title.upper_ascii())).first()?.id == id
    }
  })
}
