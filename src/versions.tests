// Whether a village is owed a correction rests on two things that only a person knows: which
// version the agent read out, and whether the agronomist's edit changes the advice. These try each
// form with new versions arriving at each moment, and check that it never answers for them.
import test_tabs { css }
import server/scenarios { wait }
import ./answers { Revision }
import ./helpers { Team, answer, answered_topic, ask, new_team, tell, to_tell, told_in }
import ./main { play }
import ./topics

// Saves the next version, if there's a revision, and returns the latest version's number.
fn revise(team: Team, topic: Str, revision: Revision?) -> Int {
  count = team.fanta.send(Server.topics.get(topic)).answers.size
  answer(team, topic, "Version {count + 1}.", revision else return count)
  wait(5s)
  count + 1
}

test "a telling is only ever recorded with the version that was read out"
    with scenarios, test_tabs {
  set_time_limit(2m)
  before_printing: Revision? = each(none, :rewording, :correction)
  during_the_trip: Revision? = each(none, :rewording, :correction)
  while_typing: Revision? = each(none, :rewording, :correction)
  play(() => {
    team = new_team()
    topic = answered_topic(team, "Sowing", [ask(team.awa, team.tera, "When?", 3)])
    read_out = revise(team, topic, before_printing)
    _ = revise(team, topic, during_the_trip)
    tab = team.awa.open_tab("/visits/{team.tera}")
    tab.click("Mark as told: Sowing")
    tab.click("Today")
    tab.click("All heard")
    latest = revise(team, topic, while_typing)

    // The agent keeps pressing, and only fills in what the form asks for.
    for _ in 0..3 {
      if not tab.is_visible("Record the telling") { break }
      if latest > 1 and tab.attribute("Version you read out", "aria-invalid") == "true" {
        tab.type("Version you read out", "{read_out}")
      }

      tab.click("Record the telling")
      wait(1s)
    }

    expect told_in(team, team.tera).map(it => it.version) == [read_out]
    is_outdated = during_the_trip == :correction or while_typing == :correction
    expect to_tell(team, team.tera).size == Int(is_outdated)
  })
}

test "an edit is only ever called a rewording of the version that it replaces"
    with scenarios, test_tabs {
  earlier: Revision? = each(none, :correction)
  by_a_colleague: Revision = each(:rewording, :correction)
  play(() => {
    team = new_team()
    topic = answered_topic(team, "Sowing", [ask(team.awa, team.tera, "When?", 3)])
    _ = revise(team, topic, earlier)
    tab = team.fanta.open_tab("/topics/{topic}")
    tab.click("Edit the answer")
    tab.type("Answer", "Mine.")
    tab.click("No, only the wording")
    latest = revise(team, topic, by_a_colleague)
    _ = tell(team.awa, team.tera, topic)
    wait(5s)

    tab.click("Save the answer")
    tab.click("Keep mine")
    wait(1s)
    tab.click("Save the answer")
    expect team.fanta.send(Server.topics.get(topic)).answers.size == latest
    expect tab.has_text(css("form"), "Say whether the advice itself has changed.")

    wait(1s)
    tab.click("Yes, it's a correction")
    tab.click("Save the answer")
    expect to_tell(team, team.tera) == ["Sowing 0 correction"]
  })
}
