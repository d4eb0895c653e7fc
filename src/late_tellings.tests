// Tellings that are typed in after the trip, when the topic may have gained questions since.
import calls { Seen }
import test_tabs { css }
import server/scenarios { wait }
import ./grouping
import ./helpers {
  Team, answer, answered_topic, ask, days_ago, errand_on_list, march, new_team, tell, to_tell,
  told_in, wait_until,
}
import ./ledger { days_between }
import ./main { play }
import ./questions { Asking }
import ./records { Outcome }
import ./tellings { Report }
import ./topics { Stage }
import ./visits

// On March 1, Sowing is answered and holds Tera's question A, of February 20. Tera's question B, of
// February 25, is in the inbox.
data Sowing { team: Team, topic: Text, b: Text }

fn new_sowing() -> Sowing {
  team = new_team()
  topic = answered_topic(team, "Sowing", [ask(team.awa, team.tera, "A", 9)])
  Sowing { topic, b: ask(team.awa, team.tera, "B", 4), team }
}

fn Sowing.add(self, question_id: Str, on: Int) {
  wait_until(on)
  @team.fanta.send(Server.grouping.add_to_topic([question_id], @topic))
}

// Records that Tera was told on that day of March, and returns the telling's id. Every question is
// heard, apart from those that were `missed`.
fn Sowing.record(self, told_on: Int, missed: [Text] = []) -> Text {
  except = missed.map(id => (copy id, Outcome.not_reached))
  tell(@team.awa, @team.tera, @topic, days_between(march(told_on), days_ago(0)), except: except)
}

// Gives each question that has been heard, with the days that it waited.
fn Sowing.heard(self) -> List<Text> {
  asked = @team.fanta.send(Server.topics.get(@topic)).standings.flat_map(it => copy it.questions)
  asked.filter(it => it.heard_on is not none).map(it => "{it.text} {it.days_waited}")
}

// Gives each question on Tera's list, with the days that it has waited.
fn Sowing.owed(self) -> List<Text> {
  listed = @team.awa.send(Server.visits.plan(@team.tera)).deliveries
  listed.flat_map(it => copy it.questions).map(it => "{it.text} {it.days_waited}")
}

fn Sowing.stage(self) -> Stage { @team.fanta.send(Server.topics.get(@topic)).stage }

test "a question that joined after the visit is owed a telling of its own" with scenarios {
  play(() => {
    sowing = new_sowing()
    sowing.add(sowing.b, 5)
    wait_until(6)
    _ = sowing.record(2, missed: [sowing.b])
    expect sowing.heard() == ["A 10"]
    expect sowing.owed() == ["B 9"] and to_tell(sowing.team, sowing.team.tera) == ["Sowing 9"]
    expect sowing.stage() is :being_carried

    _ = sowing.record(6)
    expect sowing.heard() == ["A 10", "B 9"] and sowing.stage() is :heard_by_all
  })
}

test "a question that joined on the day told is settled" with scenarios {
  play(() => {
    sowing = new_sowing()
    sowing.add(sowing.b, 5)
    wait_until(6)

    // A screen that's behind adds it again, which isn't a second joining.
    sowing.add(sowing.b, 6)
    _ = sowing.record(5)
    expect sowing.heard() == ["A 13", "B 8"] and to_tell(sowing.team, sowing.team.tera) == []
  })
}

test "a telling that would settle nothing is refused, with the day that the question joined"
    with scenarios {
  play(() => {
    sowing = new_sowing()
    team = sowing.team
    c = ask(team.awa, team.dori, "C", 9)
    sowing.add(c, 5)
    wait_until(6)
    seen = Seen.of(errand_on_list(team.awa, team.dori, sowing.topic))
    report = Report { told_on: march(2), version: 1, follow_up: "How?" }
    marked = Map.of([c], id => (copy id, Outcome.not_reached))
    expect team.awa.send(Server.tellings.tell(seen, report, marked)) fails e
      and e.field == "told_on"
      and e.message.ends_with("Its question joined the topic on 2027-03-05.")

    expect told_in(team, team.dori).is_empty()
    expect team.awa.send(Server.questions.unsorted_in(team.dori)).is_empty()
    expect to_tell(team, team.dori) == ["Sowing 14"]
  })
}

test "a refusal names the first day that would settle something" with scenarios {
  play(() => {
    sowing = new_sowing()
    _ = sowing.record(1)
    c = ask(sowing.team.awa, sowing.team.tera, "C", 0)
    sowing.add(c, 4)
    sowing.add(sowing.b, 5)
    expect sowing.record(3, missed: [sowing.b, c]) fails e and e.message.ends_with("2027-03-04.")
    _ = sowing.record(4, missed: [sowing.b])
    expect sowing.heard() == ["A 9", "C 3"] and sowing.owed() == ["B 8"]
  })
}

test "a question that's typed straight into a topic joins on the day asked" with scenarios {
  play(() => {
    sowing = new_sowing()
    team = sowing.team
    wait_until(6)
    asking = Asking { village_id: team.kaya, text: "C", asked_on: march(2), topic_id: sowing.topic }
    _ = team.bouba.send(Server.questions.ask(asking))
    _ = tell(team.bouba, team.kaya, sowing.topic, 4)
    expect sowing.heard() == ["C 0"]
  })
}

test "a question that's taken out and put back joins on the latest day" with scenarios {
  play(() => {
    sowing = new_sowing()
    sowing.add(sowing.b, 1)
    wait_until(3)
    sowing.team.fanta.send(Server.grouping.take_out(sowing.b, sowing.topic))
    sowing.add(sowing.b, 5)
    wait_until(6)
    expect sowing.record(4) fails e and e.message.contains("joined the topic on 2027-03-05")
    _ = sowing.record(4, missed: [sowing.b])
    expect sowing.heard() == ["A 12"] and sowing.owed() == ["B 9"]
  })
}

test "a late telling settles a correction, and leaves a question that joined since" with scenarios {
  play(() => {
    sowing = new_sowing()
    _ = sowing.record(1)
    wait_until(2)
    answer(sowing.team, sowing.topic, "Sow in July.", :correction)
    sowing.add(sowing.b, 5)
    wait_until(6)
    expect to_tell(sowing.team, sowing.team.tera) == ["Sowing 9 correction"]
    _ = sowing.record(3, missed: [sowing.b])
    expect to_tell(sowing.team, sowing.team.tera) == ["Sowing 9"] and sowing.owed() == ["B 9"]
  })
}

test "undoing a telling doesn't change the day that a question joined" with scenarios {
  play(() => {
    sowing = new_sowing()
    sowing.add(sowing.b, 5)
    wait_until(6)
    sowing.team.awa.send(Server.tellings.undo(sowing.record(2, missed: [sowing.b])))
    expect sowing.owed() == ["A 14", "B 9"]
      and to_tell(sowing.team, sowing.team.tera) == ["Sowing 14"]
    expect sowing.record(2) fails e and e.message.contains("joined the topic on 2027-03-05")
    _ = sowing.record(2, missed: [sowing.b])
    expect sowing.heard() == ["A 10"] and sowing.owed() == ["B 9"]
  })
}

// ## Through the page

const still_owed = "1 question is still owed a telling, so “Sowing” stays on the list."

test "the page says when a telling leaves a question owed" with scenarios, test_tabs {
  play(() => {
    sowing = new_sowing()
    sowing.add(sowing.b, 5)
    wait_until(6)
    tab = sowing.team.awa.open_tab("/visits/{sowing.team.tera}")
    tab.click("Mark as told: Sowing")
    tab.type("Told on", "2027-03-02")
    for label in ["Heard: A", "Not reached: B"] { tab.click(label) }
    tab.click("Record the telling")
    expect tab.is_visible(still_owed)
    expect tab.texts(css(".delivery q")) == ["B"]
    expect tab.texts(css(".delivery .wait")) == ["Waiting 9 days"]
    expect tab.texts(css(".delivery > .muted"))
      == ["This was told here on Mar 2, 2027, but a question is still owed a telling of its own."]

    wait(15s)
    tab.click("Mark as told: Sowing")
    tab.click("Not reached: B")
    tab.click("Record the telling")
    expect tab.has_text(css(".telling-form"), "Its question joined the topic on Mar 5, 2027.")
    expect tab.attribute("Told on", "aria-invalid") == "true"

    tab.type("Told on", "2027-03-06")
    tab.click("Heard: B")
    tab.click("Record the telling")
    expect tab.is_visible("“Sowing” is recorded as told.") and tab.count(css(".delivery")) == 0
    expect not tab.has_text(css("body"), "still owed")
  })
}

test "the page says so too if the question was asked after the visit" with scenarios, test_tabs {
  play(() => {
    sowing = new_sowing()
    wait_until(5)
    sowing.add(ask(sowing.team.awa, sowing.team.tera, "C", 2), 5)
    tab = sowing.team.awa.open_tab("/visits/{sowing.team.tera}")
    tab.click("Mark as told: Sowing")
    tab.type("Told on", "2027-03-02")
    for label in ["Heard: A", "Not reached: C"] { tab.click(label) }
    tab.click("Record the telling")
    expect tab.is_visible(still_owed)
    expect tab.texts(css(".delivery > .muted"))
      == ["This was told here on Mar 2, 2027, and has been asked again."]
  })
}

test "the page doesn't say that a question is owed if only a correction is"
    with scenarios, test_tabs {
  play(() => {
    sowing = new_sowing()
    answer(sowing.team, sowing.topic, "Sow in July.", :correction)
    tab = sowing.team.awa.open_tab("/visits/{sowing.team.tera}")
    tab.click("Mark as told: Sowing")
    tab.click("Today")
    tab.click("All heard")
    tab.type("Version you read out", "1")
    tab.click("Record the telling")
    expect tab.has_text(css(".delivery"), "is out of date.")
    expect not tab.has_text(css("body"), "still owed")
  })
}
