import calls { Edit, Seen }
import test_tabs { css }
import server/scenarios { wait }
import ./account { signed_in }
import ./helpers {
  Team, add_village, answer, answered_topic, ask, days_ago, errand_on_list, new_team, new_topic,
  tell,
}
import ./main { play }
import ./questions { Asking }
import ./records { Title }
import ./tellings { Report }
import ./villages { Details }
import ./visits

// On March 1, Tera hears three questions after 2, 4 and 40 days, and Dori hears one after 9.
// Kaya is owed a telling for two questions, and Dori an answer to two others.
fn busy_team() -> Team {
  team = new_team()
  heard = [(team.tera, 2), (team.tera, 4), (team.tera, 40), (team.dori, 9)]
  asked = heard.map(((village, age)) => ask(team.awa, village, "When?", age))
    + [3, 75].map(age => ask(team.bouba, team.kaya, "When?", age))
  topic = answered_topic(team, "Sowing", asked)
  for village in [team.tera, team.dori] { _ = tell(team.awa, village, topic) }
  _ = new_topic(team, "Wells", [ask(team.awa, team.dori, "Wells?", 15)])
  _ = ask(team.awa, team.dori, "Salt?", 6)
  team.awa.send(Server.questions.withdraw(ask(team.awa, team.tera, "A mistake", 99)))
  team
}

fn column(number: Int) -> Text { css("tbody td:nth-child({number})") }

test "the overview has each village's waits, with the most neglected first"
    with scenarios, test_tabs {
  play(() => {
    team = busy_team()
    _ = add_village(team.coordinator, "Arbinda", [])
    tab = team.coordinator.open_tab("/waits")
    expect tab.texts(css(".stats dd:nth-of-type(1)")) == ["1", "2", "1", "7 days"]
    expect tab.is_visible("of 4") and tab.is_visible("4 heard in 90 days")

    expect tab.texts(css("tbody a")) == ["Kaya", "Dori", "Tera", "Arbinda"]
    expect tab.texts(css("tbody small span")) == ["bouba", "awa, bouba", "awa", "No agent"]
    expect tab.texts(column(2)) == ["Neglected", "Falling behind", "On track", "On track"]
    expect tab.texts(column(4)) == ["75 days", "15 days", "–", "–"]
    expect tab.texts(column(5)) == ["–", "9 days", "4 days", "–"]
    expect tab.texts(column(6)) == ["Never", "Mar 1, 2027", "Mar 1, 2027", "Never"]
  })
}

test "each open wait is a dot, placed by its length" with scenarios, test_tabs {
  play(() => {
    tab = busy_team().fanta.open_tab("/waits")
    expect tab.count(css(".strip .dot")) == 3
    for (dot, place) in [
      (`.dot.ready[title="75 days"]`, "100%"),
      (`.dot:not(.ready)[title="15 days"]`, "25%"),
      (`.dot:not(.ready)[title="6 days"]`, "10%"),
      ("tr:first-child .zone.behind", "23%"),
      ("tr:first-child .zone.neglected", "50%"),
    ] {
      expect (tab.attribute(css(dot), "style") else "").contains(" {place}")
    }
  })
}

test "a wait counts in the month that it ended, and for 90 days" with scenarios, test_tabs {
  play(() => {
    team = busy_team()
    wait(24h * 89)
    bouba = signed_in("bouba")
    expect bouba.send(Server.waits.overview()).heard_count == 4
    wait(24h)
    topic = bouba.send(Server.visits.plan(team.kaya)).deliveries[0].topic_id
    _ = tell(bouba, team.kaya, topic)

    tab = bouba.open_tab("/waits")
    expect tab.is_visible("2 heard in 90 days")
    expect tab.texts(css(".months span")) == ["Dec", "Jan", "Feb", "Mar", "Apr", "May"]
    expect tab.texts(css(".months small"))
      == ["0 heard", "0 heard", "0 heard", "4 heard", "0 heard", "2 heard"]
    expect tab.texts(css(".bar")) == ["7 days", "129 days"]
    expect (tab.attribute(css(".bar", text: "7 days"), "style") else "").contains(" 5%")
    expect tab.texts(css("tbody a")) == ["Dori", "Tera", "Kaya"]
    expect tab.texts(column(2)) == ["Neglected", "Out of touch", "On track"]
    expect tab.texts(column(5)) == ["–", "–", "129 days"]
  })
}

test "a village is in touch for 60 days after a question, unless that was withdrawn"
    with scenarios {
  play(() => {
    team = new_team()
    wait(24h * 60)
    awa = signed_in("awa")
    _ = ask(awa, team.tera, "When?", 1)
    awa.send(Server.questions.withdraw(ask(awa, team.dori, "A mistake", 1)))
    rows = awa.send(Server.waits.in_own_villages())
    expect rows.map(it => "{it.village.details.name} {it.attention.name}")
      == ["Dori out_of_touch", "Tera on_track"]
  })
}

test "a village has been quiet since its latest question or telling" with scenarios {
  play(() => {
    team = new_team()
    for age in [20, 2, 9] { _ = ask(team.awa, team.tera, "When?", age) }
    topics = ["Sowing", "Wells"].map(title => answered_topic(team, Title(title), [
      ask(team.awa, team.dori, "How?", 1),
    ]))
    wait(24h * 5)
    for (topic, age) in [(topics[0], 1), (topics[1], 4)] {
      _ = tell(team.awa, team.dori, topic, age)
    }

    rows = team.awa.send(Server.waits.in_own_villages())
    expect rows.map(it => "{it.village.details.name} {it.quiet_days}") == ["Tera 7", "Dori 1"]
    expect rows[1].last_told_on == days_ago(1)
  })
}

test "a village that has only just asked isn't neglected over an old correction" with scenarios {
  play(() => {
    team = new_team()
    topic_id = answered_topic(team, "Sowing", [ask(team.awa, team.dori, "When?", 0)])
    answer(team, topic_id, "Sow in July.", :correction)
    wait(24h * 40)

    // Tera asked two days ago, and is told today from an old list that has version 1.
    awa = signed_in("awa")
    asking = Asking { village_id: team.tera, text: "When?", asked_on: days_ago(2), topic_id }
    _ = awa.send(Server.questions.ask(asking))
    errand = errand_on_list(awa, team.tera, topic_id)
    report = Report { told_on: days_ago(0), version: 1 }
    _ = awa.send(Server.tellings.tell(Seen.of(errand), report, helpers.all_heard(errand)))

    rows = awa.send(Server.waits.in_own_villages())
    expect rows.map(it => "{it.village.details.name} {it.attention.name} {it.longest_wait else 0}")
      == ["Dori neglected 40", "Tera on_track 2"]
  })
}

test "renaming a village that's out of touch doesn't make it look new" with scenarios {
  play(() => {
    id = add_village(signed_in("admin"), "Tera", [])
    wait(24h * 60)
    coordinator = signed_in("admin")
    was = coordinator.send(Server.villages.list())[0].details
    _ = coordinator.send(Server.villages.update(id, Edit.of(was, Details { ..was, name: "Téra" })))
    expect coordinator.send(Server.waits.overview()).villages[0].attention is :out_of_touch
  })
}

test "villages that are flagged alike go by their longest wait, and then their silence"
    with scenarios {
  play(() => {
    team = new_team()
    for age in [31, 1] { _ = ask(team.awa, team.tera, "When?", age) }
    for age in [31, 5] { _ = ask(team.awa, team.dori, "When?", age) }
    for age in [32, 0] { _ = ask(team.bouba, team.kaya, "When?", age) }
    rows = team.fanta.send(Server.waits.overview()).villages
    expect rows.map(it => Text(it.village.details.name)) == ["Kaya", "Dori", "Tera"]
  })
}

test "the overview of a new project has no figures to show" with scenarios, test_tabs {
  play(() => {
    tab = signed_in("admin").open_tab("/waits")
    expect tab.texts(css(".stats dd:nth-of-type(1)")) == ["0", "0", "0", "–"]
    expect tab.has_text(css("main"), "There are no villages yet.") and tab.count(css(".bar")) == 0
  })
}

test "an agent starts from their own villages, with the most neglected first"
    with scenarios, test_tabs {
  play(() => {
    tab = busy_team().bouba.open_tab("/")
    expect tab.texts(css(".village-card a")) == ["Kaya", "Dori"]
    expect tab.texts(css(".owed strong")) == ["1 answer to tell", "Nothing to tell"]
    expect tab.texts(css(".owed small"))
      == ["None waiting for an agronomist", "2 waiting for an agronomist"]
    expect tab.texts(css(".facts"))
      == ["Longest wait 75 days · Nothing told yet", "Longest wait 15 days · Last told Mar 1"]
    tab.click("Kaya")
    expect tab.texts(css(".delivery h3")) == ["Sowing"]
  })
}
