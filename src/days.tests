// Waits are only as true as the days that agents enter. These check that no form chooses one.
import test_server
import test_tabs { BrowserTab, css, in_row, open_blank_tab }
import time { Date }
import server/scenarios { wait }
import ./helpers {
  Scene, Team, answer, answered_topic, ask, history_of, in_inbox, march, new_scene, tell, told_in,
  tried_in, wait_until,
}
import ./main { play }
import ./tellings
import ./attempts
import ./questions
import ./visits

fn is_asked_for(tab: BrowserTab, label: Str) -> Bool {
  tab.value(label) == ""
    and tab.attribute(label, "aria-invalid") == "true"
    and tab.count(css(".day-field .field-error")) == 1
}

// ## Asked on

test "a question needs a day, which stays until the agent leaves" with scenarios, test_tabs {
  play(() => {
    team = new_scene([:goats]).team
    tab = team.awa.open_tab("/ask")
    tab.type("Village", "Tera, Liptako")
    tab.type("Question", "How deep?")
    tab.click("Save the question")
    expect is_asked_for(tab, "Asked on") and tab.value("Question") == "How deep?"
    expect in_inbox(team) == []

    tab.type("Asked on", "2027-03-02")
    tab.click("Save the question")
    expect tab.value("Village") == team.tera and tab.value("Asked on") == "2027-03-02"
    tab.type("Question", "How wide?")
    tab.click("Save the question")
    expect in_inbox(team) == ["How deep? 4", "How wide? 4"]

    tab.click("Board")
    tab.click("Ask")
    expect tab.value("Asked on") == ""
  })
}

test "Today saves nothing, and the day that it enters doesn't move at midnight"
    with scenarios, test_tabs {
  play(() => {
    team = new_scene([:goats], on: 1).team
    tab = team.awa.open_tab("/ask?village={team.tera}")
    tab.type("Question", "How deep?")
    tab.click("Today")
    expect tab.value("Asked on") == "2027-03-01" and in_inbox(team) == []
    expect tab.count(css(".field-error")) == 0
    tab.click("Save the question")

    wait(16h)
    expect tab.value("Asked on") == "2027-03-01"
    tab.click("Today")
    expect tab.value("Asked on") == "2027-03-02"
  })
}

test "a day that was left unsaved isn't put back, though the words are" with scenarios, test_tabs {
  words = each("", "How deep?")
  play(() => {
    tab = new_scene([:goats], on: 1).team.awa.open_tab("/ask")
    tab.click("Today")
    tab.type("Question", words)
    tab.click("Board")
    tab.click("Ask")
    expect tab.value("Asked on") == "" and tab.value("Question") == words
  })
}

// ## Told on

// It's March 6, and Awa has Dori's list open. That has Fencing, Sowing, asked on February 24, and
// Wells, of February 28. Tera is owed Sowing too.
fn with_three_cards() -> (Team, BrowserTab) {
  team = new_scene([:goats], on: 1).team
  sowing = [team.dori, team.tera].map(id => ask(team.awa, id, "When?", 5))
  _ = answered_topic(team, "Sowing", sowing)
  _ = answered_topic(team, "Wells", [ask(team.awa, team.dori, "Wells?", 1)])
  wait_until(6)
  tab = team.awa.open_tab("/visits/{team.dori}")
  (team, tab)
}

test "a telling needs a day, which stays for that village's list" with scenarios, test_tabs {
  play(() => {
    (team, tab) = with_three_cards()
    tab.click("Mark as told: Fencing")
    tab.click("All heard")
    tab.type("How did it go? (optional)", "All came.")
    tab.click("Record the telling")
    expect is_asked_for(tab, "Told on") and tab.value("How did it go? (optional)") == "All came."
    tab.click("Today")
    expect history_of(team, team.dori) == []

    tab.click("Record the telling")
    expect history_of(team, team.dori) == ["Fencing awa 2027-03-06"]
    expect tab.texts(css("tbody td:nth-child(4)")) == ["45 days"]
    wait(1s)
    tab.click("Mark as told: Sowing")
    expect tab.value("Told on") == "2027-03-06"

    for village in ["Tera", "Dori"] {
      tab.click("Visits")
      tab.click(village)
      tab.click("Mark as told: Sowing")
      expect tab.value("Told on") == ""
    }
  })
}

test "a slow save's day doesn't reach the next village's list" with scenarios, test_tabs {
  play(() => {
    (team, tab) = with_three_cards()
    tab.click("Mark as told: Fencing")
    tab.click("All heard")
    tab.click("Today")
    tab.set_network(:late_reply(5s))
    tab.click("Record the telling")
    tab.click("Visits")
    wait(10s)
    tab.click("Tera")
    tab.click("Mark as told: Sowing")
    expect history_of(team, team.dori) == ["Fencing awa 2027-03-06"] and tab.value("Told on") == ""
  })
}

test "a day that was chosen in one form isn't changed by saving another" with scenarios, test_tabs {
  play(() => {
    (team, tab) = with_three_cards()
    tab.click("Mark as told: Fencing")
    tab.click("All heard")
    tab.click("Today")
    tab.click("Record the telling")
    wait(1s)
    for title in ["Sowing", "Wells"] {
      tab.click("Mark as told: {title}")
      tab.click(in_row(title, "All heard"))
    }

    tab.click(in_row("Wells", "Today"))
    tab.type(in_row("Sowing", "Told on"), "2027-03-02")
    tab.click(in_row("Sowing", "Record the telling"))
    wait(1s)
    tab.click("Record the telling")
    expect history_of(team, team.dori)
      == ["Wells awa 2027-03-06", "Sowing awa 2027-03-02", "Fencing awa 2027-03-06"]
  })
}

// ## Several forms at once

// These two fill in the rest of an open form, and save it.
fn save_telling(tab: BrowserTab, title: Str) {
  tab.click(in_row(title, "All heard"))
  tab.click(in_row(title, "Record the telling"))
  wait(1s)
}

fn save_attempt(tab: BrowserTab, title: Str) {
  tab.type(in_row(title, "Why couldn't it be told?"), "Rain")
  tab.click(in_row(title, "Record the attempt"))
  wait(1s)
}

fn record_fencing(tab: BrowserTab, day: Str) {
  tab.click("Mark as told: Fencing")
  tab.type(in_row("Fencing", "Told on"), day)
  save_telling(tab, "Fencing")
}

test "a day that was carried into a form isn't changed by saving another"
    with scenarios, test_tabs {
  play(() => {
    (team, tab) = with_three_cards()
    record_fencing(tab, "2027-03-02")
    tab.click("Mark as told: Sowing")
    expect tab.value("Told on") == "2027-03-02"
    tab.click("All heard")

    tab.click("Couldn't tell it: Wells")
    tab.type("Tried on", "2027-03-05")
    save_attempt(tab, "Wells")
    expect tab.value("Told on") == "2027-03-02"
    tab.click("Record the telling")
    expect history_of(team, team.dori)
      == ["Sowing awa 2027-03-02", "Fencing awa 2027-03-02", "Wells awa 2027-03-05 Rain"]
    expect told_in(team, team.dori)[0].days_waited == 6
  })
}

test "a blank day stays blank until its form is opened again" with scenarios, test_tabs {
  play(() => {
    (team, tab) = with_three_cards()
    tab.click("Mark as told: Sowing")
    tab.click("Couldn't tell it: Wells")
    expect tab.value("Told on") == "" and tab.value("Tried on") == ""
    record_fencing(tab, "2027-03-02")
    expect tab.value("Told on") == "" and tab.value("Tried on") == ""

    tab.click(in_row("Wells", "Cancel"))
    wait(1s)
    tab.click("Couldn't tell it: Wells")
    expect tab.value("Tried on") == "2027-03-02"
    tab.type("Told on", "2027-03-04")
    save_telling(tab, "Sowing")
    expect tab.value("Tried on") == "2027-03-02"
    save_attempt(tab, "Wells")
    expect history_of(team, team.dori)
      == ["Sowing awa 2027-03-04", "Fencing awa 2027-03-02", "Wells awa 2027-03-02 Rain"]
  })
}

type WhichCard = Int where 0 <= it <= 2
type MarchDay = Int where 1 <= it <= 6
type Kind = telling | attempt

// Each step first opens the card's form, if it's closed.
type FormStep = look | enter(MarchDay) | press_today | cancel | save | save_on(MarchDay)

const titles: List<Text> = ["Fencing", "Sowing", "Wells"]

data OpenForm { kind: Kind, day: Text }

table day_label(kind: Kind) -> Str {
  :telling => "Told on"
  :attempt => "Tried on"
}

data ListModel { team: Team, forms: Map<Text, OpenForm> = Map(), last_saved: Text = "" }

fn ListModel.open(edit self, tab: BrowserTab, title: Str, kind: Kind) {
  if @forms.has(title) { return }
  tab.click(if kind is :telling { "Mark as told: {title}" } else { "Couldn't tell it: {title}" })
  @forms[title] = OpenForm { kind, day: @last_saved }
}

fn ListModel.apply(edit self, tab: BrowserTab, title: Str, step: FormStep) {
  OpenForm { kind, day } = copy (@forms.get(title) else panic("it isn't open"))
  match step {
    :look => {}
    :enter(entered) => {
      tab.type(in_row(title, day_label(kind)), "{march(entered)}")
      @forms[title] = OpenForm { kind, day: "{march(entered)}" }
    }
    :press_today => {
      tab.click(in_row(title, "Today"))
      @forms[title] = OpenForm { kind, day: "2027-03-06" }
    }
    :cancel => {
      tab.click(in_row(title, "Cancel"))
      _ = @forms.swap_remove(title)
    }
    :save => {
      line = "{title} awa {day}{if kind is :attempt { " Rain" } else { "" }}"
      save_and_undo(@team, tab, title, kind, if day == "" { [] } else { [line] })
      if day == "" { return }
      _ = @forms.swap_remove(title)
      @last_saved = day
    }
    :save_on(entered) => for it in [FormStep.enter(entered), :save] { @apply(tab, title, it) }
  }
}

// The undoing keeps the card on the list, and redraws it around the other forms.
fn save_and_undo(team: Team, tab: BrowserTab, title: Str, kind: Kind, saved: List<Text>) {
  if kind is :telling { save_telling(tab, title) } else { save_attempt(tab, title) }
  expect history_of(team, team.dori) == saved
  for it in told_in(team, team.dori) { team.awa.send(Server.tellings.undo(it.id)) }

  for it in tried_in(team, team.dori) { team.awa.send(Server.attempts.undo(it.id)) }
}

test "a form shows and saves the day that it opened with, until the agent changes that one" (
  steps: [(WhichCard, Kind, FormStep); 10],
) with scenarios, test_tabs {
  set_time_limit(5m)
  play(() => {
    (team, tab) = with_three_cards()
    var model = ListModel { team }

    // Few histories would save one form beside another that's untouched, so each ends with that.
    ending: List<(WhichCard, Kind, FormStep)> = [
      (0, :telling, :cancel), (0, :telling, :look), (1, :attempt, :save_on(3)),
    ]
    for (card, kind, step) in steps.list() + ending {
      model.open(tab, titles[card], kind)
      wait(1s)
      model.apply(tab, titles[card], step)
      wait(4s)
      for title, form in model.forms {
        expect tab.value(in_row(title, day_label(form.kind))) == form.day
      }
    }
  })
}

// ## Today

table Entry | label: Str | save_button: Str {
  question  | "Asked on" | "Save the question"
  telling   | "Told on"  | "Record the telling"
  attempt   | "Tried on" | "Record the attempt"
}

fn Entry.address(self, team: Team) -> Text {
  if self is :question { "/ask?village={team.dori}" } else { "/visits/{team.dori}" }
}

// Fills in everything but the day.
fn Entry.fill_in(self, tab: BrowserTab) {
  match self {
    :question => tab.type("Question", "How deep?")
    :telling => {
      tab.click("Mark as told: Fencing")
      tab.click("All heard")
    }
    :attempt => {
      tab.click("Couldn't tell it: Fencing")
      tab.type("Why couldn't it be told?", "Rain")
    }
  }
}

fn Entry.saved_days(self, team: Team) -> List<Date> {
  match self {
    :question => team.awa.send(Server.questions.unsorted_in(team.dori)).map(it => it.asked_on)
    :telling => told_in(team, team.dori).map(it => it.told_on)
    :attempt => tried_in(team, team.dori).map(it => it.tried_on)
  }
}

// Waits until this long after the midnight that begins that day.
fn wait_for_time(day: Int, after_midnight: Duration) {
  midnight = time.parse("{march(day)}T00:00:00Z") else panic("no such time")
  wait(midnight + after_midnight - Clock.now())
}

test "Today doesn't enter yesterday after a night with no connection" with scenarios, test_tabs {
  set_time_limit(2m)
  entry = each(Entry.question, :telling, :attempt)
  play(() => {
    team = new_scene([:goats], on: 1).team
    tab = team.awa.open_tab(entry.address(team))
    wait_for_time(2, -15m)
    tab.set_network(:offline)
    wait(8h)
    entry.fill_in(tab)
    tab.click("Today")
    expect is_asked_for(tab, entry.label)

    tab.type(entry.label, "2027-03-02")
    expect tab.count(css(".field-error")) == 0
    tab.set_network(:ok)
    wait(1m)
    tab.click(entry.save_button)
    expect entry.saved_days(team) == [march(2)]
    if entry is :telling {
      expect tab.texts(css("tbody td:nth-child(4)")) == ["41 days"]
    }
  })
}

type Minutes = Int where 0 <= it <= 2
type Hours = Int where 0 <= it <= 30

// A stalled connection answers calls, but brings no news by itself.
type Signal = good | stalled | lost

fn Signal.apply(self, tab: BrowserTab) {
  tab.set_network(if self is :lost { :offline } else { :ok })
  if self is :stalled {
    tab.set_network(:lost_request(test_server.every_time), only: "/_calls/live", optional: true)
  }
}

// Unseen time passes for the server alone, as if the phone slept or its clock was put back.
type Gap = passes(Minutes) | passes_unseen(Hours)

table Zone | id: Str {
  sahel    | "Africa/Niamey"
  east     | "Pacific/Kiritimati"
  west     | "Pacific/Pago_Pago"
}

test "Today enters the server's day as it's pressed, or else asks for the day" (
  entry: Entry,
  zone: Zone,
  presses: [(Signal, Gap); 3],
) with scenarios, test_tabs {
  set_time_limit(5m)
  play(() => {
    team = new_scene([:goats], on: 1).team
    wait_for_time(2, -90s)
    open_blank_tab(browser: "phone").set_time_zone(zone.id)
    tab = team.awa.open_tab(entry.address(team), browser: "phone")
    entry.fill_in(tab)
    for (signal, gap) in presses {
      signal.apply(tab)
      match gap {
        :passes(minutes) => wait(1m * minutes)
        :passes_unseen(hours) => scenarios.move_clock(1h * hours)
      }

      tab.click("Today")
      today = team.awa.send(Server.visits.plan(team.dori)).today
      wait(5s)
      if signal is :lost {
        expect tab.value(entry.label) == "{today}" or is_asked_for(tab, entry.label)
      } else {
        expect tab.value(entry.label) == "{today}" and tab.count(css(".field-error")) == 0
      }
    }
  })
}

const time_call = "/_calls/server_time"

test "Today asks for the day if midnight may have come since it was pressed"
    with scenarios, test_tabs {
  play(() => {
    team = new_scene([:goats], on: 1).team
    wait_for_time(2, -1s)
    tab = team.awa.open_tab("/ask")
    tab.set_network(:late_request(1500ms), only: time_call)
    tab.click("Today")
    wait(10s)
    expect is_asked_for(tab, "Asked on")
    tab.click("Today")
    expect tab.value("Asked on") == "2027-03-02" and tab.count(css(".field-error")) == 0
    expect tab.attribute("Asked on", "aria-invalid") is none
  })
}

test "Today asks for the day, and drops an earlier one, if the server doesn't answer"
    with scenarios, test_tabs {
  play(() => {
    (team, tab) = with_three_cards()
    record_fencing(tab, "2027-03-02")
    tab.click("Mark as told: Sowing")
    tab.set_network(:lost_request(test_server.every_time), only: time_call)
    tab.click("Today")
    wait(40s)
    expect is_asked_for(tab, "Told on")
    expect tab.texts(css(".field-error")) == ["Today's date couldn't be checked. Type the day."]
    save_telling(tab, "Sowing")
    expect tab.texts(css(".day-field .field-error"))
      == ["This is required.", "Today's date couldn't be checked. Type the day."]
    expect history_of(team, team.dori) == ["Fencing awa 2027-03-02"]
  })
}

test "a late answer to Today doesn't undo what the agent has done since" with scenarios, test_tabs {
  meanwhile = each("type", "reopen", "save")
  play(() => {
    (team, tab) = with_three_cards()
    record_fencing(tab, "2027-03-02")
    tab.click("Mark as told: Sowing")
    tab.click("All heard")
    tab.set_network(:late_reply(1500ms), only: time_call)
    tab.click("Today")
    match meanwhile {
      "type" => tab.type("Told on", "2027-03-04")
      "reopen" => {
        tab.click("Cancel")
        tab.click("Mark as told: Sowing")
      }
      else => tab.click("Record the telling")
    }

    wait(10s)
    expect tab.value("Told on") == match meanwhile {
      "type" => "2027-03-04"
      "reopen" => "2027-03-02"
      else => "2027-03-06"
    }

    expect history_of(team, team.dori) == ["Fencing awa 2027-03-02"]
      and tab.count(css(".field-error")) == 0
  })
}

// ## Refusals

test "a refusal writes its day as the rest of the page does" with scenarios, test_tabs {
  play(() => {
    Scene { team, fencing, .. } = new_scene([:goats], on: 1)
    answer(team, fencing, "Use thorns.", :rewording)
    wait(120h)
    _ = tell(team.awa, team.dori, fencing, 2)
    answer(team, fencing, "Use wire.", :correction)
    tab = team.awa.open_tab("/visits/{team.dori}")
    tab.click("Mark as told: Fencing")
    (version, refusal) = each(
      ("3", "That version of the answer wasn't written until Mar 6, 2027."),
      ("2", "The village was last told this on Mar 4, 2027, which is after that day."),
    )
    tab.type("Told on", "2027-03-03")
    tab.type("Version you read out", version)
    tab.click("Record the telling")
    expect tab.texts(css(".day-field .field-error")) == [refusal]
  })
}
