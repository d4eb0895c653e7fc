// These tests break each rule in `State.rules` on purpose. The mutations never do, so nothing else
// would notice if a rule were weakened or removed.
import time { Date }
import ./helpers { march }
import ./records { Answer, AnswerText, Hearing, Outcome, SentBack }

fn from_tera(asked_on: Date = march(2)) -> Question {
  Question { village_id: "tera", text: "When do we sow?", asked_on, typed_by: "awa" }
}

// Awa is Tera's agent, and Bouba is Kaya's. Fanta is the agronomist, and has an assignment that's
// left over.
fn sample() -> State {
  var db = State {}
  for id in ["tera", "kaya"] { db.villages.put(id, a_village) }
  db.assignments.put(("tera", "awa"), Assignment {})
  db.assignments.put(("tera", "fanta"), Assignment {})
  db.assignments.put(("kaya", "bouba"), Assignment {})
  db.questions.put("unsorted", from_tera())
  db.questions.put("grouped", Question { ..from_tera(), topic_id: "sowing", grouped_on: march(5) })
  db.questions.put("withdrawn", Question { ..from_tera(), is_withdrawn: true })
  db.questions.put("named", from_tera())
  db.farmers.put("named", Private("tera", Farmer { name: "Moussa" }))
  db.topics.put("sowing", Topic { title: "Sowing", answers: [an_answer("Sow in June.")] })
  db.topics.put("goats", Topic { title: "Goats" })
  tell(edit db, "old", first_telling, "heard", heard_on: march(4))
  db
}

const at_tera = Telling {
  village_id: "tera",
  topic_id: "sowing",
  version: 1,
  told_on: march(6),
  told_by: "awa",
}

const first_telling = Telling { ..at_tera, told_on: march(4) }

// Kaya has no questions or tellings, so only the rules about a telling itself apply there.
const at_kaya = Telling { ..at_tera, village_id: "kaya", told_by: "bouba" }

fn with_outcome(telling: Telling, question_id: Str, outcome: Outcome) -> Telling {
  var outcomes = copy telling.outcomes
  outcomes[question_id] = outcome
  Telling { ..telling, outcomes }
}

// Records a telling, and has a question heard by it, with none of the mutation's checks.
fn tell(
  edit db: State,
  telling_id: Str,
  telling: Telling,
  question_id: Str,
  heard_on: Date = march(6),
) {
  db.tellings.put(
    telling_id,
    with_outcome(db.tellings.get(telling_id) else telling, question_id, :heard),
  )
  hearing = Hearing { telling_id, on: heard_on }
  question = db.questions.get(question_id) else from_tera()
  db.questions.put(question_id, Question { ..question, topic_id: "sowing", hearing })
}

fn an_answer(text: AnswerText, written_on: Date = march(4)) -> Answer {
  Answer { text, written_by: "fanta", written_on, is_correction: false }
}

const a_village = Village {
  name: "Somewhere",
  district: "Liptako",
  language: "Zarma",
  added_on: march(1),
}

table role_of(user_id: Str) -> Role {
  "awa" or "bouba" => :agent
  "fanta"          => :agronomist
  "chief"          => :coordinator
  else             => :newcomer
}

// Returns the people whom the rules let make this edit, on March 10.
fn who_may_edit(before: State, make_edit: fn(edit State)) -> List<Str> {
  from constants

  ["awa", "bouba", "fanta", "chief", "stranger"].filter(user_id => {
    var after = copy before
    var tx = saved_state.fake_tx(user_id, march(10).start_of_day(), role_of(user_id).rank())
    make_edit(edit after)
    saved_state.run_rules(before, after, edit tx)
    tx.broken_rule is none
  })
}

fn who_may(make_edit: fn(edit State)) -> List<Str> { who_may_edit(sample(), make_edit) }

fn who_may_change(question_id: Str, change: fn(edit Question)) -> List<Str> {
  who_may(db => _ = db.questions.update(question_id, change))
}

// Moves a question on March 10, as the mutations would.
fn move(edit question: Question, topic_id: Text?) {
  question.grouped_on = topic_id.map(_ => march(10))
  question.topic_id = topic_id
}

test "only a coordinator sets someone else's name" {
  expect who_may(db => db.names.put("awa", "Awa")) == ["awa", "chief"]
}

test "only a coordinator changes villages or assigns agents" {
  expect who_may(db => db.villages.put("dori", a_village)) == ["chief"]
  expect who_may(db => db.assignments.put(("kaya", "awa"), Assignment {})) == ["chief"]
  expect who_may(db => db.assignments.remove(("tera", "awa"))) == ["chief"]
}

test "only a village's agent asks for it, in their own name and not in the future" {
  expect who_may(db => db.questions.put("new", from_tera(march(10)))) == ["awa"]
  expect who_may(db => db.questions.put("new", from_tera(march(11)))) == []
  by_another = Question { ..from_tera(), typed_by: each("bouba", "fanta") }
  expect who_may(db => db.questions.put("new", by_another)) == []
}

test "a question keeps its village, its words and its date" {
  expect who_may_change("unsorted", it => it.asked_on = march(each(1, 3))) == []
  expect who_may_change("unsorted", it => it.village_id = "kaya") == []
  expect who_may_change("unsorted", it => it.text = "Something else") == []
  expect who_may_change("unsorted", it => it.typed_by = "bouba") == []
  expect who_may_change("unsorted", it => it.follows_topic_id = "goats") == []
  expect who_may(db => db.questions.remove("unsorted")) == []
}

test "not even an agent of both villages moves a question between them, or takes it over" {
  var before = sample()
  before.assignments.put(("kaya", "awa"), Assignment {})
  before.assignments.put(("tera", "bouba"), Assignment {})
  changed = each(
    Question { ..from_tera(), village_id: "kaya" },
    Question { ..from_tera(), typed_by: "bouba" },
  )
  expect who_may_edit(before, db => db.questions.put("unsorted", changed)) == []
}

test "only a village's agent withdraws its question" {
  expect who_may_change("unsorted", it => it.is_withdrawn = true) == ["awa"]
  expect who_may_change("grouped", it => it = Question { ..from_tera(), is_withdrawn: true }) == []
}

test "a question is withdrawn only while it's in no topic" {
  withdrawn = Question { ..from_tera(), is_withdrawn: true }
  expect who_may(db => db.questions.put("new", withdrawn)) == []

  // No role may both move and withdraw, which would hide a slip in this rule. So it's asked alone.
  var after = sample()
  after.questions.put("grouped", withdrawn)
  expect not rules.withdrawing_is_from_the_inbox_and_final(sample(), after)
}

test "a withdrawn question stays as it is" {
  expect who_may_change("withdrawn", it => it.is_withdrawn = false) == []
  regrouped = Question { ..from_tera(), topic_id: "sowing", grouped_on: march(10) }
  expect who_may(db => db.questions.put("withdrawn", regrouped)) == []
}

test "a withdrawn question has no farmer's name" {
  expect who_may_change("named", it => it.is_withdrawn = true) == []
  expect who_may(db => db.farmers.put("withdrawn", Private("tera", Farmer { name: "Hadiza" })))
    == []
  erasers = who_may(db => {
    _ = db.questions.update("named", it => it.is_withdrawn = true)
    db.farmers.remove("named")
  })

  expect erasers == ["awa"]
}

test "a farmer's name belongs to the village that asked" {
  name = Farmer { name: "Hadiza" }
  expect who_may(db => db.farmers.put("unsorted", Private("tera", name))) == ["awa"]
  expect who_may(db => db.farmers.put("unsorted", Private("kaya", name))) == []
}

test "only an agronomist moves a question, and it keeps its date" {
  expect who_may_change("unsorted", it => move(edit it, "sowing")) == ["fanta"]
  expect who_may_change("grouped", it => move(edit it, each(none, some("goats")))) == ["fanta"]
  redated = Question { ..from_tera(march(9)), topic_id: "sowing", grouped_on: march(10) }
  expect who_may(db => db.questions.put("unsorted", redated)) == []
}

test "a question that's moved joins its topic that day, and nothing else changes the day" {
  misdated = Question {
    ..from_tera(),
    topic_id: "goats",
    grouped_on: each(none, some(march(5)), some(march(11))),
  }

  expect who_may(db => db.questions.put(each("unsorted", "grouped"), misdated)) == []
  expect who_may_change("grouped", it => it.topic_id = none) == []
  expect who_may_change("grouped", it => it.grouped_on = each(none, some(march(10)))) == []

  typed_in = Question { ..from_tera(), topic_id: "sowing" }
  expect who_may(db => db.questions.put("new", typed_in)) == ["awa"]
  expect who_may(db => db.questions.put("new", Question { ..typed_in, grouped_on: march(10) }))
    == []
}

test "only an agronomist answers, and earlier versions are kept" {
  answer = an_answer("Sow in July.", written_on: march(10))
  expect who_may(db => _ = db.topics.update("sowing", it => it.answers.push(answer))) == ["fanta"]
  expect who_may(db => _ = db.topics.update("sowing", it => it.answers = [answer])) == []
  expect who_may(db => _ = db.topics.update("sowing", it => it.answers = [])) == []
  expect who_may(db => db.topics.remove("goats")) == []
}

test "a new version of an answer has today's date and its author's name" {
  fair = an_answer("Sow in July.", written_on: march(10))
  expect who_may(db => db.topics.put("new", Topic { title: "New", answers: [fair] })) == ["fanta"]

  unfair = each(
    Answer { ..fair, written_on: march(9) },
    Answer { ..fair, written_on: march(11) },
    Answer { ..fair, written_by: "chief" },
  )
  added: List<Answer> = each([unfair], [fair, unfair], [unfair, fair])
  for id in ["sowing", "goats"] {
    expect who_may(db => _ = db.topics.update(id, it => it.answers.extend(added))) == []
  }

  expect who_may(db => db.topics.put("new", Topic { title: "New", answers: added })) == []
}

test "nobody moves a question that has been heard" {
  expect who_may_change("heard", it => move(edit it, "goats")) == []

  // Heard on the day of the move, it wouldn't break the rule about joining first.
  var before = sample()
  tell(
    edit before,
    "today",
    Telling { ..at_tera, told_on: march(10) },
    "grouped",
    heard_on: march(10),
  )
  expect who_may_edit(
    before,
    db => _ = db.questions.update("grouped", it => move(edit it, "goats")),
  ) == []
}

test "only a village's agent marks an answer as told there, in their own name" {
  expect who_may(db => tell(edit db, "new", at_tera, "grouped")) == ["awa"]
  by_another = Telling { ..at_tera, told_by: each("bouba", "fanta", "chief") }
  expect who_may(db => tell(edit db, "new", by_another, "grouped")) == []
  expect who_may(db => db.tellings.put("old", Telling { ..first_telling, note: "Edited" })) == []
}

test "an answer is told after it was written, and not in the future" {
  on_time = Telling { ..at_kaya, told_on: march(each(4, 10)) }
  expect who_may(db => db.tellings.put("new", on_time)) == ["bouba"]
  impossible = each(
    Telling { ..at_kaya, told_on: march(3) },
    Telling { ..at_kaya, told_on: march(11) },
    Telling { ..at_kaya, version: 2 },
    Telling { ..at_kaya, topic_id: "goats" },
  )
  expect who_may(db => db.tellings.put("new", impossible)) == []
}

test "a telling's version and day are no older than the village's last" {
  var before = sample()
  _ = before.topics.update("sowing", it => it.answers.push(an_answer("Sow in July.")))
  last = Telling { ..at_kaya, version: 2 }
  before.tellings.put("last", last)
  expect who_may_edit(before, db => db.tellings.put("new", last)) == ["bouba"]
  older = each(Telling { ..last, version: 1 }, Telling { ..last, told_on: march(5) })
  expect who_may_edit(before, db => db.tellings.put("new", older)) == []

  // What Kaya has heard doesn't hold Tera back.
  in_tera = with_outcome(first_telling, "grouped", :not_reached)
  expect who_may_edit(before, db => db.tellings.put("new", in_tera)) == ["awa"]
}

test "a telling has an outcome for just the questions on its card" {
  // The grouped question needs one even on March 4, before it joined.
  bare = Telling { ..at_tera, told_on: march(each(4, 5)) }
  expect who_may(db => db.tellings.put("new", bare)) == []
  whole = with_outcome(bare, "grouped", :not_reached)
  expect who_may(db => db.tellings.put("new", whole)) == ["awa"]
  stray = with_outcome(whole, each("heard", "unsorted", "nothing"), :not_reached)
  expect who_may(db => db.tellings.put("new", stray)) == []
  expect who_may(db => db.tellings.put("new", with_outcome(at_kaya, "grouped", :not_reached))) == []

  // This telling, on March 6, settles that question but leaves out a second.
  var before = sample()
  before.questions.put("second", Question { ..from_tera(march(each(6, 7))), topic_id: "sowing" })
  expect who_may_edit(before, db => tell(edit db, "new", at_tera, "grouped")) == []
}

test "a question is heard just when its telling marks it Heard" {
  expect who_may(db => db.tellings.put("new", with_outcome(at_tera, "grouped", :heard))) == []

  // Another rule would hide a slip in either of these, so each is asked alone.
  var after = sample()
  tell(edit after, "new", at_tera, "grouped")
  after.tellings.put("new", with_outcome(at_tera, "grouped", :not_reached))
  expect not rules.questions_need_their_own_telling(sample(), after)
  expect not rules.tellings_account_for_each_question(sample(), after)
}

test "a question is heard only by a new telling in its own village" {
  expect who_may(
    db => tell(edit db, "old", first_telling, each("grouped", "new"), heard_on: march(4))
  ) == []
  expect who_may(db => tell(edit db, "new", at_kaya, "grouped")) == []
  expect who_may(db => tell(edit db, "new", Telling { ..at_tera, told_on: march(9) }, "grouped"))
    == []
  expect who_may(db => for id in ["grouped", "heard"] { tell(edit db, "new", at_tera, id) }) == []
}

test "a question isn't heard by a telling of another topic" {
  var before = sample()
  before.topics.put("goats", Topic { title: "Goats", answers: [an_answer("Use thorns.")] })
  of_goats = Telling { ..at_tera, topic_id: "goats" }
  expect who_may_edit(before, db => db.tellings.put("new", of_goats)) == ["awa"]
  expect who_may_edit(before, db => tell(edit db, "new", of_goats, "grouped")) == []
}

test "no question is heard on a day before it joined its topic" {
  // It was asked on March 2, answered on the 4th and grouped on the 5th.
  (day, tellers) = each((4, List<Str>()), (5, ["awa"]))
  telling = Telling { ..at_tera, told_on: march(day) }
  expect who_may(db => tell(edit db, "new", telling, "grouped", heard_on: march(day))) == tellers
}

const mark = SentBack { telling_id: "misfit", grouped_on: march(5) }
const sent_back = Question { ..from_tera(), sent_back: mark }

// The answer didn't fit the grouped question, which is left as `question`.
fn send_back(edit db: State, question: Question = sent_back, told_on: Date = march(6)) {
  db.tellings.put(
    "misfit",
    with_outcome(Telling { ..at_tera, told_on }, "grouped", :did_not_fit("No")),
  )
  db.questions.put("grouped", question)
}

fn after_sending_back() -> State {
  var db = sample()
  send_back(edit db)
  db
}

test "an agent sends a question back only by a telling that didn't fit it" {
  expect who_may(db => send_back(edit db)) == ["awa"]
  expect who_may(db => send_back(edit db, told_on: march(4))) == []
  wrong = each(
    from_tera(),
    Question { ..from_tera(), topic_id: "sowing", grouped_on: march(5) },
    Question { ..from_tera(), topic_id: "goats", grouped_on: march(10) },
    Question { ..sent_back, sent_back: SentBack { ..mark, grouped_on: none } },
  )
  expect who_may(db => send_back(edit db, question: wrong)) == []
}

test "a question counts as sent back from then until it leaves the inbox" {
  before = after_sending_back()
  expect who_may_edit(before, db => db.questions.put(each("unsorted", "new"), sent_back)) == []
  expect who_may_edit(before, db => db.questions.put("grouped", from_tera())) == []
  withdrawn = Question { ..from_tera(), is_withdrawn: true }
  expect who_may_edit(before, db => db.questions.put("grouped", withdrawn)) == ["awa"]
}

test "undoing a telling brings back what it left in the inbox, just as it was" {
  before = after_sending_back()
  as_it_was = Question { ..from_tera(), topic_id: "sowing", grouped_on: march(5) }
  expect who_may_edit(before, db => db.questions.put("grouped", as_it_was)) == []
  (question, undoers): (Question, List<Str>) = each(
    (as_it_was, ["awa"]),
    (sent_back, []),
    (from_tera(), []),
    (Question { ..as_it_was, grouped_on: march(10) }, []),
    (Question { ..as_it_was, topic_id: "goats" }, []),
  )
  allowed = who_may_edit(before, db => {
    db.tellings.remove("misfit")
    db.questions.put("grouped", question)
  })

  expect allowed == undoers
}

// Sowing has three versions, and the one that's given didn't fit the unsorted and grouped
// questions.
fn after_a_misfit(version: Int) -> State {
  var db = sample()
  _ = db.topics.update("sowing", it => it.answers.extend([an_answer("July."), an_answer("May.")]))

  // It's Kaya's, so that only the rules about fitting hold Tera back.
  var telling = Telling { ..at_kaya, version }
  for id in ["unsorted", "grouped"] { telling.outcomes[id] = :did_not_fit("No") }
  db.tellings.put("misfit", telling)
  db
}

test "a question rejoins a topic that didn't fit it only once that has a newer version" {
  (version, topic_id, movers): (Int, Text, List<Str>) =
    each((3, "sowing", []), (2, "sowing", ["fanta"]), (3, "goats", ["fanta"]))
  allowed = who_may_edit(after_a_misfit(version), db => {
    _ = db.questions.update("unsorted", it => move(edit it, topic_id))
  })

  expect allowed == movers
}

test "a question is never heard by a version that didn't fit it, or an older one" {
  (version, tellers): (Int, List<Str>) = each((1, []), (2, []), (3, ["awa"]))
  telling = Telling { ..at_tera, version }
  expect who_may_edit(after_a_misfit(2), db => tell(edit db, "new", telling, "grouped")) == tellers
}

fn undo_first_telling(edit db: State) {
  db.tellings.remove("old")
  _ = db.questions.update("heard", it => it.hearing = none)
}

test "a telling is undone by its own agent, along with what it settled" {
  expect who_may(db => db.tellings.remove("old")) == []
  expect who_may_change("heard", it => it.hearing = none) == []
  expect who_may(undo_first_telling) == ["awa"]
}

test "a village's other agent undoes a telling only while its recorder isn't assigned there" {
  // Awa recorded it. Whether she works elsewhere makes no difference.
  (teras_agents, expected): (List<Text>, List<Str>) = each(
    (["awa", "bouba"], ["awa"]),
    (["bouba"], ["bouba"]),
    (["bouba", "chief", "stranger"], ["bouba"]),
    ([], []),
  )
  var before = sample()
  before.assignments.remove(("tera", "awa"))
  before.assignments.put(("kaya", "awa"), Assignment {})
  for id in teras_agents { before.assignments.put(("tera", id), Assignment {}) }
  expect who_may_edit(before, undo_first_telling) == expected
}

test "nobody gets to undo a telling by unassigning its recorder, or by taking it over" {
  var before = sample()
  before.assignments.put(("tera", "bouba"), Assignment {})
  with_unassigning = who_may_edit(before, db => {
    db.assignments.remove(("tera", "awa"))
    undo_first_telling(edit db)
  })

  expect with_unassigning == []
  taken_over = Telling { ..first_telling, told_by: "bouba" }
  expect who_may_edit(before, db => db.tellings.put("old", taken_over)) == []
}

const an_attempt = Attempt {
  village_id: "tera",
  topic_id: "sowing",
  tried_on: march(6),
  tried_by: "awa",
  reason: "Rain",
}

test "an attempt is recorded and undone by just those who could do so for a telling" {
  expect who_may(db => db.attempts.put("new", an_attempt)) == ["awa"]
  by_another = Attempt { ..an_attempt, tried_by: each("bouba", "fanta", "chief") }
  expect who_may(db => db.attempts.put("new", by_another)) == []

  var before = sample()
  before.attempts.put("old", an_attempt)
  before.assignments.put(("tera", "bouba"), Assignment {})
  expect who_may_edit(before, db => db.attempts.put("old", by_another)) == []
  expect who_may_edit(before, db => db.attempts.remove("old")) == ["awa"]
  before.assignments.remove(("tera", "awa"))
  expect who_may_edit(before, db => db.attempts.remove("old")) == ["bouba"]
}

test "an attempt is made after its topic was first answered, and not in the future" {
  on_time = Attempt { ..an_attempt, tried_on: march(each(4, 10)) }
  expect who_may(db => db.attempts.put("new", on_time)) == ["awa"]
  impossible = each(
    Attempt { ..an_attempt, tried_on: march(3) },
    Attempt { ..an_attempt, tried_on: march(11) },
    Attempt { ..an_attempt, topic_id: "goats" },
  )
  expect who_may(db => db.attempts.put("new", impossible)) == []
}

test "a question's village and topic exist" {
  expect who_may_change("unsorted", it => move(edit it, "nothing")) == []
  expect who_may(db => db.villages.remove("tera")) == []

  var before = sample()
  before.assignments.put(("nowhere", "awa"), Assignment {})
  stray = Question { ..from_tera(), village_id: "nowhere" }
  expect who_may_edit(before, db => db.questions.put("new", stray)) == []
}

test "a release doesn't start on a row that names a missing village or topic" {
  var db = sample()
  expect rules.all_references_hold(db)
  match each(0..5) {
    0 => db.questions.put("new", Question { ..from_tera(), village_id: "nowhere" })
    1 => db.questions.put("new", Question { ..from_tera(), topic_id: "nothing" })
    2 => db.questions.put("new", Question { ..from_tera(), follows_topic_id: "nothing" })
    3 => db.tellings.put("new", Telling { ..at_tera, village_id: "nowhere" })
    else => db.tellings.put("new", Telling { ..at_tera, topic_id: "nothing" })
  }

  expect not rules.all_references_hold(db)
}
