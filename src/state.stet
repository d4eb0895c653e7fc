// What the server saves, and the rules that it follows. Rows are held in memory, and each change is
// synced to a log on disk before the reply is sent.
import server/members
import server/private_rows { Private }
import server/saved_state
import server/store
import ./records {
  Assignment, AssignmentIndexes, Attempt, AttemptIndexes, Farmer, Question, QuestionIndexes,
  Telling, TellingIndexes, Topic, UserName, Village,
}
import ./roles { Role }
import ./rules

pub type State {
  // By user id. Show these to others, and not email addresses.
  pub names: store.Table<Text, UserName> = store.Table(),
  pub villages: store.Table<Text, Village> = store.Table(),  // by id

  // By village id and then agent id.
  pub assignments: store.Table<(Text, Text), Assignment, store.InMemory, AssignmentIndexes> =
    store.Table(),

  pub questions: store.Table<Text, Question, store.InMemory, QuestionIndexes> = store.Table(),
  pub topics: store.Table<Text, Topic> = store.Table(),
  pub tellings: store.Table<Text, Telling, store.InMemory, TellingIndexes> = store.Table(),
  pub attempts: store.Table<Text, Attempt, store.InMemory, AttemptIndexes> = store.Table(),

  // Who asked, by question id. Each row's owner is the village.
  pub farmers: store.Table<Text, Private<Farmer>> = store.Table(),
}

pub State is store.Tables

pub const database = saved_state.Database<State>.new()

// Users sign in with an email address that they've shown is theirs. Their session is in a cookie.
pub const store_options: saved_state.Options = saved_state.Options {
  members: members.Options {
    token_transport: :cookie,
    names: :confirmed_emails,
    // This lets a coordinator who leaves be removed by another.
    top_role: Role.coordinator.rank(),
  },
}

pub State is saved_state.Stored {
  keeps_members = true
  keeps_jobs = true
  staff_role = Role.coordinator.rank()  // The lowest rank for an export that takes `Staff`.

  // This runs after every change, whichever mutation made it. If a rule is broken, nothing is
  // saved. Each `proved require` has `stet prove` also show that no mutation can break it.
  fn rules(before: State, after: State, edit tx: saved_state.Tx) {
    // A new table won't compile until it's listed here.
    State {
      names,
      villages: _,
      assignments: _,
      questions: _,
      topics: _,
      tellings: _,
      attempts: _,
      farmers: _,
    } = after

    kept_names = tx.keeps_rule(
      "only a coordinator sets someone else's name",
      tx.role >= Role.coordinator.rank()
        or names.all_changes(before.names, (id, _, _) => id == tx.user_id),
    )
    proved require kept_names

    kept_villages = tx.keeps_rule(
      "only a coordinator changes villages or assigns agents",
      rules.only_coordinators_manage(before, after, tx),
    )
    proved require kept_villages

    kept_askers = tx.keeps_rule(
      "only a village's agent asks for it, in their own name and not in the future",
      rules.only_its_agents_ask(before, after, tx),
    )
    proved require kept_askers

    kept_askings = tx.keeps_rule(
      "a question keeps its village, its words and its date",
      rules.questions_stay_as_asked(before, after),
    )
    proved require kept_askings

    kept_withdrawals = tx.keeps_rule(
      "only a village's agent withdraws its question",
      rules.only_its_agents_withdraw(before, after, tx),
    )
    proved require kept_withdrawals

    kept_withdrawn = tx.keeps_rule(
      "a question is withdrawn only while it's in no topic, and then stays as it is",
      rules.withdrawing_is_from_the_inbox_and_final(before, after),
    )
    proved require kept_withdrawn

    kept_erasures = tx.keeps_rule(
      "a withdrawn question has no farmer's name",
      rules.withdrawn_questions_have_no_farmer(before, after),
    )
    proved require kept_erasures

    kept_farmers = tx.keeps_rule(
      "a farmer's name belongs to the village that asked",
      rules.farmers_belong_to_their_village(before, after, tx),
    )
    proved require kept_farmers

    kept_groups = tx.keeps_rule(
      "only an agronomist, Didn't fit or its undoing moves a question, and only until it's heard",
      rules.only_agronomists_group(before, after, tx),
    )
    proved require kept_groups

    kept_sendings = tx.keeps_rule(
      "a question counts as sent back from a telling that didn't fit it until it leaves the inbox",
      rules.only_tellings_send_back(before, after),
    )
    proved require kept_sendings

    kept_grouping_dates = tx.keeps_rule(
      "a question joins a topic on the day it's moved, unless an undoing gives back its earlier day",
      rules.grouping_is_dated(before, after, tx),
    )
    proved require kept_grouping_dates

    kept_rejoinings = tx.keeps_rule(
      "a question rejoins a topic that didn't fit it only once that has a newer version",
      rules.misfits_rejoin_only_newer_answers(before, after),
    )
    proved require kept_rejoinings

    kept_answers = tx.keeps_rule(
      "only an agronomist answers, and earlier versions are kept",
      rules.only_agronomists_answer(before, after, tx),
    )
    proved require kept_answers

    kept_answer_dates = tx.keeps_rule(
      "a new version of an answer has today's date and its author's name",
      rules.new_versions_are_dated(before, after, tx),
    )
    proved require kept_answer_dates

    kept_tellers = tx.keeps_rule(
      "only a village's agent marks an answer as told there, in their own name",
      rules.only_its_agents_tell(before, after, tx),
    )
    proved require kept_tellers

    kept_undoers = tx.keeps_rule(
      "only a village's agent undoes a telling, and not another's while they're assigned there",
      rules.only_its_agents_undo(before, after, tx),
    )
    proved require kept_undoers

    kept_telling_dates = tx.keeps_rule(
      "an answer is told after it was written, and not in the future",
      rules.tellings_follow_answers(before, after, tx),
    )
    proved require kept_telling_dates

    kept_telling_order = tx.keeps_rule(
      "a telling's version and day are no older than the village's last",
      rules.tellings_never_go_back(before, after),
    )
    proved require kept_telling_order

    kept_outcomes = tx.keeps_rule(
      "a telling has an outcome for just the questions on its card, and each is carried out",
      rules.tellings_account_for_each_question(before, after),
    )
    proved require kept_outcomes

    kept_hearings = tx.keeps_rule(
      "a question is heard only by a new telling in its own village that marks it Heard",
      rules.questions_need_their_own_telling(before, after),
    )
    proved require kept_hearings

    kept_misfits = tx.keeps_rule(
      "a question is never heard by a version that didn't fit it, or an older one",
      rules.misfits_are_heard_only_by_newer_versions(before, after),
    )
    proved require kept_misfits

    kept_undoings = tx.keeps_rule(
      "undoing a telling leaves its questions unheard, and brings back those that it left in the inbox",
      rules.undone_tellings_leave_nothing_heard(before, after),
    )
    proved require kept_undoings

    kept_attempters = tx.keeps_rule(
      "an attempt is recorded and undone by just those who could do so for a telling",
      rules.only_its_agents_attempt(before, after, tx),
    )
    proved require kept_attempters

    kept_attempt_dates = tx.keeps_rule(
      "an attempt is made after its topic was first answered, and not in the future",
      rules.attempts_follow_answers(before, after, tx),
    )
    proved require kept_attempt_dates
  }

  // A release also tests this on the rows that it starts with.
  fn invariants(before: State, after: State, edit checks: saved_state.Checks) {
    kept_references = checks.keeps_rule(
      "a question's village and topic exist",
      rules.questions_refer_to_real_rows(before, after),
    )
    proved require kept_references

    kept_joinings = checks.keeps_rule(
      "no question is heard on a day before it joined its topic",
      rules.questions_join_before_they_are_heard(before, after),
    )
    proved require kept_joinings

    // At a start, `before` is empty, so all the rows are tested. A change is proved to keep them
    // valid. The prover doesn't get `starts_valid` from `have_passed`, so the last line names both.
    starts_valid = before.villages.size() > 0 or rules.all_references_hold(after)
    checks.guard_rule("each village and topic that a saved row names exists", starts_valid)
    proved require if before.is_valid() and starts_valid and checks.have_passed() {
      after.is_valid()
    }
  }
}

// Whether each village and topic that a question or a telling names exists. The invariants keep
// this true, and the claims that a screen isn't refused rest on it.
pub spec fn State.is_valid(self) -> Bool {
  (every id: Text {
    if @questions.row(id) is some(it) { @has_rows_of(it) }
  })
    and (every id: Text {
      if @tellings.row(id) is some(it) {
        @villages.row(it.village_id) is not none and @topics.row(it.topic_id) is not none
      }
    })
}

pub spec fn State.has_rows_of(self, question: Question) -> Bool {
  @villages.row(question.village_id) is not none
    and (if question.topic_id is some(id) { @topics.row(id) is not none })
    and (if question.follows_topic_id is some(id) { @topics.row(id) is not none })
}

pub proof fn new_state_is_valid() { claim State {}.is_valid() }
