// The questions that agents type in for their villages.
import calls
import time { Date }
import server/backend { Now, Tx, User }
import server/private_rows { Private }
import ../share/limits { oldest_question_days }
import ./access { Member }
import ./account
import ./ledger { days_between }
import ./owed
import ./records { Farmer, Label, Question, QuestionText }
import ./rules
import ./state { State }
import ./suggestions { Suggestion }

pub data TopicLink { id: Text, title: Text }

// One time that a topic's answer didn't fit a question.
pub data ShownMisfit { topic: TopicLink, version: Int, told_by: Text, told_on: Date, reason: Text }

// `farmer` is none if no name was noted, or if this reader may not see it. The wait runs until the
// question is heard.
pub data ShownQuestion {
  key id: Text,
  text: Text,
  village: Text,
  farmer: Text?,
  typed_by: Text,
  asked_on: Date,
  heard_on: Date?,
  days_waited: Int,
  topic: TopicLink?,
  follows: TopicLink?,
  misfits: List<ShownMisfit>,
}

fn shown(db: State, member: Member, today: Date, id: Str, question: Question) -> ShownQuestion {
  claim if succeeds {
    result.text == question.text
      and result.asked_on == question.asked_on
      and result.heard_on == question.hearing?.on
      and result.days_waited
        == (result.heard_on else today).day_number() - question.asked_on.day_number()
  }

  ShownQuestion {
    id,
    text: question.text,
    village: access.village(db, member, question.village_id).name,
    farmer: access.farmer(db, member, id),
    typed_by: account.name_of(db, question.typed_by),
    asked_on: question.asked_on,
    heard_on: question.hearing?.on,
    days_waited: days_between(question.asked_on, question.hearing?.on else today),
    topic: question.topic_id.map(topic_id => link(db, member, topic_id)),
    follows: question.follows_topic_id.map(topic_id => link(db, member, topic_id)),
    misfits: shown_misfits(db, member, id),
  }
}

fn shown_misfits(db: State, member: Member, question_id: Str) -> List<ShownMisfit> {
  claim if db.is_valid() { succeeds }

  access.misfits_of(db, member, question_id).map(it => ShownMisfit {
    topic: link(db, member, it.topic_id),
    version: it.version,
    told_by: account.name_of(db, it.told_by),
    told_on: it.told_on,
    reason: it.reason,
  })
}

pub fn link(db: State, member: Member, topic_id: Str) -> TopicLink {
  TopicLink { id: topic_id, title: access.topic(db, member, topic_id).title }
}

pub fn oldest_first(
  db: State,
  member: Member,
  today: Date,
  rows: [(Text, Question)],
) -> List<ShownQuestion> {
  claim if db.is_valid() and (every row in rows { db.has_rows_of(row.1) }) { succeeds }
  claim if succeeds {
    every id: Text {
      (any it in result { it.id == id }) == (any row in rows { row.0 == id })
    }
  }

  claim if succeeds {
    every i in 1..result.size { result[i - 1].asked_on <= result[i].asked_on }
  }

  rows.map(((id, question)) => shown(db, member, today, id, question)).sorted_by(it => it.asked_on)
}

// A village's questions that are in no topic yet, newest first.
export query unsorted_in(user: User, db: State, now: Now, village_id: Text) -> List<ShownQuestion> {
  member = access.viewer(user)
  rows = access.questions_from(db, member, village_id).filter(((_, it)) => it.is_unsorted())
  visible = access.redacted(db, member, rows.map(row => copy row.0))
  rows.map(((id, question)) => shown(visible, member, time.date(now), id, question)).reversed()
}

pub data VillageChoice { key id: Text, name: Text, district: Text }

// `topic` is the one that the agent came from, to add a village to it.
pub data AskingChoices { villages: List<VillageChoice>, topic: Suggestion? }

export query asking_choices(user: User, db: State, topic_id: Text?) -> AskingChoices {
  agent = access.viewer(user, :carry)
  villages = access.own_villages(db, agent)
    .map(((id, it)) => VillageChoice { id, name: it.name, district: it.district })
  AskingChoices {
    villages: villages.sorted_by(village => copy village.name),
    topic: topic_id.map(id => Suggestion(id, access.topic(db, agent, id))),
  }
}

// With a `topic_id`, the question joins that topic, and doesn't go to the inbox.
pub data Asking {
  village_id: Text,
  text: QuestionText,
  asked_on: Date,
  farmer: Label? = none,
  topic_id: Text? = none,
}

export mutation ask(edit db: State, edit tx: Tx, asking: Asking) -> Text {
  claim succeeds == may_ask(old db, old tx, asking)

  // It's saved as it was typed, and no other question changes.
  claim if succeeds {
    db.questions.row(result) == Question {
      village_id: asking.village_id,
      text: asking.text,
      asked_on: asking.asked_on,
      typed_by: old tx.user_id,
      topic_id: asking.topic_id,
    }
      and db.questions.differs_only_at(old db.questions, result)
      and (old db).questions.row(result) is none
  }

  claim if succeeds and asking.farmer is some(name) {
    db.farmers.row(result) == Private(asking.village_id, Farmer { name })
  }

  agent = access.actor(tx, :carry)
  Asking { village_id, text, asked_on, farmer, topic_id } = asking
  access.check_assigned(db, agent, village_id)
  check_asking_date(asked_on, time.date(tx.now))
  if topic_id is some(id) { _ = access.topic(db, agent, id) }

  question = Question { village_id, text, asked_on, typed_by: agent.id, topic_id }
  add(edit db, edit tx, question, farmer)
}

pub fn add(edit db: State, edit tx: Tx, question: Question, farmer: Label?) -> Text {
  id = tx.new_id()
  db.questions.insert(id, question)
  if farmer is some(name) {
    db.farmers.insert(id, Private(question.village_id, Farmer { name }))
  }

  id
}

fn check_asking_date(asked_on: Date, today: Date) {
  claim succeeds == (0 <= today.day_number() - asked_on.day_number() <= oldest_question_days)

  proof owed.day_numbers_keep_order(asked_on, today)
  if asked_on > today {
    fail calls.invalid("That day hasn't come yet.", field: "asked_on")
  }

  if days_between(asked_on, today) > oldest_question_days {
    fail calls.invalid("That's over a year ago. Check the year.", field: "asked_on")
  }
}

// Takes back a question that was typed in by mistake, and forgets who asked it.
export mutation withdraw(edit db: State, edit tx: Tx, id: Text) {
  claim succeeds
    == ((old db).questions.row(id) is some(it)
      and it.topic_id is none
      and rules.is_agent_of(old db, old tx, it.village_id)
      and (old db).villages.row(it.village_id) is not none)
  claim if succeeds {
    db.questions.row(id)?.is_withdrawn == true
      and db.questions.differs_only_at(old db.questions, id)
  }

  agent = access.actor(tx, :carry)
  question = access.question(db, agent, id)
  access.check_assigned(db, agent, question.village_id)
  if question.topic_id is not none {
    fail calls.invalid("That question is in a topic now. Ask an agronomist to take it out first.")
  }

  db.questions.put(id, Question { ..question, is_withdrawn: true, sent_back: none })
  db.farmers.remove(id)
}

// ## For the claims

spec fn may_ask(db: State, tx: Tx, asking: Asking) -> Bool {
  age = time.date(tx.now).day_number() - asking.asked_on.day_number()
  rules.is_agent_of(db, tx, asking.village_id)
    and db.villages.row(asking.village_id) is not none
    and 0 <= age <= oldest_question_days
    and (if asking.topic_id is some(id) { db.topics.row(id) is not none } else { true })
}
