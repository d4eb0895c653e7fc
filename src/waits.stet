// How long villages wait from asking to hearing, and which of them are being neglected.
import fields
import time { Date }
import server/backend { Now, User }
import ../share/limits { behind_days, neglected_days, recent_days }
import ./access { Member }
import ./ledger { days_between }
import ./measures { Attention, median }
import ./owed
import ./records { Question, Village }
import ./roles
import ./state { State }
import ./villages { ListedVillage }

// It's ready if there's an answer to tell.
pub data OpenWait { days: Int, is_ready: Bool }

pub OpenWait is fields.Fields

// `open` has the longest wait first. `quiet_days` is how long it has been since anything was asked
// or told there.
pub data VillageWaits {
  village: ListedVillage,
  attention: Attention,
  open: List<OpenWait>,
  longest_wait: Int?,
  typical_wait: Int?,
  last_told_on: Date?,
  quiet_days: Int,
}

pub VillageWaits is fields.Fields

// The questions that were heard in one month, which goes by its first day.
pub data Month { key start: Date, heard_count: Int, typical_wait: Int? }

pub data Overview {
  villages: List<VillageWaits>,
  heard_count: Int,
  typical_wait: Int?,
  months: List<Month>,
}

const charted_months = 6

export query overview(user: User, db: State, now: Now) -> Overview {
  claim if db.is_valid() { succeeds == roles.is_member(user.role) }

  // No village is left out, and each is flagged just when the saved rows say so.
  claim if succeeds {
    every id: Text {
      db.villages.row(id) is none or (any it in result.villages { it.village.id == id })
    }
  }

  claim if succeeds {
    every it in result.villages { is_truly_flagged(db, time.date(now), it) }
  }

  (member, today) = (access.viewer(user), time.date(now))
  questions = access.questions(db, member)
  recent = recent_waits(questions, today)
  Overview {
    villages: worst_first(db, member, today, access.villages(db, member)),
    heard_count: recent.size,
    typical_wait: median(recent),
    months: List.filled_by(charted_months, i => month(questions, today, charted_months - 1 - i)),
  }
}

export query in_own_villages(user: User, db: State, now: Now) -> List<VillageWaits> {
  claim if succeeds {
    every it in result { is_truly_flagged(db, time.date(now), it) }
  }

  agent = access.viewer(user, :carry)
  worst_first(db, agent, time.date(now), access.own_villages(db, agent))
}

fn worst_first(
  db: State,
  member: Member,
  today: Date,
  rows: [(Text, Village)],
) -> List<VillageWaits> {
  claim if db.is_valid() { succeeds }
  claim if succeeds {
    every row in rows {
      any it in result { it.village.id == row.0 }
    }
  }

  claim if succeeds {
    every it in result { is_truly_flagged(db, today, it) }
  }

  measured = rows.map(((id, village)) => measure(db, member, today, id, village))
  measured.sorted_by(it => (Int(it.attention), -(it.longest_wait else -1), -it.quiet_days))
}

fn measure(db: State, member: Member, today: Date, id: Str, village: Village) -> VillageWaits {
  claim if db.is_valid() { succeeds }
  claim if succeeds {
    result.village.id == id and is_truly_flagged(db, today, result)
  }

  open = open_waits(db, member, today, id)
  questions = ledger.asked_by(db, member, id)
  last_asked_on = questions.filter(it => not it.is_withdrawn).map(it => it.asked_on).max()
  last_told_on = access.tellings_at(db, member, id).map(row => row.1.told_on).max()
  last_contact = [last_asked_on, last_told_on].filter_map(day => day).max() else village.added_on
  quiet_days = days_between(last_contact, today)
  VillageWaits {
    village: villages.listed(db, id, village),
    attention: measures.attention(open.map(wait => wait.days), quiet_days),
    longest_wait: open.first()?.days,
    open,
    typical_wait: median(recent_waits(questions, today)),
    last_told_on,
    quiet_days,
  }
}

fn open_waits(db: State, member: Member, today: Date, village_id: Str) -> List<OpenWait> {
  claim if db.is_valid() { succeeds }
  claim if succeeds {
    every days: Int {
      owed.is_kept_waiting(db, village_id, today, days)
        == (any wait in result { wait.days >= days })
    }
  }

  ledger.debts_to(db, member, village_id)
    .map(debt => OpenWait { days: days_between(debt.since, today), is_ready: debt.is_ready })
}

// Returns the days from asking to hearing, for each question that was heard on a day that counts.
fn waits_ended(questions: [Question], counts: fn(Date) -> Bool) -> List<Int> {
  questions.filter_map(question => {
    heard_on = try question.hearing?.on
    if counts(heard_on) { days_between(question.asked_on, heard_on) } else { none }
  })
}

fn recent_waits(questions: [Question], today: Date) -> List<Int> {
  claim result == questions
    .filter(it => was_heard_lately(it, today))
    .map(it => (it.hearing?.on else today).day_number() - it.asked_on.day_number())

  waits_ended(questions, day => days_between(day, today) < recent_days)
}

fn month(questions: [Question], today: Date, months_ago: Int) -> Month {
  start = today.with_day(1).plus_months(-months_ago) else panic("the clock is in the year 0")
  waits = waits_ended(questions, day => day.with_day(1) == start)
  Month { start, heard_count: waits.size, typical_wait: median(waits) }
}

// ## For the claims

spec fn is_truly_flagged(db: State, today: Date, row: VillageWaits) -> Bool {
  (row.attention is :neglected) == owed.is_kept_waiting(db, row.village.id, today, neglected_days)
    and (row.attention is :neglected | :behind)
      == owed.is_kept_waiting(db, row.village.id, today, behind_days)
}

spec fn was_heard_lately(question: Question, today: Date) -> Bool {
  question.hearing is some(hearing) and today.day_number() - hearing.on.day_number() < recent_days
}
