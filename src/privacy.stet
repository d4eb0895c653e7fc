// Proves that no query tells an outsider anything about a farmer's name, or even whether one was
// noted. Nothing calls this code. main.stet imports it, so that it's proved with the program.
import extra/data_table { Query }
import server/backend { Now, User }
import ./account
import ./board
import ./history
import ./inbox
import ./questions
import ./roles { Role }
import ./state { State }
import ./suggestions
import ./topics
import ./villages
import ./visits
import ./waits

// Whether all that differs between `a` and `b` is farmers' names in villages that aren't the
// user's. This doesn't call access.stet, so that one slip can't loosen both.
pub spec fn differ_only_in_hidden_names(a: State, b: State, user: User) -> Bool {
  identical(b, State { ..a, farmers: b.farmers })
    and (every id: Text {
      identical(a.farmers.row(id), b.farmers.row(id))
        or (is_hidden(a, user, id) and is_hidden(b, user, id))
    })
}

spec fn is_hidden(db: State, user: User, question_id: Str) -> Bool {
  name = db.farmers.row(question_id) else return true
  user.role != Role.agent.rank() or db.assignments.row((name.owner, user.id)) is none
}

type Response<T, E> = replied(T) | refused(E)

fn response_to<T, E>(call: fn() -> T fails E) -> Response<T, E> {
  :replied(call() catch refusal { return :refused(refusal) })
}

type Verdict = ProofOnly<Bool>

// Whether the query gives the same reply, or the same refusal, if only hidden names differ.
fn hides_names<T, E>(a: State, b: State, user: User, query: fn(State) -> T fails E) -> Verdict
    fails nothing {
  from_a = response_to(() => query(a))
  from_b = response_to(() => query(b))
  proof_only(if differ_only_in_hidden_names(a, b, user) { identical(from_a, from_b) })
}

// ## One for each query that takes the saved data

pub fn visit(a: State, b: State, user: User, now: Now, id: Text) -> Verdict {
  claim result

  hides_names(a, b, user, db => visits.plan(user, db, now, id))
}

pub fn topic(a: State, b: State, user: User, now: Now, id: Text) -> Verdict {
  claim result

  hides_names(a, b, user, db => topics.get(user, db, now, id))
}

pub fn unsorted(a: State, b: State, user: User, now: Now, id: Text) -> Verdict {
  claim result

  hides_names(a, b, user, db => questions.unsorted_in(user, db, now, id))
}

pub fn the_inbox(a: State, b: State, user: User, now: Now) -> Verdict {
  claim result

  hides_names(a, b, user, db => inbox.get(user, db, now))
}

pub fn the_board(a: State, b: State, user: User, now: Now, query: Query) -> Verdict {
  claim result

  hides_names(a, b, user, db => board.page(user, db, now, query))
}

pub fn tellings(a: State, b: State, user: User, id: Text) -> Verdict {
  claim result

  hides_names(a, b, user, db => history.of_village(user, db, id))
}

pub fn attempts(a: State, b: State, user: User, id: Text) -> Verdict {
  claim result

  hides_names(a, b, user, db => history.attempts_at(user, db, id))
}

pub fn overview(a: State, b: State, user: User, now: Now) -> Verdict {
  claim result

  hides_names(a, b, user, db => waits.overview(user, db, now))
}

pub fn own_villages(a: State, b: State, user: User, now: Now) -> Verdict {
  claim result

  hides_names(a, b, user, db => waits.in_own_villages(user, db, now))
}

pub fn all_villages(a: State, b: State, user: User) -> Verdict {
  claim result

  hides_names(a, b, user, db => villages.list(user, db))
}

pub fn choices(a: State, b: State, user: User, id: Text?) -> Verdict {
  claim result

  hides_names(a, b, user, db => questions.asking_choices(user, db, id))
}

pub fn suggested(a: State, b: State, user: User, text: Text, except_id: Text?) -> Verdict {
  claim result

  hides_names(a, b, user, db => suggestions.for_text(user, db, text, except_id))
}

pub fn me(a: State, b: State, user: User) -> Verdict {
  claim result

  hides_names(a, b, user, db => account.me(user, db))
}
