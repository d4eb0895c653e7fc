// One card on a village's list, and the buttons that open its two forms.
import calls
import icons { Icon }
import locale
import time { Date }
import ../../src/attempts { RecentAttempts }
import ../../src/cards { Card }
import ./attempt_form { AttemptForm }
import ./outcome_fields { Entries, PrintedOutcomes }
import ./question_parts { AnswerText, QuestionSummary, WaitBadge }
import ./telling_form { TellingForm }

type Recording = telling | attempt

// A form opens with `last_saved_day`. Each handler is given the day that was recorded.
pub view VisitCard(
  card: Card,
  may_tell: Bool,
  last_saved_day: Date?,
  on.told: Date,
  on.tried: Date,
) {
  var recording: Recording? = none

  // These two outlast the telling's form. The card may change before the form is opened, and the
  // form is hidden while the agent is unassigned.
  live decision = calls.deciding_on(card.errand)
  var entries = Entries {}

  fn start_telling() { (@recording, @entries) = (:telling, Entries {}) }

  <li class="card stack delivery">
    <div class="card-title">
      <h3><a href="/topics/{card.topic_id}">{card.title}</a></h3>
      <WaitBadge days={card.days_waited}/>
    </div>
    <EarlierTelling card={card}/>
    if card.attempts is some(attempts) { <AttemptsLine attempts={attempts}/> }
    for question in card.questions {
      <QuestionSummary question={question}/>
      <PrintedOutcomes/>
    }
    if card.answers.last() is some(answer) { <AnswerText answer={answer}/> }
    <p class="print-only write-in">"Told on"</p>
    <p class="print-only write-in">"Follow-up"</p>
    if may_tell and @recording == :telling {
      <TellingForm
        card={card}
        decision={@decision}
        entries={edit @entries}
        last_saved_day={last_saved_day}
        on.saved={
          @recording = none
          on.told(value)
        }
        on.cancel={@recording = none}
      />
    } else if may_tell and @recording == :attempt {
      <AttemptForm
        card={card}
        last_saved_day={last_saved_day}
        on.saved={
          @recording = none
          on.tried(value)
        }
        on.cancel={@recording = none}
      />
    } else if may_tell {
      <div class="row no-print">
        <button aria-label="Mark as told: {card.title}" on.click={start_telling()}>
          <Icon name={icons.check}/>
          "Mark as told"
        </button>
        <button
          class="ghost"
          aria-label="Couldn't tell it: {card.title}"
          on.click={@recording = :attempt}
        >
          "Couldn't tell it"
        </button>
      </div>
    }
  </li>
}

view EarlierTelling(card: Card) {
  if card.last_told_on is some(day) {
    if card.is_correction {
      <p class="alert warning">
        "The advice has been corrected. What this village heard on {locale.date(day)} is out of date."
      </p>
    } else if card.questions.any(question => question.asked_on <= day) {
      <p class="muted">
        "This was told here on {locale.date(day)}, but a question is still owed a telling of its own."
      </p>
    } else {
      <p class="muted">"This was told here on {locale.date(day)}, and has been asked again."</p>
    }
  }
}

view AttemptsLine(attempts: RecentAttempts) {
  <div class="attempts">
    <small>
      "{attempts.count.with_noun("attempt", "attempts")} to tell this. "
      "The latest was by {attempts.tried_by} on {locale.date(attempts.tried_on)}"
    </small>
    <p dir="auto">{attempts.reason}</p>
  </div>
}
