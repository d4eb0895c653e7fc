// One answer on a visit's list, and the forms that record whether it was told.
import calls
import icons { Icon }
import locale
import time { Date }
import widgets/toasts
import ../../src/answers { ShownAnswer }
import ../../src/cards { Card }
import ../../src/tellings { Report }
import ./attempt_parts { AttemptForm, AttemptsLine }
import ./day_field { DayField, with_local_days }
import ./layout { Field }
import ./outcome_fields { Entries, OutcomeFields, PrintedOutcomes }
import ./question_parts { AnswerText, QuestionSummary, WaitBadge }

type Recording = telling | attempt

// `last_day` is the day that a form starts at. Each handler is given the day that was recorded.
pub view VisitCard(card: Card, may_tell: Bool, last_day: Date?, on.told: Date, on.tried: Date) {
  live decision = calls.deciding_on(card.errand)
  var recording: Recording? = none
  var entries = Entries {}

  fn start_telling() { (@recording, @entries) = (:telling, Entries {}) }

  fn record(report: Report) {
    title = copy card.title
    outcomes = @entries.outcomes(card.questions)
    _ = await Server.tellings.tell(@decision.seen, report, outcomes) catch e {
      fail with_local_days(e)
    }

    toasts.show("“{title}” is recorded as told.", kind: :success)
    @recording = none
    await on.told(report.told_on)
  }

  <li class="card stack delivery">
    <div class="card-title">
      <h3><a href="/topics/{card.topic_id}">{card.title}</a></h3>
      <WaitBadge days={card.days_waited}/>
    </div>
    <EarlierTelling card={card}/>
    if card.attempts is some(attempts) { <AttemptsLine attempts={attempts}/> }
    for question in card.questions {
      <QuestionSummary question={question}/>
      <PrintedOutcomes/>
    }
    if card.answers.last() is some(answer) { <AnswerText answer={answer}/> }
    <p class="print-only write-in">"Told on"</p>
    <p class="print-only write-in">"Follow-up"</p>
    if may_tell and @recording == :telling {
      // allow(unchecked-edit): This only adds a telling, and suggests its day.
      <form
        id="telling-{card.topic_id}"
        class="telling-form no-print"
        key={card.topic_id}
        on.submit={await record(form)}
      >
        <DayAndVersion
          answers={card.answers}
          form_id="telling-{card.topic_id}"
          last_day={last_day}
        />
        if not card.questions.is_empty() {
          <OutcomeFields questions={card.questions} entries={edit @entries}/>
        }
        <NoteAndFollowUp/>
        <footer>
          <button type="button" on.click={@recording = none}>"Cancel"</button>
          <button class="primary">"Record the telling"</button>
        </footer>
      </form>
    } else if may_tell and @recording == :attempt {
      <AttemptForm
        card={card}
        last_day={last_day}
        on.tried={
          @recording = none
          on.tried(value)
        }
        on.cancel={@recording = none}
      />
    } else if may_tell {
      <div class="row no-print">
        <button aria-label="Mark as told: {card.title}" on.click={start_telling()}>
          <Icon name={icons.check}/>
          "Mark as told"
        </button>
        <button
          class="ghost"
          aria-label="Couldn't tell it: {card.title}"
          on.click={@recording = :attempt}
        >
          "Couldn't tell it"
        </button>
      </div>
    }
  </li>
}

view EarlierTelling(card: Card) {
  if card.last_told_on is some(day) {
    if card.is_correction {
      <p class="alert warning">
        "The advice has been corrected. What this village heard on {locale.date(day)} is out of date."
      </p>
    } else if card.questions.any(question => question.asked_on <= day) {
      <p class="muted">
        "This was told here on {locale.date(day)}, but a question is still owed a telling of its own."
      </p>
    } else {
      <p class="muted">"This was told here on {locale.date(day)}, and has been asked again."</p>
    }
  }
}

// No version is chosen at first, since a printed list may be older than the answer, and taking it
// for the newest would leave the village following bad advice.
view DayAndVersion(answers: List<ShownAnswer>, form_id: Str, last_day: Date?) {
  <div class="field-pair">
    <DayField label="Told on" form_id={form_id} name="told_on" last_day={last_day}/>
    if answers.size == 1 {
      <input type="hidden" name="version" value="1"/>
    } else {
      <div>
        <label>
          "Version you read out"
          <select name="version" required>
            <option value="">"Choose a version"</option>
            for answer in answers.reversed() {
              <option value="{answer.version}">
                "Version {answer.version}, of {locale.date(answer.written_on)}"
              </option>
            }
          </select>
        </label>
      </div>
    }
  </div>
}

view NoteAndFollowUp() {
  <Field label="How did it go? (optional)" name="note" autocomplete="off"/>
  <div>
    <label>"Follow-up question (optional)" <textarea name="follow_up"></textarea></label>
  </div>
  <Field label="Who asked it? (optional)" name="farmer" autocomplete="off" data-never-store=""/>
  <small class="muted">
    "A follow-up goes to the agronomist as a new question. Everyone on the project can read the note and the follow-up, but only this village's agents see who asked."
  </small>
}
