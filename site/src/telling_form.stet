// The form on a card that records that its answer was told.
import calls
import locale
import time { Date }
import widgets/toasts
import ../../src/answers { ShownAnswer }
import ../../src/cards { Card, Errand }
import ../../src/tellings { Report }
import ./day_field { DayField }
import ./layout { Field }
import ./outcome_fields { Entries, OutcomeFields }
import ./refusals { with_local_days }

// `on.saved` is given the day that was recorded.
pub view TellingForm(
  card: Card,
  decision: calls.deciding_on<Errand>,
  edit entries: Entries,
  last_saved_day: Date?,
  on.saved: Date,
  on.cancel,
) {
  live form_id: HtmlName = "telling-{card.topic_id}"

  fn record(report: Report) {
    title = copy card.title
    outcomes = @entries.outcomes(card.questions)
    _ = await Server.tellings.tell(decision.seen, report, outcomes) catch e {
      fail with_local_days(e)
    }

    toasts.show("“{title}” is recorded as told.", kind: :success)
    await on.saved(report.told_on)
  }

  // allow(unchecked-edit): This only adds a telling, and suggests its day.
  <form
    id={@form_id}
    class="telling-form no-print"
    key={card.topic_id}
    on.submit={await record(form)}
  >
    <DayAndVersion answers={card.answers} form_id={@form_id} last_saved_day={last_saved_day}/>
    if not card.questions.is_empty() {
      <OutcomeFields questions={card.questions} entries={edit @entries}/>
    }
    <NoteAndFollowUp/>
    <footer>
      <button type="button" on.click={on.cancel()}>"Cancel"</button>
      <button class="primary">"Record the telling"</button>
    </footer>
  </form>
}

// No version is chosen at first, since a printed list may be older than the answer, and taking it
// for the newest would leave the village following bad advice.
view DayAndVersion(answers: List<ShownAnswer>, form_id: Str, last_saved_day: Date?) {
  <div class="field-pair">
    <DayField label="Told on" form_id={form_id} name="told_on" last_saved_day={last_saved_day}/>
    if answers.size == 1 {
      <input type="hidden" name="version" value="1"/>
    } else {
      <div>
        <label>
          "Version you read out"
          <select name="version" required>
            <option value="">"Choose a version"</option>
            for answer in answers.reversed() {
              <option value="{answer.version}">
                "Version {answer.version}, of {locale.date(answer.written_on)}"
              </option>
            }
          </select>
        </label>
      </div>
    }
  </div>
}

view NoteAndFollowUp() {
  <Field label="How did it go? (optional)" name="note" autocomplete="off"/>
  <div>
    <label>"Follow-up question (optional)" <textarea name="follow_up"></textarea></label>
  </div>
  <Field label="Who asked it? (optional)" name="farmer" autocomplete="off" data-never-store=""/>
  <small class="muted">
    "A follow-up goes to the agronomist as a new question. Everyone on the project can read the note and the follow-up, but only this village's agents see who asked."
  </small>
}
