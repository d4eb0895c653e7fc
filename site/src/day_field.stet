// The day that a question was asked, or that an answer was told or tried. Most entries are typed
// after a trip, so the agent has to choose it, even if it's today.
import form_state
import time { Date }
import ../../src/server_time

// What has come of the last press of "Today". It ends once the field has a day.
type Press = waiting | unsure

// It starts with `last_saved_day`, and from then on only the agent changes it.
pub view DayField(label: Str, form_id: Str, name: HtmlName, last_saved_day: Date? = none) {
  // The page puts unsaved entries back when their screen is next opened, unless their key has gone.
  var opened_at = Clock.now().ms()

  // A field follows its `value` until something is entered, so this keeps a later save out of it.
  var saved_day_at_opening = last_saved_day
  var press: Press? = none

  // This stops if the agent types a day, or closes the form.
  task enter_today {
    run while @press == :waiting

    // The earlier day mustn't be saved meanwhile.
    await form_state.enter(form_id, "{name}", "")
    match await find_today() {
      some(today) => await form_state.enter(form_id, "{name}", "{today}")
      none => @press = :unsure
    }
  }

  <div class="day-field" key={@opened_at}>
    <label>
      {label}
      <input
        name={name}
        type="date"
        value={@saved_day_at_opening}
        required
        aria-invalid={if @press == :unsure { "true" }}
        on.input={if value is not none { @press = none }}
      />
    </label>
    <button type="button" aria-busy={@press == :waiting} on.click={@press = :waiting}>
      "Today"
    </button>
    if @press == :unsure {
      <small class="field-error" role="alert">
        "Today's date couldn't be checked. Type the day."
      </small>
    }
  </div>
}

// Returns the UTC day on which it's called, or none if that isn't certain. The screen's data may be
// from yesterday, and the phone's clock may be wrong, so it asks the server.
fn find_today() -> Date? {
  if not Window.is_online() { return none }
  (called_at, ticks) = (Clock.now(), Clock.monotonic())
  answered_at = await Server.server_time.get() catch _ { return none }

  // Midnight may have come in between. One clock stops while the phone sleeps, and the other can be
  // put back, so the longer time counts.
  taken = max(Clock.now() - called_at, Clock.monotonic() - ticks)
  today = time.date(answered_at)
  if time.date(answered_at - taken) == today { today } else { none }
}
