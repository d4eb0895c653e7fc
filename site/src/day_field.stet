// The day that something was asked or told. Most entries are typed after a trip, so the agent has
// to choose it, even if it's today.
import calls { CallError, Problem }
import form_state
import locale
import time { Date }

// It starts with `last_day`, and from then on only the agent changes it.
pub view DayField(label: Str, form_id: Str, name: HtmlName, today: Date, last_day: Date? = none) {
  // The page puts unsaved entries back when their screen is next opened, unless their key has gone.
  var opened_at = Clock.now().ms()

  // A field follows its `value` until something is entered, so that mustn't be `last_day` itself.
  var first_day = last_day

  fn enter_today() { await form_state.enter(form_id, "{name}", "{today}") }

  <div class="day-field" key={@opened_at}>
    <label>{label} <input name={name} type="date" value={@first_day} required/></label>
    <button type="button" on.click={await enter_today()}>"Today"</button>
  </div>
}

// The server writes a day as 2027-03-05, since only the page knows how its reader writes them.
pub fn with_local_days(refusal: CallError) -> CallError {
  others =
    refusal.others.map(all => all.map(it => Problem { ..it, message: localized(it.message) }))
  CallError { ..refusal, message: localized(refusal.message), others }
}

fn localized(sent: Str) -> Text {
  var message = Text(sent)
  for word in sent.words() {
    day = Date.parse(word.first_bytes(10)) else continue
    message = message.replace("{day}", locale.date(day))
  }

  message
}
