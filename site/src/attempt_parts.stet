// What a card shows and asks when its answer couldn't be told.
import locale
import time { Date }
import widgets/toasts
import ../../src/attempts { RecentAttempts }
import ../../src/cards { Card, Errand }
import ../../src/records { Reason }
import ./day_field { DayField, with_local_days }

pub view AttemptsLine(attempts: RecentAttempts) {
  <div class="attempts">
    <small>
      "{attempts.count.with_noun("attempt", "attempts")} to tell this. "
      "The latest was by {attempts.tried_by} on {locale.date(attempts.tried_on)}"
    </small>
    <p dir="auto">{attempts.reason}</p>
  </div>
}

// `on.tried` is given the day that was recorded.
pub view AttemptForm(card: Card, last_day: Date?, on.tried: Date, on.cancel) {
  live form_id = "attempt-{card.topic_id}"

  fn record(tried_on: Date, reason: Reason) {
    Errand { village_id, topic_id, question_ids, .. } = card.errand
    _ = await Server.attempts.record(
      village_id,
      topic_id,
      tried_on,
      reason,
      card_ids: question_ids,
    ) catch e {
      fail with_local_days(e)
    }

    toasts.show("The attempt is recorded. “{card.title}” stays on the list.", kind: :success)
    await on.tried(tried_on)
  }

  // allow(unchecked-edit): This only adds an attempt, and suggests its day.
  <form
    id="attempt-{card.topic_id}"
    class="telling-form no-print"
    key={card.topic_id}
    on.submit={await record(form)}
  >
    <div class="field-pair">
      <DayField label="Tried on" form_id={@form_id} name="tried_on" last_day={last_day}/>
    </div>
    <div><label>"Why couldn't it be told?" <textarea name="reason"></textarea></label></div>
    <small class="muted">"The village's wait goes on. Everyone with a role can read this."</small>
    <footer>
      <button type="button" on.click={on.cancel()}>"Cancel"</button>
      <button class="primary">"Record the attempt"</button>
    </footer>
  </form>
}
