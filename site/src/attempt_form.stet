// The form on a card that records that its answer couldn't be told.
import time { Date }
import widgets/toasts
import ../../src/attempts
import ../../src/cards { Card, Errand }
import ../../src/records { Reason }
import ./day_field { DayField }
import ./refusals { with_local_days }

// `on.saved` is given the day that was recorded.
pub view AttemptForm(card: Card, last_saved_day: Date?, on.saved: Date, on.cancel) {
  live form_id: HtmlName = "attempt-{card.topic_id}"

  fn record(tried_on: Date, reason: Reason) {
    Errand { village_id, topic_id, question_ids, .. } = card.errand
    _ = await Server.attempts.record(
      village_id,
      topic_id,
      tried_on,
      reason,
      card_ids: question_ids,
    ) catch e {
      fail with_local_days(e)
    }

    toasts.show("The attempt is recorded. “{card.title}” stays on the list.", kind: :success)
    await on.saved(tried_on)
  }

  // allow(unchecked-edit): This only adds an attempt, and suggests its day.
  <form
    id={@form_id}
    class="telling-form no-print"
    key={card.topic_id}
    on.submit={await record(form)}
  >
    <div class="field-pair">
      <DayField
        label="Tried on"
        form_id={@form_id}
        name="tried_on"
        last_saved_day={last_saved_day}
      />
    </div>
    <div><label>"Why couldn't it be told?" <textarea name="reason"></textarea></label></div>
    <small class="muted">"The village's wait goes on. Everyone with a role can read this."</small>
    <footer>
      <button type="button" on.click={on.cancel()}>"Cancel"</button>
      <button class="primary">"Record the attempt"</button>
    </footer>
  </form>
}
