// Moves all of a topic's questions to another topic.
import router
import widgets/dialog
import widgets/toasts
import ../../src/grouping
import ../../src/suggestions { Suggestion }
import ../../src/topics { ShownTopic }
import ./topic_finder { TopicFinder }

pub view MoveDialog(topic: ShownTopic, on.close) {
  var chosen: Suggestion? = none

  if @chosen is some(other) {
    <Confirmation topic={topic} other={other} on.close={on.close()}/>
  } else {
    <dialog.Dialog class="group-dialog" aria-label="Choose a topic" on.close={on.close()}>
      <div class="stack">
        <div class="card-title">
          <h2>"Move all of “{topic.wording.title}”"</h2>
          <button class="ghost small" on.click={on.close()}>"Cancel"</button>
        </div>
        <TopicFinder
          label="Find the other topic"
          verb="Move"
          questions={topic.standings.flat_map(it => copy it.questions)}
          except_id={topic.id}
          on.choose={@chosen = value}
        />
      </div>
    </dialog.Dialog>
  }
}

// This isn't `dialog.confirm`, since its count follows the topic, and it stays to show a refusal.
view Confirmation(topic: ShownTopic, other: Suggestion, on.close) {
  live moving = topic.standings.sum(row => row.questions.count(it => it.heard_on is none))
  live staying = topic.standings.sum(row => row.questions.size) - @moving

  <dialog.AlertDialog class="confirm" aria-label="Move {counted(@moving)}?" on.close={on.close()}>
    <form
      on.submit={
        moved = await Server.grouping.move_all(topic.id, other.id)
        toasts.show("{counted(moved)} moved to “{other.title}”.", kind: :success)
        router.push("/topics/{other.id}")
      }
    >
      <h2>"Move {counted(@moving)}?"</h2>
      <div class="stack tight">
        <p>"{counted(@moving)} will move from “{topic.wording.title}” to “{other.title}”."</p>
        if @staying > 0 {
          <p>
            "{@staying.with_noun("question has", "questions have")} been heard, and will stay in “{topic.wording.title}”."
          </p>
        }
        if other.answer is none { <p class="warning">"“{other.title}” has no answer yet."</p> }
      </div>
      <footer>
        <button type="button" autofocus on.click={on.close()}>"Cancel"</button>
        <button class="primary">"Move"</button>
      </footer>
    </form>
  </dialog.AlertDialog>
}

fn counted(count: Int) -> Text { count.with_noun("question", "questions") }
