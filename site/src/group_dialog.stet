// Puts the questions that an agronomist has chosen into a topic, new or old.
import router
import widgets/dialog
import widgets/toasts
import ../../src/grouping
import ../../src/questions { ShownQuestion }
import ../../src/suggestions { Suggestion }
import ./layout { Field }
import ./question_parts { QuestionSummary }
import ./topic_finder { TopicFinder }

pub view GroupDialog(chosen: List<ShownQuestion>, on.added, on.close) {
  live ids = chosen.map(question => copy question.id)

  fn add_to(topic: Suggestion) {
    await Server.grouping.add_to_topic(@ids, topic.id)
    toasts.show("Added to “{topic.title}”.", kind: :success)
    await on.added()
  }

  <dialog.Dialog class="group-dialog" aria-label="Choose a topic" on.close={on.close()}>
    <div class="stack">
      <div class="card-title">
        <h2>"Put {chosen.size.with_noun("question", "questions")} in a topic"</h2>
        <button class="ghost small" on.click={on.close()}>"Cancel"</button>
      </div>
      <div class="stack tight chosen">
        for question in chosen { <QuestionSummary question={question}/> }
      </div>
      <form
        key={1}
        on.submit={
          id = await Server.grouping.start_topic(@ids, form)
          router.push("/topics/{id}")
        }
      >
        <Field label="Title for a new topic" name="title" required autocomplete="off" autofocus/>
        <div class="row"><button class="primary end">"Start the topic"</button></div>
      </form>
      <TopicFinder
        label="Or find a topic on the board"
        verb="Add"
        questions={chosen}
        on.choose={await add_to(value)}
      />
    </div>
  </dialog.Dialog>
}
