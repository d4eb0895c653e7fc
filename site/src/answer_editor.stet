// The form in which an agronomist writes or changes an answer.
import drafts
import editing { Draft }
import widgets/toasts
import ../../src/answers
import ../../src/topics { ShownTopic }
import ./layout { Field }

pub view AnswerEditor(topic: ShownTopic, on.close) {
  var draft = Draft.of(topic.wording)

  <form
    edits={edit @draft}
    key={topic.id}
    on.submit={
      await Server.answers.write(topic.id, form)
      toasts.show("Saved.", kind: :success)
      await on.close()
    }
  >
    <Field label="Title" value={edit @draft.title} required/>
    <div>
      <label>"Answer" <textarea class="answer-field" value={edit @draft.text}></textarea></label>
    </div>
    <small class="muted">
      "An agent will translate this aloud, so keep the sentences short, and use measures that people have to hand."
    </small>
    if not topic.answers.is_empty() {
      // The choice is about one version, so it's asked again if a colleague saves another.
      <RevisionChoice
        key={topic.answers.size}
        told_count={topic.standings.count(it => not it.tellings.is_empty())}
      />
    }
    <drafts.Autosave name="answer {topic.id}"/>
    <footer>
      <button
        type="button"
        on.click={
          form.reset()
          on.close()
        }
      >
        "Cancel"
      </button>
      <button class="primary">"Save the answer"</button>
    </footer>
  </form>
}

// Neither is chosen at first, since the wrong one leaves villages following bad advice.
view RevisionChoice(told_count: Int) {
  <fieldset name="revision">
    <legend>"Has the advice changed?"</legend>
    <label><input type="radio" name="revision" value="rewording"/> "No, only the wording"</label>
    <label><input type="radio" name="revision" value="correction"/> "Yes, it's a correction"</label>
    <small class="muted">
      "A correction is carried back to every village that heard an earlier version. That's {told_count.with_noun("village", "villages")} so far."
    </small>
  </fieldset>
}
