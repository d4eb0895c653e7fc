// What the two tables of a village's history share: its tellings, and its attempts.
import widgets/dialog

pub view TitleAndNote(topic_id: Str, title: Str, note: Text?) {
  <div class="two-lines">
    <a href="/topics/{topic_id}">{title}</a>
    if note is some(words) { <small>{words}</small> }
  </div>
}

// This isn't `dialog.confirm`, which takes its question back when the button goes. That happens if
// the recorder is assigned again, and the agent should then be told why they can't undo it.
pub view UndoDialog(title: Str, children: view(), on.undo, on.close) {
  <dialog.AlertDialog class="confirm" aria-label={title} on.close={on.close()}>
    <form
      on.submit={
        await on.undo()
        on.close()
      }
    >
      <h2>{title}</h2>
      <p>children()</p>
      <footer>
        <button type="button" autofocus on.click={on.close()}>"Cancel"</button>
        <button class="danger">"Undo it"</button>
      </footer>
    </form>
  </dialog.AlertDialog>
}
