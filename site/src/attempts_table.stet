// The times that an answer couldn't be told in a village.
import locale
import extra/data_table
import ../../src/attempts
import ../../src/history { ShownAttempt }
import ./history_parts { TitleAndNote, UndoDialog }

pub view AttemptsTable(rows: List<ShownAttempt>) {
  live columns = [
    data_table.column("title", "Answer", cell_class: "wrap", also_shows: ["reason"]),
    data_table.column("tried_on", "Tried"),
    data_table.column("tried_by", "By"),
    data_table.actions_column("Undo", width: 80),
  ]
  live table = data_table.table(rows, it => it.id, @columns, default_sort: "-tried_on")
  var being_undone: ShownAttempt? = none

  if not rows.is_empty() {
    <section class="no-print attempt-history">
      <h2>"Couldn't be told"</h2>
      <data_table.Table table={@table} label="Couldn't be told">
        view cell(attempt, field) {
          match field {
            "title" => <TitleAndNote
              topic_id={attempt.topic_id}
              title={attempt.title}
              note={attempt.reason}
            />
            "tried_on" => "{locale.date(attempt.tried_on)}"
            "actions" => if attempt.may_undo {
              <button
                class="ghost small"
                aria-label="Undo the attempt at {attempt.title}"
                on.click={@being_undone = attempt}
              >
                "Undo"
              </button>
            }
            else => "{@table.cell_text(attempt, field)}"
          }
        }
      </data_table.Table>
      if @table.page_count > 1 { <data_table.Footer table={@table}/> }
    </section>
  }
  if @being_undone is some(attempt) {
    <UndoDialog
      title="Undo this attempt?"
      on.undo={await Server.attempts.undo(attempt.id)}
      on.close={@being_undone = none}
    >
      if not attempt.is_own { "{attempt.tried_by} recorded this attempt. " }
      "{if attempt.is_own { "Your" } else { "Their" }} reason is deleted, and no wait changes."
    </UndoDialog>
  }
}
