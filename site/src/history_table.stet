// What a village has already been told.
import locale
import extra/data_table
import widgets/dialog
import ../../src/history { ShownTelling }
import ./wording { in_days }
import ../../src/tellings

pub view HistoryTable(tellings: List<ShownTelling>) {
  live columns = [
    data_table.column("title", "Answer", cell_class: "wrap", also_shows: ["note"]),
    data_table.column("told_on", "Told"),
    data_table.column("told_by", "By"),
    data_table.column("days_waited", "Waited"),
    data_table.actions_column("Undo", width: 80),
  ]
  live table = data_table.table(tellings, it => it.id, @columns, default_sort: "-told_on")

  <data_table.Table table={@table} label="Already told" empty="Nothing has been told here yet.">
    view cell(telling, field) {
      match field {
        "title" => <TitleAndNote telling={telling}/>
        "told_on" => "{locale.date(telling.told_on)}"
        "days_waited" => if telling.days_waited is some(days) {
          {in_days(days)}
        } else {
          "Correction"
        }
        "actions" => if telling.may_undo { <UndoButton telling={telling}/> }
        else => "{@table.cell_text(telling, field)}"
      }
    }
  </data_table.Table>
  if @table.page_count > 1 { <data_table.Footer table={@table}/> }
}

view TitleAndNote(telling: ShownTelling) {
  <div class="two-lines">
    <a href="/topics/{telling.topic_id}">{telling.title}</a>
    if telling.note is some(note) { <small>{note}</small> }
  </div>
}

view UndoButton(telling: ShownTelling) {
  <button
    class="ghost small"
    aria-label="Undo {telling.title}"
    on.click={
      is_sure = await dialog.confirm(
        "Undo this telling?",
        detail: "“{telling.title}” goes back on the list, with its whole wait. Your note is deleted, and any follow-up stays.",
        accept: "Undo it",
        is_destructive: true,
      )
      if is_sure { await Server.tellings.undo(telling.id) }
    }
  >
    "Undo"
  </button>
}
