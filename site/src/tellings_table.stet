// What a village has already been told.
import locale
import extra/data_table
import ../../src/history { OutcomeCounts, ShownTelling }
import ../../src/tellings
import ./history_parts { TitleAndNote, UndoDialog }
import ./wording { in_days }

pub view TellingsTable(rows: List<ShownTelling>) {
  live columns = [
    data_table.column("title", "Answer", cell_class: "wrap", also_shows: ["note"]),
    data_table.column("told_on", "Told"),
    data_table.column("told_by", "By"),
    data_table.column("days_waited", "Waited"),
    data_table.column("counts", "Outcomes", cell_class: "wrap", has_data: false),
    data_table.actions_column("Undo", width: 80),
  ]
  live table = data_table.table(rows, it => it.id, @columns, default_sort: "-told_on")
  var being_undone: ShownTelling? = none

  <data_table.Table table={@table} label="Already told" empty="Nothing has been told here yet.">
    view cell(telling, field) {
      match field {
        "title" => <TitleAndNote
          topic_id={telling.topic_id}
          title={telling.title}
          note={telling.note}
        />
        "told_on" => "{locale.date(telling.told_on)}"
        "days_waited" => if telling.days_waited is some(days) {
          {in_days(days)}
        } else if telling.outcomes.did_not_fit > 0 {
          "None heard"
        } else {
          "Correction"
        }
        "counts" => {
          OutcomeCounts { heard, not_reached, did_not_fit } = telling.outcomes
          "{heard} heard, {not_reached} not reached, {did_not_fit} didn't fit"
        }
        "actions" => if telling.may_undo {
          <button
            class="ghost small"
            aria-label="Undo {telling.title}"
            on.click={@being_undone = telling}
          >
            "Undo"
          </button>
        }
        else => "{@table.cell_text(telling, field)}"
      }
    }
  </data_table.Table>
  if @table.page_count > 1 { <data_table.Footer table={@table}/> }
  if @being_undone is some(telling) {
    <UndoDialog
      title="Undo this telling?"
      on.undo={await Server.tellings.undo(telling.id)}
      on.close={@being_undone = none}
    >
      <WhatIsUndone telling={telling}/>
    </UndoDialog>
  }
}

view WhatIsUndone(telling: ShownTelling) {
  if not telling.is_own { "{telling.told_by} recorded this telling. " }
  if telling.outcomes.did_not_fit == 0 {
    "“{telling.title}” goes back on the list, with its whole wait. "
  } else {
    "Its questions go back on the list under “{telling.title}”, with their whole wait. "
    "That includes any that it sent back, unless one has been grouped or withdrawn since, which stays where it is. "
  }
  "{if telling.is_own { "Your" } else { "Their" }} note is deleted, along with the outcomes and reasons, and any follow-up stays."
}
