// Where a coordinator adds villages and assigns agents to them.
import editing { Draft }
import icons { Icon }
import text_search
import extra/data_table
import widgets/combobox
import widgets/dialog
import ../../share/likeness
import ../../src/villages { Agent, Candidate, Details, ListedVillage }
import ./layout { Field, Shell }

view VillagesScreen() at "/villages" in Shell {
  live listed = await Server.villages.list()
  live agents = await Server.villages.agents()
  live columns = [
    data_table.column("details.name", "Village"),
    data_table.column("details.district", "District", filter: true),
    data_table.column("details.language", "Language"),
    data_table.column("assigned", "Agents", cell_class: "wrap", has_data: false),
    data_table.actions_column("Edit"),
  ]
  live table = data_table.table(@listed, it => it.id, @columns, default_sort: "details.name")
  var is_adding = false
  var edited_id: Text? = none

  <title>"Villages"</title>
  <header>
    <hgroup>
      <h1>"Villages"</h1>
      <p>"Only a village's own agents can ask for it, or mark an answer as told there."</p>
    </hgroup>
    <button class="primary" on.click={@is_adding = true}>"Add a village"</button>
  </header>
  <data_table.DataTable table={@table} label="Villages" empty="There are no villages yet.">
    view cell(village, field) {
      match field {
        "assigned" => <AgentPicker village={village} agents={@agents}/>
        "actions" => <EditButton name={village.details.name} on.click={@edited_id = village.id}/>
        else => "{@table.cell_text(village, field)}"
      }
    }
  </data_table.DataTable>
  if @is_adding { <NewVillageDialog on.close={@is_adding = false}/> }
  if @listed.first_where(it => it.id == @edited_id) is some(village) {
    <EditVillageDialog village={village} on.close={@edited_id = none}/>
  }
}

view EditButton(name: Str, on.click) {
  <button class="ghost icon" aria-label="Edit {name}" on.click={on.click()}>
    <Icon name={icons.pencil}/>
  </button>
}

fn as_option(agent: Candidate) -> combobox.Option {
  label = if agent.has_namesake { "{agent.name} ({agent.email})" } else { agent.name }
  combobox.Option { value: agent.id, label }
}

fn as_chip(assigned: Agent, agents: [Candidate]) -> combobox.Option {
  agents.first_where(it => it.id == assigned.id).map(as_option)
    else combobox.Option { value: assigned.id, label: assigned.name }
}

// This goes by spelling, so that a name finds all of those who have it.
fn matching(agents: [Candidate], typed: Str) -> List<Candidate> {
  wanted = likeness.spelling(typed)
  agents.filter(it => {
    text_search.contains(it.email, wanted) or likeness.spelling(it.name).contains(wanted)
  })
}

// Each agent is added or removed by a call of its own, so two coordinators can't undo each other.
view AgentPicker(village: ListedVillage, agents: List<Candidate>) {
  var typed = ""

  fn save(chosen: List<combobox.Option>) {
    for option in chosen {
      if not village.agents.any(agent => agent.id == option.value) {
        Server.villages.assign(village.id, option.value)
      }
    }

    for agent in village.agents {
      if not chosen.any(option => option.value == agent.id) {
        Server.villages.unassign(village.id, agent.id)
      }
    }
  }

  <combobox.MultiSelect
    aria-label="Agents for {village.details.name}"
    placeholder={if village.agents.is_empty() { "Assign an agent" }}
    chosen={village.agents.map(agent => as_chip(agent, agents))}
    options={matching(agents, @typed).map(as_option)}
    no_options="No field agent has that name or address."
    on.search={@typed = value}
    on.change={save(value)}
  />
}

view NewVillageDialog(on.close) {
  var draft = Draft<Details>.blank()

  <dialog.Dialog aria-label="New village" on.close={on.close()}>
    <form
      edits={edit @draft}
      key={1}
      on.submit={
        _ = await Server.villages.add(form)
        await on.close()
      }
    >
      <h2>"New village"</h2>
      <VillageFields village={edit @draft} on.cancel={on.close()}/>
    </form>
  </dialog.Dialog>
}

view EditVillageDialog(village: ListedVillage, on.close) {
  var draft = Draft.of(village.details)

  <dialog.Dialog aria-label="Edit village" on.close={on.close()}>
    <form
      edits={edit @draft}
      key={village.id}
      on.submit={
        await Server.villages.update(village.id, form)
        await on.close()
      }
    >
      <h2>"Edit {village.details.name}"</h2>
      <VillageFields village={edit @draft} on.cancel={on.close()}/>
    </form>
  </dialog.Dialog>
}

view VillageFields(edit village: Draft<Details>, on.cancel) {
  <Field label="Village name" value={edit @village.name} required/>
  <Field label="District or commune" value={edit @village.district} required/>
  <Field label="Language spoken" value={edit @village.language} required/>
  <footer>
    <button type="button" on.click={on.cancel()}>"Cancel"</button>
    <button class="primary">"Save"</button>
  </footer>
}
