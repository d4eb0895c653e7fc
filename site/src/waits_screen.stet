// How long villages are waiting, with the most neglected first.
import locale
import extra/data_table
import ../../share/limits { behind_days, neglected_days, out_of_touch_days, recent_days }
import ../../src/waits { Overview, VillageWaits }
import ./layout { Shell }
import ./wait_charts { AttentionBadge, MonthChart, WaitLegend, WaitStrip }
import ./wording { agent_names, in_days }

view WaitsScreen() at "/waits" in Shell {
  live overview = await Server.waits.overview()

  <title>"Waits"</title>
  <header>
    <hgroup>
      <h1>"Who is still waiting?"</h1>
      <p>"A wait runs from the day that a village asks until the day that it hears."</p>
    </hgroup>
  </header>
  <Figures overview={@overview}/>
  <section>
    <header><h2>"Villages"</h2><WaitLegend/></header>
    <VillageTable villages={@overview.villages}/>
    <small class="muted">
      "A village is falling behind once it has waited {behind_days} days for anything, and neglected at {neglected_days}. It's out of touch if nothing has been asked or told there for {out_of_touch_days} days."
    </small>
  </section>
  <section>
    <hgroup>
      <h2>"Typical wait, month by month"</h2>
      <p>"The median for the questions heard in each month. Those still waiting aren't in it."</p>
    </hgroup>
    <MonthChart months={@overview.months}/>
  </section>
}

view Figures(overview: Overview) {
  live neglected = overview.villages.count(it => it.attention is :neglected)
  live open = overview.villages.flat_map(it => copy it.open)

  <dl class="stats">
    <div>
      <dt>"Neglected villages"</dt>
      <dd class.danger={@neglected > 0}>"{@neglected}"</dd>
      <dd>"of {overview.villages.size}"</dd>
    </div>
    <div>
      <dt>"Waiting for an answer"</dt>
      <dd>"{@open.count(it => not it.is_ready)}"</dd>
      <dd>"with the agronomists"</dd>
    </div>
    <div>
      <dt>"Waiting to be told"</dt>
      <dd>"{@open.count(it => it.is_ready)}"</dd>
      <dd>"with the agents"</dd>
    </div>
    <div>
      <dt>"Typical wait"</dt>
      <dd>{days_or_dash(overview.typical_wait)}</dd>
      <dd>"{overview.heard_count} heard in {recent_days} days"</dd>
    </div>
  </dl>
}

fn days_or_dash(days: Int?) -> Text { days.map(in_days) else "–" }

view VillageTable(villages: List<VillageWaits>) {
  live columns = [
    data_table.column("village.details.name", "Village"),
    data_table.column("attention", "Status", cell_class: "card-top"),
    data_table.column("strip", "Each open wait", has_data: false),
    data_table.column("longest_wait", "Longest"),
    data_table.column("typical_wait", "Typical"),
    data_table.column("last_told_on", "Last told"),
  ]
  live table = data_table.table(villages, it => it.village.id, @columns)

  <data_table.Table
    table={@table}
    label="Waits by village"
    empty="There are no villages yet. A coordinator adds them under Villages."
  >
    view cell(row, field) {
      match field {
        "attention" => <AttentionBadge attention={row.attention}/>
        "strip" => <WaitStrip waits={row.open}/>
        "longest_wait" => "{days_or_dash(row.longest_wait)}"
        "typical_wait" => "{days_or_dash(row.typical_wait)}"
        "last_told_on" => "{row.last_told_on.map(day => locale.date(day)) else "Never"}"
        else => <VillageName row={row}/>
      }
    }
  </data_table.Table>
  if @table.page_count > 1 { <data_table.Footer table={@table}/> }
}

view VillageName(row: VillageWaits) {
  <div class="two-lines">
    <a href="/visits/{row.village.id}">{row.village.details.name}</a>
    <small>
      "{row.village.details.district} · "
      <span class.danger={row.village.agents.is_empty()}>{agent_names(row.village.agents)}</span>
    </small>
  </div>
}
