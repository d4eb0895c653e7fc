// An agent's first screen, where they pick the village to visit next.
import locale
import ../../src/waits { VillageWaits }
import ./layout { Shell }
import ./question_parts { NoVillages }
import ./wait_charts { AttentionBadge, WaitLegend, WaitStrip }
import ./wording { in_days }

view OwnVillagesScreen() at "/visits" in Shell {
  live villages = await Server.waits.in_own_villages()

  <title>"Your villages"</title>
  <header>
    <hgroup>
      <h1>"Where are you going next?"</h1>
      <p>"Pick a village for its list of answers. The one that needs you most is first."</p>
    </hgroup>
  </header>
  if @villages.is_empty() {
    <NoVillages/>
  } else {
    <ul class="village-cards">
      for row in @villages key row.village.id { <VillageCard row={row}/> }
    </ul>
    <WaitLegend/>
  }
}

view VillageCard(row: VillageWaits) {
  live ready = row.open.count(wait => wait.is_ready)
  live unanswered = row.open.size - @ready

  <li class="card stack village-card">
    <div class="card-title">
      <h2 class="two-lines">
        <a href="/visits/{row.village.id}">{row.village.details.name}</a>
        <small>{row.village.details.district}</small>
      </h2>
      <AttentionBadge attention={row.attention}/>
    </div>
    <p class="two-lines owed">
      <strong>
        if @ready == 0 {
          "Nothing to tell"
        } else {
          "{@ready.with_noun("answer", "answers")} to tell"
        }
      </strong>
      <small>
        "{if @unanswered == 0 { "None" } else { "{@unanswered}" }} waiting for an agronomist"
      </small>
    </p>
    <WaitStrip waits={row.open}/>
    <small class="muted facts">
      if row.longest_wait is some(days) { "Longest wait {in_days(days)} · " }
      if row.last_told_on is some(day) {
        "Last told {locale.date(day, :month_and_day)}"
      } else {
        "Nothing told yet"
      }
    </small>
  </li>
}
