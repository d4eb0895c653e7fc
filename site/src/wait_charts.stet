// The drawings of how long villages wait.
import locale
import ../../share/limits { behind_days, neglected_days }
import ../../src/measures { Attention }
import ../../src/waits { Month, OpenWait }
import ./wording { in_days }

table appearance(attention: Attention) -> (Str, Literal) {
  :neglected    => ("Neglected", "danger")
  :behind       => ("Falling behind", "warning")
  :out_of_touch => ("Out of touch", "warning")
  :on_track     => ("On track", "success")
}

pub view AttentionBadge(attention: Attention) {
  (title, tone) = appearance(attention)

  <span class="badge attention {tone}">{title}</span>
}

// Every strip has the same scale, so that they can be compared. A longer wait sits at its end.
const strip_days = 2 * neglected_days

fn strip_percent(days: Int) -> Int { days.clamp(0, strip_days) * 100 / strip_days }

// A dot for each thing that a village is waiting for, further along the longer it has waited.
pub view WaitStrip(waits: List<OpenWait>) {
  live ready = waits.count(wait => wait.is_ready)

  <div
    class="strip"
    role="img"
    aria-label="{@ready} to be told, {waits.size - @ready} to be answered"
  >
    <span class="zone behind" style.inset-inline-start="{strip_percent(behind_days)}%"></span>
    <span class="zone neglected" style.inset-inline-start="{strip_percent(neglected_days)}%"></span>
    for i, wait in waits key i {
      <span
        class="dot"
        class.ready={wait.is_ready}
        title={in_days(wait.days)}
        style.inset-inline-start="{strip_percent(wait.days)}%"
      ></span>
    }
  </div>
}

pub view WaitLegend() {
  <p class="row legend">
    <span><span class="dot ready"></span>"To be told"</span>
    <span><span class="dot"></span>"To be answered"</span>
    <span><span class="swatch behind"></span>"{behind_days}+ days"</span>
    <span><span class="swatch neglected"></span>"{neglected_days}+ days"</span>
  </p>
}

pub view MonthChart(months: List<Month>) {
  live tallest = max(1, months.filter_map(month => month.typical_wait).max() else 0)

  <ol class="months">
    for month in months {
      <li>
        <div class="plot">
          if month.typical_wait is some(days) {
            <div class="bar" style.height="{days * 100 / @tallest}%"><b>{in_days(days)}</b></div>
          }
        </div>
        <span>{locale.date(month.start, :short_month)}</span>
        <small>"{month.heard_count} heard"</small>
      </li>
    }
  </ol>
}
