// The sums behind the figures about waiting.
import ../share/limits { behind_days, neglected_days, out_of_touch_days }

// The worst comes first.
pub type Attention = neglected | behind | out_of_touch | on_track

// `waits` are the days that a village has waited for each thing that it's still owed.
pub fn attention(waits: [Int], quiet_days: Int) -> Attention {
  // One long wait is enough, however well the village is served otherwise.
  claim (result is :neglected) == (any days in waits { days >= neglected_days })
  claim (result is :neglected or result is :behind) == (any days in waits { days >= behind_days })
  claim (result is :on_track)
    == (quiet_days < out_of_touch_days and (every days in waits { days < behind_days }))

  longest = waits.max() else 0
  if longest >= neglected_days { return :neglected }
  if longest >= behind_days { return :behind }
  if quiet_days >= out_of_touch_days { :out_of_touch } else { :on_track }
}

// Between two middle values, this takes the day that's halfway, rounded up.
pub fn median(days: [Int]) -> Int? {
  claim (result is none) == days.is_empty()
  claim if result is some(middle) { is_halfway(middle, days.sorted()) }

  // A few very long or very short waits can't drag it: half of them are on each side.
  claim if result is some(middle) {
    2 * days.count(it => it <= middle) >= days.size
      and 2 * days.count(it => it >= middle) >= days.size
  }

  if days.is_empty() { return none }
  in_order = days.sorted()
  (lower, upper) = (in_order[(in_order.size - 1) / 2], in_order[in_order.size / 2])
  lower + (upper - lower + 1) / 2
}

spec fn is_halfway(middle: Int, in_order: [Int]) -> Bool {
  half = in_order.size / 2
  if in_order.size % 2 == 1 { return middle == in_order[half] }
  half > 0 and 0 <= 2 * middle - (in_order[half - 1] + in_order[half]) <= 1
}
