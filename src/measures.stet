// The sums behind the figures about waiting.
import ../share/limits { behind_days, neglected_days, out_of_touch_days }

// The worst comes first.
pub type Attention = neglected | behind | out_of_touch | on_track

// `waits` are the days that a village has waited for each thing that it's still owed.
pub fn attention(waits: [Int], quiet_days: Int) -> Attention {
  // One long wait is enough, however well the village is served otherwise.
  claim (result is :neglected) == (any days in waits { days >= neglected_days })
  claim (result is :on_track)
    == (quiet_days < out_of_touch_days and (every days in waits { days < behind_days }))

  longest = waits.max() else 0
  if longest >= neglected_days { return :neglected }
  if longest >= behind_days { return :behind }
  if quiet_days >= out_of_touch_days { :out_of_touch } else { :on_track }
}

// Between two middle values, this takes the day that's halfway, rounded up.
pub fn median(days: [Int]) -> Int? {
  claim (result is none) == days.is_empty()

  if days.is_empty() { return none }
  in_order = days.sorted()
  (lower, upper) = (in_order[(in_order.size - 1) / 2], in_order[in_order.size / 2])
  lower + (upper - lower + 1) / 2
}
