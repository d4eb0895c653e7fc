test "a village falls behind at 14 days, is neglected at 30, and is out of touch at 60" {
  expect attention([], 59) is :on_track and attention([13, 0], 0) is :on_track
  expect attention([2, each(14, 29)], each(0, 60)) is :behind
  expect attention([1, 30, 2], each(0, 60)) is :neglected
  expect attention([], 60) is :out_of_touch
}

test "the median is the middle wait" {
  expect median([]) is none
  expect median([90, 1, 4]) == 4
  expect median([90, 1, 4, 7]) == 6
}

test "at least half of the waits are on each side of the median" (waits: List<u16>) {
  days = waits.map(it => Int(it))
  middle = median(days) else return
  expect days.count(it => it <= middle) * 2 >= days.size
  expect days.count(it => it >= middle) * 2 >= days.size
}
