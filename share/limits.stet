// The project's limits, in days.

// A date further back than this is more likely a slip than a question that was really kept so long.
pub const oldest_question_days = 365

// A village is falling behind, and then neglected, once it has waited this long for anything.
pub const behind_days = 14
pub const neglected_days = 30

// A village that has no wait may simply not be visited, so silence this long is flagged too.
pub const out_of_touch_days = 60

// The typical wait is over the questions that were heard in this many days, counting today.
pub const recent_days = 90
