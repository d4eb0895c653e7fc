// The project's limits, in days.

// A date further back than this is more likely a slip than a question that was really kept so long.
pub const oldest_question_days = 365

// A village is falling behind, and then neglected, once it has waited this long for anything.
pub const behind_days = 14
pub const neglected_days = 30
