// The project's limits, in days.

// A date further back than this is more likely a slip than a question that was really kept so long.
pub const oldest_question_days = 365
