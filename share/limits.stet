// The brief says that each engineer keeps "a few" current tasks.
pub const max_current_tasks = 7

// A finished task is listed for a week, and can be reopened for as long.
pub const recent = 168h
