// The brief says that each engineer keeps "a few" current tasks.
pub const max_current_tasks = 7
