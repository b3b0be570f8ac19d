// Why a job can't be changed, for the server's refusals and the screens that get there first.
pub const job_is_deleted = "That job has been deleted."

pub fn job_is_done(title: Str) -> Text { "“{title}” has been marked as done." }
