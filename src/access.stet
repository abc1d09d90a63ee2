// Who may do what. Every planner sees the whole grid, and each role includes those below it.
import server/verbs

pub const finance_rank = 1
pub const admin_rank = 2

// A caller who is in finance, or is an admin.
pub type Finance = verbs.HasRole<Text, finance_rank>

pub fn is_finance(rank: Int) -> Bool { rank >= finance_rank }
