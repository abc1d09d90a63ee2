// Who may do what. Every planner sees the whole grid, and each role includes those below it.
import json { Json }
import server/http
import server/saved_state { Tx }
import server/verbs
import ./cell { Change }

const finance_rank = 1

// The rank is the number that server/members keeps as a member's role.
pub table Role | rank: Int {
  manager      | 0
  finance      | finance_rank
  admin        | 2
}

pub Role is Json

// A caller who is in finance, or is an admin.
pub type Finance = verbs.HasRole<Text, finance_rank>

// A caller who manages the planners' accounts.
pub type Admin = http.Staff<Text>

pub fn is_finance(rank: Int) -> Bool { rank >= finance_rank }

pub fn is_admin(rank: Int) -> Bool { rank >= Role.admin.rank }

pub fn role_of(rank: Int) -> Role {
  Role.all.first_where(role => role.rank == rank) else panic("ranks only come from Role")
}

pub fn is_caller(tx: Tx, planner_id: Str) -> Bool { planner_id == tx.user_id }

pub fn holds_lock(tx: Tx, lock: Change) -> Bool { is_caller(tx, lock.planner_id) }

// The route and the rule both ask this, so it has a claim of its own.
pub fn may_unlock(tx: Tx, lock: Change) -> Bool {
  claim result == (lock.planner_id == tx.user_id or tx.role > Role.manager.rank)

  holds_lock(tx, lock) or is_finance(tx.role)
}
