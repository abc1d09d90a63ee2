// The stored data, and the rules that it follows. Rows are kept in memory, and each change is
// synced to a log on disk before its response is sent.
import server/saved_state { Tx }
import server/store
import ./access
import ./place { Axes, Axis, Name }

pub type State {
  pub names: store.Table<(Text, Text), Name> = store.Table(),  // by axis and name
}

pub State is store.Tables

pub const database = saved_state.Database<State>.new()

pub fn State.axes(self) -> Axes {
  Axes {
    departments: @names_along(:department),
    locations: @names_along(:location),
    quarters: @names_along(:quarter),
  }
}

fn State.names_along(self, axis: Axis) -> List<Name> { @names.all().under(axis.name).values() }

pub State is saved_state.Stored {
  keeps_members = true

  // This runs after every change, whichever route made it. If a rule is broken, nothing is saved.
  fn rules(before: State, after: State, edit tx: Tx) {
    // A new table won't compile until it's listed here.
    State { names } = after

    by_finance = access.is_finance(tx.role) or names.all_changes(before.names, (_, _, _) => false)
    tx.guard_rule("only finance changes the axes", by_finance)
  }
}
