// The stored data, and the rules that it follows. Rows are kept in memory, and each change is
// synced to a log on disk before its response is sent. Everyone in the workshop may see all of it.
import server/saved_state { Tx }
import server/store
import ./wheel { WheelType }

// Other mechanics have role 0.
pub const head_mechanic = 1

pub type State { pub wheel_types: store.Table<Text, WheelType> = store.Table() }
pub State is store.Tables

pub const database = saved_state.Database<State>.new()

pub State is saved_state.Stored {
  keeps_members = true

  // This runs after every change, whichever route made it. If a rule is broken, nothing is saved.
  fn rules(before: State, after: State, edit tx: Tx) {
    State { wheel_types } = after  // A new table won't compile until it's listed here.

    by_head = wheel_types.all_changes(before.wheel_types, (_, _, _) => tx.role >= head_mechanic)
    tx.guard_rule("only the head mechanic changes wheel types", by_head)
  }
}
