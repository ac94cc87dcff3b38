// These tests break each rule in `State.rules` on purpose. The routes never do, so nothing else
// would notice if a rule were weakened or removed.
import ./samples { front }

// Returns whether the rules let an ordinary mechanic make this edit.
fn is_allowed(before: State, make_edit: fn(edit State)) -> Bool {
  var after = copy before, tx = saved_state.fake_tx("ann", Moment.epoch())
  make_edit(edit after)
  saved_state.run_rules(before, after, edit tx)
  tx.broken_rule is none
}

test "only the head mechanic changes wheel types" {
  var before = State {}
  before.wheel_types.insert("front", front)
  expect is_allowed(before, _ => {})
  expect not is_allowed(before, state => state.wheel_types.insert("rear", front))
  expect not is_allowed(before, state => state.wheel_types.remove("front"))
  changed = WheelType { ..front, sideways_tolerance_mm: 9 }
  expect not is_allowed(before, state => state.wheel_types.put("front", changed))
}
