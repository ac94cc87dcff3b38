test "only a full set with no slip clears a round that moved the rim the other way" {
  doubt = doubt_after(none, :none_in_arc, :the_other_way)
  expect doubt == :moved_the_other_way
  expect doubt_after(doubt, :none_in_arc, :unknown) == :moved_the_other_way
  expect doubt_after(doubt, :none_anywhere, :unknown) == :moved_the_other_way_with_no_slip
  expect doubt_after(doubt, :seen, :unknown) == :spoke_slipped
}

test "a slip leaves a job in doubt until a later round goes as believed" {
  doubt = doubt_after(none, :seen, each(Direction.all))
  expect doubt_after(doubt, :none_anywhere, :unknown) == :spoke_slipped
  expect doubt_after(doubt, :none_in_arc, :as_believed) is none
}
