// Returns the round at which a wheel is given up, if it has these costs and these newtons outside
// its limits at every fifth round. Each list then stays at its last figure.
fn given_up_at(costs: [F64], outside: [F64]) -> Int {
  full_sets = List.filled_by(30, i => Milestone {
    round: 5 * i,
    cost: costs[min(i, costs.size - 1)],
    newtons_outside: outside[min(i, outside.size - 1)],
  })

  var best = full_sets[0]
  for now in full_sets[1..] {
    best = best.after(now, 32)
    if best.has_run_out(now.round) { return now.round }
  }

  panic("it's never given up")
}

test given_up_at {
  [100.0], [0.0]                      => 10
  [100.0, 96.0], [0.0]                => 10
  [100.0, 94.0], [0.0]                => 15
  [100.0, 109.0], [0.0]               => 10
  [100.0, 111.0], [0.0]               => 20
  [100.0, 111.0, 100.0], [0.0]        => 20
  [100.0, 100.0, 111.0], [0.0]        => 20
  [100.0, 111.0, 94.0], [0.0]         => 20
  [100.0, 300.0, 200.0, 150.0], [0.0] => 25
  [100.0], [100.0, 96.0]              => 10
  [100.0], [100.0, 94.0, 88.0]        => 20
}

test "a wheel that only gets worse is given up after two fresh starts" {
  expect given_up_at(List.filled_by(20, i => 2.0.powi(i)), [0.0]) == 30
}

test "trading one figure for the other and back isn't progress" {
  costs = List.filled_by(30, i => if i % 2 == 0 { 100.0 } else { 108.0 })
  outside = List.filled_by(30, i => if i % 2 == 0 { 50.0 } else { 0.0 })
  expect given_up_at(costs, outside) == 15
}
