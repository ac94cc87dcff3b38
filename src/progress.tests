// Returns the round at which a wheel is given up, if it has these costs at every fifth round and
// then stays at the last one.
fn given_up_at(costs: [F64]) -> Int {
  var best = Milestone { round: 0, cost: costs[0] }, round = 0
  while not best.has_run_out(round) {
    round += 5
    best = best.after(Milestone { round, cost: costs[min(round / 5, costs.size - 1)] }, 32)
  }

  round
}

test given_up_at {
  [100.0]                      => 10
  [100.0, 96.0]                => 10
  [100.0, 94.0]                => 15
  [100.0, 109.0]               => 10
  [100.0, 111.0]               => 20
  [100.0, 111.0, 100.0]        => 20
  [100.0, 100.0, 111.0]        => 20
  [100.0, 111.0, 94.0]         => 20
  [100.0, 300.0, 200.0, 150.0] => 25
}

test "a wheel that only gets worse is given up after two fresh starts" {
  expect given_up_at(List.filled_by(20, i => 2.0.powi(i))) == 30
}
