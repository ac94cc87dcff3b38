// An estimate of several unknown numbers, which is corrected one measurement at a time. It's a
// Kalman filter for values that don't change.

pub data Belief {
  means: List<F64>,
  covariance: List<List<F64>>,  // how unsure each mean is, and which are likely to be off together
}

// A measurement that misses its prediction by more standard deviations than this may be a slip of
// the gauge or the keyboard. The further off it is, the less it counts.
const believable_miss = 3.0

pub fn dot(a: [F64], b: [F64]) -> F64 {
  var total = 0.0
  for i, x in a { total += x * b[i] }
  total
}

// Takes in a measurement of the sum of the unknowns, each multiplied by its weight. `noise` is the
// measurement's standard deviation.
pub fn Belief.observe(edit self, weights: [F64], measured: F64, noise: F64) {
  require weights.size == @means.size and noise > 0.0

  shares = @covariance.map(row => dot(row, weights))
  miss = measured - dot(@means, weights)
  variance = max(dot(shares, weights) + noise * noise, (miss / believable_miss).powi(2))
  for i, share in shares {
    @means[i] += share * miss / variance
    for j, other in shares { @covariance[i][j] -= share * other / variance }
  }
}

// Returns the same belief about unknowns that are `factor` times as large.
pub fn Belief.scaled(self, factor: F64) -> Belief {
  Belief {
    means: @means.map(mean => mean * factor),
    covariance: @covariance.map(row => row.map(it => it * factor * factor)),
  }
}
