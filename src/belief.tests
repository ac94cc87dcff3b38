fn two_unknowns() -> Belief {
  Belief { means: [1.0, 1.0], covariance: [[1.0, 0.0], [0.0, 1.0]] }
}

test "a measurement as sure as the estimate moves it halfway" {
  var belief = two_unknowns()
  belief.observe([1.0, 0.0], 2.0, noise: 1.0)
  expect belief.means == [1.5, 1.0] and belief.covariance == [[0.5, 0.0], [0.0, 1.0]]
}

test "a sum and a difference give both unknowns" {
  var belief = two_unknowns()
  belief.observe([1.0, 1.0], 2.5, noise: 0.001)
  belief.observe([1.0, -1.0], 1.5, noise: 0.001)
  expect (belief.means[0] - 2.0).abs() < 0.001 and (belief.means[1] - 0.5).abs() < 0.001
}

test "a wild measurement counts for little" {
  var belief = two_unknowns()
  belief.observe([1.0, 0.0], 101.0, noise: 0.1)
  expect belief.means[0] < 1.1
}
