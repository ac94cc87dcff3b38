import ./samples { front, perfect }

test "the cost follows the wobble, and not the gauge's zero" {
  var readings = perfect(front)
  expect total_cost(readings, front) < 0.001
  readings[3].sideways_mm = 0.4
  slight = total_cost(readings, front)
  readings[3].sideways_mm = 0.8
  bad = total_cost(readings, front)
  expect 0.1 < slight < bad

  for edit reading in readings { reading.sideways_mm -= 99 }
  expect (total_cost(readings, front) - bad).abs() < 0.01
}

test "a tension costs more the further it is from the middle of its limits" {
  limits = front.left_tension_n
  for tension in 0..1000 {
    expect tension_cost(tension, limits) > tension_cost(tension + 1, limits)
    expect tension_cost(tension, limits) == tension_cost(2000 - tension, limits)
  }
}
