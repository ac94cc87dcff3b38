import ./samples { front, perfect, rear }

test "a runout may equal its tolerance, wherever the gauge's zero is" {
  var readings = perfect(front)
  for edit reading in readings { reading.sideways_mm = 7 }
  readings[0].sideways_mm = 7.25
  readings[31].sideways_mm = 6.75
  readings[5].roundness_mm = -0.5
  expect meets_standard(readings, front)

  if each(true, false) {
    readings[31].sideways_mm = 6.749
  } else {
    readings[6].roundness_mm = 0.001
  }

  expect not meets_standard(readings, front)
}

test "odd spokes have the right side's limits, and even spokes the left's" {
  var readings = perfect(rear)
  for (spoke, tension) in [(1, 1000), (2, 1000), (3, 999), (4, 600), (5, 1400), (7, 1401)] {
    readings[spoke - 1].tension_n = tension
  }

  expect findings(readings, rear).spokes_outside_limits == [2, 3, 7]
  expect not meets_standard(readings, rear)
}

test "a full set has every spoke" {
  var readings = perfect(front)
  expect is_full_set(readings, 32) and not is_full_set(readings[..31], 32)
  readings[31].spoke = 31
  expect not is_full_set(readings, 32)
}
