import ./samples { front, perfect }
import ./wheel { all_spokes, Mm, QuarterTurn }

fn plan_for(readings: [Reading]) -> Plan {
  plan(readings, [], front, Estimate(front), 4) else panic("there's no plan")
}

// A rim that leans to the right around one spoke, a little further on one side than on the other.
fn bent_at(spoke: Spoke) -> List<Reading> {
  bend: [Mm; 6] = [0.2, 0.7, 1.2, 1.1, 0.6, 0.3]
  var readings = perfect(front)
  for i, mm in bend { readings[ring.step(spoke, i - 2, 32) - 1].sideways_mm = mm }
  readings
}

test "a rim that leans right has the right spoke there loosened, and left ones tightened" {
  found = plan_for(bent_at(15))
  expect found.gain > 0.0
  expect found.adjustments.any(it => it.spoke == 15 and it.quarter_turns < 0)
  for adjustment in found.adjustments {
    expect ring.distance(adjustment.spoke, 15, 32) <= 2
    if side_of(adjustment.spoke) is :left { expect adjustment.quarter_turns > 0 }
  }
}

test "a bend gets the same turns anywhere, even across the last spoke and the first" {
  shift = 2 * each(0..16)
  (expected, found) = (plan_for(bent_at(15)), plan_for(bent_at(ring.step(15, shift, 32))))
  expect found.arc == expected.arc.map(spoke => ring.step(spoke, shift, 32))
  expect found.adjustments == expected.adjustments.map(adjustment => {
    Adjustment { ..adjustment, spoke: ring.step(adjustment.spoke, shift, 32) }
  })
}

test "a spoke at its maximum isn't tightened, however much that would help" {
  var readings = bent_at(15)
  for edit reading in readings { reading.tension_n = 1200 }
  expect plan_for(readings).adjustments.all(adjustment => adjustment.quarter_turns < 0)
}

test "a slack spoke is tightened, even if one round can't bring it within its limits" {
  var readings = perfect(front)
  readings[31].tension_n = 100
  expect plan_for(readings).adjustments
    .has(Adjustment { spoke: 32, quarter_turns: 4, predicted_tension_n: 300 })
}

test "there's no plan if every turn would cross a limit" {
  coarse = WheelType { ..front, quarter_turn: QuarterTurn { tension_n: 201 } }
  expect plan(bent_at(15), [], coarse, Estimate(coarse), 4) is none
}

test "any readings get a few safe turns, and an arc with all that they move" (
  changes: List<Reading>,
  guess: QuarterTurn,
) {
  wheel_type = WheelType { ..front, spokes: 16, quarter_turn: guess }
  var readings = perfect(wheel_type)
  for change in changes {
    spoke = change.spoke % 16 + 1
    readings[spoke - 1] = Reading { ..change, spoke }
  }

  planned = plan(readings, [], wheel_type, Estimate(wheel_type), 4)
  expect (planned is not none) == can_turn_any(readings, wheel_type, Estimate(wheel_type))

  found = planned else return
  expect 1 <= found.adjustments.size <= 4
  for Adjustment { spoke, quarter_turns, predicted_tension_n } in found.adjustments {
    tension = readings[spoke - 1].tension_n
    expect predicted_tension_n == tension + quarter_turns * guess.tension_n
    expect min(tension, 800) <= predicted_tension_n <= max(tension, 1200)
    for steps in -2..=2 { expect found.arc.has((spoke + 15 + steps) % 16 + 1) }
  }
}

test "a plan to pass now may end right on a tolerance and on a tension limit" {
  // Loosening spoke 1 moves the rim by 0.12 there, and by 0.111 at the low spot beside it. No other
  // spoke has room for a turn.
  tight = WheelType { ..front, quarter_turn: QuarterTurn { tension_n: 201 } }
  var readings = perfect(tight)
  readings[0] = Reading { spoke: 1, sideways_mm: 0.3, roundness_mm: 0, tension_n: 1001 }
  readings[31].sideways_mm = -0.209
  expect plan(readings, [], tight, Estimate(tight), 4, :pass_now)?.adjustments
    == [Adjustment { spoke: 1, quarter_turns: -1, predicted_tension_n: 800 }]

  // Each of these alone would still fail the wheel.
  match each(0..4) {
    0 => readings[31].sideways_mm = -0.21
    1 => readings[0].tension_n = 1000
    2 => readings[16].tension_n = 799
    else => readings[16].roundness_mm = 0.501
  }

  expect plan(readings, [], tight, Estimate(tight), 4, :pass_now) is none
}

test "a stuck spoke isn't turned, even if that would pass the wheel" {
  aim = each(Aim.all)
  var readings = perfect(front)
  readings[0].sideways_mm = 0.52
  for stuck in [List<Spoke>(), [1], [32, 1, 2]] {
    found = plan(readings, stuck, front, Estimate(front), 4, aim) else panic("there's no plan")
    expect found.adjustments.all(adjustment => not stuck.has(adjustment.spoke))
  }

  expect plan(readings, all_spokes(32), front, Estimate(front), 4, aim) is none
}
