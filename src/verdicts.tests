// Whole jobs on awkward wheels. A sound rim has to pass, and a hopeless one has to be given up.
import random
import ./bench { rough_repair_n, Bench }
import ./estimate { Estimate }
import ./feedback { Feedback, MadeTurn }
import ./mechanic { Mechanic }
import ./progress { patience }
import ./readings { meets_standard, Reading }
import ./round { QuarterTurns, Turn }
import ./samples { coarse_and_tight, demo, dished, front, perfect, rear, with_tensions }
import ./task { Reason }
import ./test_wheels { after_turns, to_mm, unchanging, Dummy }
import ./wheel { all_spokes, Limits, QuarterTurn, SpokeCount, WheelType }

// Sound rims whose spokes are outside their limits.

test "a wheel that's slack or overtight all around is brought within its limits" {
  quarters = each(-18.0, 8.0)
  var bench = Bench(front, seed: 1, pull: 1.0, disorder: 1.0)
  bench.repairs_to_n = rough_repair_n
  for spoke in 1..=32 { bench.turn(spoke, quarters) }
  var mechanic = Mechanic(front, bench)
  expect mechanic.finish() == :passed
}

test "a straight rim with a tight tolerance isn't replaced for one side's slack spokes" {
  tight = WheelType { ..front, sideways_tolerance_mm: 0.2 }
  var mechanic = Mechanic(tight, Bench.exact(tight))
  mechanic.wheel.set_tensions(790.0, 1180.0)
  expect mechanic.finish() == :passed
}

test "a straight rim that turns move a long way isn't replaced for six slack spokes" {
  var mechanic = Mechanic(coarse_and_tight, Bench.exact(coarse_and_tight, pull: 2.0))
  for spoke in [1, 7, 13, 19, 25, 31] { mechanic.wheel.points[spoke - 1].tension_n = 890.0 }
  expect mechanic.finish() == :passed
}

test "a straight rim passes, whichever evenly spaced spokes are just outside their limits" {
  wheel_type = WheelType { ..coarse_and_tight, spokes: each(24, 36, 48) }
  (first, apart, tension_n) = (each(0, 1), each(2, 3, 4, 6), each(890.0, 1110.0))
  var mechanic = Mechanic(wheel_type, Bench.exact(wheel_type, pull: 2.0))
  for at in first..wheel_type.spokes by apart { mechanic.wheel.points[at].tension_n = tension_n }
  expect mechanic.finish() == :passed
}

test "a straight rear wheel that's evenly tensioned passes" {
  var mechanic = Mechanic(dished, Bench.exact(dished))
  expect mechanic.finish() == :passed
}

test "a straight rear wheel passes from any even tension, with or without noise" {
  (left_min, right_min, width) = each((600, 1000, 300), (500, 1100, 300), (700, 1100, 200))
  wheel_type = WheelType {
    ..front,
    spokes: each(32, 36),
    left_tension_n: Limits { min: left_min, max: left_min + width },
    right_tension_n: Limits { min: right_min, max: right_min + width },
  }

  (tension_n, is_noisy) = (50 * each(10..=24), each(false, true))
  var bench = if is_noisy {
    Bench(wheel_type, seed: tension_n, pull: 1.0, disorder: 0.0)
  } else {
    Bench.exact(wheel_type)
  }

  bench.set_tensions(F64(tension_n), F64(tension_n))
  var mechanic = Mechanic(wheel_type, bench)
  expect mechanic.finish(most_rounds: 100) == :passed
}

test "slow but steady progress on a large wheel isn't given up on" {
  wheel_type = WheelType { ..front, spokes: 144, quarter_turn: QuarterTurn { tension_n: 15 } }
  readings = perfect(wheel_type).map(it => Reading { ..it, tension_n: 100 })
  var mechanic = Mechanic(wheel_type, Dummy { readings, response: :own_tension_only(15) })
  mechanic.measures_all = true
  while mechanic.truing.rounds <= patience { mechanic.step() }
  expect mechanic.verdict is none
}

// Each baseline is how many rounds the 40 wheels took in all, back when a job got no fresh starts
// and only a lower cost counted as progress. They may now take a tenth more.
test "patience with awkward wheels doesn't slow down ordinary ones" {
  (disorder, baseline_rounds) = each((1.5, 124), (3.0, 312))
  var rounds = 0
  for seed in 0..40 {
    var mechanic = Mechanic(front, Bench(front, seed, pull: 1.0, disorder))
    expect mechanic.finish() == :passed
    rounds += mechanic.truing.rounds
  }

  expect rounds <= baseline_rounds + baseline_rounds / 10
}

// Sound rims that are set back.

fn turns_on_all(count: SpokeCount, quarter_turns: QuarterTurns) -> Feedback {
  Feedback { made: all_spokes(count).map(spoke => MadeTurn { spoke, quarter_turns }) }
}

test "a straight rim isn't replaced while its spokes come back from all being loosened" {
  wheel_type = WheelType { ..front, spokes: 40 }
  readings = perfect(wheel_type)
    .map(it => Reading { ..it, tension_n: if it.spoke == 5 { 790 } else { 950 } })

  var mechanic = Mechanic(wheel_type, Dummy { readings, response: :own_tension_only(50) })
  mechanic.step()
  for edit it in mechanic.wheel.readings { it.tension_n -= 200 }
  mechanic.send(mechanic.wheel.readings, turns_on_all(40, -4))
  expect mechanic.finish() == :passed
}

test "a sound wheel passes, whenever it's set back, and whether or not that's reported" {
  (quarters, is_reported, seed) = (each(-4, 4), each(true, false), each(0..2))
  setbacks: List<Int> = each([2], [3], [2, 12], [2, 17])
  wheel_type = WheelType { ..front, spokes: 48 }
  var mechanic = Mechanic(wheel_type, Bench(wheel_type, seed, pull: 1.0, disorder: 0.0))
  start_n = 1000.0 + 25.0 * F64(quarters)
  mechanic.wheel.set_tensions(start_n, start_n)
  for spoke in [5, 20, 35] { mechanic.wheel.turn(spoke, F64(quarters)) }

  // At each of these steps, every spoke is turned in place of the adjustments.
  feedback = turns_on_all(48, if is_reported { quarters } else { 0 })
  for step in setbacks {
    while mechanic.steps + 1 < step { mechanic.step() }
    for spoke in 1..=48 { mechanic.wheel.turn(spoke, F64(quarters)) }
    mechanic.send(mechanic.wheel.measure_all(), feedback)
  }

  expect mechanic.verdict is none and mechanic.finish() == :passed
}

// Rims that can only just pass.

test "a rim that's one safe quarter turn from passing isn't replaced" {
  var readings = perfect(front)
  readings[0].sideways_mm = 0.55
  var mechanic = Mechanic(front, Dummy { readings, response: :as_guessed(front) })
  expect mechanic.finish() == :passed
}

// Tries every round that a mechanic could be given: up to a whole turn each way, on each of four
// neighboring spokes. A round that ends with every tension within its limits is a safe one.
fn has_passing_round(readings: [Reading], estimate: Estimate, wheel_type: WheelType) -> Bool {
  for first in 0..wheel_type.spokes {
    for code in 0..9 * 9 * 9 * 9 {
      turns = List.filled_by(4, i => {
        Turn { spoke: (first + i) % wheel_type.spokes + 1, quarter_turns: code / 9.pow(i) % 9 - 4 }
      })

      if meets_standard(after_turns(readings, turns, estimate, wheel_type), wheel_type) {
        return true
      }
    }
  }

  false
}

// Both gauges and the tensions are scattered over a little more than what's allowed.
fn borderline(wheel_type: WheelType, seed: Int) -> List<Reading> {
  var rng = random.new(seed)
  perfect(wheel_type).map(reading => Reading {
    spoke: reading.spoke,
    sideways_mm: to_mm(1.6 * rng.float() * F64(wheel_type.sideways_tolerance_mm)),
    roundness_mm: to_mm(1.3 * rng.float() * F64(wheel_type.roundness_tolerance_mm)),
    tension_n: reading.tension_n - 220 + rng.below(441),
  })
}

test "no rim is replaced for want of a safe turn, if some round is predicted to pass it" {
  (wheel_type, seed) = (
    each(demo, WheelType {
      ..rear,
      spokes: 10,
      sideways_tolerance_mm: 1.5,
      roundness_tolerance_mm: 1,
    }),
    each(0..12),
  )

  readings = borderline(wheel_type, seed)
  var mechanic = Mechanic(wheel_type, Dummy { readings, response: :as_guessed(wheel_type) })
  verdict = mechanic.finish()

  // This leaves the gauges' last digit for rounding.
  strict = WheelType {
    ..wheel_type,
    sideways_tolerance_mm: wheel_type.sideways_tolerance_mm - 0.001,
    roundness_tolerance_mm: wheel_type.roundness_tolerance_mm - 0.001,
  }

  if verdict is :replace_rim(:no_safe_turn_helps) {
    expect not has_passing_round(mechanic.truing.latest, mechanic.truing.estimate, strict)
  }
}

// Rims that are given up.

test "a rim with a sharp kink is to be replaced" {
  (kink_mm, reason) = each((0.7, Reason.no_safe_turn_helps), (5.0, Reason.turns_stopped_helping))
  var mechanic = Mechanic(front, Bench(front, seed: 1, pull: 1.0, disorder: 1.0))
  mechanic.wheel.points[9].sideways_mm += kink_mm
  expect mechanic.finish() == :replace_rim(reason)
}

const most_steps_when_bent = 34

test "a bent rim is given up in good time" {
  var bench = Bench.exact(front)
  for (spoke, mm) in [(32, 2.0), (1, 4.0), (2, 2.0)] { bench.points[spoke - 1].sideways_mm = mm }
  var mechanic = Mechanic(front, bench)
  expect mechanic.finish(most_steps: most_steps_when_bent) is :replace_rim(_)
}

test "a rim that no turn changes is given up after ten rounds" {
  var mechanic = Mechanic(front, Bench.exact(front, pull: 0.0))
  mechanic.wheel.points[0].sideways_mm = 3.0
  expect mechanic.finish() is :replace_rim(_) and mechanic.steps == 13
}

test "a job ends even if its wheel is set back over and over" {
  var mechanic = Mechanic(front, Bench.exact(front))
  mechanic.wheel.points[0].sideways_mm = 1.0
  between = each(1, 2, 5, 11, 14)

  // Each of its three starts may take as long as a bent rim's job.
  most_steps = 3 * most_steps_when_bent
  verdict = mechanic.finish_with(most_rounds: most_steps, most_steps, it => {
    if (it.steps + 1) % between == 0 { it.wheel.set_tensions(700.0, 700.0) }
  })

  expect verdict is :replace_rim(_)
}

test "a wheel that never improves gets a full set every five rounds, and is given up after ten" {
  var mechanic = Mechanic(front, unchanging(with_tensions(front, [(1, 100)])))
  var full_sets_after = List<Int>()
  verdict = mechanic.finish_with(it => {
    if it.truing.task.adjustments.is_empty() { full_sets_after.push(it.truing.rounds) }
  })

  expect verdict == :replace_rim(:turns_stopped_helping) and full_sets_after == [0, 5, 10]
}

test "a repair starts the ten rounds again, and keeps what has been learned" {
  rounds_at_repair = each(0, 3, 10)
  var mechanic = Mechanic(front, unchanging(with_tensions(front, [(1, 100)])))
  while mechanic.truing.rounds < rounds_at_repair { mechanic.step() }

  learned = copy mechanic.truing.estimate
  mechanic.measures_all = true
  mechanic.send(mechanic.measure(), Feedback { repaired: [20] })
  expect mechanic.truing.rounds == rounds_at_repair and mechanic.truing.estimate == learned
  _ = mechanic.finish(most_rounds: rounds_at_repair + 9)
  expect mechanic.truing.rounds == rounds_at_repair + 10
}
