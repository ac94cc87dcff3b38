// Whole jobs in which there's something to learn about the wheel, or something to be fooled by.
import random
import ./bench { elastic_rim, lopsided_rim, rough_repair_n, stiff_rim, Bench }
import ./estimate { Estimate, Summary }
import ./mechanic { Mechanic }
import ./samples { front, front_36, high_tension_guess, low_guess, perfect, rear }
import ./truing { Truing }
import ./wheel { all_spokes, side_of, QuarterTurn, Side, WheelType }

fn is_near(learned: F64, truth: F64) -> Bool { 0.7 < learned / truth < 1.3 }

// Returns whether the wheel has passed, and was never bent over 4 mm more than it started.
fn is_unharmed(mechanic: Mechanic<Bench>) -> Bool {
  runouts_mm = mechanic.wheel.runouts_mm
  mechanic.verdict == :passed and runouts_mm.all(mm => mm - runouts_mm[0] <= 4.0)
}

// Does the jobs on 100 noisy wheels with elastic rims.
fn noisy_jobs(wheel_type: WheelType, pull: F64, sideways_sign: F64 = 1.0) -> List<Mechanic<Bench>> {
  List.filled_by(100, seed => {
    var bench = Bench(wheel_type, seed, pull, disorder: 1.5 / pull, neighbors: elastic_rim)
    bench.sideways_sign = sideways_sign
    var mechanic = Mechanic(wheel_type, bench)
    _ = mechanic.finish()
    mechanic
  })
}

test "ordinary elastic rims all pass, most of them within seven steps" {
  jobs = noisy_jobs(front_36, pull: 1.0)
  expect jobs.all(is_unharmed) and jobs.count(it => it.steps <= 7) > 50
}

// Wheels that aren't as their type guesses.

test "a sound wheel is straightened, though it responds less or more than was guessed" {
  (wheel_type, pull, seed) = (each(front, rear), each(0.4, 1.0, 2.5), each(0..5))
  var mechanic = Mechanic(wheel_type, Bench(wheel_type, seed, pull, disorder: 3.0 / pull))
  expect mechanic.finish() == :passed and mechanic.truing.rounds <= 20

  estimate = mechanic.truing.estimate
  expect is_near(estimate.movement(:right, 0).sideways_mm, 0.1 * pull)
  expect is_near(F64(estimate.tension_per_turn(:right, wheel_type)), 50.0 * pull)
}

test "an elastic rim passes, though a turn does five times as much as its type guesses" {
  var mechanic = Mechanic(low_guess, Bench.exact(low_guess, pull: 2.0, neighbors: elastic_rim))
  mechanic.wheel.turn(1, 4.0)
  expect mechanic.finish(most_steps: 15) == :passed
  expect is_near(mechanic.truing.estimate.movement(:right, 0).sideways_mm, 0.2)
}

test "noisy elastic rims pass unharmed, though a turn does five times what their type guesses" {
  expect noisy_jobs(low_guess, pull: 2.0).count(is_unharmed) >= 95
}

test "a tension guess that's five times too high is corrected, unless the nipples are stripped" {
  var mechanic = Mechanic(high_tension_guess, Bench.exact(high_tension_guess))
  mechanic.wheel.turn(1, 3.0)
  mechanic.wheel.turn(2, -3.0)
  mechanic.step()

  (turns, are_stripped) = (copy mechanic.truing.task.adjustments, each(false, true))
  if are_stripped { mechanic.send(mechanic.measure()) } else { mechanic.step() }
  expect mechanic.verdict is none
  estimate = mechanic.truing.estimate
  learned = Side.all.map(side => estimate.tension_per_turn(side, high_tension_guess))
  if are_stripped {
    expect learned == [250, 250]
  } else {
    expect turns.all(it => 63 <= learned[Int(side_of(it.spoke))] <= 125)
    expect mechanic.finish() == :passed
  }
}

test "a sound wheel passes, though its type's tension guess is far too high" {
  var mechanic = Mechanic(high_tension_guess, Bench.exact(high_tension_guess))
  var rng = random.new(each(0..30))
  for spoke in 1..=32 { mechanic.wheel.turn(spoke, 1.5 * rng.normal()) }
  expect mechanic.finish() == :passed
}

test "a rim isn't condemned on a guess that a quarter turn is too coarse" {
  coarse = WheelType { ..front, quarter_turn: QuarterTurn { sideways_mm: 1, roundness_mm: 0.3 } }
  var truing = Truing(coarse), readings = perfect(coarse)
  readings[0].sideways_mm = 0.51
  expect truing.submit(readings, coarse) is none and not truing.task.adjustments.is_empty()
}

test "a rim isn't condemned on a coarse guess because slips spoiled its first two rounds" {
  coarse = WheelType { ..front, quarter_turn: QuarterTurn { sideways_mm: 3, roundness_mm: 1 } }
  var mechanic = Mechanic(coarse, Bench.exact(coarse))
  mechanic.wheel.turn(1, 3.0)
  mechanic.wheel.turn(2, -3.0)
  mechanic.step()
  mechanic.measures_all = true
  for spoke in [16, 19] { mechanic.step_with(it => it.wheel.turn(spoke, -3.0)) }
  mechanic.measures_all = false
  expect mechanic.verdict is none and mechanic.finish() == :passed
}

// A mechanic's mistakes.

test "a mistyped reading doesn't cost a sound wheel its rim" {
  var mechanic = Mechanic(front, Bench(front, each(0..5), pull: 1.0, disorder: 3.0))
  mechanic.step()
  mechanic.wheel.adjust(mechanic.truing.task.adjustments)
  var mistyped = mechanic.measure()
  mistyped[5].sideways_mm *= 10
  mechanic.send(mistyped)
  expect mechanic.verdict is none and mechanic.finish() == :passed
}

test "a first round that's made backward doesn't cost a sound wheel its rim" {
  var mechanic = Mechanic(front, Bench(front, each(0..10), pull: 1.0, disorder: 3.0))
  mechanic.step()
  for it in mechanic.truing.task.adjustments {
    mechanic.wheel.turn(it.spoke, F64(-it.quarter_turns))
  }

  mechanic.send(mechanic.measure())
  Truing { task, rounds, estimate, .. } = mechanic.truing
  expect task.check_direction and rounds == 0 and estimate == Estimate(front)
  expect mechanic.finish() == :passed
}

test "an elastic rim passes, though its first round is skipped and that isn't reported" {
  var mechanic = Mechanic(front_36, Bench.exact(front_36, neighbors: elastic_rim))
  for (spoke, quarters) in each([(1, 6.0), (7, 4.0)], [(1, 4.0), (5, -6.0)]) {
    mechanic.wheel.turn(spoke, quarters)
  }

  mechanic.step()
  mechanic.send(mechanic.measure())
  expect mechanic.finish(most_steps: 25) == :passed
  expect is_near(mechanic.truing.estimate.movement(:right, 0).sideways_mm, 0.1)
}

// Spokes that are loose, or go slack by themselves.

test "taking up a loose spoke's play doesn't teach that turns hardly move the rim" {
  var bench = Bench(front, seed: 1, pull: 1.0, disorder: 1.0)
  bench.repairs_to_n = rough_repair_n
  bench.unscrew(9, play: 16.0)
  var mechanic = Mechanic(front, bench)
  expect mechanic.finish() == :passed
  expect is_near(mechanic.truing.estimate.movement(:right, 0).sideways_mm, 0.1)
}

test "whichever spokes are loose, a sound wheel passes, and its own response is learned" {
  (loose, play, pull, seed) = (each(1, 4), each(4.0, 24.0), each(0.6, 1.5), each(0..3))
  var bench = Bench(front, seed, pull, disorder: 2.0 / pull)
  bench.repairs_to_n = rough_repair_n
  var rng = random.new(seed), spokes = all_spokes(32)
  rng.shuffle(edit spokes)
  for spoke in spokes[..loose] { bench.unscrew(spoke, play) }
  var mechanic = Mechanic(front, bench)
  expect mechanic.finish() == :passed

  estimate = mechanic.truing.estimate
  for (side, sideways_mm) in [(Side.left, -0.14), (Side.right, 0.1)] {
    expect is_near(estimate.movement(side, 0).sideways_mm, sideways_mm * pull)
    expect is_near(estimate.movement(side, 0).roundness_mm, -0.03 * pull)
    expect is_near(F64(estimate.tension_per_turn(side, front)), 50.0 * pull)
  }
}

// Returns whether tightening a spoke is believed to pull the rim to that spoke's side, and in.
fn knows_directions(mechanic: Mechanic<Bench>) -> Bool {
  Summary { left_spoke, right_spoke } = mechanic.truing.estimate.summary(mechanic.wheel_type)
  left_spoke.sideways_mm[0] < 0 < right_spoke.sideways_mm[0]
    and left_spoke.roundness_mm[0] < 0
    and right_spoke.roundness_mm[0] < 0
}

test "a spoke that breaks or slips in the first round doesn't cost a sound wheel its rim" {
  slips_to = each(0.0, 300.0)
  var mechanic = Mechanic(front_36, Bench.exact(front_36))
  mechanic.wheel.turn(1, 8.0)
  mechanic.step()
  expect mechanic.truing.task.adjustments.map(it => (it.spoke, it.quarter_turns))
    == [(1, -2), (2, 2), (3, -2), (4, -2)]

  mechanic.step_with(it => it.wheel.mend(36, slips_to))
  expect mechanic.verdict is none and knows_directions(mechanic)
  if slips_to == 0.0 {
    expect mechanic.truing.task.repair == [36]
    mechanic.step()
    expect mechanic.verdict is none
  }

  expect mechanic.finish() == :passed
}

// Does a whole job, in which `slip` happens once, before the measuring at this step. The wheel has
// to pass, and no turn may ever be believed to work backward.
fn expect_slip_is_harmless(
  wheel_type: WheelType,
  take bench: Bench,
  step: Int,
  slip: fn(edit Bench),
) {
  var mechanic = Mechanic(wheel_type, bench)
  verdict = mechanic.finish_with(most_steps: 40, it => {
    expect knows_directions(it)
    if it.steps + 1 == step { slip(edit it.wheel) }
  })

  expect verdict == :passed and knows_directions(mechanic)
}

// The spoke may be a turned one, another in the arc, or one that isn't measured at all.
test "whichever spoke goes slack, and however far, no turn is believed to work backward" {
  (spoke, lost_n, step) = (each(1..=20), each(100.0, 200.0, 400.0, 700.0, 2000.0), each(2, 3))
  wheel_type = WheelType { ..front, spokes: 20 }
  var bench = Bench(wheel_type, seed: spoke, pull: 1.0, disorder: 1.0)
  bench.turn(each(1, 2), 8.0)
  expect_slip_is_harmless(wheel_type, bench, step, it => it.slip(spoke, lost_n))
}

test "whichever spoke of an elastic rim goes slack, no turn is believed to work backward" {
  (spoke, slips_to) = (each(1..=36), each(0.0, 300.0))
  var bench = Bench.exact(front_36, neighbors: elastic_rim)
  bench.turn(1, 8.0)
  expect_slip_is_harmless(front_36, bench, step: 2, it => it.mend(spoke, slips_to))
}

test "a spoke that slips at every round is never taken for turns that work backward" {
  (spoke, lost_n) = (each(1..=32), each(50.0, 100.0, 150.0, 400.0))
  var mechanic = Mechanic(front, Bench(front, seed: spoke, pull: 1.0, disorder: 1.0))
  mechanic.wheel.turn(1, each(4.0, 8.0))
  while mechanic.verdict is none and mechanic.truing.rounds < 6 {
    mechanic.step_with(it => {
      if not it.truing.task.adjustments.is_empty() { it.wheel.slip(spoke, lost_n) }
    })

    expect knows_directions(mechanic)
  }
}

// Gauges that really read the other way. Without these, the tests of slips could be met by never
// learning a direction.

test "a wheel whose sideways gauge reads the other way around still passes" {
  var mechanic = Mechanic(front, Bench(front, each(0..10), pull: 1.0, disorder: 3.0))
  mechanic.wheel.sideways_sign = -1.0
  expect mechanic.finish() == :passed
  expect mechanic.truing.estimate.movement(:right, 0).sideways_mm < 0.0
}

test "an elastic rim passes unharmed, though its sideways gauge reads the other way" {
  (neighbors, first_quarters, second_quarters) =
    each((elastic_rim, 8.0, 0.0), (elastic_rim, 3.0, -3.0), (lopsided_rim, 8.0, 0.0))

  var bench = Bench.exact(front_36, pull: 1.0, neighbors)
  bench.sideways_sign = -1.0
  bench.turn(1, first_quarters)
  bench.turn(2, second_quarters)
  var mechanic = Mechanic(front_36, bench)
  expect mechanic.finish(most_steps: 20) == :passed
  expect mechanic.wheel.runouts_mm.all(mm => mm <= 4.0)
}

test "noisy elastic rims pass unharmed, though their sideways gauges read the other way" {
  expect noisy_jobs(front_36, pull: 1.0, sideways_sign: -1.0).count(is_unharmed) >= 95
}

test "whichever way its gauges read, any size and kind of sound wheel passes unharmed" {
  wheel_type = WheelType { ..front, spokes: each(12, 20, 28, 36, 48) }
  (neighbors, seed) = (each(stiff_rim, elastic_rim, lopsided_rim), each(0..5))
  var bench = Bench(wheel_type, seed, pull: 1.0, disorder: 2.5, neighbors)
  bench.sideways_sign = each(1.0, -1.0)
  bench.roundness_sign = each(1.0, -1.0)
  var mechanic = Mechanic(wheel_type, bench)
  expect mechanic.finish(most_steps: 40) == :passed and is_unharmed(mechanic)
}
