import ./bench { elastic_rim, stiff_rim, Bench, Neighbors }
import ./readings { Reading }
import ./round { QuarterTurns, Turn }
import ./samples { front, front_36, perfect, with_tensions }
import ./wheel { side_of, MmPerTurn, QuarterTurn, Spoke, SpokeCount }

fn is_near(value: F64, expected: F64) -> Bool { (value - expected).abs() < 0.01 }

test "at first, a spoke is expected to pull the rim to its own side and in" {
  estimate = Estimate(front)
  expect estimate.movement(:right, 0) == Movement { sideways_mm: 0.12, roundness_mm: -0.03 }
  expect estimate.movement(:left, 0) == Movement { sideways_mm: -0.12, roundness_mm: -0.03 }
  expect 0.0 < estimate.movement(:right, 4).sideways_mm < 0.02
  expect estimate.movement(:right, 5).sideways_mm == 0.0
  expect estimate.tension_per_turn(:left, front) == 50
  expect estimate.summary(front).left_spoke.sideways_mm == [-0.12, -0.111, -0.085, -0.049, -0.016]
}

test "the size and the shape of a bend are learned, across the last spoke and the first" {
  var estimate = Estimate(front)
  bend: [Mm; 5] = [0.8, 0.76, 0.64, 0.48, 0.32]
  spokes: List<Spoke> = [29, 30, 31, 32, 1, 2, 3, 4, 5]
  sent = spokes.map(spoke => Reading {
    ..perfect(front)[spoke - 1],
    sideways_mm: bend[ring.distance(1, spoke, 32)],
    tension_n: if spoke == 1 { 1320 } else { 1000 },
  })

  for _ in 0..3 {
    estimate.learn(Round([Turn { spoke: 1, quarter_turns: 4 }], perfect(front), sent, front))
  }

  expect is_near(estimate.movement(:right, 0).sideways_mm, 0.2)
  expect is_near(estimate.movement(:right, 4).sideways_mm, 0.08)
  expect is_near(estimate.movement(:right, 0).roundness_mm, 0.0)
  expect 78 <= estimate.tension_per_turn(:right, front) <= 80
}

test "a slack spoke or a stripped nipple doesn't teach that turns add little tension" {
  (from, to) = each((0, 100), (700, 710))
  var estimate = Estimate(front), before = perfect(front)
  before[0].tension_n = from
  after = Reading { ..before[0], tension_n: to }
  for _ in 0..9 {
    estimate.learn(Round([Turn { spoke: 1, quarter_turns: 4 }], before, [after], front))
  }

  expect estimate.tension_per_turn(:right, front) == 50
}

// Returns the tension estimate after one turn of a taut spoke, which answers by `per_quarter`.
fn tension_learned(guess: NewtonsPerTurn, quarter_turns: QuarterTurns, per_quarter: Int) -> Int {
  wheel_type = WheelType { ..front, quarter_turn: QuarterTurn { tension_n: guess } }
  before = with_tensions(wheel_type, [(1, 5000)])
  after = with_tensions(wheel_type, [(1, 5000 + quarter_turns * per_quarter)])
  var estimate = Estimate(wheel_type)
  estimate.learn(Round([Turn { spoke: 1, quarter_turns }], before, after, wheel_type))
  estimate.tension_per_turn(:right, wheel_type)
}

type Answer = Int where 25 <= it <= 1000

test "whatever the guess, a taut spoke's answer corrects it and a stripped nipple doesn't" (
  guess: NewtonsPerTurn,
  answer: Answer,
) {
  for quarter_turns in [-4, -1, 1, 2] {
    learned = tension_learned(guess, quarter_turns, answer)
    expect 4 * learned >= guess

    // A smaller difference may be lost in the rounding.
    if answer >= guess + 10 { expect guess < learned <= answer }
    if answer <= guess - 10 { expect answer <= learned < guess }
    expect tension_learned(guess, quarter_turns, per_quarter: 0) == guess
  }
}

test "the least answer that counts is 25 N a quarter, or a quarter of a lower guess" {
  (guess, least) = each((50, 13), (100, 25), (101, 25), (250, 25), (10_000, 25))
  expect tension_learned(guess, 2, least) < guess and tension_learned(guess, 2, least - 1) == guess
}

test "a round that turns a loose spoke teaches nothing about the rim" {
  (from, to, quarter_turns) = each((0, 100, 4), (79, 280, 4), (200, 79, -4))
  var estimate = Estimate(front), before = perfect(front), after = perfect(front)
  before[0].tension_n = from
  after[0].tension_n = to
  turns = [Turn { spoke: 1, quarter_turns }, Turn { spoke: 2, quarter_turns: 1 }]
  estimate.learn(Round(turns, before, after, front))
  expect estimate.sideways == Estimate(front).sideways
  expect estimate.roundness == Estimate(front).roundness
}

test "a spoke whose earlier reading is stale can still spoil a round by being loose" {
  var estimate = Estimate(front), after = perfect(front)
  after[0].tension_n = 79
  estimate.learn(
    Round([Turn { spoke: 1, quarter_turns: -4 }], perfect(front), after, front, stale: [1])
  )
  expect estimate == Estimate(front)
}

test "a loose spoke spoils a round even if it isn't measured afterward" {
  var estimate = Estimate(front), before = perfect(front)
  before[0].tension_n = 79
  estimate.learn(Round([Turn { spoke: 1, quarter_turns: 4 }], before, perfect(front)[1..], front))
  expect estimate == Estimate(front)
}

test "a spoke has slipped once it loses more than the turns on it and near it explain" {
  (turned, most_lost_n) = each(
    ([(14, 4)], 120),
    ([(13, 2)], 120),
    ([(13, 4)], 200),
    ([(8, -3), (10, 3)], 300),
    ([(9, -2)], 320),
    ([(9, -2), (8, 4), (10, 4)], 500),
  )

  turns = turned.map(((spoke, quarter_turns)) => Turn { spoke, quarter_turns })
  for lost_n in [most_lost_n, most_lost_n + 1] {
    var estimate = Estimate(front), after = perfect(front)
    for turn in turns { after[turn.spoke - 1].tension_n += 50 * turn.quarter_turns }
    after[8].tension_n = 1000 - lost_n
    estimate.learn(Round(turns, perfect(front), after, front))
    expect (estimate.doubt is some(:spoke_slipped)) == (lost_n > most_lost_n)
  }
}

test "the same is learned wherever the turns are made, at every distance" {
  wheel_type = WheelType { ..front, spokes: each(8, 10, 36, 72) }
  count = wheel_type.spokes
  expected = learned_around(2 * (count / 4), wheel_type)
  expect expected != Estimate(wheel_type)
  for spoke in [count - 2, count, 2] { expect learned_around(spoke, wheel_type) == expected }
}

// Turns this spoke and the next, and finds that the whole rim has moved, each spot by its own
// amount. It does its own counting, so as to share no mistake with ring.stet.
fn learned_around(spoke: Spoke, wheel_type: WheelType) -> Estimate {
  count = wheel_type.spokes
  turns = [Turn { spoke, quarter_turns: 3 }, Turn { spoke: spoke % count + 1, quarter_turns: -1 }]
  micron: Mm = 0.001
  before = perfect(wheel_type)
  sent = List.filled_by(count, steps => {
    moved = micron * steps
    was = before[(spoke - 1 + steps) % count]
    Reading { ..was, sideways_mm: moved, roundness_mm: -moved, tension_n: 1100 }
  })

  var estimate = Estimate(wheel_type)
  estimate.learn(Round(turns, before, sent, wheel_type))
  estimate
}

test "a turn is never believed to add less than a quarter of the guess" {
  var estimate = Estimate(front)
  for (mean, believed) in [(14.0, 14), (12.0, 13), (-500.0, 13), (F64.infinity() * 0.0, 13)] {
    estimate.tension.means = [mean, 60.4]
    expect estimate.tension_per_turn(:left, front) == believed
    expect estimate.tension_per_turn(:right, front) == 60
  }
}

// Says that these turns were made, when the bench got this share of them, and learns from a full
// set.
fn Estimate.do_round(
  edit self,
  edit bench: Bench,
  turns: [Turn],
  wheel_type: WheelType,
  share: F64 = 1.0,
) {
  before = bench.measure_all()
  for turn in turns { bench.turn(turn.spoke, share * F64(turn.quarter_turns)) }
  @learn(Round(turns, before, bench.measure_all(), wheel_type))
}

fn undone(turns: [Turn]) -> List<Turn> {
  turns.map(turn => Turn { ..turn, quarter_turns: -turn.quarter_turns })
}

type Quarters = Int where 1 <= it <= 4

// On the smallest wheels, one spoke's turn can be too little to tell from a gauge's noise.
type Pulls = List<Quarters> where 2 <= it.size <= 4

// A wheel of any size with any guess, and any round that pulls its rim to one side.
data Trial { spokes: SpokeCount, guess_mm: MmPerTurn, pulls: Pulls }

fn Trial.wheel_type(self) -> WheelType {
  WheelType { ..front, spokes: @spokes, quarter_turn: QuarterTurn { sideways_mm: @guess_mm } }
}

fn Trial.turns(self) -> List<Turn> {
  List.filled_by(@pulls.size, i => {
    Turn { spoke: i + 1, quarter_turns: if i % 2 == 0 { @pulls[i] } else { -@pulls[i] } }
  })
}

// Returns the estimate after this many rounds, of whose turns only this share was made.
fn Trial.misled(self, rounds: Int, share_made: F64) -> Estimate {
  var estimate = Estimate(@wheel_type())
  for _ in 0..rounds {
    var bench = Bench.exact(@wheel_type())
    estimate.do_round(edit bench, @turns(), @wheel_type(), share_made)
  }

  estimate
}

// Makes the round and undoes it, three times over. The estimate then has to predict how far it
// moves the rim. A small wheel's round is seen at fewer spokes, so it gets longer.
fn Trial.expect_learned(self, take start: Estimate, take wheel: Bench) {
  var estimate = start, bench = wheel
  turns = @turns()
  for _ in 0..if @spokes < 12 { 16 } else { 3 } {
    estimate.do_round(edit bench, turns, @wheel_type())
    estimate.do_round(edit bench, undone(turns), @wheel_type())
  }

  for turn in turns { bench.turn(turn.spoke, F64(turn.quarter_turns)) }
  var along = 0.0, size = 0.0
  for now in bench.measure_all() {
    predicted_mm = turns.sum(turn => {
      distance = ring.distance(turn.spoke, now.spoke, @spokes)
      F64(turn.quarter_turns) * estimate.movement(side_of(turn.spoke), distance).sideways_mm
    })

    along += predicted_mm * F64(now.sideways_mm)
    size += predicted_mm * predicted_mm
  }

  expect 0.7 < along / size < 1.4
}

test "rounds correct the estimate, whatever the guess and however earlier rounds misled it" (
  trial: Trial,
) {
  (misleading_rounds, share_made) = each((0, 1.0), (1, 0.0), (8, 0.0), (8, 0.3), (8, 2.0))
  trial.expect_learned(trial.misled(misleading_rounds, share_made), Bench.exact(trial.wheel_type()))
}

test "an estimate that has drifted to the brink of reversing one side is still corrected" {
  trial = Trial { spokes: 10, guess_mm: each(0.626, 0.743), pulls: [1, 1, 1] }
  trial.expect_learned(trial.misled(8, 0.3), Bench.exact(trial.wheel_type()))
}

// A quarter turn may take up to half as much from a spoke nearby as it adds to its own.
type Coupling = Int where -25 <= it <= 25

// The spokes are tight enough that no round leaves one loose.
fn Trial.bench(self, couplings: [Coupling; 3], pull: F64) -> Bench {
  neighbors: Neighbors = [F64(couplings[0]), F64(couplings[1]), F64(couplings[2])]
  var bench = Bench.exact(@wheel_type(), pull, neighbors)
  for edit point in bench.points { point.tension_n = 2000.0 }
  bench
}

test "rounds correct the estimate, whatever turns do to their neighbors' tensions" (
  trial: Trial,
  couplings: [Coupling; 3],
) {
  trial.expect_learned(Estimate(trial.wheel_type()), trial.bench(couplings, pull: each(1.0, 2.0)))
}

test "rounds correct the estimate even on a rim where every one of them looks like a slip" {
  trial = Trial { spokes: 36, guess_mm: each(0.04, 1), pulls: [4, 4] }
  var estimate = Estimate(trial.wheel_type())
  var bench = Bench.exact(trial.wheel_type(), neighbors: [-20.0, -80.0, 80.0])
  trial.expect_learned(copy estimate, copy bench)
  for turns in [trial.turns(), undone(trial.turns())] {
    estimate.do_round(edit bench, turns, trial.wheel_type())
    expect estimate.doubt == :spoke_slipped
  }
}

test "rounds teach that a gauge reads the other way, on a stiff rim or an elastic one" (
  trial: Trial,
) {
  var bench = Bench.exact(trial.wheel_type(), neighbors: each(stiff_rim, elastic_rim))
  bench.sideways_sign = -1.0
  trial.expect_learned(Estimate(trial.wheel_type()), bench)
}

type Loss = Int where 1 <= it <= 1000
type SpokeOf36 = Spoke where it <= 36

// Any turns on the first four of 36 spokes, and any spoke that loses tension by itself meanwhile.
data Mishap { quarters: [QuarterTurns; 4], spoke: SpokeOf36, lost_n: Loss }

// Makes the turns in each of three rounds, and has the spoke slip in these. Each round is measured
// on its arc, and then all around.
fn Mishap.expect_no_reversal(self, slipping_rounds: [Int], neighbors: Neighbors) {
  turns = List
    .filled_by(4, i => Turn { spoke: i + 1, quarter_turns: @quarters[i] })
    .filter(turn => turn.quarter_turns != 0)

  var estimate = Estimate(front_36), bench = Bench.exact(front_36, pull: 1.0, neighbors)
  for edit point in bench.points { point.tension_n = 5000.0 }
  for round in 1..=3 {
    var latest = bench.measure_all()
    for turn in turns { bench.turn(turn.spoke, F64(turn.quarter_turns)) }
    if slipping_rounds.has(round) { bench.turn(@spoke, -F64(@lost_n) / 50.0) }
    all = bench.measure_all()
    arc = all.filter(now => turns.any(turn => ring.distance(turn.spoke, now.spoke, 36) <= 5))
    if not turns.is_empty() { estimate.learn(Round(turns, latest, arc, front_36)) }
    for now in arc { latest[now.spoke - 1] = now }
    estimate.look_for_slip(Round([], latest, all, front_36))

    (left, right) = (estimate.movement(:left, 0), estimate.movement(:right, 0))
    expect left.sideways_mm < 0.0 < right.sideways_mm
    expect left.roundness_mm < 0.0 and right.roundness_mm < 0.0
  }
}

test "no slip reverses the estimate, whatever is turned" (mishap: Mishap) {
  mishap.expect_no_reversal([each(1..=3)], each(stiff_rim, elastic_rim))
}

// README.md says how this can rarely fool the job on an elastic rim.
test "on a stiff rim, the same slip in every round doesn't reverse the estimate" (mishap: Mishap) {
  mishap.expect_no_reversal([1, 2, 3], stiff_rim)
}

test "a repeated slip can't hide among the turns beside it, or behind its own loosening" {
  (mishap, neighbors) = each(
    (Mishap { quarters: [0, 4, 4, -1], spoke: 36, lost_n: 307 }, stiff_rim),
    (Mishap { quarters: [-2, 0, 2, 1], spoke: 36, lost_n: 52 }, elastic_rim),
    (Mishap { quarters: [-3, -2, -1, 1], spoke: 2, lost_n: 113 }, stiff_rim),
    (Mishap { quarters: [-2, -1, -1, 1], spoke: 2, lost_n: 220 }, elastic_rim),
  )

  mishap.expect_no_reversal([1, 2, 3], neighbors)
}

test "turns that nearly cancel out don't reverse the estimate, though one side pulls harder" {
  Mishap { quarters: [0, -1, -2, -1], spoke: 18, lost_n: 298 }.expect_no_reversal([1], stiff_rim)
}
