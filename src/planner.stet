// Chooses the next few turns. It tries each run of neighboring spokes, so that the mechanic has
// just one arc to measure afterward.
import ./estimate { Estimate, Movement }
import ./judges { are_safe, covers, turns_none_of }
import ./readings { is_full_set, Reading }
import ./ring
import ./round { QuarterTurns }
import ./score { tension_cost, Target }
import ./task { Adjustment }
import ./wheel { side_of, Limits, Newtons, NewtonsPerTurn, Spoke, SpokeCount, Tolerance, WheelType }

const run_size = 4

// `gain` is how much the adjustments are predicted to lower the wheel's cost, and may be negative.
pub data Plan { adjustments: List<Adjustment>, arc: List<Spoke>, gain: F64 }

// One spoke of a run.
data Candidate {
  spoke: Spoke,
  tension: Newtons,
  limits: Limits,
  per_turn: NewtonsPerTurn,
  is_left_alone: Bool,
}

fn Candidate.new(
  spoke: Spoke,
  tension: Newtons,
  wheel_type: WheelType,
  estimate: Estimate,
  is_left_alone: Bool,
) -> Candidate {
  per_turn = estimate.tension_per_turn(side_of(spoke), wheel_type)
  Candidate { spoke, tension, limits: wheel_type.limits(spoke), per_turn, is_left_alone }
}

fn Candidate.tension_after(self, turns: QuarterTurns) -> Int { @tension + turns * @per_turn }

// Tightening never ends above the maximum, and loosening never below the minimum. So a spoke that's
// already outside its limits can only be turned toward them.
fn Candidate.is_safe(self, turns: QuarterTurns) -> Bool {
  if @is_left_alone { return turns == 0 }
  if turns > 0 { return @tension_after(turns) <= @limits.max }
  turns == 0 or @tension_after(turns) >= @limits.min
}

// Returns whether any spoke has room for a quarter turn, one way or the other.
pub fn can_turn_any(readings: [Reading], wheel_type: WheelType, estimate: Estimate) -> Bool {
  readings.any(reading => {
    candidate =
      Candidate(reading.spoke, reading.tension_n, wheel_type, estimate, is_left_alone: false)
    candidate.is_safe(1) or candidate.is_safe(-1)
  })
}

// One place in the arc: where the rim is, and how each of the run's spokes moves it.
data Spot { spoke: Spoke, sideways_mm: F64, roundness_mm: F64, movements: List<Movement> }

type Run { candidates: List<Candidate>, spots: List<Spot> } where candidates.size == run_size

type Turns = [QuarterTurns; run_size]

// Returns the spot's predicted sideways and roundness readings, after these turns.
fn Spot.after(self, turns: Turns) -> (F64, F64) {
  var sideways_mm = @sideways_mm, roundness_mm = @roundness_mm
  for i, movement in @movements {
    sideways_mm += F64(turns[i]) * movement.sideways_mm
    roundness_mm += F64(turns[i]) * movement.roundness_mm
  }

  (sideways_mm, roundness_mm)
}

fn Run.new(
  first: Spoke,
  readings: [Reading],
  left_alone: [Spoke],
  wheel_type: WheelType,
  estimate: Estimate,
) -> Run {
  claim result.has_distinct_spokes()
  claim every i, it in result.candidates {
    it.spoke <= wheel_type.spokes and ring.steps_from(first, it.spoke, wheel_type.spokes) == i
  }

  claim every it in result.candidates {
    it.spoke <= readings.size
      and it.tension == readings[it.spoke - 1].tension_n
      and it.is_left_alone == left_alone.has(it.spoke)
      and it.limits == wheel_type.limits(it.spoke)
      and it.per_turn == estimate.tension_per_turn(side_of(it.spoke), wheel_type)
  }

  count = wheel_type.spokes
  candidates = List.filled_by(run_size, steps => {
    spoke = ring.step(first, steps, count)
    Candidate(spoke, readings[spoke - 1].tension_n, wheel_type, estimate, left_alone.has(spoke))
  })

  arc = ring.arc_around(first, candidates[run_size - 1].spoke, count)
  spots = arc.map(spoke => Spot {
    spoke,
    sideways_mm: F64(readings[spoke - 1].sideways_mm),
    roundness_mm: F64(readings[spoke - 1].roundness_mm),
    movements: candidates.map(turned => {
      estimate.movement(side_of(turned.spoke), ring.distance(turned.spoke, spoke, count))
    }),
  })

  Run { candidates, spots }
}

// Each quarter turn costs a little, so that nobody is asked for turns that hardly matter.
const effort_cost = 0.1

// Returns the predicted cost of the run's part of the wheel, after these turns.
fn Run.cost(self, turns: Turns, target: Target) -> F64 {
  var total = 0.0
  for i, candidate in @candidates {
    total += tension_cost(candidate.tension_after(turns[i]), candidate.limits)
    total += effort_cost * F64(turns[i].abs())
  }

  for spot in @spots {
    (sideways_mm, roundness_mm) = spot.after(turns)
    total += target.cost(sideways_mm, roundness_mm)
  }

  total
}

fn Run.is_safe(self, turns: Turns) -> Bool {
  every i in 0..run_size { @candidates[i].is_safe(turns[i]) }
}

// Every way to change each of a run's turns by at most one quarter.
const nudges: List<Turns> =
  List.filled_by(81, n => { [n % 3 - 1, n / 3 % 3 - 1, n / 9 % 3 - 1, n / 27 - 1] })

fn nudged(turns: Turns, nudge: Turns, most: QuarterTurns) -> Turns? {
  var result = turns
  for i in 0..run_size {
    sum = turns[i] + nudge[i]
    if sum.abs() > most { return none }
    result[i] = sum
  }

  result
}

// Climbs from no turns to the cheapest safe ones that it can find. Its first step is taken even if
// it costs more, so this returns none only if no spoke of the run can safely be turned.
fn Run.best_turns(self, target: Target, most: QuarterTurns) -> Turns? {
  claim if result is some(turns) { @is_safe(turns) }

  var best: Turns? = none, least_cost = F64.infinity()
  loop {
    start = best else [0; run_size]
    for nudge in nudges {
      turns = nudged(start, nudge, most) else continue
      if turns == [0; run_size] or not @is_safe(turns) { continue }
      cost = @cost(turns, target)
      if cost < least_cost {
        best = turns
        least_cost = cost
      }
    }

    if (best else [0; run_size]) == start { return best }
  }
}

// The lowest and the highest of some readings of one gauge.
data Span { low: F64 = F64.infinity(), high: F64 = -F64.infinity() }

fn Span.add(edit self, mm: F64) {
  @low = min(@low, mm)
  @high = max(@high, mm)
}

// A runout counts to the nearest 0.001 mm, as it would be read.
fn Span.fits(self, tolerance: Tolerance) -> Bool { @high - @low < F64(tolerance) + 0.0005 }

data Runouts { sideways: Span = Span {}, roundness: Span = Span {} }

fn Runouts.add(edit self, sideways_mm: F64, roundness_mm: F64) {
  @sideways.add(sideways_mm)
  @roundness.add(roundness_mm)
}

fn Runouts.fit(self, wheel_type: WheelType) -> Bool {
  @sideways.fits(wheel_type.sideways_tolerance_mm)
    and @roundness.fits(wheel_type.roundness_tolerance_mm)
}

// Returns the runouts of the part of the rim that the run can't move, or none if the wheel will
// fail whatever the run's turns are.
fn Run.rest_of_rim(self, readings: [Reading], wheel_type: WheelType) -> Runouts? {
  var rest = Runouts {}
  for Reading { spoke, sideways_mm, roundness_mm, tension_n } in readings {
    can_turn = @candidates.any(candidate => candidate.spoke == spoke)
    if not can_turn and not wheel_type.limits(spoke).allow(tension_n) { return none }
    if @spots.all(spot => spot.spoke != spoke) { rest.add(F64(sideways_mm), F64(roundness_mm)) }
  }

  if rest.fit(wheel_type) { rest } else { none }
}

fn Run.would_pass(self, turns: Turns, rest: Runouts, wheel_type: WheelType) -> Bool {
  claim if result { @is_safe(turns) }

  for i, candidate in @candidates {
    if candidate.is_left_alone and turns[i] != 0 { return false }
    if not candidate.limits.allow(candidate.tension_after(turns[i])) { return false }
  }

  var runouts = rest
  for spot in @spots {
    (sideways_mm, roundness_mm) = spot.after(turns)
    runouts.add(sideways_mm, roundness_mm)
    if not runouts.fit(wheel_type) { return false }
  }

  true
}

// Every way to turn each of a run's spokes by at most a whole turn, with the least work first.
const all_turns: List<Turns> = List<Turns>
  .filled_by(6561, n => { [n % 9 - 4, n / 9 % 9 - 4, n / 81 % 9 - 4, n / 729 - 4] })
  .sorted_by(turns => turns.sum(quarters => quarters.abs()))

// Returns the fewest turns that are predicted to pass the wheel. It may have to try them all, since
// the cost doesn't lead to them.
fn Run.passing_turns(
  self,
  readings: [Reading],
  wheel_type: WheelType,
  target: Target,
  most: QuarterTurns,
) -> Turns? {
  claim if result is some(turns) { @is_safe(turns) }

  rest = try @rest_of_rim(readings, wheel_type)

  // Most turns are then ruled out at the first few spots.
  worst_first = Run {
    candidates: @candidates,
    spots: @spots.sorted_by(spot => -target.cost(spot.sideways_mm, spot.roundness_mm)),
  }

  for turns in all_turns {
    if turns == [0; run_size] or turns.any(quarters => quarters.abs() > most) { continue }
    if worst_first.would_pass(turns, rest, wheel_type) { return turns }
  }

  none
}

spec fn Run.has_distinct_spokes(self) -> Bool {
  every i in 0..run_size {
    every j in 0..i { @candidates[i].spoke != @candidates[j].spoke }
  }
}

fn Run.adjustments(self, turns: Turns) -> List<Adjustment> {
  claim result.size <= run_size
  claim if @has_distinct_spokes() {
    every i in 0..result.size {
      every j in 0..i { result[i].spoke != result[j].spoke }
    }
  }

  claim every i in 0..result.size {
    every j in 0..i {
      any later in 0..run_size {
        result[i].spoke == @candidates[later].spoke
          and any earlier in 0..later { result[j].spoke == @candidates[earlier].spoke }
      }
    }
  }

  claim every made in result {
    any i in 0..run_size {
      turns[i] != 0
        and made.quarter_turns == turns[i]
        and made.spoke == @candidates[i].spoke
        and made.predicted_tension_n == @candidates[i].tension + turns[i] * @candidates[i].per_turn
    }
  }

  var adjustments = List<Adjustment>()
  for i, candidate in @candidates {
    if turns[i] == 0 { continue }
    adjustments.push(Adjustment {
      spoke: candidate.spoke,
      quarter_turns: turns[i],
      predicted_tension_n: candidate.tension_after(turns[i]),
    })
  }

  adjustments
}

// The adjustments go around the rim in order, among the four spokes from `first` on.
spec fn are_in_run(adjustments: [Adjustment], first: Spoke, count: SpokeCount) -> Bool {
  every i, made in adjustments {
    place = ring.steps_from(first, made.spoke, count)
    made.spoke <= count
      and place < 4
      and every j in 0..i { ring.steps_from(first, adjustments[j].spoke, count) < place }
  }
}

fn arc_to_measure(adjustments: [Adjustment], count: SpokeCount) -> List<Spoke> {
  require not adjustments.is_empty()
  claim every first in 1..=count {
    if are_in_run(adjustments, first, count) { covers(result, adjustments, count) }
  }

  ring.arc_around(adjustments[0].spoke, adjustments[adjustments.size - 1].spoke, count)
}

// The lowest cost leaves a margin all around, so a wheel may fail there and yet be able to pass.
pub type Aim = lower_cost | pass_now

// Returns the best safe turns that it finds, of at most `most` quarters each, on spokes that aren't
// `left_alone`. It returns none if none of those can safely be turned, or for `:pass_now`, if no
// such turns are predicted to pass the wheel.
pub fn plan(
  readings: [Reading],
  left_alone: [Spoke],
  wheel_type: WheelType,
  estimate: Estimate,
  most: QuarterTurns,
  aim: Aim = :lower_cost,
) -> Plan? {
  require is_full_set(readings, wheel_type.spokes)
  claim if result is some(found) { are_safe(found.adjustments, readings, wheel_type, estimate) }
  claim if result is some(found) { turns_none_of(found.adjustments, left_alone) }
  claim if result is some(found) {
    not found.adjustments.is_empty() and covers(found.arc, found.adjustments, wheel_type.spokes)
  }

  target = Target(readings, wheel_type)
  var best: Plan? = none
  for first in 1..=wheel_type.spokes {
    run = Run(first, readings, left_alone, wheel_type, estimate)
    chosen = match aim {
      :lower_cost => run.best_turns(target, most)
      :pass_now => run.passing_turns(readings, wheel_type, target, most)
    }

    turns = chosen else continue
    gain = run.cost([0; run_size], target) - run.cost(turns, target)
    if best is some(earlier) and earlier.gain >= gain { continue }
    adjustments = run.adjustments(turns)
    prove are_in_run(adjustments, first, wheel_type.spokes)
    arc = arc_to_measure(adjustments, wheel_type.spokes)
    best = Plan { adjustments, arc, gain }
  }

  best
}
