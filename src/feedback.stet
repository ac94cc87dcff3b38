// What a mechanic reports along with a step's readings: what really happened at the stand.
import json { Json }
import ./estimate { QuarterTurns, Turn }
import ./planner { Adjustment }
import ./readings { Reading }
import ./truing { has_reading, Refusal }
import ./wheel { all_spokes, Spoke, SpokeCount }

// The spokes here are plain Ints, so that any number that the wheel lacks gets the same refusal.
pub data MadeTurn is Json { spoke: Int, quarter_turns: QuarterTurns }

pub data Feedback {
  made: List<MadeTurn> = [],
  stuck: List<Int> = [],     // seized or stripped
  repaired: List<Int> = [],  // replaced, freed or tensioned by hand, before the measuring
}

pub fn Feedback.has_repair(self) -> Bool { not @repaired.is_empty() }

// The next three functions judge `check`, in claims and in `State.rules`. It mustn't use them.
pub fn Feedback.is_valid(self, asked: [Adjustment], sent: [Reading], count: SpokeCount) -> Bool {
  names_only(asked, @made, count)
    and are_distinct_spokes(@stuck, count)
    and are_distinct_spokes(@repaired, count)
    and every _, spoke in @stuck { not @repaired.has(spoke) }
    and (@repaired.is_empty() or every spoke in 1..=count { has_reading(sent, spoke) })
}

fn are_distinct_spokes(spokes: [Int], count: SpokeCount) -> Bool {
  every i, spoke in spokes {
    1 <= spoke <= count and every j in 0..i { spokes[j] != spoke }
  }
}

fn names_only(asked: [Adjustment], made: [MadeTurn], count: SpokeCount) -> Bool {
  every i, turn in made {
    1 <= turn.spoke <= count
      and any _, adjustment in asked { adjustment.spoke == turn.spoke }
      and every j in 0..i { made[j].spoke != turn.spoke }
  }
}

pub fn Feedback.check(self, asked: [Adjustment], sent: [Reading], count: SpokeCount) {
  claim succeeds == @is_valid(asked, sent, count)

  turned = @made.map(turn => turn.spoke)
  for spoke in turned + @stuck + @repaired {
    if spoke < 1 or spoke > count { fail Refusal.no_such_spoke(spoke) }
  }

  check_listed_once(turned)
  check_listed_once(@stuck + @repaired)
  for spoke in turned {
    if asked.all(adjustment => adjustment.spoke != spoke) { fail Refusal.not_asked(spoke) }
  }

  // Work by hand may have moved any part of the rim.
  if not @has_repair() { return }
  for spoke in 1..=count {
    if sent.all(reading => reading.spoke != spoke) { fail Refusal.not_measured(spoke) }
  }
}

fn check_listed_once(spokes: [Int]) {
  for at, spoke in spokes {
    if spokes[..at].has(spoke) { fail Refusal.listed_twice(spoke) }
  }
}

// Returns what was really turned, of these adjustments. A spoke that wasn't turned is left out.
pub fn Feedback.turns_made(self, asked: [Adjustment]) -> List<Turn> {
  asked
    .map(it => Turn { spoke: it.spoke, quarter_turns: @quarters_made(it) })
    .filter(turn => turn.quarter_turns != 0)
}

fn Feedback.quarters_made(self, asked: Adjustment) -> QuarterTurns {
  if @made.first_where(turn => turn.spoke == asked.spoke) is some(turn) {
    return turn.quarter_turns
  }

  if @stuck.has(asked.spoke) { 0 } else { asked.quarter_turns }
}

// Returns the spokes that are stuck now, in ascending order.
pub fn Feedback.stuck_after(self, before: [Spoke], count: SpokeCount) -> List<Spoke> {
  claim every spoke in 1..=count {
    result.has(spoke) == (@stuck.has(spoke) or (before.has(spoke) and not @repaired.has(spoke)))
  }

  all_spokes(count)
    .filter(spoke => @stuck.has(spoke) or (before.has(spoke) and not @repaired.has(spoke)))
}

// Returns all the spokes that have been repaired, these included, in ascending order.
pub fn Feedback.repaired_after(self, before: [Spoke], count: SpokeCount) -> List<Spoke> {
  claim every spoke in 1..=count {
    result.has(spoke) == (before.has(spoke) or @repaired.has(spoke))
  }

  all_spokes(count).filter(spoke => before.has(spoke) or @repaired.has(spoke))
}
