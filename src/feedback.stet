// What a mechanic reports along with a step's readings: what really happened at the stand.
import json { Json }
import ./judges { has_reading }
import ./readings { Reading }
import ./refusal { Refusal }
import ./ring
import ./round { QuarterTurns, Turn }
import ./task { Adjustment }
import ./wheel { all_spokes, Spoke, SpokeCount }

// The spokes here are plain Ints, so that any number that the wheel lacks gets the same refusal.
pub data MadeTurn is Json { spoke: Int, quarter_turns: QuarterTurns }

pub data Feedback {
  made: List<MadeTurn> = [],
  stuck: List<Int> = [],     // seized or stripped
  repaired: List<Int> = [],  // replaced, freed or tensioned by hand, before the measuring
}

pub fn Feedback.has_repair(self) -> Bool { not @repaired.is_empty() }

// This judges `check`, in claims and in `State.rules`, so `check` mustn't use it or its helpers.
pub fn Feedback.is_valid(self, sent: [Reading], count: SpokeCount) -> Bool {
  are_on_distinct_spokes(@made, count)
    and are_distinct_spokes(@stuck, count)
    and are_distinct_spokes(@repaired, count)
    and every _, spoke in @stuck { not @repaired.has(spoke) }
    and (@repaired.is_empty() or every spoke in 1..=count { has_reading(sent, spoke) })
}

fn are_distinct_spokes(spokes: [Int], count: SpokeCount) -> Bool {
  every i, spoke in spokes {
    1 <= spoke <= count and every j in 0..i { spokes[j] != spoke }
  }
}

fn are_on_distinct_spokes(made: [MadeTurn], count: SpokeCount) -> Bool {
  every i, turn in made {
    1 <= turn.spoke <= count and every j in 0..i { made[j].spoke != turn.spoke }
  }
}

// A spoke's reading is stale if a turn in `made` moved it, and it wasn't measured afterward. This
// judges `left_unmeasured`, which mustn't use it or `moves`.
pub fn Feedback.leaves_stale(self, stale: [Spoke], sent: [Reading], count: SpokeCount) -> Bool {
  every spoke in 1..=count {
    stale.has(spoke) == (@moves(spoke, count) and not has_reading(sent, spoke))
  }
}

pub fn Feedback.moves(self, spoke: Spoke, count: SpokeCount) -> Bool {
  any _, turn in @made {
    turn.quarter_turns != 0
      and 1 <= turn.spoke <= count
      and ring.distance(turn.spoke, spoke, count) <= ring.reach(count)
  }
}

pub fn Feedback.check(self, sent: [Reading], count: SpokeCount) {
  claim succeeds == @is_valid(sent, count)

  turned = @made.map(turn => turn.spoke)
  for spoke in turned + @stuck + @repaired {
    if spoke < 1 or spoke > count { fail Refusal.no_such_spoke(spoke) }
  }

  check_listed_once(turned)
  check_listed_once(@stuck + @repaired)

  // Work by hand may have moved any part of the rim.
  if not @has_repair() { return }
  for spoke in 1..=count {
    if sent.all(reading => reading.spoke != spoke) { fail Refusal.not_measured(spoke) }
  }
}

fn check_listed_once(spokes: [Int]) {
  for at, spoke in spokes {
    if spokes[..at].has(spoke) { fail Refusal.listed_twice(spoke) }
  }
}

// Returns what was really turned, asked for or not. A spoke that wasn't turned is left out.
pub fn Feedback.turns_made(self, asked: [Adjustment]) -> List<Turn> {
  claim every turn in result {
    turn.quarter_turns != 0
      and (@lists(turn) or any it in asked { it.turn() == turn and @is_silent_on(it.spoke) })
  }

  claim every it in @made {
    it.quarter_turns == 0 or any turn in result {
      turn.spoke == it.spoke and turn.quarter_turns == it.quarter_turns
    }
  }

  claim every it in asked {
    it.quarter_turns == 0 or not @is_silent_on(it.spoke) or result.has(it.turn())
  }

  as_asked = asked
    .filter(it => not @stuck.has(it.spoke) and @made.all(turn => turn.spoke != it.spoke))
    .map(it => it.turn())
  as_listed = @made.map(it => Turn { spoke: it.spoke, quarter_turns: it.quarter_turns })
  (as_asked + as_listed).filter(turn => turn.quarter_turns != 0)
}

spec fn Feedback.lists(self, turn: Turn) -> Bool {
  any it in @made {
    it.spoke == turn.spoke and it.quarter_turns == turn.quarter_turns
  }
}

spec fn Feedback.is_silent_on(self, spoke: Spoke) -> Bool {
  not @stuck.has(spoke) and every it in @made { it.spoke != spoke }
}

// Returns the spokes that the turns in `made` moved and that weren't measured, in ascending order.
// A step's own arc covers the turns that it asked for.
pub fn Feedback.left_unmeasured(self, sent: [Reading], count: SpokeCount) -> List<Spoke> {
  claim @leaves_stale(result, sent, count)
  claim every spoke in result {
    spoke <= count and @moves(spoke, count) and not has_reading(sent, spoke)
  }

  all_spokes(count).filter(spoke => {
    sent.all(reading => reading.spoke != spoke) and @made.any(turn => {
      turn.quarter_turns != 0 and ring.distance(turn.spoke, spoke, count) <= ring.reach(count)
    })
  })
}

// Returns the spokes that are stuck now, in ascending order.
pub fn Feedback.stuck_after(self, before: [Spoke], count: SpokeCount) -> List<Spoke> {
  claim every spoke in 1..=count {
    result.has(spoke) == (@stuck.has(spoke) or (before.has(spoke) and not @repaired.has(spoke)))
  }

  all_spokes(count)
    .filter(spoke => @stuck.has(spoke) or (before.has(spoke) and not @repaired.has(spoke)))
}

// Returns all the spokes that have been repaired, these included, in ascending order.
pub fn Feedback.repaired_after(self, before: [Spoke], count: SpokeCount) -> List<Spoke> {
  claim every spoke in 1..=count {
    result.has(spoke) == (before.has(spoke) or @repaired.has(spoke))
  }

  all_spokes(count).filter(spoke => before.has(spoke) or @repaired.has(spoke))
}
