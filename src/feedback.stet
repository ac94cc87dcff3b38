// What a mechanic reports along with a step's readings: what really happened at the stand.
import json { Json }
import ./estimate { QuarterTurns, Turn }
import ./planner { Adjustment }
import ./truing { Refusal }
import ./wheel { SpokeCount }

// The spokes here are plain Ints, so that any number that the wheel lacks gets the same refusal.
pub data MadeTurn is Json { spoke: Int, quarter_turns: QuarterTurns }
pub data Feedback { made: List<MadeTurn> = [] }

// This judges `check`, in claims and in `State.rules`, so they mustn't share code.
pub fn Feedback.is_valid(self, asked: [Adjustment], count: SpokeCount) -> Bool {
  every i, turn in @made {
    1 <= turn.spoke <= count
      and any _, adjustment in asked { adjustment.spoke == turn.spoke }
      and every j in 0..i { @made[j].spoke != turn.spoke }
  }
}

pub fn Feedback.check(self, asked: [Adjustment], count: SpokeCount) {
  claim succeeds == @is_valid(asked, count)

  turned = @made.map(turn => turn.spoke)
  for spoke in turned {
    if spoke < 1 or spoke > count { fail Refusal.no_such_spoke(spoke) }
  }

  check_listed_once(turned)
  for spoke in turned {
    if asked.all(adjustment => adjustment.spoke != spoke) { fail Refusal.not_asked(spoke) }
  }
}

fn check_listed_once(spokes: [Int]) {
  for at, spoke in spokes {
    if spokes[..at].has(spoke) { fail Refusal.listed_twice(spoke) }
  }
}

// Returns what was really turned, of these adjustments. A spoke that wasn't turned is left out.
pub fn Feedback.turns_made(self, asked: [Adjustment]) -> List<Turn> {
  asked
    .map(it => Turn { spoke: it.spoke, quarter_turns: @quarters_made(it) })
    .filter(turn => turn.quarter_turns != 0)
}

fn Feedback.quarters_made(self, asked: Adjustment) -> QuarterTurns {
  @made.first_where(turn => turn.spoke == asked.spoke)?.quarter_turns else asked.quarter_turns
}
