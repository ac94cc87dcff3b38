// One step's turns, with the readings from before and after them.
import json { Json }
import ./readings { Reading }
import ./wheel { Spoke, WheelType }

// Positive tightens the spoke, and negative loosens it.
pub type QuarterTurns = Int where -4 <= it <= 4

pub data Turn is Json { spoke: Spoke, quarter_turns: QuarterTurns }

// Each turn is on a different spoke. A step that only measured has none. It doesn't count as a
// round, but it can show a slip.
pub data Round {
  turns: [Turn],
  before: [Reading],      // a full set
  after: List<Reading>,   // the new readings that can be compared with it
  has_loose_spoke: Bool,  // among the turned spokes beforehand, or any that was measured afterward
  wheel_type: WheelType,
}

// The `stale` spokes had already moved before these turns, so their changes aren't this step's.
pub fn Round.new(
  turns: [Turn],
  before: [Reading],
  sent: [Reading],
  wheel_type: WheelType,
  stale: [Spoke] = [],
) -> Round {
  after = sent.filter(now => not stale.has(now.spoke))
  has_loose_spoke = sent.any(now => now.is_loose(wheel_type))
    or turns.any(turn => before[turn.spoke - 1].is_loose(wheel_type))

  Round { turns, before, after, has_loose_spoke, wheel_type }
}

pub fn Round.has_every_spoke(self) -> Bool { @after.size == @wheel_type.spokes }

pub fn Round.quarters_on(self, spoke: Spoke) -> Int {
  @turns.first_where(turn => turn.spoke == spoke)?.quarter_turns else 0
}

// Returns how many newtons this reading is above the same spoke's earlier one.
pub fn Round.gained_n(self, now: Reading) -> Int {
  now.tension_n - @before[now.spoke - 1].tension_n
}

// Returns whether the tensions went against the turns, by more than one quarter turn's worth in
// all.
pub fn Round.looks_backward(self) -> Bool {
  agreement = @after.sum(now => @quarters_on(now.spoke) * @gained_n(now))
  agreement < -@wheel_type.quarter_turn.tension_n
}
