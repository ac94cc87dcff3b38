// What a mechanic is told: a task to do next, or the verdict that ends the job.
import json { Json }
import ./round { QuarterTurns, Turn }
import ./wheel { Spoke }

pub data Adjustment is Json { spoke: Spoke, quarter_turns: QuarterTurns, predicted_tension_n: Int }

pub fn Adjustment.turn(self) -> Turn { Turn { spoke: @spoke, quarter_turns: @quarter_turns } }

// What the mechanic is to do next: make these adjustments or repairs, if any, and then measure
// these spokes.
pub data Task is Json {
  adjustments: List<Adjustment>,
  measure: List<Spoke>,
  repair: List<Spoke> = [],
  check_direction: Bool = false,  // the last step's turns look as if they were made backward
}

pub type Reason = no_safe_turn_helps | turns_stopped_helping
pub type SpokeFault = loose_spokes | no_room_to_turn | stuck_spokes
pub type Verdict = passed | replace_rim(Reason) | check_spokes(SpokeFault)
