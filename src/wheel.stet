// What the head mechanic says about a type of wheel.
import json { Json }

pub type Mm = Decimal(3)
pub type Tolerance = Mm where 0 < it <= 100
pub type Newtons = Int where 0 <= it <= 10_000
pub type Name = Text where 1 <= it.char_count() <= 100 and not it.is_blank()

pub type SpokeCount = Int
  where 8 <= it <= 144 and it % 2 == 0, "must be an even number from 8 to 144"

pub type Spoke = Int where 1 <= it <= 144
pub type Side = left | right

pub fn all_spokes(count: SpokeCount) -> List<Spoke> {
  claim every spoke in 1..=count { result.has(spoke) }

  List.filled_by(count, i => i + 1)
}

// Spokes alternate between the hub's two flanges, and the mechanic counts from one on the right.
pub fn side_of(spoke: Spoke) -> Side {
  if spoke % 2 == 1 { :right } else { :left }
}

// Both ends are allowed.
pub data Limits is Json { min: Newtons, max: Newtons }
  where 0 < min < max, "must have a min above 0, and a max above that"

pub fn Limits.allow(self, tension: Int) -> Bool { @min <= tension <= @max }

pub const most_mm_per_turn: Mm = 5

pub type MmPerTurn = Mm where 0 < it <= most_mm_per_turn
pub type NewtonsPerTurn = Int where 1 <= it <= 10_000

// What tightening a spoke by a quarter turn is expected to do at that spoke, before anything has
// been learned about the wheel. The defaults suit an aluminum rim with steel spokes.
pub data QuarterTurn is Json {
  sideways_mm: MmPerTurn = 0.12,
  roundness_mm: MmPerTurn = 0.03,
  tension_n: NewtonsPerTurn = 50,
}

pub data WheelType is Json {
  name: Name,
  spokes: SpokeCount,
  sideways_tolerance_mm: Tolerance,
  roundness_tolerance_mm: Tolerance,
  left_tension_n: Limits,
  right_tension_n: Limits,
  quarter_turn: QuarterTurn = QuarterTurn {},
}

pub fn WheelType.limits(self, spoke: Spoke) -> Limits {
  match side_of(spoke) {
    :left => @left_tension_n
    :right => @right_tension_n
  }
}

// Returns false if a quarter turn could step right over one side's limits. A spoke might then have
// no safe turn that brings it within them.
pub fn WheelType.has_room_to_turn(self) -> Bool {
  [@left_tension_n, @right_tension_n].all(side => side.max - side.min >= @quarter_turn.tension_n)
}
