// Counting around a wheel. Spokes are numbered from 1, and the last is next to the first.
import ./wheel { Spoke, SpokeCount }

// Returns the spoke that is `steps` after this one, or before it if `steps` is negative.
pub fn step(spoke: Spoke, steps: Int, count: SpokeCount) -> Spoke {
  require spoke <= count and -count <= steps <= count
  claim 1 <= result <= count
  claim result == spoke + steps
    or result == spoke + steps - count
    or result == spoke + steps + count

  (spoke - 1 + steps).floor_mod(count) + 1
}

// Returns how many steps apart two spokes are, the short way around.
pub fn distance(a: Spoke, b: Spoke, count: SpokeCount) -> Size {
  require a <= count and b <= count
  claim result == min(steps_from(a, b, count), steps_from(b, a, count))
  claim (result == 0) == (a == b)
  claim (result == 1)
    == (a + 1 == b or b + 1 == a or (a == count and b == 1) or (a == 1 and b == count))

  apart = (a - b).abs()
  min(apart, count - apart)
}

// Nothing is special about the place where the numbering starts. Walking up to halfway around, in
// either direction, ends that far away.
pub proof fn distance_counts_steps(spoke: Spoke, steps: Int, count: SpokeCount) {
  require spoke <= count and -count <= 2 * steps <= count
  claim distance(spoke, step(spoke, steps, count), count) == steps.abs()
}

// Two spokes are just as far apart if the mechanic starts counting somewhere else.
pub proof fn distance_ignores_numbering(a: Spoke, b: Spoke, shift: Size, count: SpokeCount) {
  require a <= count and b <= count and shift <= count
  claim distance(step(a, shift, count), step(b, shift, count), count) == distance(a, b, count)
}

// How many spokes to each side a turn is taken to move the rim: an eighth of the way around.
pub fn reach(count: SpokeCount) -> Size {
  claim count <= 8 * result < count + 8

  count.ceil_div(8)
}

// Returns the spokes from `first` to `last` and all within reach of them, in order around the rim.
pub fn arc_around(first: Spoke, last: Spoke, count: SpokeCount) -> List<Spoke> {
  require first <= count and last <= count
  claim every spoke in result { spoke <= count }
  claim every spoke in 1..=count {
    if is_in_reach(spoke, first, last, count) { result.has(spoke) }
  }

  size = min((last - first).floor_mod(count) + 1 + 2 * reach(count), count)
  start = step(first, -reach(count), count)
  arc = List.filled_by(size, i => step(start, i, count))
  prove every spoke in 1..=count {
    if is_in_reach(spoke, first, last, count) {
      steps_from(start, spoke, count) < size and arc[steps_from(start, spoke, count)] == spoke
    }
  }

  arc
}

// Counts in the direction that the numbers rise, going on from the last spoke to the first.
pub spec fn steps_from(start: Int, spoke: Int, count: Int) -> Int {
  if spoke >= start { spoke - start } else { spoke + count - start }
}

spec fn is_in_reach(spoke: Spoke, first: Spoke, last: Spoke, count: SpokeCount) -> Bool {
  steps_from(first, spoke, count) <= steps_from(first, last, count) + reach(count)
    or steps_from(spoke, first, count) <= reach(count)
}
