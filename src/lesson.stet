// What one gauge's readings, before and after a round, teach about how turns move the rim.
//
// Each round corrects the belief a little, and leaves it surer. But a belief that has become sure
// of something wrong can hardly be corrected like that. So a round that it fails to explain also
// gives a rival, learned from that round alone, which takes its place if it predicts a later one.
// Only a rival can reverse a belief, and slips.stet decides when it may.
import ./belief { dot, Belief }
import ./response { agreement, per_turn, Motion }
import ./slips { Direction, Trust }
import ./wheel { most_mm_per_turn, Side }

// The standard deviation of the difference between two readings of the same spot.
const gauge_noise_mm = 0.04

// A belief needs no rival while the rim moves between these many times as far as it predicts.
const least_fair_scale = 0.7
const most_fair_scale = 1.3

// A rival is far better if the belief misses by over this many times as much.
const far_better_ratio = 2.0

pub data Lesson { motion: Motion, trust: Trust }

pub fn Lesson.teach(self, edit belief: Belief, edit rival: Belief?) -> Direction {
  @try_rival(edit belief, edit rival)
  if @new_rival(belief) is some(other) { rival = other }
  direction = @correct(edit belief)
  if rival is some(other) and reverses(other, belief) { :the_other_way } else { direction }
}

// An earlier round's rival takes over, waits for another round, or is dropped.
fn Lesson.try_rival(self, edit belief: Belief, edit rival: Belief?) {
  other = rival.take() else return
  if reverses(other, belief) and not @trust.may_keep_reversal { return }
  if @clearly_favors(other, belief) {
    belief = other
  } else if @miss(other) < @miss(belief) {
    rival = other
  }
}

// Returns what this round would teach by itself, if that's clearly better than the belief. It
// starts from the guess at whatever size and sign fit best, since the guess may be too far out to
// be corrected.
fn Lesson.new_rival(self, belief: Belief) -> Belief? {
  start = @motion.guess.scaled(@best_scale(@motion.guess))

  // Turns that cancel out may fit any size, or none.
  if not start.means.all(mm => mm.abs() <= F64(most_mm_per_turn)) { return none }

  // The round counts twice, so that the guess's shape gives way to the rim's.
  learned = @corrected(@corrected(start))
  if not reverses(learned, start) and @clearly_favors(learned, belief) { learned } else { none }
}

// Corrects the belief, unless the round isn't trusted to or that would reverse it.
fn Lesson.correct(self, edit belief: Belief) -> Direction {
  if not @trust.may_correct { return :unknown }
  corrected = @corrected(belief)
  if reverses(corrected, belief) { return :the_other_way }
  belief = corrected
  :as_believed
}

fn Lesson.corrected(self, belief: Belief) -> Belief {
  var learned = copy belief
  for change in @motion.changes { learned.observe(change.weights, change.mm, gauge_noise_mm) }
  learned
}

// Returns whether the belief is well out, and the rival is far better. It has to beat a rim that
// doesn't move too, or mere noise could favor it.
fn Lesson.clearly_favors(self, rival: Belief, belief: Belief) -> Bool {
  if least_fair_scale < @best_scale(belief) < most_fair_scale { return false }
  still_miss = @miss(belief.scaled(0.0))
  is_far_better = far_better_ratio * @miss(rival) < min(@miss(belief), still_miss)
  if reverses(rival, belief) { return is_far_better and @trust.may_favor_reversal }

  // A belief that can't be corrected without reversing it would otherwise stay as it is for good.
  is_far_better or (@miss(rival) < still_miss and reverses(@corrected(belief), belief))
}

// Returns how many times as far the rim moved as the belief predicts.
fn Lesson.best_scale(self, belief: Belief) -> F64 {
  predicted = @motion.changes.map(change => dot(belief.means, change.weights))
  agreement(belief, @motion.changes) / dot(predicted, predicted)
}

fn Lesson.miss(self, belief: Belief) -> F64 {
  @motion.changes.sum(change => (change.mm - dot(belief.means, change.weights)).powi(2)).sqrt()
}

// Returns whether the two have a turn move the rim opposite ways at its own spoke, on either side.
fn reverses(a: Belief, b: Belief) -> Bool {
  Side.all.any(side => (per_turn(a, side) > 0.0) != (per_turn(b, side) > 0.0))
}
