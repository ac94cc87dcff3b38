// What one gauge's readings, before and after a round, teach about how turns move the rim.
//
// Each round corrects the belief a little, and leaves it surer. But a belief that has become sure
// of something wrong can hardly be corrected like that. So a round that it fails to explain also
// gives a rival, learned from that round alone, which takes its place if it predicts a later one.
import ./belief { dot, Belief }
import ./response { agreement, per_turn, Change }
import ./wheel { most_mm_per_turn, Side }

// The standard deviation of the difference between two readings of the same spot.
const gauge_noise_mm = 0.04

// Whether a spoke that went slack by itself is what moved the rim this way.
pub type Slip = ruled_out | possible | seen

// `guess` is the wheel type's.
pub data Lesson { changes: List<Change>, guess: Belief, slip: Slip }

// Returns true if the rim seems to move the other way from what's believed. Only a rival can
// reverse a belief, and one that would is dropped unless `may_reverse`.
pub fn Lesson.teach(self, edit belief: Belief, edit rival: Belief?, may_reverse: Bool) -> Bool {
  if rival.take() is some(other) and (may_reverse or is_same_way(other, belief)) {
    if @clearly_favors(other, belief) {
      belief = other
    } else if @miss(other) < @miss(belief) {
      rival = other
    }
  }

  if @afresh() is some(other) and @clearly_favors(other, belief) { rival = other }

  if @slip is not :seen {
    corrected = @correct(belief)
    if not is_same_way(corrected, belief) { return true }
    belief = corrected
  }

  rival is some(other) and not is_same_way(other, belief)
}

fn Lesson.correct(self, belief: Belief) -> Belief {
  var corrected = copy belief
  for change in @changes { corrected.observe(change.weights, change.mm, gauge_noise_mm) }
  corrected
}

// Returns what this round would teach by itself. It starts from the guess at whatever size and sign
// fit best, since the guess may be too far out to be corrected.
fn Lesson.afresh(self) -> Belief? {
  start = @guess.scaled(@best_scale(@guess))

  // Turns that cancel out may fit any size, or none.
  if not start.means.all(mm => mm.abs() <= F64(most_mm_per_turn)) { return none }

  // The round counts twice, so that the guess's shape gives way to the rim's.
  learned = @correct(@correct(start))
  if is_same_way(learned, start) { learned } else { none }
}

// Returns whether the belief is well out, and the rival misses by under half as much. It has to
// beat a rim that doesn't move too, or mere noise could favor it.
fn Lesson.clearly_favors(self, rival: Belief, belief: Belief) -> Bool {
  if 0.7 < @best_scale(belief) < 1.3 { return false }
  still_miss = @miss(belief.scaled(0.0))
  is_far_better = 2.0 * @miss(rival) < min(@miss(belief), still_miss)
  if not is_same_way(rival, belief) {
    return is_far_better and @slip is :ruled_out and not @turns_cancel_out()
  }

  // A belief that can't be corrected without reversing it would otherwise stay as it is for good.
  is_far_better or (@miss(rival) < still_miss and not is_same_way(@correct(belief), belief))
}

// Turns that mostly cancel out may move the rim either way, by which side happens to pull harder.
fn Lesson.turns_cancel_out(self) -> Bool {
  sizes = @guess.means.map(mm => mm.abs())
  net = @changes.sum(change => dot(@guess.means, change.weights).abs())
  3.0 * net <= @changes.sum(change => dot(sizes, change.weights.map(quarters => quarters.abs())))
}

// Returns how many times as far the rim moved as the belief predicts.
fn Lesson.best_scale(self, belief: Belief) -> F64 {
  predicted = @changes.map(change => dot(belief.means, change.weights))
  agreement(belief, @changes) / dot(predicted, predicted)
}

fn Lesson.miss(self, belief: Belief) -> F64 {
  @changes.sum(change => (change.mm - dot(belief.means, change.weights)).powi(2)).sqrt()
}

// Returns whether both have a turn move the rim the same way at its own spoke, on each side.
fn is_same_way(a: Belief, b: Belief) -> Bool {
  Side.all.all(side => (per_turn(a, side) > 0.0) == (per_turn(b, side) > 0.0))
}
