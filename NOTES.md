# Notes

## Open questions about the spec
- **What may be done to a spoke that is already outside its limits?** The spec only says that an
  adjustment never takes one outside them. Here it's turned toward them, one turn a round at most,
  and never past the far limit. So a very slack spoke's predicted tension can still be too low
  after an adjustment. Getting there in one go could overtighten it if the estimate were wrong.
- **Does a turn change the predicted tension of other spokes?** Here it doesn't. The prediction
  moves the rim nearby, and the tension of the turned spoke alone. What really happens to its
  neighbors is measured with the arc, and then put right.
- **Is a tolerance measured from zero, or from peak to peak?** Here it's the highest reading less
  the lowest, so a gauge's zero can be anywhere. Whether the rim is centered on the hub (its dish)
  isn't checked.
- **When is a rim to be replaced?** Here, when a full set of readings fails, and either no safe
  turn is predicted to help, or the turns have stopped helping. The service looks just one round
  ahead for a narrow pass. So it gives up some bent rims that several more rounds, with spokes near
  their limits, would bring just within tolerance. Trying for those would cost mechanics' time.
- **Should a fault that isn't the rim's end in `replace_rim`?** Here it does, since a job has no
  other way to fail. That covers a broken spoke, a stripped nipple, a newly laced wheel whose spokes
  are all still loose after ten rounds, and limits so close that no spoke has room for a quarter
  turn. `spokes_outside_limits` lists a bad spoke, but may list its neighbors too. The alternative
  is a third result, such as "check these spokes".
- **Who removes a head mechanic?** Here, nobody can. Starting with a new `HEAD_NAME` adds another,
  which is how to recover from a forgotten password, but the old account keeps all of its rights.

## Rules that must always hold
1. I'm only told to make whole quarter turns, a few at a time, and none takes a spoke's predicted
   tension outside its limits.
2. A wheel passes only on a full set of readings, taken after its final adjustment, that meets
   every tolerance and tension limit.
3. The last spoke and the first are neighbors, like any other two.
4. I'm never told to replace a rim on part of a set of readings, or on a set that should pass.
5. Readings that were accepted are never lost or counted twice, and a result never changes.
6. Only the head mechanic sets wheel types, tolerances and tension limits. A job is held to its
   type's, as they were when it started.
7. I'm asked to measure every spoke that my turns move, and no turn is planned from a reading that
   was taken before its spoke was last turned.
8. A saved step shows what I was told to do, and the readings that I sent.
9. A turn is never believed to add less than a quarter of the tension that its wheel type guesses.

## Other rules
- A wheel has an even number of spokes, from 8 to 144. A gauge reads from -100 to 100 mm, and a
  tension from 0 to 10,000 N.
- A wheel type's tension limits have to be at least a quarter turn apart, by its own guess.
- Wheel types can be changed but not removed. A job keeps its type as it was when the job started,
  so to apply new limits to an open job, cancel it and start another.
- Wheel tags are compared without regard to case, or to spaces at either end.
- Any mechanic may see, continue or cancel any job.
- Readings can't be corrected once they're accepted, and they count as taken after all of the
  step's adjustments. After a typing mistake, or a turn that can't be made, cancel and start again.
- Readings may cover more spokes than were asked for. A full set is always accepted in place of an
  arc, and can pass the wheel at once.
- Readings that are sent again get 409 `wrong_step` or `job_ended`, unless they repeat an
  `idempotency-key`, which gets the first reply.
- A round's adjustments are among four neighboring spokes, and are at most one turn each. A turn is
  taken to move the rim for an eighth of the wheel to each side, rounded up to a whole spoke.
- The first two rounds turn at most half a turn, and are tried even if they aren't predicted to
  help, since little has been learned yet.
- A full set is asked for when the wheel looks good, when no turn looks useful, and after every
  five rounds.
- Turns are chosen to leave a margin. If a full set fails and no such turn is worth making, the
  mechanic gets a round of safe turns that's predicted to pass the wheel, however narrowly. The
  reason is `no_safe_turn_helps` only if there's no such round.
- The turns have stopped helping when ten rounds haven't improved the wheel's score by 5%. On a
  wheel of over 32 spokes, the share is smaller in proportion.
- Each job learns from the type's guess afresh. A reading that's far from its prediction counts for
  less.
- A round teaches nothing about the rim's movement if it turns a loose spoke, which is one that
  reads under a tenth of its least allowed tension, before or after.
- A mechanic, other than the head, who forgets their password is removed and added again. Their
  records keep their name.
