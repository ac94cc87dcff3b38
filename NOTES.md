# Notes

## Rules that must always hold
These are in a mechanic's words. The top of src/main.stet says what enforces each.

1. I'm only told to make whole quarter turns, a few at a time, and none takes a spoke's predicted
   tension outside its limits. A turn is never believed to add less than a quarter of the tension
   that its wheel type guesses.
2. A job gets a result, of any kind, only on a full set of readings taken after its final
   adjustment. It's a pass exactly when that set meets every tolerance and tension limit.
3. The last spoke and the first are neighbors, like any other two.
4. I'm asked to measure every spoke that my turns move. No turn is planned, and no wheel passes, on
   a reading from before its spoke was last turned, or from before a repair.
5. I'm never asked to turn a spoke that I've reported stuck and haven't repaired.
6. I'm never newly told to replace a rim while a spoke is loose or stuck, or while no spoke has room
   for a quarter turn.
7. A rim that safe turns can't straighten is given up, and a job whose rounds get nowhere ends.
8. A spoke that breaks or goes slack by itself never teaches the job that my turns move the rim the
   opposite way. The one accepted limit is slips that hide beside the turns in round after round,
   which README.md states under "How a job learns".
9. When no spoke goes slack by itself, and round after round shows the rim moving otherwise than
   predicted, the estimate is corrected.
10. Readings that were accepted are never lost or counted twice, and a result never changes.
11. A saved step shows what I was told to do, apart from the readings that I sent and what I said I
    turned.
12. Only a head mechanic sets wheel types, tolerances and tension limits. A job is held to its
    type's, as they were when it started.
13. No head mechanic can remove themselves or a later one.

## Other rules
- A wheel has an even number of spokes, from 8 to 144. A gauge reads from -100 to 100 mm, and a
  tension from 0 to 10,000 N.
- A wheel type's tension limits have to be at least a quarter turn apart, by its own guess.
- Wheel types can be changed but not removed. A job keeps its type as it was when the job started,
  so to apply new limits to an open job, cancel it and start another.
- Wheel tags are compared without regard to case, or to spaces at either end.
- Any mechanic may see, continue or cancel any job.
- Readings can't be corrected once they're accepted, and they count as taken after all of the
  step's adjustments. After a typing mistake, cancel and start again.
- If a step's lists have several faults, the first of `no_such_spoke`, `listed_twice` and
  `not_measured` is given. A fault in the readings themselves comes before those.
- `made` may name any spoke that the wheel has, at any step. A turn that wasn't asked for counts
  like any other, but isn't a repair. At step 1, `made` is only saved.
- A turn in `made` that moves spokes which weren't measured still makes a round.
- A reading from before a turn that moved its spoke is never compared with a later one. So turns
  that come with the full set after an unmeasured turn are judged by the other spokes alone.
- `made` counts even for a spoke that the same step reports stuck. A spoke that's already stuck may
  be reported again, and any spoke may be reported repaired.
- A step isn't a round, and teaches nothing, if it looks backward, reports a repair or had no turn
  made. So a job stays open for as long as its steps are like that.
- A full set that looks backward can still end the job, like any other full set.
- Readings may cover more spokes than were asked for. A full set is always accepted in place of an
  arc, and can pass the wheel at once.
- Readings that are sent again get 409 `wrong_step` or `job_ended`, unless they repeat an
  `idempotency-key`, which gets the first reply.
- Tolerances are peak to peak, and dish isn't checked.
- A spoke outside its limits is turned toward them, never past the far one, and may still be
  outside afterward.
- Only the turned spoke's tension is predicted. Its neighbors are measured with the arc.
- A round's adjustments are among four neighboring spokes, and are at most one turn each. A turn is
  taken to move the rim for an eighth of the wheel to each side, rounded up to a whole spoke.
- The first two rounds turn at most half a turn, and are tried even if they aren't predicted to
  help, since little has been learned yet. A round is also tried after a slip, or while the rim
  seems to move the other way.
- A full set is asked for when the wheel looks good, when no turn looks useful, after every
  five rounds, after a turn that moved a spoke which wasn't measured, and after a round that shows
  a slip, would reverse the estimate, or leaves a rival that would.
- Turns are chosen to leave a margin. If a full set fails and no such turn is worth making, the
  mechanic gets a round of safe turns that's predicted to pass the wheel, however narrowly. Failing
  that, they get one that turns just spokes which are outside their limits. After a job's tenth
  round, that last kind comes first whenever the rim meets both tolerances.
- A loose reading gets a request for a repair at once. A stuck spoke that's outside its limits gets
  one only after a full set.
- If a request for a repair is answered with none, and would be made again, the job ends in
  `check_spokes`, even if it would be for other spokes. Reporting any repair prevents that.
- On a wheel of over 32 spokes, the 5% that makes a new best is smaller in proportion. A repair
  starts the ten rounds again, but not the first two, which turn less. Nor does a fresh start, which
  keeps the estimate.
- Results from before `check_spokes` keep their status and reason. Their findings list loose spokes
  too, so an old `replace_rim` may show some.
- Each job learns from the type's guess afresh. A reading that's far from its prediction counts for
  less.
- A turned spoke corrects the tension estimate if it has at least half of its least tension, before
  and after, and answers each quarter turn by 25 N, or by a quarter of the guess if that's less.
- A round teaches nothing about the rim's movement if it turns a loose spoke, or its readings show
  one. It still counts as a round.
- A spoke has slipped if it loses over 120 N, or two quarter turns' worth if that's more. A spoke
  that was loosened may also lose twice what was predicted. But it hasn't slipped if it loses no
  more than a quarter turn's worth for each quarter that it was loosened, or that a spoke nearby was
  turned either way. Nearby is within an eighth of the wheel, or three spokes if that's more. A
  turn's worth is by the estimate, as the round's other spokes correct it.
- A round that shows a slip doesn't correct the estimate of the rim's movement. It counts only for a
  rival that doesn't reverse it.
- Each gauge is learned by itself. A round corrects the estimate, unless that would reverse the way
  that a turn is believed to move the rim, on either side.
- If the rim moves over 30% more or less than predicted, that round alone gives a rival estimate.
  The rival takes over once a later round is that far out too, and is dropped when it does no better
  than the estimate. In both rounds, it has to miss by under half as much as the estimate, and as a
  rim that doesn't move. But where a correction would reverse the estimate and the rival wouldn't,
  it need only beat that rim.
- A rival reverses the estimate only for both sides together, and only if a full set has shown no
  slip after each round but its last. Neither of its two rounds may have turns that cancel out to a
  third of their total effect, or a spoke whose lost tension could undo half of their effect.
- A canceled job shows its `stuck_spokes` and `repaired_spokes` too. A list of jobs doesn't.
- A mechanic, other than a head, who forgets their password is removed and added again. Their
  records keep their name.
- An account's `role` is 0 for a mechanic and 1 for the first head mechanic. Each later head's is
  one more than the highest. Heads from before that rule all have 1, and can't remove each other.
- A removed head mechanic's name can be given to an ordinary mechanic, but not to another head.
