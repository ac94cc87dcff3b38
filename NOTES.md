# Notes

## Rules that must always hold
These are in a mechanic's words. The top of src/main.stet says what enforces each.

1. I'm only told to make whole quarter turns, a few at a time, and none takes a spoke's predicted
   tension outside its limits. A turn is never believed to add less than a quarter of the tension
   that its wheel type guesses.
2. A job gets a result, of any kind, only on a full set of readings taken after its final
   adjustment. It's a pass exactly when that set meets every tolerance and tension limit.
3. The last spoke and the first are neighbors, like any other two.
4. I'm asked to measure every spoke that my turns move. No turn is planned, and no wheel passes, on
   a reading from before its spoke was last turned, or from before a repair.
5. I'm never asked to turn a spoke that I've reported stuck and haven't repaired.
6. I'm never newly told to replace a rim while a spoke is loose or stuck, or while no spoke has room
   for a quarter turn.
7. A rim that safe turns can't straighten is given up, and a job whose rounds get nowhere ends.
8. A spoke that breaks or goes slack by itself never teaches the job that my turns move the rim the
   opposite way. The one accepted limit is slips that hide beside the turns in round after round,
   which README.md states under "How a job learns".
9. When no spoke goes slack by itself, and round after round shows the rim moving otherwise than
   predicted, the estimate is corrected.
10. Readings that were accepted are never lost or counted twice, and a result never changes.
11. A saved step shows what I was told to do, apart from the readings that I sent and what I said I
    turned.
12. Only a head mechanic sets wheel types, tolerances and tension limits. A job is held to its
    type's, as they were when it started.
13. No head mechanic can remove themselves or a later one.

## Other rules

### Accounts
- An account's `role` is 0 for a mechanic, and each new head mechanic's is one more than the
  highest. Removing a head whose role isn't below one's own gets 403 `outranked`.
- A removed account's tokens and password get 401, and its records keep its name. A removed head
  mechanic's name can be given to an ordinary mechanic.
- A mechanic, other than a head, who forgets their password is removed and added again.

### Wheel types and jobs
- A wheel has an even number of spokes, from 8 to 144. A gauge reads from -100 to 100 mm, to three
  decimals, and a tension from 0 to 10,000 N.
- A wheel type's tension limits have to be at least a quarter turn apart, by its own guess.
- Wheel types can be changed but not removed.
- Wheel tags are compared without regard to case, or to spaces at either end.
- Any mechanic may see, continue or cancel any job. Its `ended` says who ended it, and when.
- A job shows the spokes that are stuck now, and all that it has had repaired, even once it's
  canceled. A list of jobs shows neither. Those lists, `next.repair` and a result's findings are in
  ascending order.

### Readings and reports
- Readings may cover more spokes than were asked for, and a full set can end the job at any step.
- Readings count as taken after all of the step's adjustments, and can't be corrected. If they're
  sent again they get 409 `wrong_step` or `job_ended`, unless they repeat an `idempotency-key`,
  which gets the first reply.
- A fault in the readings gets 400 before one in the lists. Of the lists' faults, the first of these
  is given: `no_such_spoke`, `listed_twice` (in one list, or in both `stuck` and `repaired`), and
  `not_measured` (a repair without a full set).
- `made` may name any spoke at any step, with -4 to 4 quarters, though at step 1 it's only saved. An
  adjustment that it leaves out counts as made, unless that step reports its spoke stuck. All of the
  step's spokes still have to be measured.
- A turn that wasn't asked for counts like any other, even on a stuck spoke, but isn't a repair.
- Any spoke may be reported stuck, or repaired, whatever was reported before. A stuck spoke is still
  measured, and held to its limits.
- A step looks backward if its quarter turns, times the changes in their spokes' tensions, add up to
  less than minus the type's `quarter_turn.tension_n`.
- A step isn't a round, and teaches nothing, if it looks backward, reports a repair or had no turn
  made. So a job stays open for as long as its steps are like that.

### What's asked for
- A round's adjustments are among four neighboring spokes, and are at most one turn each. A turn is
  taken to move the rim for an eighth of the wheel to each side, rounded up to a whole spoke. Only
  its own spoke's tension is predicted.
- A spoke outside its limits is turned toward them, never past the far one, and may still be
  outside afterward.
- A job's first two rounds turn at most half a turn. They're tried even if they aren't predicted to
  help, and so is a round after a slip, or while the rim seems to move the other way.
- Turns are chosen to leave a margin. If a full set fails and no such turn is worth making, the
  mechanic gets a round that's predicted to pass the wheel, however narrowly. Failing that, they get
  one that turns just spokes which are outside their limits, even if it bends the rim. After a job's
  tenth round, that last kind comes first whenever the rim meets both tolerances.
- A full set is asked for when the wheel looks good, when no turn looks useful, after every five
  rounds, and after a round that shows a slip, would reverse the estimate, or leaves a rival that
  would.
- A repair is asked for at once for a loose spoke, after a full set for a stuck one that's outside
  its limits, and for every stuck one if the job would otherwise be given up. If that's answered
  with no repair and would be asked again, for any spokes, the job ends in `check_spokes`.

### Giving up
- A job is given up after ten rounds with no new best. That's a wheel that's 5% better overall, or
  whose spokes are 5% less far outside their limits. With over 32 spokes, the 5% is smaller in
  proportion.
- If the wheel got over 10% worse during those rounds, they start afresh, at most twice. A repair
  starts them again too, and allows two more fresh starts. Both keep the estimate.

### Learning
- Each gauge is learned by itself. A reading that's far from its prediction counts for less, and one
  that an unmeasured turn left stale is never compared with a later one.
- A turned spoke corrects the tension estimate if it has at least half of its least tension, before
  and after, and answers each quarter turn by 25 N, or by a quarter of the guess if that's less.
- A round corrects the estimate of the rim's movement, unless it shows a slip or that would reverse
  either side. One that turns or shows a loose spoke teaches nothing about movement, but is a round.
- A spoke has slipped if it loses over 120 N, or two quarter turns' worth if that's more. A spoke
  that was loosened may also lose twice what was predicted. But it hasn't slipped if it loses no
  more than a quarter turn's worth for each quarter that it was loosened, or that a spoke nearby was
  turned either way. Nearby is within an eighth of the wheel, or three spokes if that's more. A
  turn's worth is by the estimate, as the round's other spokes correct it.
- If the rim moves over 30% more or less than predicted, that round alone gives a rival estimate.
  The rival takes over once a later round is that far out too, and is dropped when it does no better
  than the estimate. In both rounds, it has to miss by under half as much as the estimate, and as a
  rim that doesn't move. But where a correction would reverse the estimate and the rival wouldn't,
  it need only beat that rim.
- A rival reverses the estimate only for both sides together, and only if a full set has shown no
  slip after each round but its last. Neither of its two rounds may have a slip, turns that cancel
  out to a third of their total effect, or a spoke whose lost tension could undo half of their
  effect.
