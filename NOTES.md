# Notes

## Open questions about the spec
- **What may be done to a spoke that is already outside its limits?** The spec only says that an
  adjustment never takes one outside them. Here it's turned toward them, one turn a round at most,
  and never past the far limit. So a very slack spoke's predicted tension can still be too low
  after an adjustment. Getting there in one go could overtighten it if the estimate were wrong.
- **Does a turn change the predicted tension of other spokes?** Here it doesn't. The prediction
  moves the rim nearby, and the tension of the turned spoke alone. What really happens to its
  neighbors is measured with the arc, and then put right.
- **Is a tolerance measured from zero, or from peak to peak?** Here it's the highest reading less
  the lowest, so a gauge's zero can be anywhere. Whether the rim is centered on the hub (its dish)
  isn't checked.
- **When is a rim to be replaced?** Here, when a full set of readings fails, and either no safe
  turn is predicted to help, or the turns have stopped helping.

## Rules that must always hold
1. I'm only told to make whole quarter turns, a few at a time, and none takes a spoke's predicted
   tension outside its limits.
2. A wheel passes only on a full set of readings, taken after its final adjustment, that meets
   every tolerance and tension limit.
3. The last spoke and the first are neighbors, like any other two.
4. I'm never told to replace a rim on part of a set of readings, or on a set that should pass.
5. Readings that were accepted are never lost or counted twice, and a result never changes.
6. Only the head mechanic sets wheel types, tolerances and tension limits.
