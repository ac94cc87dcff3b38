# Reviews

## 2027-01-07, of f7de043

Two bugs, both seen on the built server. In each, a sound rim ends in `replace_rim`. Both meet the
letter of the ten-round rule in NOTES.md, and no claim covers them. They're counted as bugs since
no owner would want a good rim scrapped, and the same wheel passes with a few safe turns.

### Bug 1. A sound rear wheel is condemned, though the mechanic does just as they're told

**Input.** A type with 36 spokes, tolerances of 0.5 mm, and limits of 600 to 900 N on the left and
1000 to 1300 N on the right. The wheel is perfectly straight, with every spoke at 1000 N, as after
tensioning it evenly. It answers turns as `Bench.turn` in src/bench.tests does, with `pull` 1 on
every spoke and no noise. Make every adjustment, send the spokes in `measure`, and send no lists.

**Right answer.** A pass, or more turns. Nothing is wrong with the rim, and the limits are six
quarter turns wide. One whole turn looser on each left spoke and one tighter on each right spoke
gives 880 and 1120 N with no runout, and the service passes those readings.

**What it did.** Step 13 ended in `replace_rim`, for `turns_stopped_helping`. The sideways runout
had gone from 0 to 0.595 mm, and 28 spokes were outside their limits.

It isn't a one-off. Of 40 such wheels (32 or 36 spokes, four pairs of rear limits, and even tensions
from 500 to 1000 N), 7 were condemned. The other six of those took 55 to 67 steps, and ended within
both tolerances, with every spoke within 14 N of its limits. With the bench's noise and a `disorder`
of 1, the type above condemned 11 wheels of 100, and a second job passed 10 of them. When each side
started in the middle of its own limits, all 100 passed.

### Bug 2. A straight rim is condemned while it's recovering from turns that were reported in `made`

**Input.** The demo's type with 40 spokes. Both gauges always read 0, and a quarter turn changes its
own spoke by exactly 50 N. Spoke 5 starts at 790 N and the rest at 950 N. At step 2, loosen every
spoke by a whole turn in place of the adjustments, and send a full set with `made` of -4 for all 40.
From then on, do just as asked.

**Right answer.** One more round, and a pass. The rim was never out of true, every spoke answered
every turn, and the turns that the job asked for were bringing the spokes back. The ticket invites
this report, and README.md gives no warning of it.

**What it did.** Step 14 ended in `replace_rim`, for `turns_stopped_helping`, with both runouts at 0
and just spoke 1 outside its limits, at 750 N. One quarter turn would pass it. A second job on the
same wheel passed at step 3.

On noisy simulated wheels at about 900 N, the same one report condemned 9 of 100 with 32 spokes, and
16 of 100 with 36. A second job passed every one. Turns on one wrong nipple here and there didn't do
it in 3,200 jobs on 32 and 36 spokes, but did once in 40 on 144.

### For the owner to decide

README.md or NOTES.md names each of these gaps. Each was tried, and could hurt a user.

- **A wrong nipple that isn't reported can cost a rim.** With the first round made one spoke along,
  8 sound wheels of 100 ended in `replace_rim`. When it was reported, none did.
- **A backward turn on a spoke that isn't measured is never pointed out.** At the demo's step 2, send
  just the arc, with `made` of 0 for spoke 7 and 4 for spoke 5. The full set that follows has spoke 5
  down by 200 N, and `check_direction` is false. Refusing the step, as NOTES.md's open question
  offers, would bring that reading in with its turn.
- **A full set that looks backward can end the job with no warning.** A last set with `made` of 2 for
  a spoke that had fallen by 100 N got `replace_rim`, and a result has no `check_direction`.
- **A job can end for a repair that it never asked for.** In the demo, with spoke 6 stuck at 799 N,
  mistype spoke 3 as 0 N in the arc. `repair` is `[3]`. The corrected full set ends the job in
  `check_spokes`, for `stuck_spokes`.
- **Real tension can pass its limit while the prediction doesn't.** In 100 simulated jobs, a turned
  spoke went up to 65 N over. That was 109 N on wheels that respond twice as much as their type
  guesses, and 335 N at four times.
- **A pass doesn't cover dish.** A rim that reads 5 mm sideways all round passes. The cure for bug 1's
  wheel moves its rim 1.9 mm to the right, and the service wouldn't say so.

Also noticed: an ordinary restart with the same `HEAD_NAME` logs "no working admin has the admin's
name", though that head mechanic can still log in. It's the warning that's meant to show a failed
handover.

### What else was tried, with nothing found

- The ticket's cases, and odd numbers, lists, field names and wheel tags.
- About 176,000 drawn steps on extreme types and readings, with up to all 144 spokes in `made`. A
  separate model checked passes, predictions, stale readings, stuck spokes, `check_direction` and
  the saved steps. There was no panic, and the slowest reply took 50 ms.
- Over 10,000 simulated sound wheels with the same limits on both sides, including reported wrong
  nipples, extra touches and seized nipples.
- Strangers, each role, two handovers, twelve callers at once, repeats with an idempotency key, and
  paging through 301 steps, and through 120 jobs that were started across restarts.
- Killing the server, and a data folder that's cut short, linked, replaced while in use or opened twice.

## 2027-01-07, second review, of 1675c02

Two more bugs, both seen on the built server. The code hasn't changed since the first review, so its
two are still open. Unless it says otherwise, each wheel below answers turns as `Bench.turn` in
src/bench.tests does, with `pull` 1 and no noise. The mechanic makes every adjustment, and sends the
spokes in `measure`.

### Bug 3. After a spoke breaks and is repaired as asked, the job bends the rim and then condemns it

**Input.** The demo's type with 36 spokes. Take a straight wheel at 1000 N, tighten spoke 1 by eight
quarters, and send the first set. Step 2 asks for -2, 2, -2 and -2 on spokes 1 to 4. Once those are
made, spoke 36 breaks: loosen it to 0 N, as `Bench.unscrew` does. Send the arc, in which it reads
0 N and 3.131 mm sideways. `repair` is `[36]`. Bring it back to 1000 N, as `Bench.mend` does, and
send a full set with `"repaired": [36]`. From then on, do just as asked.

**Right answer.** A pass. The mechanic did all that README.md says, and the job knew of the loose
spoke from the same readings. After the repair the sideways runout is 0.399 mm, which is within
tolerance, and a new job on that wheel passes at step 4. Without the break, it passes at step 5.

**What it did.** The reply that asked for the repair had the sideways estimate backward on both
sides: -0.305 mm for a right spoke and 0.473 mm for a left one, where the truth is 0.1 and -0.14.
The next ten rounds took the runout from 0.399 to 3.845 mm, and `check_direction` was never true.
Step 15 ended in `replace_rim`, for `turns_stopped_helping`. A second job passed the wheel.

With the bench's noise and a `disorder` of 1.5, a break at step 2 in a spoke of the arc that wasn't
turned condemned 33 of 500 wheels with 32 spokes, and 41 of 500 with 36. A second job passed every
one. None of 1,000 was condemned when the spoke that broke was a turned one, and none of 1,000 with
32 spokes when the break came at step 3 or 4.

### Bug 4. A straight rim is condemned at step 4, for spokes that each need one safe quarter turn

**Input.** The demo's type with 32 spokes and a sideways tolerance of 0.2 mm. The wheel is perfectly
straight, with the left spokes at 790 N and the right ones at 1180 N.

**Right answer.** More turns, and a pass. One quarter turn on each spoke in the result's own
`spokes_outside_limits` gives no runout and tensions of 826 and 1186 N, and the service passes those
readings. NOTES.md allows giving up a rim "that more rounds would just pass". This one is counted as
a bug since the rim met both tolerances in every set, and the cure leaves it perfectly true.

**What it did.** It asked for a quarter turn on spoke 2, and then on spoke 12. Step 4 ended in
`replace_rim`, for `no_safe_turn_helps`, with runouts of 0.167 and 0.032 mm and the other 14 left
spokes still under 800 N. For that reason README.md says just "Replace the rim". It isn't the
ten-round rule of bugs 1 and 2, since only two rounds were made.

A second job passed that wheel, but doesn't always. Take 36 spokes, tolerances of 0.3 mm sideways
and 0.5 mm for roundness, limits of 900 to 1100 N, `pull` 2, and a `quarter_turn` of twice the
default. The wheel is straight at 1000 N, except for 890 N on spokes 1, 7, 13, 19, 25 and 31. One
quarter turn on each of the six passes it, with a sideways runout of 0.037 mm. Two jobs in a row
ended in `no_safe_turn_helps`.

It mostly takes a tolerance that's under about two quarter turns. Of 6,000 drawn wheels and types,
each of which would pass if its turns were undone, 121 ended this way. Their sideways tolerances were
0.1 mm (85), 0.2 mm (24), 0.25 mm (8) and 0.3 mm (4), and none was 0.5 mm or more.

### For the owner to decide

- **A tension guess that's over four times too high may never be corrected.** With a guess of 250 N,
  limits of 850 to 1150 N and spokes that gain 50 N, the estimate stayed at 250 N, and didn't fall to
  rule 9's 63 N. Of 100 sound wheels with 32 spokes, 75 ended in `replace_rim` and 15 in
  `no_room_to_turn`. With the bench's noise, that was 2 and 2. With a guess of 200 N, all passed.
  Neither README.md nor NOTES.md says that a spoke which answers so little teaches nothing about
  tension.

Also noticed: `GET /jobs?status=open` ignores the unknown filter, and `?wheel=` with no tag lists
every job. A wheel type can't be sent back to `PUT` as `GET` shows it, since `id` gets 400.

### What else was tried, with nothing found

- Hops, ovals, flat spots and long wobbles on 16 to 48 spokes. At tolerances of 0.3 mm and more, with
  the default guess and `pull` 1, all 1,512 passed.
- A seized nipple that's reported only on its third try, turns that are all cut to one quarter, and
  two backward rounds that are reported. None of 1,600 such jobs condemned its rim.
- Data from three earlier builds (8533c15, 098f3a5 and 8d10c22), each with 150 jobs at all stages.
  Jobs, steps and tokens were kept, and every open job could be finished. Going back to either of
  the two oldest builds was refused, and lost no job.
- An idempotency key used again after a refusal, on another job, with another body and by another
  mechanic. Null, repeated and misspelled lists, and odd names, passwords and cursors. A restart
  after the head mechanic changed their password.
- 20,000 jobs. Replies didn't slow down, a restart took 0.2 s, and paging gave each job once.
