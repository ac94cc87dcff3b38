# Straighten a Wheel

An HTTP service that tells bike share mechanics which spokes to turn next. A mechanic sends a wheel's readings, makes up to four adjustments, and measures that arc again. Each set of readings corrects the service's estimate of how that wheel responds. A job ends with a pass record, or a recommendation to check the spokes or replace the rim.

## Running it

    stet build
    HEAD_NAME=head HEAD_PASSWORD='a long password' tmp/main

The first start makes the head mechanic's account from those two settings. The service listens on `HOST` and `PORT` (127.0.0.1:8080), and keeps its data in the folder `DATA` (data/). When it's deployed, set `HOSTS` to the names that it answers to.

### Handing over to a new head mechanic

1. Restart the service on the same data, with the new head mechanic's `HEAD_NAME` and `HEAD_PASSWORD`. The name has to be one that no mechanic has, and that no head mechanic has ever had. Otherwise nobody is added, and the log has a warning.
2. The new head mechanic logs in, finds the earlier one's `id` in `GET /mechanics`, and sends `DELETE /mechanics/:id`.

Until then, the earlier one keeps all of their rights. Afterward their tokens and password get 401, even if the service is started with their name again, and their records keep their name. A head mechanic who tries to remove themselves or a later one gets 403 `outranked`. The same steps replace a head mechanic's account if its password is forgotten.

## Measuring

- Mark a spoke on the right side as number 1, and count around the wheel. Odd spokes are then on the right, and even ones on the left.
- `sideways_mm` is positive to the right, and `roundness_mm` away from the hub. Both take up to three decimals. Zero the gauges anywhere, but leave them there for the whole job.
- `tension_n` is in whole newtons.
- Positive `quarter_turns` tighten a spoke, and negative ones loosen it.
- A tolerance limits the highest reading less the lowest. So **a pass doesn't cover dish**: check separately that the rim is centered on the hub.

## An example

This wheel has just eight spokes, to keep the example short.

```sh
field() { python3 -c "import json, sys; print(json.load(sys.stdin)['$1'])"; }
TOKEN=$(curl -s 127.0.0.1:8080/login --json '{"name": "head", "password": "a long password"}' | field token)
post() { curl -s "127.0.0.1:8080$1" -H "Authorization: Bearer $TOKEN" --json "$2"; }

TYPE=$(post /wheel-types '{"name": "Demo", "spokes": 8,
  "sideways_tolerance_mm": 0.5, "roundness_tolerance_mm": 0.5,
  "left_tension_n": {"min": 800, "max": 1200}, "right_tension_n": {"min": 800, "max": 1200}}' | field id)
JOB=$(post /jobs '{"wheel": "W-12", "wheel_type_id": "'$TYPE'"}' | field id)

post /jobs/$JOB/readings '{"step": 1, "readings": [
  {"spoke": 1, "sideways_mm": 0.7, "roundness_mm": 0, "tension_n": 1000},
  {"spoke": 2, "sideways_mm": 0.3, "roundness_mm": 0, "tension_n": 1000},
  {"spoke": 3, "sideways_mm": 0, "roundness_mm": 0, "tension_n": 1000},
  {"spoke": 4, "sideways_mm": 0, "roundness_mm": 0, "tension_n": 1000},
  {"spoke": 5, "sideways_mm": 0, "roundness_mm": 0, "tension_n": 1000},
  {"spoke": 6, "sideways_mm": 0, "roundness_mm": 0, "tension_n": 1000},
  {"spoke": 7, "sideways_mm": 0, "roundness_mm": 0, "tension_n": 1000},
  {"spoke": 8, "sideways_mm": 0.3, "roundness_mm": 0, "tension_n": 1000}]}'
```

The reply is the job, whose `next` says what to do:

```json
{"step": 2,
 "adjustments": [{"spoke": 7, "quarter_turns": 1, "predicted_tension_n": 1050},
                 {"spoke": 8, "quarter_turns": 2, "predicted_tension_n": 1100},
                 {"spoke": 1, "quarter_turns": -2, "predicted_tension_n": 900},
                 {"spoke": 2, "quarter_turns": 2, "predicted_tension_n": 1100}],
 "measure": [6, 7, 8, 1, 2, 3],
 "repair": [],
 "check_direction": false}
```

Make all of the adjustments, measure those spokes, and send the readings with that `step`. A step with no adjustments asks for a full set. Go on until `status` changes from `open` to `passed`, `check_spokes` or `replace_rim`. Then `result` has the final readings and their `findings`, and `ended` says who sent them and when. The job's `estimate` shows what a quarter turn is believed to do, at the turned spoke and at each distance from it.

## Saying what really happened

Any step's readings may come with three lists. Suppose that at step 2 above, spoke 7 was turned the wrong way, and spoke 8 wouldn't turn:

```json
{"step": 2, "readings": […], "made": [{"spoke": 7, "quarter_turns": -1}], "stuck": [8]}
```

| List | What it says | What the job does |
|-|-|-|
| `made` | What was really turned, on any spoke, from -4 to 4 quarters. An adjustment that isn't listed counts as made as asked, or as 0 if its spoke is reported stuck | Learns from what was made. All of the step's spokes still have to be measured |
| `stuck` | These nipples are seized or stripped | Turns other spokes until they're repaired. They're still measured and held to their limits, and the wheel can pass with them |
| `repaired` | These spokes were replaced, freed or tensioned by hand before measuring, as in `"repaired": [8]`. It needs a full set | Takes them to be no longer stuck. It keeps its estimate, and the ten rounds in which the wheel has to improve start again |

These get 400, and nothing is saved:

| `error` | Why |
|-|-|
| `no_such_spoke` | A list names a spoke that the wheel lacks |
| `listed_twice` | A spoke is twice in one list, or in both `stuck` and `repaired` |
| `not_measured` | A repair comes without a full set |

**If you turned the wrong nipple,** list both spokes. Here step 2's quarter turn for spoke 7 was made on spoke 5:

```json
{"step": 2, "readings": […], "made": [{"spoke": 7, "quarter_turns": 0}, {"spoke": 5, "quarter_turns": 1}]}
```

To report an extra touch, list just that spoke. You can do so at any step, though at step 1 it's only saved. Such a turn counts like any other, but it isn't a repair: it doesn't free a stuck spoke, or answer a request for repairs.

Along with the spokes in `measure`, **measure the spoke that you turned, and those within an eighth of the wheel of it,** rounded up. Here that adds spokes 4 and 5. If you leave any out, the step is still accepted, but the next one has no adjustments and asks for a full set. Only the readings that come with a turn can teach the job what it did, or show that it went backward.

**If `next.repair` lists spokes,** replace them, free them or tension them by hand, and send a full set with `repaired`. It lists each spoke whose new reading is loose and, after a full set, each stuck spoke that's outside its limits. If there are none of those and the job would be given up, it lists every stuck spoke. If your answer reports no repair and one is still called for, the job ends in `check_spokes`.

**If a spoke slips by itself,** there's nothing to report unless it's loose. When an arc shows that one has, or the rim seems to have moved the wrong way, the job asks for a full set. See "How a job learns", below.

**If `next.check_direction` is true,** the last step's tensions went against its turns: the quarter turns made, times the changes in tension, add up to less than minus the type's `quarter_turn.tension_n`. Check which way tightens a nipple, and the spokes' numbers. Don't undo the turns, since the new step starts from the readings that you sent. Nothing is learned from a step that looks backward, reports a repair or had no turn made, and it doesn't count as a round.

**A job's `stuck_spokes`** are those that are stuck now, and its `repaired_spokes` are all that it has had repaired. A wheel that has passed may still have `stuck_spokes`, so free or replace those nipples before it next needs truing. A new job starts with neither, so report them again if they're still stuck.

The service only knows what it's told. **Trouble that isn't reported can still end in `replace_rim`,** such as a seized nipple on a spoke that isn't loose. **`check_direction` can be wrong either way:** a misread tension or a spoke that breaks can set it off, and a small backward turn, or one among several correct ones, can be missed.

## How a job learns

- **Each round corrects the estimate a little,** unless it shows a slip, has a loose spoke, or would reverse the way that turns are believed to move the rim.
- **A spoke has slipped** if it loses over 120 N, and more than the turns explain. Each quarter turn within an eighth of the wheel, either way, may take a quarter turn's worth from it. NOTES.md has the exact limits.
- **Two rounds can replace the estimate.** If the rim moves over 30% more or less than predicted, that round alone gives a second estimate. It takes over if it predicts a later round much better. That puts right a poor guess or a skipped round, even if every round looks like a slip.
- **Reversing it takes more,** as when a gauge reads the other way. Neither round may have turns that mostly cancel out, or a spoke that lost enough tension to be the cause, and a full set between them has to show no slip. So expect the rim to get worse for two or three rounds, by up to a few millimeters, before it gets better.

**What those rules can't tell apart:**

- A slip beside large turns, from what those turns do to an elastic rim. Such a round is learned from, and later ones have to put that right. One slip never reverses the estimate.
- A reversed gauge, from slips that come in round after round, each hidden by the turns beside it. With the same slip in three rounds running, that reversed the estimate on about 1 simulated elastic rim in 20,000, and 1 in 800 if the type's `tension_n` was four times too high. It did on no stiff one.
- A slip, from a rim on which a turn takes about as much tension from other spokes as it adds to its own. A reversed gauge may never be learned on such a rim. **If the rim gets worse round after round, cancel the job** and check the gauge.
- A round that was skipped or half made, and not reported, from a rim that hardly moves. Only later rounds show which it was.
- Small turns, or ones that mostly cancel out, from a gauge's noise. They're learned from slowly, above all on a wheel of 8 or 10 spokes.

A guess that's far too low makes a reversed gauge cost more, since the first turns are too large. With one that was five times too low, 3 to 7 simulated wheels of 100 were bent by over 4 mm before they passed.

## When a wheel doesn't pass

Its `result` has a `reason`. The full set that ends the job decides, and the first row that fits applies.

| `status` | `reason` | What it means | What to do |
|-|-|-|-|
| `check_spokes` | `loose_spokes` | A spoke reads under a tenth of the least tension allowed on its side, and a request for repairs brought none | Look at each spoke in `findings.loose_spokes`. Replace a broken spoke or a stripped nipple, or bring a newly laced wheel up to tension by hand. Then start a new job |
| `check_spokes` | `stuck_spokes` | A stuck spoke is outside its limits, or the other spokes can't straighten the wheel, and a request for repairs brought none | Free or replace the nipples in the job's `stuck_spokes`. Then start a new job |
| `check_spokes` | `no_room_to_turn` | By the job's estimate, no spoke can safely be given a quarter turn either way | Check the tension readings, and have the head mechanic check the type's limits and its `quarter_turn`. If they're right, the wheel needs finer turns, by hand. Then start a new job |
| `replace_rim` | `turns_stopped_helping` | Ten rounds haven't clearly improved the wheel | See "Before you scrap a rim", below |
| `replace_rim` | `no_safe_turn_helps` | Some spoke can be turned, but no safe round is predicted to be worth making or to pass the wheel, and none would bring a spoke toward its limits | The same |

Every result's `findings` has both runouts, `spokes_outside_limits` and `loose_spokes`. The lists are in ascending order, and may be empty.

Readings can't always tell a bad spoke from a bad rim. A badly flattened rim can leave a spoke loose, so `check_spokes` doesn't mean that the rim is sound.

### When a job gives up

A job gives up on a full set that fails, if **ten rounds have brought no new best, or there's no safe turn left to try.**

- A new best is a wheel that's 5% better overall, or whose spokes are 5% less far outside their limits. On a wheel of over 32 spokes, a smaller gain counts.
- If the wheel got over 10% worse during those rounds, for whatever reason, the job starts afresh from where the wheel is. It does that at most twice, unless there's a repair.
- While a spoke that's outside its limits can safely be turned toward them, there's a turn left to try. It may bend a straight rim for a while, until the other spokes have had theirs.

**Giving up can take a long time,** since each small gain starts the ten rounds again. On simulated wheels with noisy gauges, a sharp 3 mm kink took about 25 steps, and 43 at worst. A smooth 3 mm bend took a median of 82 steps, and 142 at worst, and other shapes up to about 150. Most sound wheels pass within 20. You needn't see a job through: if the runout has stopped falling, you can end it with `POST /jobs/:id/cancel`, which records no result.

**These sound wheels can still be condemned:**

- One whose tolerance is under about two quarter turns' movement, mostly if its spokes are also near their limits. With noisy gauges, a 0.2 mm tolerance and every left spoke 10 N slack, 17 simulated wheels of 100 were.
- One that needs most of its spokes retensioned, and ends with them all close to a limit. That was 1 of 300 simulated rear wheels with 36 spokes, but it's common with 72 or more.
- One whose limits are hardly wider than a quarter turn, by the job's estimate. That never falls under a quarter of the type's guess.
- One with a seized or stripped nipple that wasn't reported, or with readings that keep being wrong.
- One that's set back again after both fresh starts.

### Before you scrap a rim

1. Look at the result's `findings`. If both runouts are within tolerance, or the rim was straight earlier in the job, it's probably sound.
2. Make sure that the nipples turn and hold, starting with those in `spokes_outside_limits`, and that the gauges haven't moved.
3. Bring those spokes well inside their limits by hand. If it's a whole side, give each of its spokes the same turn.
4. Have the head mechanic compare the type's `quarter_turn` with the job's `estimate`, and with its tolerances and limits.
5. Start a new job. If that's given up too, with the rim out of true at the same place, replace the rim.

## Routes

| Route | Who | What it takes or does |
|-|-|-|
| `POST /login` | Anyone | `name`, `password`. Returns a bearer `token` |
| `POST /logout` | Any mechanic | Ends the session |
| `POST /password` | Any mechanic | `old_password`, `new_password`. Returns a new token |
| `POST /mechanics` | Head mechanic | `name`, and a first `password`, which the mechanic should change |
| `GET /mechanics`, `DELETE /mechanics/:id` | Head mechanic | Lists accounts, and removes a mechanic or an earlier head mechanic |
| `POST /wheel-types`, `PUT /wheel-types/:id` | Head mechanic | As in the example |
| `GET /wheel-types`, `GET /wheel-types/:id` | Any mechanic | Lists and shows them |
| `POST /jobs` | Any mechanic | `wheel` (its tag or serial number), `wheel_type_id` |
| `POST /jobs/:id/readings` | Any mechanic | `step`, `readings`, and optionally `made`, `stuck` and `repaired` |
| `POST /jobs/:id/cancel` | Any mechanic | Ends a job with no result |
| `GET /jobs`, `GET /jobs/:id` | Any mechanic | Lists jobs, newest first, or shows one. `?wheel=` lists one wheel's |
| `GET /jobs/:id/steps` | Any mechanic | Each step's `adjustments` and `repair`, and the `readings`, `made`, `stuck` and `repaired` that were sent |
| `GET /healthz` | Anyone | Says that the service is up |

A wheel type may also have a first guess at what a quarter turn does. The default is `"quarter_turn": {"sideways_mm": 0.12, "roundness_mm": 0.03, "tension_n": 50}`. A list is `{"items": […], "next": "…"}`, and takes `?limit=` and `?from=`, which is the last page's `next`. An error is `{"error": "wrong_step", "message": "…"}`.

## What's proved

**Adjustments**
- A step has at most four adjustments, each for a different spoke, in whole quarter turns. Each predicted tension is the spoke's latest reading plus the turns times the current estimate. If the reading is within the spoke's limits, so is the prediction. If it isn't, the prediction moves toward them, and not past the far one.
- That estimate is never less than a quarter of the wheel type's guess. How near it is to the truth is only tested.
- A step asks for readings at each turned spoke, and at every spoke within an eighth of the wheel of one, rounded up. A step with no adjustments asks for a full set. None asks for a spoke that the wheel lacks.

**Readings and results**
- A job takes readings exactly when it's open, they name the step that it's waiting for, they cover what that step asked for, no spoke is unknown or repeated, and their lists have none of the three faults under "Saying what really happened". Which `error` a refusal gets is only tested. The measured spokes get their new readings, and the others keep theirs. That the work on them doesn't panic or run out of time is only tested.
- A job plans from each spoke's newest reading, and asks for no adjustments while any is out of date. A reading goes out of date when a later step turns that spoke, or one within an eighth of the wheel of it, and doesn't measure it again. Only a turn in `made` on a spoke that the step didn't adjust can cause that.
- A saved step keeps what you were asked to do apart from the lists that you sent.
- A step's turns are worked out as its entries in `made` that aren't 0, plus its adjustments whose spokes are in neither `made` nor `stuck`. That the job then uses those turns, once each, to learn, count rounds and spot a backward step is only tested.
- The first set leaves the estimate as it was, and isn't a round.
- Any result comes only from one submission that has every spoke and answers the job's last step, and it records those readings. It's a pass exactly when they meet both tolerances and every tension limit. An accepted full set that meets them always passes, in whatever order it's sent.
- A result that isn't a pass is `check_spokes` for `loose_spokes` if that set has a loose spoke. Otherwise it's `check_spokes` for `stuck_spokes` if a spoke is stuck, or else for `no_room_to_turn` if no spoke has room for a quarter turn, by the estimate that's recorded with it. Only otherwise is it `replace_rim`. Which of its two reasons that gets is only tested.
- A job shows what's stored for its `status`, `next`, final readings, `stuck_spokes` and `repaired_spokes`. So does a step, for its adjustments, `repair`, readings and lists. The rest of what's shown is only tested, including the `reason`, `findings` and `estimate`, who sent what, and the list of jobs.

**Stuck spokes and repairs**
- A spoke is stuck from the step that reports it until a later one reports it repaired. No step asks for it to be turned meanwhile, and the job can't end in `replace_rim`.
- A repair is only accepted with a full set, which replaces every earlier reading and leaves the estimate as it was. So no turn is planned, and no wheel passes, on a reading from before a repair.
- Unless they end the job, readings with loose spokes get a request to repair each of them. Any other spoke in that request is stuck. Which stuck spokes it has, and when, is only tested. Such a step has no adjustments, and asks for a full set.
- A job ends for `loose_spokes` or `stuck_spokes` only when a request for repairs is answered with no repair. That request may have been for other spokes.

**The rim has no ends**
- The distance between any two spokes is the number of steps between them, the short way around, wherever the numbering starts. That learning and planning make the right use of it is only tested.

**Stored data, for every route**

These are checked again on every change, and one that breaks them saves nothing.
- Only a head mechanic changes wheel types. A job starts with its type's tolerances and limits, and keeps them.
- An open job's task keeps to all that's said under Adjustments, and turns no stuck spoke.
- An open job knows just which readings its last step's `made` left out of date, and asks for no turn while it has any.
- A job starts with no stuck or repaired spokes, and they change only as its steps report.
- A job's task and readings change, and it gets a result, only along with one new step. That step records the task that the job had been showing, and readings and lists that answer it.
- A result matches the full set in its job's last step, and a job has as many saved steps as it has done.
- A new result chooses between the spokes and the rim as said above. One that was stored before there was a `check_spokes` may not have.
- A job that has ended, and a step that was saved, are never changed or removed.

**Where the proofs stop**
- They don't show that a rim is beyond saving. As far as they go, any full set that fails could end the job, and in `replace_rim` if no spoke is loose or stuck and one has room for a turn. **Some sound simulated rims do end that way:** see "When a job gives up".
- They keep a turned spoke's predicted tension within its limits. Its real tension, or a neighbor's, can still go outside them.
- The service has to trust that the mechanic made the turns before measuring, and reported any other turn or repair. A real turn also moves the rim a little beyond an eighth of the wheel, which is why only a full set can end a job.
- They assume that the store and sign-in work as documented, and they cover calls that return.
- The age of readings, the count of steps and the memory of stuck spokes are proved from an empty store onward. Nothing goes back to check the history that an older release saved.
- They don't cover reading a request or writing its reply. So it's only tested that the readings and lists which a job is given, and saves, are the ones that you sent.

## What's only checked on every change

A wheel has at most one open job.

## What's only tested

- That the estimate gets near the truth, that the tests' sound wheels pass and kinked ones don't, and that a job ends unless its steps keep not counting as rounds. These tests use simulated wheels, with noisy gauges and different physics from the service's own model. **It hasn't been tried on a real wheel,** and a predicted tension is only as good as the estimate.
- That the tension estimate is corrected whatever the guess, but not by a stripped nipple whose tension stays the same.
- That straight wheels pass though many spokes are outside their limits, that a wheel passes after every spoke is loosened or tightened, and that ordinary wheels take few rounds.
- That a rim isn't given up for want of a safe turn while one round is predicted to pass it or a spoke can be turned toward its limits, and that turning a loose spoke doesn't teach that the rim hardly moves.
- That a job learns from the turns that were made, asked for or not, that it compares no stale reading with a later one, when a step looks backward, which steps count as rounds, that a repair starts the ten rounds again, and that a reply's lists are in ascending order.
- That a sound wheel still passes after a backward first round, or with a seized nipple or turns on the wrong nipple that are reported.
- That rounds correct an estimate which they keep contradicting, whatever the guess, however earlier rounds misled it, and whatever turns do to their neighbors' tensions. And that an elastic rim passes after a skipped round, or with a low guess.
- That a spoke which breaks or slips doesn't teach that turns move the rim the opposite way, whether or not it's turned or measured, and that a wheel whose gauges really read the other way passes without being badly bent. "How a job learns" has the exceptions.
- That the same turns are planned, and the same is learned, across the last spoke and the first as anywhere else.
- That the first rounds turn less, that a round stays among four neighboring spokes and has a short arc, when a full set is asked for, and when a failing rim is given up. Whole jobs are run on generated wheel types and readings.
- That valid requests are accepted and read correctly, and what the replies contain.
- That a head mechanic can remove just the earlier ones, and that a restart doesn't bring one back.
- That data from before `check_spokes` and reports opens, with its results, open jobs and head mechanics.
- Who may call each route, retries, two mechanics acting at once, and that accepted readings survive crashes, power cuts and disk faults.
