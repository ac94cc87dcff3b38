# Straighten a Wheel

This is an HTTP service that tells bike share mechanics which spokes to turn next. A mechanic sends a wheel's readings, makes up to four adjustments, and measures that part of the rim again. From each set of readings, the service learns how that wheel responds. A job ends with a pass record, or with a recommendation to check the spokes or replace the rim.

**It hasn't been tried on a real wheel,** only on simulated ones.

## Running it

```sh
stet build
HEAD_NAME=head HEAD_PASSWORD='a long password' tmp/main
```

The first start makes the head mechanic's account from those two settings. The service listens on `HOST` and `PORT` (127.0.0.1:8080), and keeps its data in the folder `DATA` (data/). When you deploy it, set `HOSTS` to the names that it answers to.

To hand over to a new head mechanic, or to replace one whose password is forgotten, restart the service with a new `HEAD_NAME` and `HEAD_PASSWORD`. The new head mechanic then finds the earlier one in `GET /mechanics`, and removes them. Until then, both have all of the rights.

If a mechanic has that name, or a head mechanic has ever had it, nobody is added, and the log warns that "no working admin has the admin's name". **An ordinary restart with the same `HEAD_NAME` logs that warning too, and it's harmless.**

## Straightening a wheel

Mark a spoke on the right side as number 1, and count around the wheel, so that the odd spokes are on the right. At each spoke you take three readings. `sideways_mm` is positive to the right, `roundness_mm` is positive away from the hub, and `tension_n` is in whole newtons. You can zero the gauges anywhere, but leave them there for the whole job.

A wheel passes when every spoke is within its tension limits, and each gauge's runout, which is its highest reading less its lowest, is within tolerance. So **a pass doesn't cover dish.** Check separately that the rim is centered on the hub.

### An example

Run these commands in a second terminal. They log in, enter a wheel type with just eight spokes, start a job, and send a full set of readings.

```sh
field() { python3 -c "import json, sys; print(json.load(sys.stdin)['$1'])"; }
TOKEN=$(curl -s 127.0.0.1:8080/login --json '{"name": "head", "password": "a long password"}' | field token)
post() { curl -s "127.0.0.1:8080$1" -H "Authorization: Bearer $TOKEN" --json "$2"; }

TYPE=$(post /wheel-types '{"name": "Demo", "spokes": 8,
  "sideways_tolerance_mm": 0.5, "roundness_tolerance_mm": 0.5,
  "left_tension_n": {"min": 800, "max": 1200}, "right_tension_n": {"min": 800, "max": 1200}}' | field id)
JOB=$(post /jobs '{"wheel": "W-12", "wheel_type_id": "'$TYPE'"}' | field id)

post /jobs/$JOB/readings '{"step": 1, "readings": [
  {"spoke": 1, "sideways_mm": 0.7, "roundness_mm": 0, "tension_n": 1000},
  {"spoke": 2, "sideways_mm": 0.3, "roundness_mm": 0, "tension_n": 1000},
  {"spoke": 3, "sideways_mm": 0, "roundness_mm": 0, "tension_n": 1000},
  {"spoke": 4, "sideways_mm": 0, "roundness_mm": 0, "tension_n": 1000},
  {"spoke": 5, "sideways_mm": 0, "roundness_mm": 0, "tension_n": 1000},
  {"spoke": 6, "sideways_mm": 0, "roundness_mm": 0, "tension_n": 1000},
  {"spoke": 7, "sideways_mm": 0, "roundness_mm": 0, "tension_n": 1000},
  {"spoke": 8, "sideways_mm": 0.3, "roundness_mm": 0, "tension_n": 1000}]}'
```

The reply is the job, and its `next` says what to do. Positive `quarter_turns` tighten a spoke, and negative ones loosen it.

```json
{"step": 2,
 "adjustments": [{"spoke": 7, "quarter_turns": 1, "predicted_tension_n": 1050},
                 {"spoke": 8, "quarter_turns": 2, "predicted_tension_n": 1100},
                 {"spoke": 1, "quarter_turns": -2, "predicted_tension_n": 900},
                 {"spoke": 2, "quarter_turns": 2, "predicted_tension_n": 1100}],
 "measure": [6, 7, 8, 1, 2, 3],
 "repair": [],
 "check_direction": false}
```

Make all of the adjustments, which is called a round. Then measure those spokes, and send the readings with that `step`. Here the wheel then looks good, so step 3 has no adjustments and asks for a full set, which passes it.

```sh
post /jobs/$JOB/readings '{"step": 2, "readings": [
  {"spoke": 6, "sideways_mm": -0.1, "roundness_mm": 0, "tension_n": 1000},
  {"spoke": 7, "sideways_mm": 0, "roundness_mm": 0, "tension_n": 1050},
  {"spoke": 8, "sideways_mm": 0, "roundness_mm": 0, "tension_n": 1100},
  {"spoke": 1, "sideways_mm": 0.2, "roundness_mm": 0, "tension_n": 900},
  {"spoke": 2, "sideways_mm": 0, "roundness_mm": 0, "tension_n": 1100},
  {"spoke": 3, "sideways_mm": -0.1, "roundness_mm": 0, "tension_n": 1000}]}'

post /jobs/$JOB/readings '{"step": 3, "readings": [
  {"spoke": 1, "sideways_mm": 0.2, "roundness_mm": 0, "tension_n": 900},
  {"spoke": 2, "sideways_mm": 0, "roundness_mm": 0, "tension_n": 1100},
  {"spoke": 3, "sideways_mm": -0.1, "roundness_mm": 0, "tension_n": 1000},
  {"spoke": 4, "sideways_mm": 0, "roundness_mm": 0, "tension_n": 1000},
  {"spoke": 5, "sideways_mm": 0, "roundness_mm": 0, "tension_n": 1000},
  {"spoke": 6, "sideways_mm": -0.1, "roundness_mm": 0, "tension_n": 1000},
  {"spoke": 7, "sideways_mm": 0, "roundness_mm": 0, "tension_n": 1050},
  {"spoke": 8, "sideways_mm": 0, "roundness_mm": 0, "tension_n": 1100}]}'
```

The job's `status` has now changed from `open` to `passed`. Its `result` has the final readings and their `findings`, and its `estimate` shows what a quarter turn was learned to do, at the turned spoke and at each distance from it.

### When a step doesn't go as planned

The service only knows what it's told, and **trouble that you don't report can cost a sound rim.** You can send three lists along with any step's readings.

- **`made`** has the turns that you really made, where they differ from the adjustments. If you turned spoke 5 in place of spoke 7, send `"made": [{"spoke": 7, "quarter_turns": 0}, {"spoke": 5, "quarter_turns": 1}]`. Also measure the spoke that you turned and those within an eighth of the wheel of it, or the next step will ask for a full set.
- **`stuck`** has the spokes whose nipples are seized or stripped, as in `"stuck": [8]`. The job then turns other spokes. A wheel can pass with `stuck_spokes`, so free them before it next needs truing, or report them again to its next job.
- **`repaired`** has the spokes that you replaced, freed or tensioned by hand, and it needs a full set. If `next.repair` lists spokes, repair them and say so, or the job may end in `check_spokes`.

If `next.check_direction` is true, the tensions went against your last turns. Check which way tightens a nipple, and check the spokes' numbers, but don't undo the turns. A misread tension can set off this warning, and it can miss a small backward turn.

## How a job learns

A job starts from its wheel type's guess at what a quarter turn does, and each round corrects that a little. If a spoke slips by itself, or the rim moves the wrong way, the job asks for a full set. It takes at least two rounds to learn that a gauge reads the other way, so the rim may get worse by a few millimeters first, or by more if the guess is far too low.

Learning can't tell these apart:

- **Slips that keep hiding beside the turns can look like a reversed gauge.** With the same slip in three rounds running, the estimate was reversed on about 1 simulated elastic rim in 20,000, and on 1 in 800 if the tension guess was four times too high. This limit is accepted. No single slip reversed it, and nothing did on a stiff rim.
- A slip beside large turns can look like what those turns do to an elastic rim, and later rounds have to put that right.
- If a turn takes about as much tension from other spokes as it adds to its own, every round looks like a slip, and a reversed gauge may never be learned. **If the rim gets worse round after round, cancel the job and check the gauge.**
- A round that was skipped or half made, and not reported, looks like a rim that hardly moves, until later rounds show otherwise.
- Small turns can be lost in a gauge's noise, so they're learned from slowly, above all on a wheel of 8 or 10 spokes.

## When a wheel doesn't pass

Its `result` has a `reason`, which is the first of these that fits. Put right what it names, and start a new job. `check_spokes` doesn't mean that the rim is sound, since a flattened rim can leave a spoke loose.

| `status` | `reason` | What happened |
|-|-|-|
| `check_spokes` | `loose_spokes` | The spokes in `findings.loose_spokes` have under a tenth of their least tension, and no repair was reported. |
| `check_spokes` | `stuck_spokes` | A stuck spoke is outside its limits, or the others can't straighten the wheel, and no repair was reported. |
| `check_spokes` | `no_room_to_turn` | No spoke can safely take a quarter turn. Check the readings, and the type's limits and guess. If they're right, the wheel needs finer turns by hand. |
| `replace_rim` | `turns_stopped_helping` | Ten rounds haven't clearly improved the wheel. |
| `replace_rim` | `no_safe_turn_helps` | No safe round is predicted to help. |

**Giving up can take a long time,** since each small gain starts the ten rounds again. Most sound simulated wheels pass within 20 steps. A sharp 3 mm kink took about 25 steps to be given up, a smooth 3 mm bend typically took 82, and the worst shapes took about 150. If the runout has stopped falling, you can cancel the job.

### Before you scrap a rim

A sound rim can be condemned. That's likeliest if its tolerance is under about two quarter turns' movement, its tension limits are hardly wider than one, or most of its spokes need retensioning, above all when it has 72 or more. Unreported seized nipples, wrong readings and repeated setbacks can do it too.

1. Look at the result's `findings`. If both runouts are within tolerance, or the rim was straight earlier in the job, it's probably sound.
2. Make sure that the nipples turn and hold, starting with those in `spokes_outside_limits`, and that the gauges haven't moved.
3. Bring those spokes well inside their limits by hand. If it's a whole side, give each of its spokes the same turn.
4. Have the head mechanic compare the type's `quarter_turn` with the job's `estimate`, and with its tolerances and limits.
5. Start a new job. If that's given up too, with the rim out of true at the same place, replace the rim.

## Routes

| Route | Who | What it does |
|-|-|-|
| `POST /login` | Anyone | Takes a `name` and a `password`, and returns a bearer `token`. |
| `POST /logout` | Any mechanic | Ends that token's session. |
| `POST /password` | Any mechanic | Takes an `old_password` and a `new_password`, and returns a new token. |
| `POST /mechanics` | Head mechanic | Adds a mechanic, with a `name` and a first `password`. |
| `GET /mechanics`, `DELETE /mechanics/:id` | Head mechanic | Lists accounts, or removes a mechanic or an earlier head mechanic. |
| `POST /wheel-types`, `PUT /wheel-types/:id` | Head mechanic | Enters or changes a wheel type. |
| `GET /wheel-types`, `GET /wheel-types/:id` | Any mechanic | Lists wheel types, or shows one. |
| `POST /jobs` | Any mechanic | Starts a job, given the `wheel`'s tag and a `wheel_type_id`. |
| `POST /jobs/:id/readings` | Any mechanic | Answers a step. |
| `POST /jobs/:id/cancel` | Any mechanic | Ends a job with no result. |
| `GET /jobs`, `GET /jobs/:id` | Any mechanic | Lists jobs, newest first, or shows one. `?wheel=` lists one wheel's. |
| `GET /jobs/:id/steps` | Any mechanic | Lists what each step asked for, and what was sent. |
| `GET /healthz` | Anyone | Says that the service is up. |

A wheel type may give its own guess, in place of the default `"quarter_turn": {"sideways_mm": 0.12, "roundness_mm": 0.03, "tension_n": 50}`. A list comes as `items`, 50 at a time unless you pass a `limit` from 1 to 200. If it has a `next`, pass that as `from` to get more. An error has an `error` code and a `message`. NOTES.md has the finer rules.

## What's proved

- **Turns are safe, as predicted.** A step has at most four adjustments, in whole quarter turns, on different spokes. None takes a spoke's predicted tension outside its limits, or further outside. A prediction uses the spoke's latest reading, and at least a quarter of the type's guess.
- **Turns are planned from fresh readings.** A step asks for every spoke within an eighth of the wheel of a turn. No turn is planned while any spoke's reading is from before a repair, or from before a turn within that distance of it.
- **A job takes just the right readings.** It accepts them exactly when it's open, they name its step and cover what that asked for, no spoke is unknown or repeated in them or their lists, and any repair comes with a full set.
- **A result rests on a last full set,** and it's a pass exactly when that set meets both tolerances and every tension limit. An accepted full set that meets them always passes.
- **A rim isn't blamed for its spokes.** No job now ends in `replace_rim` while a spoke is loose or stuck, or while none has room for a quarter turn by the job's estimate. It ends in `check_spokes` only if one of those is so, and loose or stuck spokes end a job only after a request for repairs has brought none.
- **Faulty spokes are heeded.** A spoke that's reported stuck gets no adjustment until it's reported repaired. Unless they end the job, readings with loose spokes get a request to repair each one. The first set, and one with a repair, leave the estimate as it was.
- **The rim has no ends.** The distance between two spokes is counted the short way around, wherever the numbering starts.
- **Records are kept, by every route.** A saved step has what was asked for, apart from what was sent. It never changes, and nor does a job that has ended. A job shows its stored status, task and final readings. Only a head mechanic changes wheel types, and a job keeps the limits that it started with.

The proofs don't show that a condemned rim is beyond saving, or that a real tension stays within its limits, at the turned spoke or its neighbors. They trust what the mechanic reports, and that the store and sign-in work as documented. They cover calls that return, and not the history that an older release saved.

That a wheel has at most one open job is checked on every change.

## What's only tested

- Learning is only tested, on simulated wheels with noisy gauges and different physics from the service's own model. That covers whether the estimate gets near the truth, and all of "How a job learns".
- So is the course of a job: that sound wheels pass in few rounds, that bent ones are given up, and when a full set, a stuck spoke's repair or a check of direction is asked for. That includes learning from the turns in `made`, and planning across the last spoke and the first.
- So are reading requests and writing replies, including which `error` a refusal gets, and a result's `reason`, `findings` and `estimate`.
- So are who may call each route, handing over, retries, two mechanics acting at once, opening older releases' data, and that accepted readings survive crashes, power cuts and disk faults.
