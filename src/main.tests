// These tests run the real server on a simulated network, disk and clock.
import json
import random
import tasks
import server/access_test { Customer }
import server/request_search
import server/scenarios { Reply, TestClient, anonymous, as_user, power_loss, start }
import ./bench { elastic_rim, Bench }
import ./feedback { MadeTurn }
import ./task { Adjustment }
import ./readings { Reading }
import ./samples {
  demo, demo_set, front, front_36, narrow, one_slack_spoke, perfect, with_tensions, wobbly,
}
import ./test_wheels { unchanging, TestWheel }
import ./wheel { all_spokes, Limits, Mm, Newtons, Spoke, WheelType }

fn with_server(scenario: fn()) {
  scenarios.run(main, settings: ["HEAD_NAME=head", "HEAD_PASSWORD=head password"], scenario)
}

fn try_log_in(name: Str) -> Reply {
  anonymous().post("/login", "name={name}&password={name}+password", :form)
}

fn log_in(name: Str) -> TestClient { as_user(name).with_login(try_log_in(name)) }

// Returns the new mechanic's id.
fn add_mechanic(head: TestClient, name: Str) -> Text {
  login = json.object().put("name", name).put("password", "{name} password").finish()
  head.post("/mechanics", login).text_at("id")
}

fn hire(head: TestClient, name: Str) -> TestClient {
  _ = add_mechanic(head, name)
  log_in(name)
}

test "only the head mechanic adds and removes mechanics" with scenarios {
  with_server(() => {
    head = log_in("head")
    ann_id = add_mechanic(head, "ann")
    (ann, bo) = (log_in("ann"), hire(head, "bo"))
    expect head.get("/mechanics").int_at("items.size") == 3
    expect bo.post("/mechanics", `{"name":"cy","password":"cy password"}`).status() == 403
    expect bo.delete("/mechanics/{ann_id}").status() == 403
    expect ann.get("/wheel-types").status() == 200

    expect head.delete("/mechanics/{ann_id}").status() == 204
    expect ann.get("/wheel-types").status() == 401
  })
}

fn start_as(name: Str) { start(["HEAD_NAME={name}", "HEAD_PASSWORD={name} password"]) }

fn id_of(name: Str) -> Text { try_log_in(name).text_at("id") }

fn is_outranked(reply: Reply) -> Bool {
  reply.status() == 403 and reply.text_at("error") == "outranked"
}

test "a new head mechanic removes the one who has left" with scenarios {
  with_server(() => {
    (head, head_id) = (log_in("head"), id_of("head"))
    job = new_job(head, front)
    start_as("head2")
    (head2, head2_id) = (log_in("head2"), id_of("head2"))
    expect head.put("/wheel-types/{add_type(head2, front)}", json.encode(narrow)).status() == 200
    expect head2.put("/wheel-types/{add_type(head, front)}", json.encode(narrow)).status() == 200
    expect is_outranked(head.delete("/mechanics/{head2_id}"))
    expect is_outranked(head2.delete("/mechanics/{head2_id}"))

    expect head2.delete("/mechanics/{head_id}").status() == 204
    expect head.get("/wheel-types").status() == 401 and try_log_in("head").status() == 401
    for name in ["head", "HEAD"] {
      start_as(name)
      expect head.get("/wheel-types").status() == 401 and try_log_in(name).status() == 401
    }

    expect reread(head2, job).text_at("started.mechanic_name") == "head"
    start_as("head3")
    expect log_in("head3").delete("/mechanics/{head2_id}").status() == 204
  })
}

type Head { name: Text, id: Text, client: TestClient, is_removed: Bool = false }

fn signed_in_head(name: Str) -> Head { Head { name, id: id_of(name), client: log_in(name) } }

// Each shift starts the server with a new HEAD_NAME or an old one, and tries some removals.
test "a head mechanic removes just the earlier ones, who stay out for good" with scenarios {
  var rng = random.new(each(0..8))
  with_server(() => {
    var heads: List<Head> = [signed_in_head("head")]  // in the order that they were added
    for _ in 0..8 {
      name = if rng.below(2) == 0 { "head" } else { "head{rng.below(5)}" }
      start_as(name)
      if heads.all(head => head.name != name) { heads.push(signed_in_head(name)) }

      for _ in 0..3 {
        (by, whom) = (rng.below(heads.size), rng.below(heads.size))
        reply = heads[by].client.delete("/mechanics/{heads[whom].id}")
        if heads[by].is_removed {
          expect reply.status() == 401
        } else if heads[whom].is_removed {
          expect reply.status() == 404
        } else if whom < by {
          expect reply.status() == 204
          heads[whom].is_removed = true
        } else {
          expect is_outranked(reply)
        }
      }

      for head in heads {
        created = head.client.post("/wheel-types", json.encode(front))
        expect created.status() == if head.is_removed { 401 } else { 201 }
        expect try_log_in(head.name).status() == if head.is_removed { 401 } else { 200 }
      }
    }
  })
}

test "a mechanic is listed just as they were shown when they were added" with scenarios {
  with_server(() => {
    head = log_in("head")
    added = head.post("/mechanics", `{"name":"ann","password":"ann password"}`)
    expect head.get("/mechanics").json_at("items.1") == added.body
  })
}

test "a mechanic replaces the password that they were given" with scenarios {
  with_server(() => {
    ann = hire(log_in("head"), "ann")
    change = `{"old_password":"ann password","new_password":"only ann knows"}`
    expect ann.post("/password", change).status() == 200
    expect anonymous().post("/login", "name=ann&password=ann+password", :form).status() == 401
    expect anonymous().post("/login", "name=ann&password=only+ann+knows", :form).status() == 200
  })
}

test "the head mechanic enters a wheel type" with scenarios {
  with_server(() => {
    expect anonymous().post("/wheel-types", json.encode(front)).status() == 401
    created = log_in("head").post("/wheel-types", json.encode(front))
    expect created.status() == 201
    expect created.int_at("right_tension_n.max") == 1200
  })
}

test "a wheel type that makes no sense is refused" with scenarios {
  with_server(() => {
    head = log_in("head")
    for (good, bad) in [
      (`"spokes":32`, `"spokes":31`),
      (`"spokes":32`, `"spokes":0`),
      (`"Front"`, `" "`),
      (`0.500`, `0`),
      (`"min":800`, `"min":0`),
      (`"min":800`, `"min":1300`),
      (`"min":800`, `"min":1151`),
      (`"tension_n":50`, `"tension_n":0`),
    ] {
      expect head.post("/wheel-types", json.encode(front).replace(good, bad)).status() == 400
    }
  })
}

test "every mechanic reads wheel types, and only the head mechanic changes them" with scenarios {
  with_server(() => {
    head = log_in("head")
    ann = hire(head, "ann")
    id = add_type(head, front)
    renamed = json.encode(front).replace("Front", "Cargo")
    expect ann.post("/wheel-types", renamed).status() == 403
    expect ann.put("/wheel-types/{id}", renamed).status() == 403
    expect ann.get("/wheel-types/{id}").text_at("name") == "Front"

    expect head.put("/wheel-types/missing", renamed).status() == 404
    expect head.put("/wheel-types/{id}", renamed.replace("800", "1199")).status() == 400
    expect head.put("/wheel-types/{id}", renamed).status() == 200
    expect ann.get("/wheel-types").text_at("items.0.name") == "Cargo"
  })
}

// Returns the new type's id.
fn add_type(head: TestClient, wheel_type: WheelType) -> Text {
  head.post("/wheel-types", json.encode(wheel_type)).text_at("id")
}

fn start_job(client: TestClient, wheel: Str, wheel_type_id: Str) -> Reply {
  client.post(
    "/jobs",
    json.object().put("wheel", wheel).put("wheel_type_id", wheel_type_id).finish(),
  )
}

// Starts a job on a new type and a new wheel. From here on, a job is any reply that shows it.
fn new_job(head: TestClient, wheel_type: WheelType) -> Reply {
  type_id = add_type(head, wheel_type)
  start_job(head, wheel: type_id, type_id)
}

fn path_of(job: Reply) -> Text { "/jobs/{job.text_at("id")}" }
fn reread(client: TestClient, job: Reply) -> Reply { client.get(path_of(job)) }
fn saved_steps(client: TestClient, job: Reply) -> Reply { client.get("{path_of(job)}/steps") }
fn cancel(client: TestClient, job: Reply) -> Reply { client.post("{path_of(job)}/cancel", "") }

fn adjustments_asked(job: Reply) -> List<Adjustment> {
  json.decode<List<Adjustment>>(job.json_at("next.adjustments"))
}

fn spokes_asked(job: Reply) -> List<Spoke> {
  json.try_decode<List<Spoke>>(job.json_at("next.measure")) else panic("it isn't a list of spokes")
}

// Answers the step that `job` shows. Of these readings, it sends the ones that the step asks for,
// along with any `lists`, such as `"stuck":[8]`. A test may name other `spokes`, or another `step`.
fn answer(
  client: TestClient,
  job: Reply,
  readings: [Reading],
  lists: Str = "",
  spokes: List<Spoke>? = none,
  step: Int? = none,
) -> Reply {
  sent = (spokes else spokes_asked(job)).map(spoke => {
    readings.first_where(it => it.spoke == spoke) else panic("the test has no such reading")
  })

  number = step else job.int_at("next.step")
  rest = if lists.is_empty() { "" } else { ",{lists}" }
  body = "\{\"step\":{number},\"readings\":{json.encode(sent)}{rest}}"
  client.post("{path_of(job)}/readings", body)
}

// Makes a step's adjustments on this wheel, and returns the readings that it asks for.
fn turn_and_measure(job: Reply, edit wheel: any TestWheel) -> List<Reading> {
  wheel.adjust(adjustments_asked(job))
  wheel.measure(spokes_asked(job).map(spoke => Int(spoke)))
}

// Does each step on this wheel, and returns the last reply. It makes no repairs, so it either goes
// on without them or stops when they're asked for.
fn follow(
  client: TestClient,
  take job: Reply,
  take wheel: any TestWheel,
  stops_for_repairs: Bool = false,
) -> Reply {
  while job.text_at("status") == "open" {
    if stops_for_repairs and job.json_at("next.repair") != "[]" { break }
    job = answer(client, job, turn_and_measure(job, edit wheel))
  }

  job
}

test "a mechanic straightens a wheel, and its pass record outlasts their account" with scenarios {
  with_server(() => {
    head = log_in("head")
    job = new_job(head, front)
    done = follow(hire(head, "ann"), job, Bench(front, seed: 1, pull: 1.5, disorder: 2.0))
    expect done.text_at("status") == "passed" and done.text_at("ended.mechanic_name") == "ann"
    expect done.int_at("result.readings.size") == 32
    expect done.int_at("result.findings.spokes_outside_limits.size") == 0

    steps = saved_steps(head, job)
    expect steps.int_at("items.1.adjustments.size") > 0
      and steps.int_at("items.1.readings.size") < 32
    last = steps.int_at("items.size") - 1
    expect steps.json_at("items.{last}.readings") == done.json_at("result.readings")

    expect head.delete("/mechanics/{done.text_at("ended.mechanic_id")}").status() == 204
    expect reread(head, job).body == done.body
    expect answer(head, job, perfect(front), step: last + 2).text_at("error") == "job_ended"
    expect cancel(head, job).text_at("error") == "job_ended"
  })
}

test "a job's saved steps are what the mechanic was told, and what they sent" with scenarios {
  with_server(() => {
    head = log_in("head")
    var bench = Bench(front, seed: 2, pull: 1.0, disorder: 2.0), job = new_job(head, front)
    while job.text_at("status") == "open" {
      (step, told) = (job.int_at("next.step"), job.json_at("next.adjustments"))
      sent = turn_and_measure(job, edit bench).reversed()
      job = answer(head, job, sent, spokes: sent.map(it => it.spoke))

      (steps, last) = (saved_steps(head, job), "items.{step - 1}")
      expect steps.int_at("items.size") == step and steps.int_at("{last}.step") == step
      expect steps.json_at("{last}.adjustments") == told
      expect json.decode<List<Reading>>(steps.json_at("{last}.readings")) == sent
      expect reread(head, job).body == job.body
    }

    expect job.text_at("status") == "passed"
  })
}

test "readings that repeat an idempotency key get the first reply, and count once" with scenarios {
  with_server(() => {
    head = log_in("head")
    (job, retrying) = (new_job(head, front), head.with_header("idempotency-key", "step-1"))
    first = answer(retrying, job, one_slack_spoke())
    again = answer(retrying, job, one_slack_spoke())
    expect first.status() == 200 and again.status() == 200 and again.body == first.body
    expect saved_steps(head, job).int_at("items.size") == 1
  })
}

test "a kinked rim ends with a recommendation to replace it" with scenarios {
  with_server(() => {
    head = log_in("head")
    var bench = Bench(front, seed: 1, pull: 1.0, disorder: 1.0)
    bench.points[9].sideways_mm += 5.0
    done = follow(head, new_job(head, front), bench)
    expect done.text_at("status") == "replace_rim"
    expect done.text_at("result.reason") == "turns_stopped_helping"
  })
}

test "a broken spoke ends the job in check_spokes, and the mended wheel passes" with scenarios {
  with_server(() => {
    head = log_in("head")
    type_id = add_type(head, front)
    job = start_job(head, "W1", type_id)
    readings = with_tensions(front, [(7, 0)])
    done = follow(hire(head, "ann"), job, unchanging(readings))
    expect done.text_at("status") == "check_spokes"
    expect done.text_at("result.reason") == "loose_spokes"
    expect done.json_at("result.findings.loose_spokes") == "[7]"
    expect done.json_at("result.findings.spokes_outside_limits") == "[7]"
    expect done.json_at("result.findings.sideways_runout_mm") == "0.000"
    expect done.json_at("result.findings.roundness_runout_mm") == "0.000"
    expect json.decode<List<Reading>>(done.json_at("result.readings")) == readings
    expect done.text_at("ended.mechanic_name") == "ann"

    steps = saved_steps(head, job)
    step_count = steps.int_at("items.size")
    expect step_count == 2 and steps.json_at("items.1.adjustments") == "[]"
    expect steps.json_at("items.0.repair") == "[]" and steps.json_at("items.1.repair") == "[7]"
    for refused in [answer(head, job, perfect(front), step: step_count + 1), cancel(head, job)] {
      expect refused.status() == 409 and refused.text_at("error") == "job_ended"
    }

    start([])
    expect reread(head, job).body == done.body
    expect head.get("/jobs").text_at("items.0.status") == "check_spokes"

    mended = answer(head, start_job(head, "W1", type_id), perfect(front))
    expect mended.text_at("status") == "passed"
    expect mended.json_at("result.findings.loose_spokes") == "[]"
  })
}

// A result's status, reason and loose spokes.
fn ending(done: Reply) -> Text {
  loose = done.json_at("result.findings.loose_spokes")
  "{done.text_at("status")} {done.text_at("result.reason")} {loose}"
}

test "a spoke is loose under a tenth of its own side's least tension" with scenarios {
  with_server(() => {
    head = log_in("head")
    low_left_limit = WheelType { ..front, left_tension_n: Limits { min: 500, max: 1200 } }
    for (wheel_type, spoke, tension, expected) in [
      (front, 7, 80, "replace_rim turns_stopped_helping []"),
      (front, 7, 79, "check_spokes loose_spokes [7]"),
      (low_left_limit, 8, 49, "check_spokes loose_spokes [8]"),
      (low_left_limit, 8, 50, "replace_rim turns_stopped_helping []"),
      (low_left_limit, 7, 50, "check_spokes loose_spokes [7]"),
    ] {
      readings = with_tensions(wheel_type, [(spoke, tension)])
      done = follow(head, new_job(head, wheel_type), unchanging(readings))
      expect ending(done) == expected
      expect done.json_at("result.findings.spokes_outside_limits") == "[{spoke}]"
    }
  })
}

test "every loose spoke is listed, in ascending order" with scenarios {
  with_server(() => {
    head = log_in("head")
    two_loose = with_tensions(front, [(32, 0), (1, 0)])
    expect ending(follow(head, new_job(head, front), unchanging(two_loose)))
      == "check_spokes loose_spokes [1,32]"

    newly_laced = perfect(front).map(reading => Reading { ..reading, tension_n: 0 })
    expect ending(follow(head, new_job(head, front), unchanging(newly_laced)))
      == "check_spokes loose_spokes {json.encode(List.filled_by(32, i => i + 1))}"
  })
}

test "even a badly bent rim isn't condemned while a spoke is loose" with scenarios {
  with_server(() => {
    head = log_in("head")
    var readings = perfect(front)
    readings[0].sideways_mm = 3
    expect ending(follow(head, new_job(head, front), unchanging(readings)))
      == "replace_rim turns_stopped_helping []"

    readings[6].tension_n = 0
    done = follow(head, new_job(head, front), unchanging(readings))
    expect ending(done) == "check_spokes loose_spokes [7]"
    expect done.json_at("result.findings.sideways_runout_mm") == "3.000"
  })
}

test "limits that leave no room for a turn end the job in check_spokes" with scenarios {
  with_server(() => {
    head = log_in("head")
    type_id = add_type(head, narrow)
    for tension in [1000, 981] {
      job = start_job(head, "W1", type_id)
      expect ending(answer(head, job, wobbly(narrow, [(5, tension)])))
        == "check_spokes no_room_to_turn []"
    }

    just_room = answer(head, start_job(head, "W2", type_id), wobbly(narrow, [(5, 980)]))
    expect just_room.text_at("status") == "open"
    expect just_room.json_at("next.adjustments")
      == `[{"spoke":5,"quarter_turns":1,"predicted_tension_n":1030}]`

    straight = answer(head, start_job(head, "W3", type_id), perfect(narrow))
    expect straight.text_at("status") == "passed"
  })
}

test "readings that are refused change nothing" with scenarios {
  with_server(() => {
    head = log_in("head")
    (job, readings, all) = (new_job(head, front), perfect(front_36), all_spokes(32))
    body = json.object().put("step", 1).put("readings", perfect(front)).finish()
    expect head.post("/jobs/missing/readings", body).status() == 404
    expect answer(head, job, readings, step: 2).text_at("error") == "wrong_step"
    expect answer(head, job, readings, spokes: all[..31]).text_at("message")
      == "spoke 32 needs a reading"

    expect answer(head, job, readings, spokes: all + all).text_at("error") == "measured_twice"
    expect answer(head, job, readings, spokes: [33]).text_at("error") == "no_such_spoke"
    expect reread(head, job).body == job.body
    expect saved_steps(head, job).int_at("items.size") == 0
  })
}

fn made(turns: [(Int, Int)]) -> Text {
  listed = turns.map(((spoke, quarter_turns)) => MadeTurn { spoke, quarter_turns })
  "\"made\":{json.encode(listed)}"
}

fn turns_asked(job: Reply) -> List<(Int, Int)> {
  adjustments_asked(job).map(it => (it.spoke, it.quarter_turns))
}

// The job in README.md's example, at its second step.
fn demo_job(head: TestClient) -> Reply {
  job = answer(head, new_job(head, demo), demo_set([]))
  expect turns_asked(job) == [(7, 1), (8, 2), (1, -2), (2, 2)]
  job
}

fn turned_forward() -> List<Reading> { demo_set([(7, 1080), (8, 1160), (1, 840), (2, 1160)]) }
fn turned_backward() -> List<Reading> { demo_set([(7, 920), (8, 840), (1, 1160), (2, 840)]) }

test "a job learns from the turns that were really made" with scenarios {
  with_server(() => {
    head = log_in("head")
    as_asked = answer(head, demo_job(head), turned_forward())
    expect as_asked.int_at("estimate.left_spoke.tension_n") == 77
    expect as_asked.int_at("estimate.right_spoke.tension_n") == 77

    opposite = made([(7, -1), (8, -2), (1, 2), (2, -2)])
    reversed = answer(head, demo_job(head), turned_backward(), opposite)
    expect reversed.json_at("estimate") == as_asked.json_at("estimate")
    expect reversed.json_at("next.check_direction") == "false"
    steps = saved_steps(head, reversed)
    expect steps.json_at("items.0.made") == "[]" and steps.contains(opposite)

    // The adjustments that aren't listed were made as asked.
    one_listed = answer(head, demo_job(head), turned_forward(), made([(1, -2)]))
    expect one_listed.json_at("estimate") == as_asked.json_at("estimate")
  })
}

test "a step in which no turn was made teaches nothing, and isn't a round" with scenarios {
  with_server(() => {
    head = log_in("head")
    first = demo_job(head)
    var job = copy first
    for _ in 0..12 {
      job = answer(head, job, demo_set([]), made([(7, 0), (8, 0), (1, 0), (2, 0)]))
      expect job.json_at("estimate") == first.json_at("estimate")
      expect job.json_at("next.adjustments") == first.json_at("next.adjustments")
    }
  })
}

test "a step that looks backward teaches nothing, and the mechanic is warned" with scenarios {
  with_server(() => {
    head = log_in("head")
    first = demo_job(head)
    expect first.json_at("next.check_direction") == "false"
    warned = answer(head, first, turned_backward())
    expect warned.json_at("estimate") == first.json_at("estimate")
    expect warned.json_at("next.check_direction") == "true"

    start([])
    expect reread(head, first).body == warned.body
    expect answer(head, warned, turned_backward()).json_at("next.check_direction") == "false"
  })
}

test "a step looks backward if it's over a quarter turn's tension the wrong way" with scenarios {
  with_server(() => {
    head = log_in("head")
    for (readings, lists, expected) in [
      (demo_set([(7, 949)]), made([]), "true"),
      (demo_set([(7, 950)]), made([]), "false"),
      (demo_set([(1, 1026)]), made([]), "true"),  // It was loosened by two quarters.
      (demo_set([(7, 949), (8, 1001)]), made([]), "false"),
      (demo_set([(3, 800)]), made([]), "false"),  // It wasn't turned.
      (demo_set([(7, 949)]), made([(7, 0)]), "false"),
      (demo_set([(7, 1051)]), made([(7, -1)]), "true"),
    ] {
      expect answer(head, demo_job(head), readings, lists).json_at("next.check_direction")
        == expected
    }
  })
}

test "a step with a repair is recorded, and teaches nothing" with scenarios {
  with_server(() => {
    head = log_in("head")
    first = demo_job(head)
    expect first.json_at("repaired_spokes") == "[]"
    mended = answer(head, first, demo_set([]), `"repaired":[7,3]`, spokes: all_spokes(8))
    expect mended.json_at("estimate") == first.json_at("estimate")
    expect mended.json_at("repaired_spokes") == "[3,7]"

    steps = saved_steps(head, first)
    expect steps.json_at("items.1.adjustments") == first.json_at("next.adjustments")
    expect steps.json_at("items.1.repaired") == "[7,3]" and steps.json_at("items.1.made") == "[]"
    expect steps.json_at("items.1.stuck") == "[]"
    expect steps.json_at("items.0.repaired") == "[]" and steps.json_at("items.1.repair") == "[]"

    // Nor does it look backward.
    again = answer(head, mended, turned_backward(), `"repaired":[7,1]`, spokes: all_spokes(8))
    expect again.json_at("next.check_direction") == "false"
    expect again.json_at("estimate") == first.json_at("estimate")
    expect cancel(head, first).json_at("repaired_spokes") == "[1,3,7]"
  })
}

// Checks that the job asks for nothing but repairs and a full set, and returns the repairs.
fn repairs_asked(job: Reply) -> Text {
  expect job.json_at("next.adjustments") == "[]"
  expect job.int_at("next.measure.size") == job.int_at("wheel_type.spokes")
  job.json_at("next.repair")
}

fn with_broken_spoke(head: TestClient) -> Reply {
  job = answer(head, new_job(head, front), with_tensions(front, [(7, 0)]))
  expect repairs_asked(job) == "[7]"
  job
}

test "a broken spoke's repair is asked for at once, and the job goes on from it" with scenarios {
  with_server(() => {
    (head, repaired) = (log_in("head"), `"repaired":[7]`)
    mended = answer(head, with_broken_spoke(head), perfect(front), repaired)
    expect mended.text_at("status") == "passed" and mended.json_at("repaired_spokes") == "[7]"

    ignored = answer(head, with_broken_spoke(head), with_tensions(front, [(7, 0)]))
    expect ending(ignored) == "check_spokes loose_spokes [7]"
    another = answer(head, with_broken_spoke(head), with_tensions(front, [(9, 0)]))
    expect ending(another) == "check_spokes loose_spokes [9]"

    still_loose = answer(head, with_broken_spoke(head), with_tensions(front, [(7, 79)]), repaired)
    expect repairs_asked(still_loose) == "[7]"

    slack = answer(head, with_broken_spoke(head), with_tensions(front, [(7, 700)]))
    expect not turns_asked(slack).is_empty() and slack.json_at("next.repair") == "[]"
  })
}

test "loose spokes in an arc are to be repaired, in ascending order" with scenarios {
  with_server(() => {
    head = log_in("head")
    expect repairs_asked(answer(head, demo_job(head), demo_set([(3, 0)]))) == "[3]"
    expect repairs_asked(answer(head, demo_job(head), demo_set([(6, 0), (3, 0)]))) == "[3,6]"
  })
}

test "a job turns other spokes than the stuck ones, and can pass with them" with scenarios {
  with_server(() => {
    head = log_in("head")
    job = answer(head, new_job(head, demo), demo_set([]), `"stuck":[8,1]`)
    expect not turns_asked(job).is_empty()
    expect turns_asked(job).all(((spoke, _)) => spoke != 8 and spoke != 1)
    expect job.json_at("next.repair") == "[]" and job.json_at("stuck_spokes") == "[1,8]"
    expect saved_steps(head, job).json_at("items.0.stuck") == "[8,1]"
    start([])
    expect reread(head, job).body == job.body

    done = answer(head, job, perfect(demo), spokes: all_spokes(8))
    expect done.text_at("status") == "passed" and done.json_at("stuck_spokes") == "[1,8]"
    again = start_job(head, job.text_at("wheel"), job.text_at("wheel_type_id"))
    expect again.json_at("stuck_spokes") == "[]" and again.json_at("repaired_spokes") == "[]"
  })
}

test "a spoke that's reported stuck wasn't turned, unless `made` says so" with scenarios {
  with_server(() => {
    (head, stuck) = (log_in("head"), `"stuck":[8]`)
    readings = demo_set([(7, 1080), (1, 840), (2, 1160)])
    implied = answer(head, demo_job(head), readings, stuck)
    stated = answer(head, demo_job(head), readings, "{stuck},{made([(8, 0)])}")
    expect implied.json_at("estimate") == stated.json_at("estimate")
    expect implied.json_at("next") == stated.json_at("next")

    seized_later = answer(head, demo_job(head), turned_forward(), "{stuck},{made([(8, 2)])}")
    as_asked = answer(head, demo_job(head), turned_forward())
    expect seized_later.json_at("estimate") == as_asked.json_at("estimate")
    canceled = cancel(head, seized_later)
    expect canceled.json_at("stuck_spokes") == "[8]"
  })
}

test "a stuck spoke that's outside its limits is to be repaired" with scenarios {
  with_server(() => {
    (head, stuck) = (log_in("head"), `"stuck":[7]`)
    within = answer(head, new_job(head, front), with_tensions(front, [(7, 800)]), stuck)
    expect within.text_at("status") == "passed"

    for (readings, repairs, expected) in [
      (with_tensions(front, [(7, 799)]), "[7]", "check_spokes stuck_spokes []"),
      (with_tensions(front, [(7, 1201)]), "[7]", "check_spokes stuck_spokes []"),
      (with_tensions(front, [(7, 799), (20, 0)]), "[7,20]", "check_spokes loose_spokes [20]"),
    ] {
      job = answer(head, new_job(head, front), readings, stuck)
      expect repairs_asked(job) == repairs
      expect ending(answer(head, job, readings)) == expected
    }

    // An arc isn't enough to ask for that.
    arc = answer(head, demo_job(head), demo_set([(3, 799)]), `"stuck":[3]`)
    expect arc.json_at("next.repair") == "[]"
  })
}

// Returns how many of a job's saved steps had adjustments.
fn rounds_asked(client: TestClient, job: Reply) -> Int {
  steps = saved_steps(client, job)
  List
    .filled_by(steps.int_at("items.size"), i => steps.json_at("items.{i}.adjustments"))
    .count(adjustments => adjustments != "[]")
}

test "when the turns stop helping, stuck spokes are to be repaired first" with scenarios {
  with_server(() => {
    (head, readings) = (log_in("head"), with_tensions(front, [(7, 80)]))
    first = answer(head, new_job(head, front), readings, `"stuck":[20]`)
    job = follow(head, first, unchanging(readings), stops_for_repairs: true)
    expect rounds_asked(head, job) == 10 and repairs_asked(job) == "[20]"

    if each(true, false) {
      expect ending(answer(head, job, readings)) == "check_spokes stuck_spokes []"
      return
    }

    freed = answer(head, job, readings, `"repaired":[20]`)
    expect freed.json_at("stuck_spokes") == "[]"
    done = follow(head, freed, unchanging(readings), stops_for_repairs: true)
    expect rounds_asked(head, done) == 20 and ending(done) == "replace_rim turns_stopped_helping []"
  })
}

test "when there's no turn to make, stuck spokes are to be repaired first" with scenarios {
  with_server(() => {
    head = log_in("head")
    for (wheel_type, stuck) in [(narrow, "[5,20]"), (demo, "[1,2,3,4,5,6,7,8]")] {
      readings = wobbly(wheel_type, [])
      job = answer(head, new_job(head, wheel_type), readings, "\"stuck\":{stuck}")
      expect repairs_asked(job) == stuck
      expect ending(answer(head, job, readings)) == "check_spokes stuck_spokes []"
    }
  })
}

fn tensions_learned(job: Reply) -> (Int, Int) {
  (job.int_at("estimate.left_spoke.tension_n"), job.int_at("estimate.right_spoke.tension_n"))
}

// One of a job's saved steps, as its adjustments and its `made`. The latter is as `made` writes it.
fn saved_turns(client: TestClient, job: Reply, step: Int) -> (Text, Text) {
  (steps, item) = (saved_steps(client, job), "items.{step - 1}")
  (steps.json_at("{item}.adjustments"), "\"made\":{steps.json_at("{item}.made")}")
}

test "a turn on the wrong nipple is learned from, and saved as it was sent" with scenarios {
  with_server(() => {
    head = log_in("head")
    (first, lists) = (demo_job(head), made([(7, 0), (5, 1)]))
    job = answer(
      head,
      first,
      demo_set([(5, 1080), (8, 1160), (1, 840), (2, 1160)]),
      lists,
      spokes: all_spokes(8),
    )
    expect tensions_learned(job) == (77, 77) and job.json_at("next.check_direction") == "false"
    expect saved_turns(head, job, 2) == (first.json_at("next.adjustments"), lists)

    start([])
    expect saved_turns(head, job, 2) == (first.json_at("next.adjustments"), lists)
  })
}

// A 32-spoke job at its second step, whose spokes 5 and 8 read 700 N.
fn with_two_slack_spokes(head: TestClient) -> Reply {
  job = answer(head, new_job(head, front), two_slack([]))
  expect turns_asked(job) == [(5, 2), (8, 2)]
  expect job.json_at("next.measure") == "[1,2,3,4,5,6,7,8,9,10,11,12]"
  job
}

fn two_slack(tensions: [(Spoke, Newtons)]) -> List<Reading> {
  slack: List<(Spoke, Newtons)> = [(5, 700), (8, 700)]
  with_tensions(front, slack + tensions)
}

test "a step's only turn may be one that wasn't asked for" with scenarios {
  with_server(() => {
    head = log_in("head")
    lists = made([(5, 0), (8, 0), (6, 2)])
    turned = answer(head, with_two_slack_spokes(head), two_slack([(6, 1160)]), lists)
    expect tensions_learned(turned) == (73, 69) and not turns_asked(turned).is_empty()

    first = with_two_slack_spokes(head)
    unturned = answer(head, first, two_slack([]), made([(5, 0), (8, 0), (6, 0)]))
    expect unturned.json_at("estimate") == first.json_at("estimate")
    expect unturned.json_at("next.adjustments") == first.json_at("next.adjustments")
  })
}

test "a turn that wasn't asked for can look backward" with scenarios {
  with_server(() => {
    (head, lists) = (log_in("head"), made([(7, 0), (8, 0), (1, 0), (2, 0), (5, 1)]))
    first = demo_job(head)
    warned = answer(head, first, demo_set([(5, 949)]), lists, spokes: all_spokes(8))
    expect warned.json_at("estimate") == first.json_at("estimate")
    expect warned.json_at("next.check_direction") == "true"
    expect answer(head, demo_job(head), demo_set([(5, 950)]), lists, spokes: all_spokes(8))
        .json_at("next.check_direction")
      == "false"
  })
}

test "turning a stuck spoke is learned from, and doesn't free it" with scenarios {
  with_server(() => {
    head = log_in("head")
    first = answer(head, new_job(head, demo), demo_set([]), `"stuck":[8,1]`)
    expect turns_asked(first) == [(7, -1), (2, 2)]
    job = answer(
      head,
      first,
      turned_forward(),
      made([(7, 1), (8, 2), (1, -2)]),
      spokes: all_spokes(8),
    )
    plain = answer(head, demo_job(head), turned_forward(), spokes: all_spokes(8))
    expect job.json_at("estimate") == plain.json_at("estimate")
    expect job.json_at("stuck_spokes") == "[1,8]" and job.json_at("repaired_spokes") == "[]"
    expect turns_asked(job).all(((spoke, _)) => spoke != 8 and spoke != 1)
  })
}

test "a step with no adjustments may report a turn" with scenarios {
  with_server(() => {
    head = log_in("head")
    job = answer(head, demo_job(head), perfect(demo))
    expect repairs_asked(job) == "[]"
    done = answer(head, job, with_tensions(demo, [(5, 1080)]), made([(5, 1)]))
    expect done.text_at("status") == "passed"
    expect saved_turns(head, done, 3) == ("[]", made([(5, 1)]))
  })
}

test "turns that come with the first readings are only saved" with scenarios {
  with_server(() => {
    head = log_in("head")
    (job, plain) = (answer(head, new_job(head, demo), demo_set([]), made([(5, 2)])), demo_job(head))
    expect job.json_at("next") == plain.json_at("next")
    expect job.json_at("estimate") == plain.json_at("estimate")
    expect saved_turns(head, job, 1) == ("[]", made([(5, 2)]))
  })
}

test "a turn doesn't answer a request for repairs" with scenarios {
  with_server(() => {
    head = log_in("head")
    done = answer(head, with_broken_spoke(head), with_tensions(front, [(7, 0)]), made([(7, 4)]))
    expect ending(done) == "check_spokes loose_spokes [7]"
    expect done.json_at("repaired_spokes") == "[]"
  })
}

test "a turn that moves a spoke which wasn't measured is followed by a full set" with scenarios {
  with_server(() => {
    head = log_in("head")

    // The arc is spokes 1 to 12, and a turn reaches four spokes to each side.
    for (spoke, quarter_turns, is_stale) in [
      (20, 1, true),
      (20, 0, false),
      (9, -1, true),
      (4, 1, true),
      (7, 1, false),
    ] {
      lists = made([(spoke, quarter_turns)])
      job = answer(head, with_two_slack_spokes(head), two_slack([]), lists)
      expect turns_asked(job).is_empty() == is_stale
      if is_stale { expect repairs_asked(job) == "[]" }
    }

    // Readings that cover the turn save that step.
    wider = answer(
      head,
      with_two_slack_spokes(head),
      two_slack([]),
      made([(20, 1)]),
      spokes: all_spokes(24),
    )
    expect not turns_asked(wider).is_empty()
  })
}

test "what an unmeasured turn did isn't credited to the next step's turns" with scenarios {
  with_server(() => {
    head = log_in("head")
    job = answer(head, with_two_slack_spokes(head), two_slack([]), made([(5, 0), (8, 0), (20, 4)]))
    start([])

    // Spoke 20 is then turned again, or some or all of the way back.
    (quarter_turns, tension) = each((1, 1250), (-1, 1150), (-4, 1000))
    next = answer(head, job, two_slack([(20, tension)]), made([(20, quarter_turns)]))
    expect next.json_at("next.check_direction") == "false"
    expect next.json_at("estimate") == job.json_at("estimate")
  })
}

test "turns elsewhere are still learned from after an unmeasured turn" with scenarios {
  with_server(() => {
    head = log_in("head")
    job = answer(head, with_two_slack_spokes(head), two_slack([]), made([(5, 0), (8, 0), (20, 4)]))
    next = answer(head, job, two_slack([(20, 1200), (6, 1160)]), made([(6, 2)]))
    expect tensions_learned(next) == (73, 69)
  })
}

test "lists that are refused change nothing, with an arc or with a full set" with scenarios {
  with_server(() => {
    head = log_in("head")
    job = demo_job(head)
    spokes = each(spokes_asked(job), all_spokes(8))
    for (lists, code) in [
      (made([(9, 1)]), "no_such_spoke"),
      (made([(0, 1)]), "no_such_spoke"),
      (made([(145, 1)]), "no_such_spoke"),
      (made([(7, 1), (7, 1)]), "listed_twice"),
      (made([(5, 1), (5, 1)]), "listed_twice"),
      (made([(5, 1), (5, 0)]), "listed_twice"),
      (`"stuck":[9]`, "no_such_spoke"),
      (`"stuck":[3,3]`, "listed_twice"),
      (`"repaired":[9]`, "no_such_spoke"),
      (`"repaired":[7,7]`, "listed_twice"),
      (`"stuck":[7],"repaired":[7]`, "listed_twice"),
    ] {
      expect is_refused(answer(head, job, demo_set([]), lists, spokes), code)
    }

    for (spoke, quarter_turns) in [(7, 5), (7, -5), (5, 5)] {
      too_far = "\"made\":[\{\"spoke\":{spoke},\"quarter_turns\":{quarter_turns}}]"
      expect answer(head, job, demo_set([]), too_far, spokes).status() == 400
    }

    // A repair needs a full set, and a spoke that wasn't turned after all still has to be measured.
    expect is_refused(answer(head, job, demo_set([]), `"repaired":[7]`), "not_measured")
    all_but_8 = answer(head, job, demo_set([]), made([(8, 0)]), spokes: all_spokes(8)[..7])
    expect is_refused(all_but_8, "not_measured")

    expect reread(head, job).body == job.body
    expect saved_steps(head, job).int_at("items.size") == 1
  })
}

fn is_refused(reply: Reply, code: Str) -> Bool {
  reply.status() == 400 and reply.text_at("error") == code
}

test "a wheel has one open job at a time, and its jobs are listed newest first" with scenarios {
  with_server(() => {
    head = log_in("head")
    type_id = add_type(head, front)
    expect start_job(head, "W1", "missing").text_at("error") == "no_such_wheel_type"
    first = start_job(head, "W1", type_id)
    expect start_job(head, " w1", type_id).text_at("error") == "wheel_in_use"
    expect cancel(head, first).text_at("status") == "canceled"
    second = start_job(head, "W1", type_id).text_at("id")
    expect start_job(head, "W2", type_id).status() == 201

    expect head.get("/jobs").text_at("items.0.wheel") == "W2"
    page = head.get("/jobs?wheel=w1&limit=1")
    expect page.text_at("items.0.id") == second
    expect head.get("/jobs?wheel=w1&from={page.text_at("next")}").text_at("items.0.id")
      == first.text_at("id")
  })
}

test "a job keeps the limits that it started with" with scenarios {
  with_server(() => {
    head = log_in("head")
    type_id = add_type(head, front)
    earlier = start_job(head, "W1", type_id)
    expect head.put("/wheel-types/{type_id}", json.encode(front).replace("800", "700")).status()
      == 200
    later = start_job(head, "W2", type_id)
    expect answer(head, earlier, one_slack_spoke()).text_at("status") == "open"
    expect answer(head, later, one_slack_spoke()).text_at("status") == "passed"
  })
}

test "when two mechanics answer the same step, only one set counts" with scenarios {
  with_server(() => {
    head = log_in("head")
    (job, clients) = (new_job(head, demo), [head, hire(head, "ann")])
    statuses = simulate(only: [], () => {
      tasks.map_index(2, i => answer(clients[i], job, one_slack_spoke()).status())
    })

    expect statuses.has(200) and statuses.has(409)
    expect reread(head, job).int_at("next.step") == 2
  })
}

test "when two mechanics report on the same step, only the accepted report counts" with scenarios {
  with_server(() => {
    head = log_in("head")
    (job, clients) = (demo_job(head), [head, hire(head, "ann")])
    replies = simulate(only: [], () => tasks.map_index(2, i => {
      answer(clients[i], job, demo_set([]), "\"stuck\":[{7 + i}]")
    }))

    winner = if replies[0].status() == 200 { 0 } else { 1 }
    expect replies[1 - winner].text_at("error") == "wrong_step"
    saved = reread(head, job)
    expect saved.body == replies[winner].body and saved.json_at("stuck_spokes") == "[{7 + winner}]"
  })
}

test "when two mechanics start on the same wheel, only one gets a job" with scenarios {
  with_server(() => {
    head = log_in("head")
    (type_id, clients) = (add_type(head, front), [head, hire(head, "ann")])
    statuses = simulate(only: [], () => {
      tasks.map_index(2, i => start_job(clients[i], "W1", type_id).status())
    })

    expect statuses.has(201) and statuses.has(409)
  })
}

test "a job that's canceled as it passes ends just one way" with scenarios {
  with_server(() => {
    head = log_in("head")
    (job, ann) = (new_job(head, front), hire(head, "ann"))
    replies = simulate(only: [], () => tasks.map_index(2, i => {
      if i == 0 { answer(ann, job, perfect(front)) } else { cancel(head, job) }
    }))

    saved = reread(head, job)
    has_passed = saved.text_at("status") == "passed"
    (winner, loser) = if has_passed { (0, 1) } else { (1, 0) }
    expect replies[winner].body == saved.body and replies[loser].text_at("error") == "job_ended"
    expect saved_steps(head, job).int_at("items.size") == if has_passed { 1 } else { 0 }
  })
}

test "a mechanic who's removed while they send readings is either heard or refused" with scenarios {
  with_server(() => {
    head = log_in("head")
    (job, ann_id) = (new_job(head, front), add_mechanic(head, "ann"))
    ann = log_in("ann")
    replies = simulate(only: [], () => tasks.map_index(2, i => {
      if i == 0 { answer(ann, job, perfect(front)) } else { head.delete("/mechanics/{ann_id}") }
    }))

    has_passed = reread(head, job).text_at("status") == "passed"
    expect replies[1].status() == 204
    expect if has_passed { replies[0].status() == 200 } else { replies[0].status() is 401 | 403 }
  })
}

test "when two head mechanics remove each other, only the earlier one goes" with scenarios {
  with_server(() => {
    earlier = signed_in_head("head")
    start_as("head2")
    later = signed_in_head("head2")
    replies = simulate(only: [], () => tasks.map_index(3, i => match i {
      0 => later.client.delete("/mechanics/{earlier.id}")
      1 => earlier.client.delete("/mechanics/{later.id}")
      else => earlier.client.post("/wheel-types", json.encode(front))
    }))

    expect replies[0].status() == 204 and replies[1].status() is 401 | 403
    was_saved = later.client.get("/wheel-types").int_at("items.size") == 1
    expect if was_saved { replies[2].status() == 201 } else { replies[2].status() is 401 | 403 }
    expect earlier.client.get("/wheel-types").status() == 401
  })
}

test "what has been learned outlasts a power cut" with scenarios {
  with_server(() => {
    head = log_in("head")
    job = new_job(head, front)
    first = answer(head, job, one_slack_spoke())
    second = answer(head, first, one_slack_spoke(), spokes: all_spokes(32))
    expect second.json_at("estimate") != first.json_at("estimate")
    power_loss()
    start([])
    expect reread(head, job).body == second.body
  })
}

// This runs many times, with a crash, a power loss or a failing disk at each write in turn.
test "whatever fails, accepted readings are kept and a retry doesn't count twice" with scenarios {
  with_server(() => {
    head = log_in("head")
    job = new_job(head, front)
    reply = simulate(() => answer(head, job, one_slack_spoke()))
    if reply.end is :status(200) { expect reread(head, job).body == reply.body }

    was_saved = reread(head, job).int_at("next.step") == 2
    expect answer(head, job, one_slack_spoke()).status() == if was_saved { 409 } else { 200 }
    expect reread(head, job).int_at("next.step") == 2
    expect saved_steps(head, job).int_at("items.size") == 1
  })
}

test "logging out ends just that session" with scenarios {
  with_server(() => {
    (first, second) = (hire(log_in("head"), "ann"), log_in("ann"))
    expect first.post("/logout", "").status() == 204
    expect first.get("/jobs").status() == 401 and second.get("/jobs").status() == 200
  })
}

test "a former head mechanic's name can go to a mechanic, who isn't made a head" with scenarios {
  with_server(() => {
    head_id = id_of("head")
    start_as("head2")
    head2 = log_in("head2")
    expect head2.delete("/mechanics/{head_id}").status() == 204
    added = head2.post("/mechanics", `{"name":"head","password":"head password"}`)
    expect added.status() == 201 and added.int_at("role") == 0

    start_as("head")
    expect try_log_in("head").status() == 200
    expect log_in("head").post("/wheel-types", json.encode(front)).status() == 403
  })
}

fn ids_in(page: Reply) -> List<Text> {
  List.filled_by(page.int_at("items.size"), i => page.text_at("items.{i}.id"))
}

// Returns the names of the members of a JSON object, in order.
fn fields(object: Str) -> List<Text> { json.decode<Map<Text, json.RawJson>>(object).keys() }

test "a list comes in pages of 50, or of any `limit` from 1 to 200" with scenarios {
  with_server(() => {
    head = log_in("head")
    added = List.filled_by(51, _ => add_type(head, front))
    first = head.get("/wheel-types")
    second = head.get("/wheel-types?from={first.text_at("next")}")
    expect ids_in(first).size == 50 and ids_in(second).size == 1
    expect fields(second.body) == ["items"]

    whole = head.get("/wheel-types?limit=200")
    expect ids_in(whole) == ids_in(first) + ids_in(second) and fields(whole.body) == ["items"]
    expect ids_in(whole).sorted() == added.sorted()
    for limit in [0, 201] {
      expect head.get("/wheel-types?limit={limit}").status() == 400
    }
  })
}

test "of several faults, the readings' come first, and then an unknown spoke" with scenarios {
  with_server(() => {
    head = log_in("head")
    job = demo_job(head)
    arc = spokes_asked(job)
    for (spokes, lists, code) in [
      (arc, `"stuck":[3,3],"repaired":[9]`, "no_such_spoke"),
      (arc, `"stuck":[3,3],"repaired":[7]`, "listed_twice"),
      (arc + [arc[0]], `"stuck":[9]`, "measured_twice"),
    ] {
      expect is_refused(answer(head, job, demo_set([]), lists, spokes), code)
    }

    expect reread(head, job).body == job.body
  })
}

test "a full set that looks backward can pass the wheel, and teaches nothing" with scenarios {
  with_server(() => {
    head = log_in("head")
    job = demo_job(head)
    done = answer(
      head,
      job,
      with_tensions(demo, [(7, 920), (8, 840), (1, 1160), (2, 840)]),
      spokes: all_spokes(8),
    )
    expect done.text_at("status") == "passed"
    expect done.json_at("estimate") == job.json_at("estimate")
  })
}

// Does a job on an elastic rim whose sideways gauge reads the other way, and returns each reply.
fn learn_reversed_gauge(head: TestClient, before_each_step: fn()) -> List<Reply> {
  var bench = Bench.exact(front_36, neighbors: elastic_rim), job = new_job(head, front_36)
  bench.sideways_sign = -1.0
  bench.turn(1, 8.0)
  List.filled_by(6, _ => {
    before_each_step()
    job = answer(head, job, turn_and_measure(job, edit bench))
    copy job
  })
}

// test/upgrade_while_learning.stet does the same job across an upgrade.
test "a restart in the middle of learning changes nothing" with scenarios {
  with_server(() => {
    head = log_in("head")
    steady = learn_reversed_gauge(head, () => {})
    restarted = learn_reversed_gauge(head, () => start([]))
    for at, reply in steady {
      step = at + 1
      learned_mm = json.decode<Mm>(reply.json_at("estimate.right_spoke.sideways_mm.0"))
      expect if step <= 3 { learned_mm == 0.12 } else { learned_mm < 0 }
      expect reply.text_at("status") == if step < 6 { "open" } else { "passed" }

      for field in ["status", "estimate", if step < 6 { "next" } else { "result" }] {
        expect restarted[at].json_at(field) == reply.json_at(field)
      }
    }
  })
}

test "a canceled job shows its stuck and repaired spokes, and no more work" with scenarios {
  with_server(() => {
    head = log_in("head")
    job = answer(head, new_job(head, demo), demo_set([]), `"stuck":[8]`)
    canceled = cancel(head, job)
    expect canceled.text_at("status") == "canceled"
    expect canceled.text_at("ended.mechanic_name") == "head"
    expect canceled.json_at("stuck_spokes") == "[8]" and canceled.json_at("repaired_spokes") == "[]"
    expect fields(canceled.body).all(name => name is not "next" | "estimate" | "result")
    expect reread(head, job).body == canceled.body
    expect fields(head.get("/jobs").json_at("items.0")) == ["id", "wheel", "status", "started"]
  })
}

// The next two tests find each route by themselves. They start from these requests, which leave a
// job at each stage.
fn set_up_workshop(name: Str) -> Customer {
  head = log_in("head")
  mechanic = hire(head, name)
  gone_id = add_mechanic(head, "{name}-gone")
  password = "{name}-gone password"
  change = json.object().put("old_password", password).put("new_password", "{password} 2").finish()
  gone = as_user("{name}-gone").with_login(log_in("{name}-gone").post("/password", change))
  _ = head.delete("/mechanics/{gone_id}")

  small = WheelType { ..front, name, spokes: 8 }
  type_id = add_type(head, small)
  _ = head.put("/wheel-types/{type_id}", json.encode(small))
  jobs = List.filled_by(4, i => start_job(mechanic, "{name} {i}", type_id))
  _ = answer(mechanic, jobs[0], perfect(small))
  _ = answer(mechanic, jobs[1], one_slack_spoke())
  _ = cancel(mechanic, jobs[2])

  Customer {
    people: [head, mechanic],
    refused: [
      (mechanic, "POST PUT DELETE /wheel-types/*"),
      (mechanic, "/mechanics/*"),
      (gone, "/* except /login /healthz"),
    ],
  }
}

test "strangers and former mechanics get nothing, and mechanics keep to their role" with scenarios {
  set_time_limit(5m)
  access_test.run(with_server, set_up_workshop, [:shared("/*")])
}

// This sends thousands of generated requests, and fails if one breaks a rule in state.stet, causes
// a panic or gets a 500.
test "no sequence of requests breaks a rule" (seed: request_search.Seed) with scenarios {
  set_time_limit(5m)
  request_search.run(with_server, seed, set_up_workshop)
}
