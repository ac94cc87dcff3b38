// What the scenes share. Each scene runs the real server on a simulated network, disk and clock.
import json
import server/scenarios { anonymous, as_user, start, Reply, TestClient }
import ../feedback { MadeTurn }
import ../main
import ../readings { Reading }
import ../samples { demo, demo_set }
import ../task { Adjustment }
import ../test_wheels { TestWheel }
import ../wheel { Spoke, WheelType }

pub fn with_server(scenario: fn()) {
  scenarios.run(main.main, settings: ["HEAD_NAME=head", "HEAD_PASSWORD=head password"], scenario)
}

pub fn start_as(name: Str) { start(["HEAD_NAME={name}", "HEAD_PASSWORD={name} password"]) }

// Accounts. Each one's password is their name and then " password".

pub fn try_log_in(name: Str) -> Reply {
  anonymous().post("/login", "name={name}&password={name}+password", :form)
}

pub fn log_in(name: Str) -> TestClient { as_user(name).with_login(try_log_in(name)) }

// Returns the new mechanic's id.
pub fn add_mechanic(head: TestClient, name: Str) -> Text {
  login = json.object().put("name", name).put("password", "{name} password").finish()
  head.post("/mechanics", login).text_at("id")
}

pub fn hire(head: TestClient, name: Str) -> TestClient {
  _ = add_mechanic(head, name)
  log_in(name)
}

// Starting a job, and answering its steps.

// Returns the new type's id.
pub fn add_type(head: TestClient, wheel_type: WheelType) -> Text {
  head.post("/wheel-types", json.encode(wheel_type)).text_at("id")
}

pub fn start_job(client: TestClient, wheel: Str, wheel_type_id: Str) -> Reply {
  client.post(
    "/jobs",
    json.object().put("wheel", wheel).put("wheel_type_id", wheel_type_id).finish(),
  )
}

// Starts a job on a new type and a new wheel. The other helpers take any reply that shows a job.
pub fn new_job(head: TestClient, wheel_type: WheelType) -> Reply {
  type_id = add_type(head, wheel_type)
  start_job(head, wheel: type_id, type_id)
}

// The job in README.md's example, at its second step.
pub fn demo_job(head: TestClient) -> Reply {
  job = answer(head, new_job(head, demo), demo_set([]))
  expect turns_asked(job) == [(7, 1), (8, 2), (1, -2), (2, 2)]
  job
}

// Answers the step that `job` shows. Of these readings, it sends the ones that the step asks for,
// along with any `lists`, such as `"stuck":[8]`. A test may name other `spokes`, or another `step`.
pub fn answer(
  client: TestClient,
  job: Reply,
  readings: [Reading],
  lists: Str = "",
  spokes: List<Spoke>? = none,
  step: Int? = none,
) -> Reply {
  sent = (spokes else spokes_asked(job)).map(spoke => {
    readings.first_where(it => it.spoke == spoke) else panic("the test has no such reading")
  })

  number = step else job.int_at("next.step")
  rest = if lists.is_empty() { "" } else { ",{lists}" }
  body = "\{\"step\":{number},\"readings\":{json.encode(sent)}{rest}}"
  client.post("{path_of(job)}/readings", body)
}

pub fn made(turns: [(Int, Int)]) -> Text {
  listed = turns.map(((spoke, quarter_turns)) => MadeTurn { spoke, quarter_turns })
  "\"made\":{json.encode(listed)}"
}

// Makes a step's adjustments on this wheel, and returns the readings that it asks for.
pub fn turn_and_measure(job: Reply, edit wheel: any TestWheel) -> List<Reading> {
  wheel.adjust(adjustments_asked(job))
  wheel.measure(spokes_asked(job).map(spoke => Int(spoke)))
}

// Does each step on this wheel, and returns the last reply. It makes no repairs, so it either goes
// on without them or stops when they're asked for.
pub fn follow(
  client: TestClient,
  take job: Reply,
  take wheel: any TestWheel,
  stops_for_repairs: Bool = false,
) -> Reply {
  while job.text_at("status") == "open" {
    if stops_for_repairs and job.json_at("next.repair") != "[]" { break }
    job = answer(client, job, turn_and_measure(job, edit wheel))
  }

  job
}

fn path_of(job: Reply) -> Text { "/jobs/{job.text_at("id")}" }
pub fn reread(client: TestClient, job: Reply) -> Reply { client.get(path_of(job)) }
pub fn saved_steps(client: TestClient, job: Reply) -> Reply { client.get("{path_of(job)}/steps") }
pub fn cancel(client: TestClient, job: Reply) -> Reply { client.post("{path_of(job)}/cancel", "") }

// Reading replies.

fn adjustments_asked(job: Reply) -> List<Adjustment> {
  json.decode<List<Adjustment>>(job.json_at("next.adjustments"))
}

pub fn turns_asked(job: Reply) -> List<(Int, Int)> {
  adjustments_asked(job).map(it => (it.spoke, it.quarter_turns))
}

pub fn spokes_asked(job: Reply) -> List<Spoke> {
  json.try_decode<List<Spoke>>(job.json_at("next.measure")) else panic("it isn't a list of spokes")
}

// Checks that the job asks for nothing but repairs and a full set, and returns the repairs.
pub fn repairs_asked(job: Reply) -> Text {
  expect job.json_at("next.adjustments") == "[]"
  expect job.int_at("next.measure.size") == job.int_at("wheel_type.spokes")
  job.json_at("next.repair")
}

// A result's status, reason and loose spokes.
pub fn ending(done: Reply) -> Text {
  loose = done.json_at("result.findings.loose_spokes")
  "{done.text_at("status")} {done.text_at("result.reason")} {loose}"
}

pub fn is_refused(reply: Reply, code: Str) -> Bool {
  reply.status() == 400 and reply.text_at("error") == code
}

// Returns the names of the members of a JSON object, in order.
pub fn fields(object: Str) -> List<Text> { json.decode<Map<Text, json.RawJson>>(object).keys() }
