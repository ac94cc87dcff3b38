// Runs the built server on old_data/, which was written by the release before `check_spokes`. A
// scene can't do this, since it can't check a real password hash.
//
// The data has two head mechanics of the same rank, head and then deputy. The first has started
// jobs on the wheels "ended" and "open", whose only fault is that spoke 7 reads 0 N.
import error
import exec
import io
import json { Json }
import web
import ./built { log_in, start, Job, Next, Reading, Submission, Turn }

const old_data = embed "old_data/"

data Mechanic is Json { id: Text, name: Text }
data Stamp is Json { mechanic_name: Text }
data JobLine is Json { id: Text, started: Stamp }
data Mechanics is Json { items: List<Mechanic> }
data Jobs is Json { items: List<JobLine> }
data Step is Json { repair: List<Int>, made: List<Turn>, stuck: List<Int>, repaired: List<Int> }
data Steps is Json { items: List<Step> }

fn job_on(api: web.Client, wheel: Str) -> Job {
  id = api.get_json<Jobs>("/jobs?wheel={wheel}").items[0].id
  api.get_json<Job>("/jobs/{id}")
}

fn has_ended(job: Job, status: Str, reason: Str) -> Bool {
  ending = job.result else return false
  job.status == status and ending.reason == reason and ending.findings.loose_spokes == [7]
}

fn check_lists_are_empty(api: web.Client, job: Job) {
  steps = api.get_json<Steps>("/jobs/{job.id}/steps").items
  if steps.is_empty() { panic("an old job has lost its steps") }
  has_lists = not (job.stuck_spokes + job.repaired_spokes).is_empty()
    or steps.any(
      it => not it.made.is_empty() or not (it.repair + it.stuck + it.repaired).is_empty()
    )

  if has_lists { panic("an old job has reports that nobody made") }
}

fn check_jobs(api: web.Client) {
  if not has_ended(job_on(api, "ended"), "replace_rim", "turns_stopped_helping") {
    panic("an old result has changed")
  }

  for wheel in ["ended", "open"] { check_lists_are_empty(api, job_on(api, wheel)) }

  var job = job_on(api, "open")
  turns = job.next?.adjustments else panic("an open job has ended")
  if turns.map(it => (it.spoke, it.quarter_turns)) != [(5, -1), (7, 2), (8, 1)] {
    panic("an open job's step has changed")
  }

  // Its arc gets a request for a repair, which isn't made.
  while job.next is some(Next { step, measure, repair, .. }) {
    expected: List<Int> = if step == 2 { [] } else { [7] }
    if step > 3 or repair != expected { panic("an old job didn't ask for its repair") }
    readings = measure.map(spoke => {
      Reading {
        spoke,
        sideways_mm: 0,
        roundness_mm: 0,
        tension_n: if spoke == 7 { 0 } else { 1000 },
      }
    })

    job = api.post_json<Job>("/jobs/{job.id}/readings", json.encode(Submission { step, readings }))
  }

  if not has_ended(job, "check_spokes", "loose_spokes") { panic("an old job blamed the rim") }
}

fn status_of(api: web.Client, method: Str, path: Url) -> Int {
  response = api.request(path, web.Request { method }) catch e {
    return e.code.to_int() else panic("there was no reply")
  }

  response.status
}

fn check_removal(by: web.Client, name: Str, expected: Int) {
  listed = by.get_json<Mechanics>("/mechanics").items
  mechanic = listed.first_where(it => it.name == name) else panic("a mechanic is missing")
  if status_of(by, "DELETE", "/mechanics/{mechanic.id}") != expected {
    panic("a removal got the wrong answer")
  }
}

fn check_is_out(name: Str, api: web.Client) {
  if status_of(api, "GET", "/jobs") != 401 { panic("a removed head mechanic's token works") }
  _ = log_in(name) catch error.Error { code: "401", .. } { return }

  panic("a removed head mechanic's password wasn't refused")
}

fn restart(edit server: exec.Child, head_name: Setting) {
  _ = exec.stop(server, :kill, 0s)
  server = start(head_name)
}

fn main() {
  io.make_folders("data")
  for (name, contents) in old_data { io.save("data/{name}", contents) }

  var server = start("head")
  head = log_in("head")
  check_jobs(head)

  restart(edit server, "head2")
  head2 = log_in("head2")
  check_removal(head, "head2", 403)
  check_removal(head, "deputy", 403)
  check_removal(head2, "head2", 403)
  check_removal(head2, "head", 204)
  check_removal(head2, "deputy", 204)
  check_is_out("head", head)

  restart(edit server, "head")
  check_is_out("head", head)
  if not head2.get_json<Jobs>("/jobs").items.all(job => job.started.mechanic_name == "head") {
    panic("a record has lost its name")
  }

  restart(edit server, "head3")
  check_removal(log_in("head3"), "head2", 204)
  _ = exec.stop(server, :kill, 0s)
}
