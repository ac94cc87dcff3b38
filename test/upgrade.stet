// Runs the built server on old_data/, which was written by the release before `check_spokes`. A
// scene can't do this, since it can't check a real password hash.
//
// The data has two head mechanics of the same rank, head and then deputy. The first has started
// jobs on the wheels "ended" and "open", whose only fault is that spoke 7 reads 0 N.
import exec
import io
import json { Json }
import web
import ./built { log_in, start, Job, Next, Reading, Saved, Submission }

const old_data = embed "old_data/"

data Listing is Json { items: List<Saved> }

fn job_on(api: web.Client, wheel: Str) -> Job {
  id = api.get_json<Listing>("/jobs?wheel={wheel}").items[0].id
  api.get_json<Job>("/jobs/{id}")
}

fn has_ended(job: Job, status: Str, reason: Str) -> Bool {
  ending = job.result else return false
  job.status == status and ending.reason == reason and ending.findings.loose_spokes == [7]
}

fn check_jobs(api: web.Client) {
  if not has_ended(job_on(api, "ended"), "replace_rim", "turns_stopped_helping") {
    panic("an old result has changed")
  }

  var job = job_on(api, "open")
  while job.next is some(Next { step, measure }) {
    readings = measure.map(spoke => {
      Reading {
        spoke,
        sideways_mm: 0,
        roundness_mm: 0,
        tension_n: if spoke == 7 { 0 } else { 1000 },
      }
    })

    job = api.post_json<Job>("/jobs/{job.id}/readings", json.encode(Submission { step, readings }))
  }

  if not has_ended(job, "check_spokes", "loose_spokes") { panic("an old job blamed the rim") }
}

fn main() {
  io.make_folders("data")
  for (name, contents) in old_data { io.save("data/{name}", contents) }

  server = start("head")
  check_jobs(log_in("head"))
  _ = exec.stop(server, :kill, 0s)
}
