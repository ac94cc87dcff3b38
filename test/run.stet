// Runs the built server on the largest wheel, with the wildest readings that it accepts, and kills
// it after each step to show that the work is really on the disk.
import exec
import json
import unix
import web
import ./built { log_in, start, Job, Next, Reading, Saved, Submission, Turn }

fn largest_wheel_type() -> Text {
  json.object()
    .put("name", "é".repeat(100))
    .put("spokes", 144)
    .put("sideways_tolerance_mm", 1)
    .put("roundness_tolerance_mm", 1)
    .object("left_tension_n", json.object().put("min", 1).put("max", 10_000))
    .object("right_tension_n", json.object().put("min", 1).put("max", 10_000))
    .finish()
}

// The rim swings from one end of each gauge to the other, whatever is turned.
fn wild_reading(spoke: Int, step: Int) -> Reading {
  Reading {
    spoke,
    sideways_mm: if (spoke / 36 + step) % 2 == 0 { 100 } else { -100 },
    roundness_mm: if (spoke / 24 + step) % 2 == 0 { 100 } else { -100 },
    tension_n: 5000,
  }
}

// At first every spoke is stuck, and then they're all repaired.
fn with_repairs(next: Next) -> Submission {
  Next { step, measure, repair, .. } = next
  stuck = if step == 1 { copy measure } else { List<Int>() }
  readings = measure.map(spoke => wild_reading(spoke, step))
  Submission { step, readings, stuck, repaired: repair }
}

// Every spoke gets a whole turn at every step, whatever was asked for.
fn with_every_turn(next: Next) -> Submission {
  Next { step, measure, .. } = next
  made =
    List.filled_by(144, i => Turn { spoke: i + 1, quarter_turns: if i % 3 == 0 { -4 } else { 4 } })
  Submission { step, readings: measure.map(spoke => wild_reading(spoke, step)), made }
}

fn run_job(edit server: exec.Child, api: web.Client, answer: fn(Next) -> Submission) -> Job {
  type_id = api.post_json<Saved>("/wheel-types", largest_wheel_type()).id
  new_job = json.object().put("wheel", "é".repeat(100)).put("wheel_type_id", type_id).finish()

  var job = api.post_json<Job>("/jobs", new_job)
  while job.next is some(next) {
    if next.step > 50 { panic("the job doesn't end") }
    job = api.post_json<Job>("/jobs/{job.id}/readings", json.encode(answer(next)))

    _ = exec.stop(server, :kill, 0s)
    server = start("head")
    saved = api.get_json<Job>("/jobs/{job.id}")
    if json.encode(saved) != json.encode(job) { panic("a step was lost") }
  }

  if job.status != "replace_rim" { panic("the rim wasn't condemned") }
  job
}

fn main() {
  var server = start("head")
  api = log_in("head")
  mended = run_job(edit server, api, with_repairs)
  if mended.repaired_spokes.size != 144 { panic("a repair wasn't asked for, or was lost") }
  turned = run_job(edit server, api, with_every_turn)
  if not turned.repaired_spokes.is_empty() { panic("a turn was taken for a repair") }

  // On Windows, :term is a kill.
  stopped = exec.stop(server, :term, 10s)
  if stopped is not :exited(0) and Process.system() is not :windows {
    panic("the server didn't stop cleanly")
  }
}
