// Runs the built server on the largest wheel, with the wildest readings that it accepts, and kills
// it after each step to show that the work is really on the disk.
//
// This runs in an empty folder, with the program's path in PROGRAM, a free port in PORT, and its
// address in URL.
import exec
import json { Json }
import settings
import unix
import web

data Login is Json { name: Text, password: Text }
data Session is Json { token: Text }
data Saved is Json { id: Text }
data Next is Json { step: Int, measure: List<Int> }
data Job is Json { id: Text, status: Text, next: Next?, estimate: json.RawJson }
data Reading is Json { spoke: Int, sideways_mm: Int, roundness_mm: Int, tension_n: Int }
data Submission is Json { step: Int, readings: List<Reading> }

const head = Login { name: "head", password: "a long password" }

// Starts the server, and waits until it says that it's ready.
fn start() -> exec.Child {
  program = settings.program("PROGRAM") else panic("PROGRAM isn't set")
  options = exec.Start {
    output: :pipe,
    error: :inherit,
    settings: [
      exec.EnvVar { name: "HEAD_NAME", value: "head" },
      exec.EnvVar { name: "HEAD_PASSWORD", value: "a long password" },
    ],
    overrides: exec.any_environment(),
  }

  :started(server) = exec.start(program, options) else panic("the server didn't start")
  if Exec.stream(server, :output)?.next() is none { panic("the server didn't start") }
  server
}

fn largest_wheel_type() -> Text {
  json.object()
    .put("name", "é".repeat(100))
    .put("spokes", 144)
    .put("sideways_tolerance_mm", 1)
    .put("roundness_tolerance_mm", 1)
    .object("left_tension_n", json.object().put("min", 1).put("max", 10_000))
    .object("right_tension_n", json.object().put("min", 1).put("max", 10_000))
    .finish()
}

// The rim swings from one end of each gauge to the other, whatever is turned.
fn wild_reading(spoke: Int, step: Int) -> Reading {
  Reading {
    spoke,
    sideways_mm: if (spoke / 36 + step) % 2 == 0 { 100 } else { -100 },
    roundness_mm: if (spoke / 24 + step) % 2 == 0 { 100 } else { -100 },
    tension_n: 5000,
  }
}

fn main() {
  url = settings.url("URL") else panic("URL isn't set")
  var api = web.Client { site: web.site(url) }, server = start()
  token = api.post_json<Session>("/login", json.encode(head)).token
  api.auth = web.bearer_from_secret(copy token, url)
  type_id = api.post_json<Saved>("/wheel-types", largest_wheel_type()).id
  new_job = json.object().put("wheel", "é".repeat(100)).put("wheel_type_id", type_id).finish()

  var job = api.post_json<Job>("/jobs", new_job)
  while job.next is some(Next { step, measure }) {
    if step > 50 { panic("the job doesn't end") }
    sent = Submission { step, readings: measure.map(spoke => wild_reading(spoke, step)) }
    job = api.post_json<Job>("/jobs/{job.id}/readings", json.encode(sent))

    _ = exec.stop(server, :kill, 0s)
    server = start()
    saved = api.get_json<Job>("/jobs/{job.id}")
    if json.encode(saved) != json.encode(job) { panic("a step was lost") }
  }

  if job.status != "replace_rim" { panic("the rim wasn't condemned") }

  // On Windows, :term is a kill.
  stopped = exec.stop(server, :term, 10s)
  if stopped is not :exited(0) and Process.system() is not :windows {
    panic("the server didn't stop cleanly")
  }
}
