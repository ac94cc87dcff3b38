// What the scripts use to run the built server and call it.
//
// A script runs in an empty folder, with the program's path in PROGRAM, a free port in PORT, and
// its address in URL.
import exec
import json { Json }
import settings
import web

data Login is Json { name: Text, password: Text }
data Session is Json { token: Text }

pub data Saved is Json { id: Text }
pub data Turn is Json { spoke: Int, quarter_turns: Int }
pub data Next is Json { step: Int, adjustments: List<Turn>, measure: List<Int>, repair: List<Int> }
pub data Findings is Json { loose_spokes: List<Int> }
pub data Ending is Json { reason: Text?, findings: Findings }

pub data Job is Json {
  id: Text,
  status: Text,
  next: Next?,
  result: Ending?,
  estimate: json.RawJson,
  stuck_spokes: List<Int>,
  repaired_spokes: List<Int>,
}

pub data Reading is Json { spoke: Int, sideways_mm: Int, roundness_mm: Int, tension_n: Int }

pub data Submission is Json {
  step: Int,
  readings: List<Reading>,
  made: List<Turn> = [],
  stuck: List<Int> = [],
  repaired: List<Int> = [],
}

// Starts the server, and waits until it says that it's ready.
pub fn start(head_name: Setting) -> exec.Child {
  program = settings.program("PROGRAM") else panic("PROGRAM isn't set")
  options = exec.Start {
    output: :pipe,
    error: :inherit,
    settings: [
      exec.EnvVar { name: "HEAD_NAME", value: head_name },
      exec.EnvVar { name: "HEAD_PASSWORD", value: "{head_name} password" },
    ],
    overrides: exec.any_environment(),
  }

  :started(server) = exec.start(program, options) else panic("the server didn't start")
  if Exec.stream(server, :output)?.next() is none { panic("the server didn't start") }
  server
}

pub fn log_in(name: Str) -> web.Client {
  url = settings.url("URL") else panic("URL isn't set")
  var api = web.Client { site: web.site(url) }
  login = Login { name, password: "{name} password" }
  token = api.post_json<Session>("/login", json.encode(login)).token
  api.auth = web.bearer_from_secret(copy token, url)
  api
}
