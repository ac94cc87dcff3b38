// Runs the built server on old_learning_data/, which was written by the release that first had
// rival estimates, and finishes the jobs that it left in the middle of learning a reversed gauge.
//
// All of its jobs are on the same simulated wheel, which is the one in the scene "a restart in the
// middle of learning changes nothing". The wheel "after-N" has had N steps, and "after-6" passed.
import exec
import io
import json { Json, RawJson }
import web
import ./built { log_in, start, Saved }

const old_data = embed "old_learning_data/"
const last_step = 6

data Shown is Json { status: Text, next: RawJson?, estimate: RawJson, result: RawJson? }
data Started is Json { wheel_type_id: Text }
data Step is Json { step: Int, readings: RawJson }
data Steps is Json { items: List<Step> }
data Jobs is Json { items: List<Saved> }

fn id_of(api: web.Client, wheel: Str) -> Text {
  api.get_json<Jobs>("/jobs?wheel={wheel}").items[0].id
}

fn shown(api: web.Client, id: Str) -> Text { json.encode(api.get_json<Shown>("/jobs/{id}")) }

fn send(api: web.Client, id: Str, step: Step) -> Text {
  json.encode(api.post_json<Shown>("/jobs/{id}/readings", json.encode(step)))
}

fn main() {
  io.make_folders("data")
  for (name, contents) in old_data { io.save("data/{name}", contents) }

  var server = start("head")
  api = log_in("head")
  ids = List.filled_by(last_step, i => id_of(api, "after-{i + 1}"))
  old_answers = ids.map(id => shown(api, id))
  steps = api.get_json<Steps>("/jobs/{ids[last_step - 1]}/steps").items
  if steps.size != last_step { panic("an old job has lost its steps") }

  // This build takes over before each step in turn, and the first of those is a new job's.
  type_id = api.get_json<Started>("/jobs/{ids[0]}").wheel_type_id
  new_job = json.object().put("wheel", "after-0").put("wheel_type_id", type_id).finish()
  for steps_done, id in [api.post_json<Saved>("/jobs", new_job).id] + ids {
    for at in steps_done..last_step {
      if send(api, id, steps[at]) != old_answers[at] { panic("a step's answer has changed") }
    }
  }

  _ = exec.stop(server, :kill, 0s)
}
