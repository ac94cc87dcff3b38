// The tests that cover every route at once. scenes/ has the rest of the server's, by subject.
import json
import server/access_test { Customer }
import server/request_search
import server/scenarios { as_user }
import ./samples { front, one_slack_spoke, perfect }
import ./wheel { WheelType }
import ./scenes/workshop {
  add_mechanic, add_type, answer, cancel, hire, log_in, start_job, with_server,
}

// These tests find each route by themselves. They start from these requests, which leave a
// job at each stage.
fn set_up_workshop(name: Str) -> Customer {
  head = log_in("head")
  mechanic = hire(head, name)
  gone_id = add_mechanic(head, "{name}-gone")
  password = "{name}-gone password"
  change = json.object().put("old_password", password).put("new_password", "{password} 2").finish()
  gone = as_user("{name}-gone").with_login(log_in("{name}-gone").post("/password", change))
  _ = head.delete("/mechanics/{gone_id}")

  small = WheelType { ..front, name, spokes: 8 }
  type_id = add_type(head, small)
  _ = head.put("/wheel-types/{type_id}", json.encode(small))
  jobs = List.filled_by(4, i => start_job(mechanic, "{name} {i}", type_id))
  _ = answer(mechanic, jobs[0], perfect(small))
  _ = answer(mechanic, jobs[1], one_slack_spoke())
  _ = cancel(mechanic, jobs[2])

  Customer {
    people: [head, mechanic],
    refused: [
      (mechanic, "POST PUT DELETE /wheel-types/*"),
      (mechanic, "/mechanics/*"),
      (gone, "/* except /login /healthz"),
    ],
  }
}

test "strangers and former mechanics get nothing, and mechanics keep to their role" with scenarios {
  set_time_limit(5m)
  access_test.run(with_server, set_up_workshop, [:shared("/*")])
}

// This sends thousands of generated requests, and fails if one breaks a rule in state.stet, causes
// a panic or gets a 500.
test "no sequence of requests breaks a rule" (seed: request_search.Seed) with scenarios {
  set_time_limit(5m)
  request_search.run(with_server, seed, set_up_workshop)
}
