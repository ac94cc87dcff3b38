// These tests run the real server on a simulated network, disk and clock.
import json
import server/scenarios { TestClient, anonymous, as_user }
import ./samples { front }

fn with_server(scenario: fn()) {
  scenarios.run(main, settings: ["HEAD_NAME=head", "HEAD_PASSWORD=head password"], scenario)
}

fn log_in(name: Str) -> TestClient {
  as_user(name)
    .with_login(anonymous().post("/login", "name={name}&password={name}+password", :form))
}

test "the head mechanic enters a wheel type" with scenarios {
  with_server(() => {
    expect anonymous().post("/wheel-types", json.encode(front)).status() == 401
    created = log_in("head").post("/wheel-types", json.encode(front))
    expect created.status() == 201
    expect created.int_at("right_tension_n.max") == 1200
  })
}

test "a wheel type that makes no sense is refused" with scenarios {
  with_server(() => {
    head = log_in("head")
    for (good, bad) in [
      (`"spokes":32`, `"spokes":31`),
      (`"spokes":32`, `"spokes":0`),
      (`"Front"`, `" "`),
      (`0.500`, `0`),
      (`"min":800`, `"min":0`),
      (`"min":800`, `"min":1300`),
      (`"min":800`, `"min":1151`),
      (`"tension_n":50`, `"tension_n":0`),
    ] {
      expect head.post("/wheel-types", json.encode(front).replace(good, bad)).status() == 400
    }
  })
}
