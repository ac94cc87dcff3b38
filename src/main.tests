// These tests run the real server on a simulated network, disk and clock.
import json
import server/scenarios { TestClient, anonymous, as_user }
import ./samples { front }

fn with_server(scenario: fn()) {
  scenarios.run(main, settings: ["HEAD_NAME=head", "HEAD_PASSWORD=head password"], scenario)
}

fn log_in(name: Str) -> TestClient {
  as_user(name)
    .with_login(anonymous().post("/login", "name={name}&password={name}+password", :form))
}

// Returns the new mechanic's id.
fn add_mechanic(head: TestClient, name: Str) -> Text {
  login = json.object().put("name", name).put("password", "{name} password").finish()
  head.post("/mechanics", login).text_at("id")
}

fn hire(head: TestClient, name: Str) -> TestClient {
  _ = add_mechanic(head, name)
  log_in(name)
}

test "only the head mechanic adds and removes mechanics" with scenarios {
  with_server(() => {
    head = log_in("head")
    ann_id = add_mechanic(head, "ann")
    (ann, bo) = (log_in("ann"), hire(head, "bo"))
    expect head.get("/mechanics").int_at("items.size") == 3
    expect bo.post("/mechanics", `{"name":"cy","password":"cy password"}`).status() == 403
    expect bo.delete("/mechanics/{ann_id}").status() == 403
    expect ann.get("/wheel-types").status() == 200

    expect head.delete("/mechanics/{ann_id}").status() == 204
    expect ann.get("/wheel-types").status() == 401
  })
}

test "a mechanic replaces the password that they were given" with scenarios {
  with_server(() => {
    ann = hire(log_in("head"), "ann")
    change = `{"old_password":"ann password","new_password":"only ann knows"}`
    expect ann.post("/password", change).status() == 200
    expect anonymous().post("/login", "name=ann&password=ann+password", :form).status() == 401
    expect anonymous().post("/login", "name=ann&password=only+ann+knows", :form).status() == 200
  })
}

test "the head mechanic enters a wheel type" with scenarios {
  with_server(() => {
    expect anonymous().post("/wheel-types", json.encode(front)).status() == 401
    created = log_in("head").post("/wheel-types", json.encode(front))
    expect created.status() == 201
    expect created.int_at("right_tension_n.max") == 1200
  })
}

test "a wheel type that makes no sense is refused" with scenarios {
  with_server(() => {
    head = log_in("head")
    for (good, bad) in [
      (`"spokes":32`, `"spokes":31`),
      (`"spokes":32`, `"spokes":0`),
      (`"Front"`, `" "`),
      (`0.500`, `0`),
      (`"min":800`, `"min":0`),
      (`"min":800`, `"min":1300`),
      (`"min":800`, `"min":1151`),
      (`"tension_n":50`, `"tension_n":0`),
    ] {
      expect head.post("/wheel-types", json.encode(front).replace(good, bad)).status() == 400
    }
  })
}

test "every mechanic reads wheel types, and only the head mechanic changes them" with scenarios {
  with_server(() => {
    head = log_in("head")
    ann = hire(head, "ann")
    id = head.post("/wheel-types", json.encode(front)).text_at("id")
    renamed = json.encode(front).replace("Front", "Cargo")
    expect ann.post("/wheel-types", renamed).status() == 403
    expect ann.put("/wheel-types/{id}", renamed).status() == 403
    expect ann.get("/wheel-types/{id}").text_at("name") == "Front"

    expect head.put("/wheel-types/missing", renamed).status() == 404
    expect head.put("/wheel-types/{id}", renamed.replace("800", "1199")).status() == 400
    expect head.put("/wheel-types/{id}", renamed).status() == 200
    expect ann.get("/wheel-types").text_at("items.0.name") == "Cargo"
  })
}
