// Entering, changing and listing wheel types.
import json
import server/scenarios { anonymous, Reply }
import ../samples { front, one_slack_spoke }
import ./workshop { add_type, answer, fields, hire, log_in, start_job, with_server }

test "the head mechanic enters a wheel type" with scenarios {
  with_server(() => {
    expect anonymous().post("/wheel-types", json.encode(front)).status() == 401
    created = log_in("head").post("/wheel-types", json.encode(front))
    expect created.status() == 201
    expect created.int_at("right_tension_n.max") == 1200
  })
}

test "a wheel type that makes no sense is refused" with scenarios {
  with_server(() => {
    head = log_in("head")
    for (good, bad) in [
      (`"spokes":32`, `"spokes":31`),
      (`"spokes":32`, `"spokes":0`),
      (`"Front"`, `" "`),
      (`0.500`, `0`),
      (`"min":800`, `"min":0`),
      (`"min":800`, `"min":1300`),
      (`"min":800`, `"min":1151`),
      (`"tension_n":50`, `"tension_n":0`),
    ] {
      expect head.post("/wheel-types", json.encode(front).replace(good, bad)).status() == 400
    }
  })
}

test "every mechanic reads wheel types, and only the head mechanic changes them" with scenarios {
  with_server(() => {
    head = log_in("head")
    ann = hire(head, "ann")
    id = add_type(head, front)
    renamed = json.encode(front).replace("Front", "Cargo")
    expect ann.post("/wheel-types", renamed).status() == 403
    expect ann.put("/wheel-types/{id}", renamed).status() == 403
    expect ann.get("/wheel-types/{id}").text_at("name") == "Front"

    expect head.put("/wheel-types/missing", renamed).status() == 404
    expect head.put("/wheel-types/{id}", renamed.replace("800", "1199")).status() == 400
    expect head.put("/wheel-types/{id}", renamed).status() == 200
    expect ann.get("/wheel-types").text_at("items.0.name") == "Cargo"
  })
}

test "a job keeps the limits that it started with" with scenarios {
  with_server(() => {
    head = log_in("head")
    type_id = add_type(head, front)
    earlier = start_job(head, "W1", type_id)
    expect head.put("/wheel-types/{type_id}", json.encode(front).replace("800", "700")).status()
      == 200
    later = start_job(head, "W2", type_id)
    expect answer(head, earlier, one_slack_spoke()).text_at("status") == "open"
    expect answer(head, later, one_slack_spoke()).text_at("status") == "passed"
  })
}

fn ids_in(page: Reply) -> List<Text> {
  List.filled_by(page.int_at("items.size"), i => page.text_at("items.{i}.id"))
}

test "a list comes in pages of 50, or of any `limit` from 1 to 200" with scenarios {
  with_server(() => {
    head = log_in("head")
    added = List.filled_by(51, _ => add_type(head, front))
    first = head.get("/wheel-types")
    second = head.get("/wheel-types?from={first.text_at("next")}")
    expect ids_in(first).size == 50 and ids_in(second).size == 1
    expect fields(second.body) == ["items"]

    whole = head.get("/wheel-types?limit=200")
    expect ids_in(whole) == ids_in(first) + ids_in(second) and fields(whole.body) == ["items"]
    expect ids_in(whole).sorted() == added.sorted()
    for limit in [0, 201] {
      expect head.get("/wheel-types?limit={limit}").status() == 400
    }
  })
}
