// Logging in, the mechanics' accounts, and handing over to a new head mechanic.
import json
import random
import tasks
import server/scenarios { anonymous, Reply, TestClient }
import ../samples { front, narrow, perfect }
import ./workshop {
  add_mechanic, add_type, answer, hire, log_in, new_job, reread, start_as, try_log_in, with_server,
}

test "logging out ends just that session" with scenarios {
  with_server(() => {
    (first, second) = (hire(log_in("head"), "ann"), log_in("ann"))
    expect first.post("/logout", "").status() == 204
    expect first.get("/jobs").status() == 401 and second.get("/jobs").status() == 200
  })
}

test "only the head mechanic adds and removes mechanics" with scenarios {
  with_server(() => {
    head = log_in("head")
    ann_id = add_mechanic(head, "ann")
    (ann, bo) = (log_in("ann"), hire(head, "bo"))
    expect head.get("/mechanics").int_at("items.size") == 3
    expect bo.post("/mechanics", `{"name":"cy","password":"cy password"}`).status() == 403
    expect bo.delete("/mechanics/{ann_id}").status() == 403
    expect ann.get("/wheel-types").status() == 200

    expect head.delete("/mechanics/{ann_id}").status() == 204
    expect ann.get("/wheel-types").status() == 401
  })
}

test "a mechanic is listed just as they were shown when they were added" with scenarios {
  with_server(() => {
    head = log_in("head")
    added = head.post("/mechanics", `{"name":"ann","password":"ann password"}`)
    expect head.get("/mechanics").json_at("items.1") == added.body
  })
}

test "a mechanic replaces the password that they were given" with scenarios {
  with_server(() => {
    ann = hire(log_in("head"), "ann")
    change = `{"old_password":"ann password","new_password":"only ann knows"}`
    expect ann.post("/password", change).status() == 200
    expect anonymous().post("/login", "name=ann&password=ann+password", :form).status() == 401
    expect anonymous().post("/login", "name=ann&password=only+ann+knows", :form).status() == 200
  })
}

test "a mechanic who's removed while they send readings is either heard or refused" with scenarios {
  with_server(() => {
    head = log_in("head")
    (job, ann_id) = (new_job(head, front), add_mechanic(head, "ann"))
    ann = log_in("ann")
    replies = simulate(only: [], () => tasks.map_index(2, i => {
      if i == 0 { answer(ann, job, perfect(front)) } else { head.delete("/mechanics/{ann_id}") }
    }))

    has_passed = reread(head, job).text_at("status") == "passed"
    expect replies[1].status() == 204
    expect if has_passed { replies[0].status() == 200 } else { replies[0].status() is 401 | 403 }
  })
}

// Head mechanics.

fn id_of(name: Str) -> Text { try_log_in(name).text_at("id") }

fn is_outranked(reply: Reply) -> Bool {
  reply.status() == 403 and reply.text_at("error") == "outranked"
}

type Head { name: Text, id: Text, client: TestClient, is_removed: Bool = false }

fn signed_in_head(name: Str) -> Head { Head { name, id: id_of(name), client: log_in(name) } }

test "a new head mechanic removes the one who has left" with scenarios {
  with_server(() => {
    (head, head_id) = (log_in("head"), id_of("head"))
    job = new_job(head, front)
    start_as("head2")
    (head2, head2_id) = (log_in("head2"), id_of("head2"))
    expect head.put("/wheel-types/{add_type(head2, front)}", json.encode(narrow)).status() == 200
    expect head2.put("/wheel-types/{add_type(head, front)}", json.encode(narrow)).status() == 200
    expect is_outranked(head.delete("/mechanics/{head2_id}"))
    expect is_outranked(head2.delete("/mechanics/{head2_id}"))

    expect head2.delete("/mechanics/{head_id}").status() == 204
    expect head.get("/wheel-types").status() == 401 and try_log_in("head").status() == 401
    for name in ["head", "HEAD"] {
      start_as(name)
      expect head.get("/wheel-types").status() == 401 and try_log_in(name).status() == 401
    }

    expect reread(head2, job).text_at("started.mechanic_name") == "head"
    start_as("head3")
    expect log_in("head3").delete("/mechanics/{head2_id}").status() == 204
  })
}

// Each shift starts the server with a new HEAD_NAME or an old one, and tries some removals.
test "a head mechanic removes just the earlier ones, who stay out for good" with scenarios {
  var rng = random.new(each(0..8))
  with_server(() => {
    var heads: List<Head> = [signed_in_head("head")]  // in the order that they were added
    for _ in 0..8 {
      name = if rng.below(2) == 0 { "head" } else { "head{rng.below(5)}" }
      start_as(name)
      if heads.all(head => head.name != name) { heads.push(signed_in_head(name)) }

      for _ in 0..3 {
        (by, whom) = (rng.below(heads.size), rng.below(heads.size))
        reply = heads[by].client.delete("/mechanics/{heads[whom].id}")
        if heads[by].is_removed {
          expect reply.status() == 401
        } else if heads[whom].is_removed {
          expect reply.status() == 404
        } else if whom < by {
          expect reply.status() == 204
          heads[whom].is_removed = true
        } else {
          expect is_outranked(reply)
        }
      }

      for head in heads {
        created = head.client.post("/wheel-types", json.encode(front))
        expect created.status() == if head.is_removed { 401 } else { 201 }
        expect try_log_in(head.name).status() == if head.is_removed { 401 } else { 200 }
      }
    }
  })
}

test "a former head mechanic's name can go to a mechanic, who isn't made a head" with scenarios {
  with_server(() => {
    head_id = id_of("head")
    start_as("head2")
    head2 = log_in("head2")
    expect head2.delete("/mechanics/{head_id}").status() == 204
    added = head2.post("/mechanics", `{"name":"head","password":"head password"}`)
    expect added.status() == 201 and added.int_at("role") == 0

    start_as("head")
    expect try_log_in("head").status() == 200
    expect log_in("head").post("/wheel-types", json.encode(front)).status() == 403
  })
}

test "when two head mechanics remove each other, only the earlier one goes" with scenarios {
  with_server(() => {
    earlier = signed_in_head("head")
    start_as("head2")
    later = signed_in_head("head2")
    replies = simulate(only: [], () => tasks.map_index(3, i => match i {
      0 => later.client.delete("/mechanics/{earlier.id}")
      1 => earlier.client.delete("/mechanics/{later.id}")
      else => earlier.client.post("/wheel-types", json.encode(front))
    }))

    expect replies[0].status() == 204 and replies[1].status() is 401 | 403
    was_saved = later.client.get("/wheel-types").int_at("items.size") == 1
    expect if was_saved { replies[2].status() == 201 } else { replies[2].status() is 401 | 403 }
    expect earlier.client.get("/wheel-types").status() == 401
  })
}
