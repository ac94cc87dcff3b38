// A job from its start to its end, and what's kept of it.
import json
import tasks
import server/scenarios { power_loss, start, Reply, TestClient }
import ../bench { elastic_rim, Bench }
import ../readings { Reading }
import ../samples { demo, demo_set, front, front_36, one_slack_spoke, perfect }
import ../wheel { all_spokes, Mm }
import ./workshop {
  add_type, answer, cancel, demo_job, fields, follow, hire, log_in, new_job, reread, saved_steps,
  start_job, turn_and_measure, with_server,
}

test "a mechanic straightens a wheel, and its pass record outlasts their account" with scenarios {
  with_server(() => {
    head = log_in("head")
    job = new_job(head, front)
    done = follow(hire(head, "ann"), job, Bench(front, seed: 1, pull: 1.5, disorder: 2.0))
    expect done.text_at("status") == "passed" and done.text_at("ended.mechanic_name") == "ann"
    expect done.int_at("result.readings.size") == 32
    expect done.int_at("result.findings.spokes_outside_limits.size") == 0

    steps = saved_steps(head, job)
    expect steps.int_at("items.1.adjustments.size") > 0
      and steps.int_at("items.1.readings.size") < 32
    last = steps.int_at("items.size") - 1
    expect steps.json_at("items.{last}.readings") == done.json_at("result.readings")

    expect head.delete("/mechanics/{done.text_at("ended.mechanic_id")}").status() == 204
    expect reread(head, job).body == done.body
    expect answer(head, job, perfect(front), step: last + 2).text_at("error") == "job_ended"
    expect cancel(head, job).text_at("error") == "job_ended"
  })
}

test "a job's saved steps are what the mechanic was told, and what they sent" with scenarios {
  with_server(() => {
    head = log_in("head")
    var bench = Bench(front, seed: 2, pull: 1.0, disorder: 2.0), job = new_job(head, front)
    while job.text_at("status") == "open" {
      (step, told) = (job.int_at("next.step"), job.json_at("next.adjustments"))
      sent = turn_and_measure(job, edit bench).reversed()
      job = answer(head, job, sent, spokes: sent.map(it => it.spoke))

      (steps, last) = (saved_steps(head, job), "items.{step - 1}")
      expect steps.int_at("items.size") == step and steps.int_at("{last}.step") == step
      expect steps.json_at("{last}.adjustments") == told
      expect json.decode<List<Reading>>(steps.json_at("{last}.readings")) == sent
      expect reread(head, job).body == job.body
    }

    expect job.text_at("status") == "passed"
  })
}

test "a wheel has one open job at a time, and its jobs are listed newest first" with scenarios {
  with_server(() => {
    head = log_in("head")
    type_id = add_type(head, front)
    expect start_job(head, "W1", "missing").text_at("error") == "no_such_wheel_type"
    first = start_job(head, "W1", type_id)
    expect start_job(head, " w1", type_id).text_at("error") == "wheel_in_use"
    expect cancel(head, first).text_at("status") == "canceled"
    second = start_job(head, "W1", type_id).text_at("id")
    expect start_job(head, "W2", type_id).status() == 201

    expect head.get("/jobs").text_at("items.0.wheel") == "W2"
    page = head.get("/jobs?wheel=w1&limit=1")
    expect page.text_at("items.0.id") == second
    expect head.get("/jobs?wheel=w1&from={page.text_at("next")}").text_at("items.0.id")
      == first.text_at("id")
  })
}

test "a canceled job shows its stuck and repaired spokes, and no more work" with scenarios {
  with_server(() => {
    head = log_in("head")
    job = answer(head, new_job(head, demo), demo_set([]), `"stuck":[8]`)
    canceled = cancel(head, job)
    expect canceled.text_at("status") == "canceled"
    expect canceled.text_at("ended.mechanic_name") == "head"
    expect canceled.json_at("stuck_spokes") == "[8]" and canceled.json_at("repaired_spokes") == "[]"
    expect fields(canceled.body).all(name => name is not "next" | "estimate" | "result")
    expect reread(head, job).body == canceled.body
    expect fields(head.get("/jobs").json_at("items.0")) == ["id", "wheel", "status", "started"]
  })
}

// Retries, restarts and failures.

test "readings that repeat an idempotency key get the first reply, and count once" with scenarios {
  with_server(() => {
    head = log_in("head")
    (job, retrying) = (new_job(head, front), head.with_header("idempotency-key", "step-1"))
    first = answer(retrying, job, one_slack_spoke())
    again = answer(retrying, job, one_slack_spoke())
    expect first.status() == 200 and again.status() == 200 and again.body == first.body
    expect saved_steps(head, job).int_at("items.size") == 1
  })
}

test "what has been learned outlasts a power cut" with scenarios {
  with_server(() => {
    head = log_in("head")
    job = new_job(head, front)
    first = answer(head, job, one_slack_spoke())
    second = answer(head, first, one_slack_spoke(), spokes: all_spokes(32))
    expect second.json_at("estimate") != first.json_at("estimate")
    power_loss()
    start([])
    expect reread(head, job).body == second.body
  })
}

// Does a job on an elastic rim whose sideways gauge reads the other way, and returns each reply.
fn learn_reversed_gauge(head: TestClient, before_each_step: fn()) -> List<Reply> {
  var bench = Bench.exact(front_36, neighbors: elastic_rim), job = new_job(head, front_36)
  bench.sideways_sign = -1.0
  bench.turn(1, 8.0)
  List.filled_by(6, _ => {
    before_each_step()
    job = answer(head, job, turn_and_measure(job, edit bench))
    copy job
  })
}

// test/upgrade_while_learning.stet does the same job across an upgrade.
test "a restart in the middle of learning changes nothing" with scenarios {
  with_server(() => {
    head = log_in("head")
    steady = learn_reversed_gauge(head, () => {})
    restarted = learn_reversed_gauge(head, () => start([]))
    for at, reply in steady {
      step = at + 1
      learned_mm = json.decode<Mm>(reply.json_at("estimate.right_spoke.sideways_mm.0"))
      expect if step <= 3 { learned_mm == 0.12 } else { learned_mm < 0 }
      expect reply.text_at("status") == if step < 6 { "open" } else { "passed" }

      for field in ["status", "estimate", if step < 6 { "next" } else { "result" }] {
        expect restarted[at].json_at(field) == reply.json_at(field)
      }
    }
  })
}

// This runs many times, with a crash, a power loss or a failing disk at each write in turn.
test "whatever fails, accepted readings are kept and a retry doesn't count twice" with scenarios {
  with_server(() => {
    head = log_in("head")
    job = new_job(head, front)
    reply = simulate(() => answer(head, job, one_slack_spoke()))
    if reply.end is :status(200) { expect reread(head, job).body == reply.body }

    was_saved = reread(head, job).int_at("next.step") == 2
    expect answer(head, job, one_slack_spoke()).status() == if was_saved { 409 } else { 200 }
    expect reread(head, job).int_at("next.step") == 2
    expect saved_steps(head, job).int_at("items.size") == 1
  })
}

// Two mechanics at once.

test "when two mechanics start on the same wheel, only one gets a job" with scenarios {
  with_server(() => {
    head = log_in("head")
    (type_id, clients) = (add_type(head, front), [head, hire(head, "ann")])
    statuses = simulate(only: [], () => {
      tasks.map_index(2, i => start_job(clients[i], "W1", type_id).status())
    })

    expect statuses.has(201) and statuses.has(409)
  })
}

test "when two mechanics answer the same step, only one set counts" with scenarios {
  with_server(() => {
    head = log_in("head")
    (job, clients) = (new_job(head, demo), [head, hire(head, "ann")])
    statuses = simulate(only: [], () => {
      tasks.map_index(2, i => answer(clients[i], job, one_slack_spoke()).status())
    })

    expect statuses.has(200) and statuses.has(409)
    expect reread(head, job).int_at("next.step") == 2
  })
}

test "when two mechanics report on the same step, only the accepted report counts" with scenarios {
  with_server(() => {
    head = log_in("head")
    (job, clients) = (demo_job(head), [head, hire(head, "ann")])
    replies = simulate(only: [], () => tasks.map_index(2, i => {
      answer(clients[i], job, demo_set([]), "\"stuck\":[{7 + i}]")
    }))

    winner = if replies[0].status() == 200 { 0 } else { 1 }
    expect replies[1 - winner].text_at("error") == "wrong_step"
    saved = reread(head, job)
    expect saved.body == replies[winner].body and saved.json_at("stuck_spokes") == "[{7 + winner}]"
  })
}

test "a job that's canceled as it passes ends just one way" with scenarios {
  with_server(() => {
    head = log_in("head")
    (job, ann) = (new_job(head, front), hire(head, "ann"))
    replies = simulate(only: [], () => tasks.map_index(2, i => {
      if i == 0 { answer(ann, job, perfect(front)) } else { cancel(head, job) }
    }))

    saved = reread(head, job)
    has_passed = saved.text_at("status") == "passed"
    (winner, loser) = if has_passed { (0, 1) } else { (1, 0) }
    expect replies[winner].body == saved.body and replies[loser].text_at("error") == "job_ended"
    expect saved_steps(head, job).int_at("items.size") == if has_passed { 1 } else { 0 }
  })
}
