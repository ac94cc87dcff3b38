// Readings and lists that are refused.
import json
import server/scenarios
import ../samples { demo_set, front, front_36, perfect }
import ../wheel { all_spokes }
import ./workshop {
  answer, demo_job, is_refused, log_in, made, new_job, reread, saved_steps, spokes_asked,
  with_server,
}

test "readings that are refused change nothing" with scenarios {
  with_server(() => {
    head = log_in("head")
    (job, readings, all) = (new_job(head, front), perfect(front_36), all_spokes(32))
    body = json.object().put("step", 1).put("readings", perfect(front)).finish()
    expect head.post("/jobs/missing/readings", body).status() == 404
    expect answer(head, job, readings, step: 2).text_at("error") == "wrong_step"
    expect answer(head, job, readings, spokes: all[..31]).text_at("message")
      == "spoke 32 needs a reading"

    expect answer(head, job, readings, spokes: all + all).text_at("error") == "measured_twice"
    expect answer(head, job, readings, spokes: [33]).text_at("error") == "no_such_spoke"
    expect reread(head, job).body == job.body
    expect saved_steps(head, job).int_at("items.size") == 0
  })
}

test "lists that are refused change nothing, with an arc or with a full set" with scenarios {
  with_server(() => {
    head = log_in("head")
    job = demo_job(head)
    spokes = each(spokes_asked(job), all_spokes(8))
    for (lists, code) in [
      (made([(9, 1)]), "no_such_spoke"),
      (made([(0, 1)]), "no_such_spoke"),
      (made([(145, 1)]), "no_such_spoke"),
      (made([(7, 1), (7, 1)]), "listed_twice"),
      (made([(5, 1), (5, 1)]), "listed_twice"),
      (made([(5, 1), (5, 0)]), "listed_twice"),
      (`"stuck":[9]`, "no_such_spoke"),
      (`"stuck":[3,3]`, "listed_twice"),
      (`"repaired":[9]`, "no_such_spoke"),
      (`"repaired":[7,7]`, "listed_twice"),
      (`"stuck":[7],"repaired":[7]`, "listed_twice"),
    ] {
      expect is_refused(answer(head, job, demo_set([]), lists, spokes), code)
    }

    for (spoke, quarter_turns) in [(7, 5), (7, -5), (5, 5)] {
      too_far = "\"made\":[\{\"spoke\":{spoke},\"quarter_turns\":{quarter_turns}}]"
      expect answer(head, job, demo_set([]), too_far, spokes).status() == 400
    }

    // A repair needs a full set, and a spoke that wasn't turned after all still has to be measured.
    expect is_refused(answer(head, job, demo_set([]), `"repaired":[7]`), "not_measured")
    all_but_8 = answer(head, job, demo_set([]), made([(8, 0)]), spokes: all_spokes(8)[..7])
    expect is_refused(all_but_8, "not_measured")

    expect reread(head, job).body == job.body
    expect saved_steps(head, job).int_at("items.size") == 1
  })
}

test "of several faults, the readings' come first, and then an unknown spoke" with scenarios {
  with_server(() => {
    head = log_in("head")
    job = demo_job(head)
    arc = spokes_asked(job)
    for (spokes, lists, code) in [
      (arc, `"stuck":[3,3],"repaired":[9]`, "no_such_spoke"),
      (arc, `"stuck":[3,3],"repaired":[7]`, "listed_twice"),
      (arc + [arc[0]], `"stuck":[9]`, "measured_twice"),
    ] {
      expect is_refused(answer(head, job, demo_set([]), lists, spokes), code)
    }

    expect reread(head, job).body == job.body
  })
}
