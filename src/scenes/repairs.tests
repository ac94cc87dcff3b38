// Loose spokes, stuck spokes and repairs.
import server/scenarios { start, Reply, TestClient }
import ../samples {
  demo, demo_set, front, narrow, perfect, turned_backward, turned_forward, with_tensions, wobbly,
}
import ../test_wheels { unchanging }
import ../wheel { all_spokes }
import ./workshop {
  answer, cancel, demo_job, ending, follow, log_in, made, new_job, repairs_asked, reread,
  saved_steps, start_job, turns_asked, with_server,
}

fn with_broken_spoke(head: TestClient) -> Reply {
  job = answer(head, new_job(head, front), with_tensions(front, [(7, 0)]))
  expect repairs_asked(job) == "[7]"
  job
}

test "a broken spoke's repair is asked for at once, and the job goes on from it" with scenarios {
  with_server(() => {
    (head, repaired) = (log_in("head"), `"repaired":[7]`)
    mended = answer(head, with_broken_spoke(head), perfect(front), repaired)
    expect mended.text_at("status") == "passed" and mended.json_at("repaired_spokes") == "[7]"

    ignored = answer(head, with_broken_spoke(head), with_tensions(front, [(7, 0)]))
    expect ending(ignored) == "check_spokes loose_spokes [7]"
    another = answer(head, with_broken_spoke(head), with_tensions(front, [(9, 0)]))
    expect ending(another) == "check_spokes loose_spokes [9]"

    still_loose = answer(head, with_broken_spoke(head), with_tensions(front, [(7, 79)]), repaired)
    expect repairs_asked(still_loose) == "[7]"

    slack = answer(head, with_broken_spoke(head), with_tensions(front, [(7, 700)]))
    expect not turns_asked(slack).is_empty() and slack.json_at("next.repair") == "[]"
  })
}

test "loose spokes in an arc are to be repaired, in ascending order" with scenarios {
  with_server(() => {
    head = log_in("head")
    expect repairs_asked(answer(head, demo_job(head), demo_set([(3, 0)]))) == "[3]"
    expect repairs_asked(answer(head, demo_job(head), demo_set([(6, 0), (3, 0)]))) == "[3,6]"
  })
}

test "a step with a repair is recorded, and teaches nothing" with scenarios {
  with_server(() => {
    head = log_in("head")
    first = demo_job(head)
    expect first.json_at("repaired_spokes") == "[]"
    mended = answer(head, first, demo_set([]), `"repaired":[7,3]`, spokes: all_spokes(8))
    expect mended.json_at("estimate") == first.json_at("estimate")
    expect mended.json_at("repaired_spokes") == "[3,7]"

    steps = saved_steps(head, first)
    expect steps.json_at("items.1.adjustments") == first.json_at("next.adjustments")
    expect steps.json_at("items.1.repaired") == "[7,3]" and steps.json_at("items.1.made") == "[]"
    expect steps.json_at("items.1.stuck") == "[]"
    expect steps.json_at("items.0.repaired") == "[]" and steps.json_at("items.1.repair") == "[]"

    // Nor does it look backward.
    again = answer(head, mended, turned_backward(), `"repaired":[7,1]`, spokes: all_spokes(8))
    expect again.json_at("next.check_direction") == "false"
    expect again.json_at("estimate") == first.json_at("estimate")
    expect cancel(head, first).json_at("repaired_spokes") == "[1,3,7]"
  })
}

test "a turn doesn't answer a request for repairs" with scenarios {
  with_server(() => {
    head = log_in("head")
    done = answer(head, with_broken_spoke(head), with_tensions(front, [(7, 0)]), made([(7, 4)]))
    expect ending(done) == "check_spokes loose_spokes [7]"
    expect done.json_at("repaired_spokes") == "[]"
  })
}

// Stuck spokes.

test "a job turns other spokes than the stuck ones, and can pass with them" with scenarios {
  with_server(() => {
    head = log_in("head")
    job = answer(head, new_job(head, demo), demo_set([]), `"stuck":[8,1]`)
    expect not turns_asked(job).is_empty()
    expect turns_asked(job).all(((spoke, _)) => spoke != 8 and spoke != 1)
    expect job.json_at("next.repair") == "[]" and job.json_at("stuck_spokes") == "[1,8]"
    expect saved_steps(head, job).json_at("items.0.stuck") == "[8,1]"
    start([])
    expect reread(head, job).body == job.body

    done = answer(head, job, perfect(demo), spokes: all_spokes(8))
    expect done.text_at("status") == "passed" and done.json_at("stuck_spokes") == "[1,8]"
    again = start_job(head, job.text_at("wheel"), job.text_at("wheel_type_id"))
    expect again.json_at("stuck_spokes") == "[]" and again.json_at("repaired_spokes") == "[]"
  })
}

test "a spoke that's reported stuck wasn't turned, unless `made` says so" with scenarios {
  with_server(() => {
    (head, stuck) = (log_in("head"), `"stuck":[8]`)
    readings = demo_set([(7, 1080), (1, 840), (2, 1160)])
    implied = answer(head, demo_job(head), readings, stuck)
    stated = answer(head, demo_job(head), readings, "{stuck},{made([(8, 0)])}")
    expect implied.json_at("estimate") == stated.json_at("estimate")
    expect implied.json_at("next") == stated.json_at("next")

    seized_later = answer(head, demo_job(head), turned_forward(), "{stuck},{made([(8, 2)])}")
    as_asked = answer(head, demo_job(head), turned_forward())
    expect seized_later.json_at("estimate") == as_asked.json_at("estimate")
    canceled = cancel(head, seized_later)
    expect canceled.json_at("stuck_spokes") == "[8]"
  })
}

test "turning a stuck spoke is learned from, and doesn't free it" with scenarios {
  with_server(() => {
    head = log_in("head")
    first = answer(head, new_job(head, demo), demo_set([]), `"stuck":[8,1]`)
    expect turns_asked(first) == [(7, -1), (2, 2)]
    job = answer(
      head,
      first,
      turned_forward(),
      made([(7, 1), (8, 2), (1, -2)]),
      spokes: all_spokes(8),
    )
    plain = answer(head, demo_job(head), turned_forward(), spokes: all_spokes(8))
    expect job.json_at("estimate") == plain.json_at("estimate")
    expect job.json_at("stuck_spokes") == "[1,8]" and job.json_at("repaired_spokes") == "[]"
    expect turns_asked(job).all(((spoke, _)) => spoke != 8 and spoke != 1)
  })
}

test "a stuck spoke that's outside its limits is to be repaired" with scenarios {
  with_server(() => {
    (head, stuck) = (log_in("head"), `"stuck":[7]`)
    within = answer(head, new_job(head, front), with_tensions(front, [(7, 800)]), stuck)
    expect within.text_at("status") == "passed"

    for (readings, repairs, expected) in [
      (with_tensions(front, [(7, 799)]), "[7]", "check_spokes stuck_spokes []"),
      (with_tensions(front, [(7, 1201)]), "[7]", "check_spokes stuck_spokes []"),
      (with_tensions(front, [(7, 799), (20, 0)]), "[7,20]", "check_spokes loose_spokes [20]"),
    ] {
      job = answer(head, new_job(head, front), readings, stuck)
      expect repairs_asked(job) == repairs
      expect ending(answer(head, job, readings)) == expected
    }

    // An arc isn't enough to ask for that.
    arc = answer(head, demo_job(head), demo_set([(3, 799)]), `"stuck":[3]`)
    expect arc.json_at("next.repair") == "[]"
  })
}

// Returns how many of a job's saved steps had adjustments.
fn rounds_asked(client: TestClient, job: Reply) -> Int {
  steps = saved_steps(client, job)
  List
    .filled_by(steps.int_at("items.size"), i => steps.json_at("items.{i}.adjustments"))
    .count(adjustments => adjustments != "[]")
}

test "when the turns stop helping, stuck spokes are to be repaired first" with scenarios {
  with_server(() => {
    (head, readings) = (log_in("head"), with_tensions(front, [(7, 80)]))
    first = answer(head, new_job(head, front), readings, `"stuck":[20]`)
    job = follow(head, first, unchanging(readings), stops_for_repairs: true)
    expect rounds_asked(head, job) == 10 and repairs_asked(job) == "[20]"

    if each(true, false) {
      expect ending(answer(head, job, readings)) == "check_spokes stuck_spokes []"
      return
    }

    freed = answer(head, job, readings, `"repaired":[20]`)
    expect freed.json_at("stuck_spokes") == "[]"
    done = follow(head, freed, unchanging(readings), stops_for_repairs: true)
    expect rounds_asked(head, done) == 20 and ending(done) == "replace_rim turns_stopped_helping []"
  })
}

test "when there's no turn to make, stuck spokes are to be repaired first" with scenarios {
  with_server(() => {
    head = log_in("head")
    for (wheel_type, stuck) in [(narrow, "[5,20]"), (demo, "[1,2,3,4,5,6,7,8]")] {
      readings = wobbly(wheel_type, [])
      job = answer(head, new_job(head, wheel_type), readings, "\"stuck\":{stuck}")
      expect repairs_asked(job) == stuck
      expect ending(answer(head, job, readings)) == "check_spokes stuck_spokes []"
    }
  })
}
