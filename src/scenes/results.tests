// What a wheel that doesn't pass is put down to.
import json
import server/scenarios { start }
import ../bench { Bench }
import ../readings { Reading }
import ../samples { front, narrow, perfect, with_tensions, wobbly }
import ../test_wheels { unchanging }
import ../wheel { Limits, WheelType }
import ./workshop {
  add_type, answer, cancel, ending, follow, hire, log_in, new_job, reread, saved_steps, start_job,
  with_server,
}

test "a kinked rim ends with a recommendation to replace it" with scenarios {
  with_server(() => {
    head = log_in("head")
    var bench = Bench(front, seed: 1, pull: 1.0, disorder: 1.0)
    bench.points[9].sideways_mm += 5.0
    done = follow(head, new_job(head, front), bench)
    expect done.text_at("status") == "replace_rim"
    expect done.text_at("result.reason") == "turns_stopped_helping"
  })
}

test "a broken spoke ends the job in check_spokes, and the mended wheel passes" with scenarios {
  with_server(() => {
    head = log_in("head")
    type_id = add_type(head, front)
    job = start_job(head, "W1", type_id)
    readings = with_tensions(front, [(7, 0)])
    done = follow(hire(head, "ann"), job, unchanging(readings))
    expect done.text_at("status") == "check_spokes"
    expect done.text_at("result.reason") == "loose_spokes"
    expect done.json_at("result.findings.loose_spokes") == "[7]"
    expect done.json_at("result.findings.spokes_outside_limits") == "[7]"
    expect done.json_at("result.findings.sideways_runout_mm") == "0.000"
    expect done.json_at("result.findings.roundness_runout_mm") == "0.000"
    expect json.decode<List<Reading>>(done.json_at("result.readings")) == readings
    expect done.text_at("ended.mechanic_name") == "ann"

    steps = saved_steps(head, job)
    step_count = steps.int_at("items.size")
    expect step_count == 2 and steps.json_at("items.1.adjustments") == "[]"
    expect steps.json_at("items.0.repair") == "[]" and steps.json_at("items.1.repair") == "[7]"
    for refused in [answer(head, job, perfect(front), step: step_count + 1), cancel(head, job)] {
      expect refused.status() == 409 and refused.text_at("error") == "job_ended"
    }

    start([])
    expect reread(head, job).body == done.body
    expect head.get("/jobs").text_at("items.0.status") == "check_spokes"

    mended = answer(head, start_job(head, "W1", type_id), perfect(front))
    expect mended.text_at("status") == "passed"
    expect mended.json_at("result.findings.loose_spokes") == "[]"
  })
}

test "a spoke is loose under a tenth of its own side's least tension" with scenarios {
  with_server(() => {
    head = log_in("head")
    low_left_limit = WheelType { ..front, left_tension_n: Limits { min: 500, max: 1200 } }
    for (wheel_type, spoke, tension, expected) in [
      (front, 7, 80, "replace_rim turns_stopped_helping []"),
      (front, 7, 79, "check_spokes loose_spokes [7]"),
      (low_left_limit, 8, 49, "check_spokes loose_spokes [8]"),
      (low_left_limit, 8, 50, "replace_rim turns_stopped_helping []"),
      (low_left_limit, 7, 50, "check_spokes loose_spokes [7]"),
    ] {
      readings = with_tensions(wheel_type, [(spoke, tension)])
      done = follow(head, new_job(head, wheel_type), unchanging(readings))
      expect ending(done) == expected
      expect done.json_at("result.findings.spokes_outside_limits") == "[{spoke}]"
    }
  })
}

test "every loose spoke is listed, in ascending order" with scenarios {
  with_server(() => {
    head = log_in("head")
    two_loose = with_tensions(front, [(32, 0), (1, 0)])
    expect ending(follow(head, new_job(head, front), unchanging(two_loose)))
      == "check_spokes loose_spokes [1,32]"

    newly_laced = perfect(front).map(reading => Reading { ..reading, tension_n: 0 })
    expect ending(follow(head, new_job(head, front), unchanging(newly_laced)))
      == "check_spokes loose_spokes {json.encode(List.filled_by(32, i => i + 1))}"
  })
}

test "even a badly bent rim isn't condemned while a spoke is loose" with scenarios {
  with_server(() => {
    head = log_in("head")
    var readings = perfect(front)
    readings[0].sideways_mm = 3
    expect ending(follow(head, new_job(head, front), unchanging(readings)))
      == "replace_rim turns_stopped_helping []"

    readings[6].tension_n = 0
    done = follow(head, new_job(head, front), unchanging(readings))
    expect ending(done) == "check_spokes loose_spokes [7]"
    expect done.json_at("result.findings.sideways_runout_mm") == "3.000"
  })
}

test "limits that leave no room for a turn end the job in check_spokes" with scenarios {
  with_server(() => {
    head = log_in("head")
    type_id = add_type(head, narrow)
    for tension in [1000, 981] {
      job = start_job(head, "W1", type_id)
      expect ending(answer(head, job, wobbly(narrow, [(5, tension)])))
        == "check_spokes no_room_to_turn []"
    }

    just_room = answer(head, start_job(head, "W2", type_id), wobbly(narrow, [(5, 980)]))
    expect just_room.text_at("status") == "open"
    expect just_room.json_at("next.adjustments")
      == `[{"spoke":5,"quarter_turns":1,"predicted_tension_n":1030}]`

    straight = answer(head, start_job(head, "W3", type_id), perfect(narrow))
    expect straight.text_at("status") == "passed"
  })
}
