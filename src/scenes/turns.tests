// The turns that were really made: as asked, backward, not at all, or on another spoke.
import server/scenarios { start, Reply, TestClient }
import ../readings { Reading }
import ../samples { demo, demo_set, front, perfect, turned_backward, turned_forward, with_tensions }
import ../wheel { all_spokes, Newtons, Spoke }
import ./workshop {
  answer, demo_job, log_in, made, new_job, repairs_asked, reread, saved_steps, turns_asked,
  with_server,
}

fn tensions_learned(job: Reply) -> (Int, Int) {
  (job.int_at("estimate.left_spoke.tension_n"), job.int_at("estimate.right_spoke.tension_n"))
}

// One of a job's saved steps, as its adjustments and its `made`. The latter is as `made` writes it.
fn saved_turns(client: TestClient, job: Reply, step: Int) -> (Text, Text) {
  (steps, item) = (saved_steps(client, job), "items.{step - 1}")
  (steps.json_at("{item}.adjustments"), "\"made\":{steps.json_at("{item}.made")}")
}

fn two_slack(tensions: [(Spoke, Newtons)]) -> List<Reading> {
  slack: List<(Spoke, Newtons)> = [(5, 700), (8, 700)]
  with_tensions(front, slack + tensions)
}

// A 32-spoke job at its second step, whose spokes 5 and 8 read 700 N.
fn with_two_slack_spokes(head: TestClient) -> Reply {
  job = answer(head, new_job(head, front), two_slack([]))
  expect turns_asked(job) == [(5, 2), (8, 2)]
  expect job.json_at("next.measure") == "[1,2,3,4,5,6,7,8,9,10,11,12]"
  job
}

test "a job learns from the turns that were really made" with scenarios {
  with_server(() => {
    head = log_in("head")
    as_asked = answer(head, demo_job(head), turned_forward())
    expect as_asked.int_at("estimate.left_spoke.tension_n") == 77
    expect as_asked.int_at("estimate.right_spoke.tension_n") == 77

    opposite = made([(7, -1), (8, -2), (1, 2), (2, -2)])
    reversed = answer(head, demo_job(head), turned_backward(), opposite)
    expect reversed.json_at("estimate") == as_asked.json_at("estimate")
    expect reversed.json_at("next.check_direction") == "false"
    steps = saved_steps(head, reversed)
    expect steps.json_at("items.0.made") == "[]" and steps.contains(opposite)

    // The adjustments that aren't listed were made as asked.
    one_listed = answer(head, demo_job(head), turned_forward(), made([(1, -2)]))
    expect one_listed.json_at("estimate") == as_asked.json_at("estimate")
  })
}

test "a step in which no turn was made teaches nothing, and isn't a round" with scenarios {
  with_server(() => {
    head = log_in("head")
    first = demo_job(head)
    var job = copy first
    for _ in 0..12 {
      job = answer(head, job, demo_set([]), made([(7, 0), (8, 0), (1, 0), (2, 0)]))
      expect job.json_at("estimate") == first.json_at("estimate")
      expect job.json_at("next.adjustments") == first.json_at("next.adjustments")
    }
  })
}

test "turns that come with the first readings are only saved" with scenarios {
  with_server(() => {
    head = log_in("head")
    (job, plain) = (answer(head, new_job(head, demo), demo_set([]), made([(5, 2)])), demo_job(head))
    expect job.json_at("next") == plain.json_at("next")
    expect job.json_at("estimate") == plain.json_at("estimate")
    expect saved_turns(head, job, 1) == ("[]", made([(5, 2)]))
  })
}

// Steps that look backward.

test "a step that looks backward teaches nothing, and the mechanic is warned" with scenarios {
  with_server(() => {
    head = log_in("head")
    first = demo_job(head)
    expect first.json_at("next.check_direction") == "false"
    warned = answer(head, first, turned_backward())
    expect warned.json_at("estimate") == first.json_at("estimate")
    expect warned.json_at("next.check_direction") == "true"

    start([])
    expect reread(head, first).body == warned.body
    expect answer(head, warned, turned_backward()).json_at("next.check_direction") == "false"
  })
}

test "a step looks backward if it's over a quarter turn's tension the wrong way" with scenarios {
  with_server(() => {
    head = log_in("head")
    for (readings, lists, expected) in [
      (demo_set([(7, 949)]), made([]), "true"),
      (demo_set([(7, 950)]), made([]), "false"),
      (demo_set([(1, 1026)]), made([]), "true"),  // It was loosened by two quarters.
      (demo_set([(7, 949), (8, 1001)]), made([]), "false"),
      (demo_set([(3, 800)]), made([]), "false"),  // It wasn't turned.
      (demo_set([(7, 949)]), made([(7, 0)]), "false"),
      (demo_set([(7, 1051)]), made([(7, -1)]), "true"),
    ] {
      expect answer(head, demo_job(head), readings, lists).json_at("next.check_direction")
        == expected
    }
  })
}

test "a turn that wasn't asked for can look backward" with scenarios {
  with_server(() => {
    (head, lists) = (log_in("head"), made([(7, 0), (8, 0), (1, 0), (2, 0), (5, 1)]))
    first = demo_job(head)
    warned = answer(head, first, demo_set([(5, 949)]), lists, spokes: all_spokes(8))
    expect warned.json_at("estimate") == first.json_at("estimate")
    expect warned.json_at("next.check_direction") == "true"
    expect answer(head, demo_job(head), demo_set([(5, 950)]), lists, spokes: all_spokes(8))
        .json_at("next.check_direction")
      == "false"
  })
}

test "a full set that looks backward can pass the wheel, and teaches nothing" with scenarios {
  with_server(() => {
    head = log_in("head")
    job = demo_job(head)
    done = answer(
      head,
      job,
      with_tensions(demo, [(7, 920), (8, 840), (1, 1160), (2, 840)]),
      spokes: all_spokes(8),
    )
    expect done.text_at("status") == "passed"
    expect done.json_at("estimate") == job.json_at("estimate")
  })
}

// Turns that weren't asked for.

test "a turn on the wrong nipple is learned from, and saved as it was sent" with scenarios {
  with_server(() => {
    head = log_in("head")
    (first, lists) = (demo_job(head), made([(7, 0), (5, 1)]))
    job = answer(
      head,
      first,
      demo_set([(5, 1080), (8, 1160), (1, 840), (2, 1160)]),
      lists,
      spokes: all_spokes(8),
    )
    expect tensions_learned(job) == (77, 77) and job.json_at("next.check_direction") == "false"
    expect saved_turns(head, job, 2) == (first.json_at("next.adjustments"), lists)

    start([])
    expect saved_turns(head, job, 2) == (first.json_at("next.adjustments"), lists)
  })
}

test "a step's only turn may be one that wasn't asked for" with scenarios {
  with_server(() => {
    head = log_in("head")
    lists = made([(5, 0), (8, 0), (6, 2)])
    turned = answer(head, with_two_slack_spokes(head), two_slack([(6, 1160)]), lists)
    expect tensions_learned(turned) == (73, 69) and not turns_asked(turned).is_empty()

    first = with_two_slack_spokes(head)
    unturned = answer(head, first, two_slack([]), made([(5, 0), (8, 0), (6, 0)]))
    expect unturned.json_at("estimate") == first.json_at("estimate")
    expect unturned.json_at("next.adjustments") == first.json_at("next.adjustments")
  })
}

test "a step with no adjustments may report a turn" with scenarios {
  with_server(() => {
    head = log_in("head")
    job = answer(head, demo_job(head), perfect(demo))
    expect repairs_asked(job) == "[]"
    done = answer(head, job, with_tensions(demo, [(5, 1080)]), made([(5, 1)]))
    expect done.text_at("status") == "passed"
    expect saved_turns(head, done, 3) == ("[]", made([(5, 1)]))
  })
}

test "a turn that moves a spoke which wasn't measured is followed by a full set" with scenarios {
  with_server(() => {
    head = log_in("head")

    // The arc is spokes 1 to 12, and a turn reaches four spokes to each side.
    for (spoke, quarter_turns, is_stale) in [
      (20, 1, true),
      (20, 0, false),
      (9, -1, true),
      (4, 1, true),
      (7, 1, false),
    ] {
      lists = made([(spoke, quarter_turns)])
      job = answer(head, with_two_slack_spokes(head), two_slack([]), lists)
      expect turns_asked(job).is_empty() == is_stale
      if is_stale { expect repairs_asked(job) == "[]" }
    }

    // Readings that cover the turn save that step.
    wider = answer(
      head,
      with_two_slack_spokes(head),
      two_slack([]),
      made([(20, 1)]),
      spokes: all_spokes(24),
    )
    expect not turns_asked(wider).is_empty()
  })
}

test "what an unmeasured turn did isn't credited to the next step's turns" with scenarios {
  with_server(() => {
    head = log_in("head")
    job = answer(head, with_two_slack_spokes(head), two_slack([]), made([(5, 0), (8, 0), (20, 4)]))
    start([])

    // Spoke 20 is then turned again, or some or all of the way back.
    (quarter_turns, tension) = each((1, 1250), (-1, 1150), (-4, 1000))
    next = answer(head, job, two_slack([(20, tension)]), made([(20, quarter_turns)]))
    expect next.json_at("next.check_direction") == "false"
    expect next.json_at("estimate") == job.json_at("estimate")
  })
}

test "turns elsewhere are still learned from after an unmeasured turn" with scenarios {
  with_server(() => {
    head = log_in("head")
    job = answer(head, with_two_slack_spokes(head), two_slack([]), made([(5, 0), (8, 0), (20, 4)]))
    next = answer(head, job, two_slack([(20, 1200), (6, 1160)]), made([(6, 2)]))
    expect tensions_learned(next) == (73, 69)
  })
}
