import random
import ./bench { Bench }
import ./estimate { Estimate }
import ./feedback { MadeTurn }
import ./round { Round, Turn }
import ./samples { demo, front, narrow, one_slack_spoke, perfect, stamp }
import ./test_wheels { to_mm }
import ./wheel { side_of, Spoke }

test "only readings for the current step count" {
  var job = Job("W1", "front", front, stamp)
  expect job.submit(1, one_slack_spoke(), stamp).task.adjustments.is_empty()
  expect job.submit(each(0, 1, 3), perfect(front), stamp) fails Conflict.wrong_step(2)

  expect not job.submit(2, perfect(front).reversed(), stamp).task.adjustments.is_empty()
  expect job.stage is :finished(Report { verdict: :passed, readings, .. })
    and readings == perfect(front)
}

test "a job that has ended takes nothing more" {
  var job = Job("W1", "front", front, stamp)
  if each(true, false) { job.cancel(stamp) } else { _ = job.submit(1, perfect(front), stamp) }
  ended = copy job
  expect job.submit(job.next_step(), perfect(front), stamp) fails Conflict.has_ended
  expect job.cancel(stamp) fails Conflict.has_ended
  expect job == ended
}

test "a seized nipple doesn't cost a sound wheel its rim, whether or not it's slack" {
  (seed, slack) = (each(0..10), each(0.0, 8.0))
  var job = Job("W1", "front", front, stamp), bench = Bench(front, seed, pull: 1.0, disorder: 2.0)
  seized = 3 * seed + 1
  bench.turn(seized, -slack)

  // The mechanic only finds out on trying to turn it, and frees it when they're asked to.
  while job.stage is :open(Truing { task, .. }) {
    expect job.steps_done < 60
    var feedback = Feedback {}
    for it in task.adjustments {
      if it.spoke == seized and job.repaired_spokes.is_empty() {
        expect job.stuck_spokes.is_empty()
        feedback.stuck.push(seized)
      } else {
        bench.adjust([it])
      }
    }

    for spoke in task.repair {
      bench.mend(spoke, 1000.0)
      feedback.repaired.push(spoke)
    }

    _ = job.submit(job.next_step(), bench.measure(task.measure), stamp, feedback)
  }

  expect job.stage is :finished(Report { verdict: :passed, .. })
}

test "reported turns on the wrong nipple don't cost a sound wheel its rim" {
  seed = each(0..10)
  var job = Job("W1", "front", front, stamp), bench = Bench(front, seed, pull: 1.0, disorder: 2.0)
  var rng = random.new(seed)
  while job.stage is :open(Truing { task, estimate, .. }) {
    expect job.steps_done < 60
    var feedback = Feedback {}
    for at, it in task.adjustments {
      // A turn is planned from the spoke's real tension, give or take the meter's noise.
      per_turn = estimate.tension_per_turn(side_of(it.spoke), front)
      planned_from = F64(it.predicted_tension_n - it.quarter_turns * per_turn)
      expect (planned_from - bench.points[it.spoke - 1].tension_n).abs() < 75.0

      wrong = rng.below(32) + 1
      if at > 0 or job.steps_done > 12 or task.adjustments.any(other => other.spoke == wrong) {
        bench.adjust([it])
        continue
      }

      bench.turn(wrong, F64(it.quarter_turns))
      feedback.made.push(MadeTurn { spoke: it.spoke, quarter_turns: 0 })
      feedback.made.push(MadeTurn { spoke: wrong, quarter_turns: it.quarter_turns })
    }

    _ = job.submit(job.next_step(), bench.measure(task.measure), stamp, feedback)
  }

  expect job.stage is :finished(Report { verdict: :passed, .. })
}

// Anything that may be sent for this task. Most tensions stay as they were.
fn draw_answer(
  edit rng: random.Rng,
  task: Task,
  edit wheel: List<Reading>,
  turns_others: Bool,
) -> (List<Reading>, Feedback) {
  var feedback = Feedback {}
  for it in task.adjustments {
    if rng.below(4) == 0 {
      feedback.made.push(MadeTurn { spoke: it.spoke, quarter_turns: rng.below(9) - 4 })
    }
  }

  for edit reading in wheel {
    is_asked = task.adjustments.any(it => it.spoke == reading.spoke)
    if turns_others and not is_asked and rng.below(12) == 0 {
      feedback.made.push(MadeTurn { spoke: reading.spoke, quarter_turns: rng.below(9) - 4 })
    }

    if rng.below(40) == 0 {
      reading.tension_n = [79, 80, 799, 800, 1000, 1000, 1200, 1201][rng.below(8)]
    }

    if rng.below(if task.repair.has(reading.spoke) { 2 } else { 300 }) == 0 {
      feedback.repaired.push(reading.spoke)
      reading.tension_n = 1000
    } else if rng.below(60) == 0 {
      feedback.stuck.push(reading.spoke)
    }
  }

  is_full = not feedback.repaired.is_empty() or rng.below(5) == 0
  var sent = wheel.filter(reading => is_full or task.measure.has(reading.spoke))
  rng.shuffle(edit sent)
  (sent, feedback)
}

// Returns each spoke's turn, if it had one.
fn really_turned(task: Task, feedback: Feedback, count: Int) -> List<Turn> {
  var turns = List.filled_by(count, i => Turn { spoke: i + 1, quarter_turns: 0 })
  for asked in task.adjustments {
    if not feedback.stuck.has(asked.spoke) { turns[asked.spoke - 1] = asked.turn() }
  }

  for it in feedback.made { turns[it.spoke - 1].quarter_turns = it.quarter_turns }
  turns.filter(turn => turn.quarter_turns != 0)
}

// Returns the turns that a step should learn from, and whether it looks backward.
fn lesson(was: Truing, stale: [Spoke], sent: [Reading], feedback: Feedback) -> (List<Turn>, Bool) {
  if was.latest.is_empty() or not feedback.repaired.is_empty() { return ([], false) }
  turns = really_turned(was.task, feedback, was.latest.size)
  total = turns.filter(turn => not stale.has(turn.spoke)).sum(turn => {
    now = sent.first_where(it => it.spoke == turn.spoke) else return 0
    turn.quarter_turns * (now.tension_n - was.latest[turn.spoke - 1].tension_n)
  })

  if total < -50 { ([], true) } else { (turns, false) }
}

// This keeps its own account of each job, by the rules as README.md and NOTES.md word them.
test "whatever is reported, a job heeds it" {
  (wheel_type, seed) = (each(demo, WheelType { ..narrow, spokes: 12 }), each(0..150))
  turns_others = each(false, true)
  var rng = random.new(seed), job = Job("W1", "any", wheel_type, stamp), wheel = perfect(wheel_type)
  var stuck = Set<Int>(), repaired = Set<Int>(), stale = List<Spoke>()
  wheel[0].sideways_mm = to_mm(0.4 + 2.0 * rng.float())
  while copy job.stage is :open(was) {
    expect job.steps_done < 200
    (sent, feedback) = draw_answer(edit rng, was.task, edit wheel, turns_others)
    done = job.submit(job.next_step(), sent, stamp, feedback)
    expect done.task == was.task and done.feedback == feedback

    (count, was_stale) = (wheel_type.spokes, copy stale)
    eighth = (count + 7) / 8
    for turn in really_turned(was.task, feedback, count) {
      for steps in -eighth..=eighth { stale.push((turn.spoke - 1 + steps).floor_mod(count) + 1) }
    }

    stale.retain(spoke => sent.all(it => it.spoke != spoke))
    expect turns_others or stale.is_empty()

    stuck.extend(feedback.stuck)
    stuck.retain(spoke => not feedback.repaired.has(spoke))
    repaired.extend(feedback.repaired)
    expect job.stuck_spokes.map(it => Int(it)) == stuck.keys().sorted()
    expect job.repaired_spokes.map(it => Int(it)) == repaired.keys().sorted()

    is_full = sent.size == wheel_type.spokes
    loose = sent.filter(it => 10 * it.tension_n < wheel_type.left_tension_n.min).map(it => it.spoke)
    outside =
      sent.filter(it => not wheel_type.left_tension_n.allow(it.tension_n)).map(it => it.spoke)
    faulty = outside.filter(it => loose.has(it) or (is_full and stuck.has(it))).sorted()
    is_last_chance = not was.task.repair.is_empty() and feedback.repaired.is_empty()
    match job.stage {
      :open(now) => {
        expect now.task.adjustments.all(it => not stuck.has(it.spoke))
        expect now.task.repair == faulty
          or (faulty.is_empty() and is_full and now.task.repair == job.stuck_spokes)
        expect now.task.repair.is_empty() or not is_last_chance
        expect stale.all(it => now.task.adjustments.is_empty() and now.task.measure.has(it))

        (turns, is_backward) = lesson(was, was_stale, sent, feedback)
        var estimate = copy was.estimate
        if not was.latest.is_empty() and feedback.repaired.is_empty() and not is_backward {
          round = Round(turns, was.latest, sent, wheel_type, was_stale)
          if turns.is_empty() { estimate.look_for_slip(round) } else { estimate.learn(round) }
        }

        expect now.estimate == estimate and now.task.check_direction == is_backward
        expect not turns.is_empty()
          or Estimate { ..estimate, doubt: was.estimate.doubt } == was.estimate
        expect now.rounds == was.rounds + if turns.is_empty() { 0 } else { 1 }
      }
      :finished(report) => match report.verdict {
        :passed => expect is_full and outside.is_empty()
        :check_spokes(:loose_spokes) => expect is_last_chance and not loose.is_empty()
        :check_spokes(:stuck_spokes) =>
          expect is_last_chance and loose.is_empty() and not stuck.is_empty()
        :check_spokes(:no_room_to_turn) | :replace_rim(_) =>
          expect loose.is_empty() and stuck.is_empty()
      }
      :canceled(_) => panic("nobody canceled it")
    }
  }
}
