// The course of straightening one wheel: each set of readings is answered with adjustments, a
// request for repairs or for a full set, or a result.
import ./estimate { Estimate }
import ./feedback { Feedback }
import ./judges {
  are_due, are_safe, asks_enough, follows_from, has_reading, is_answered_by, is_fair, takes_in,
  turns_none_of,
}
import ./planner
import ./progress { Milestone }
import ./readings { is_full_set, is_up_to_standard, meets_standard, Reading }
import ./refusal { check_readings }
import ./round { Round }
import ./strategy
import ./task { Reason, Task, Verdict }
import ./wheel { all_spokes, Spoke, SpokeCount, WheelType }

type Answer = next(Task) | finished(Verdict)

pub data Truing {
  task: Task,
  latest: List<Reading> = [],  // each spoke's newest reading, or nothing before the first set
  stale: List<Spoke> = [],     // moved since that reading, by a turn that wasn't asked for
  estimate: Estimate,
  rounds: Size = 0,  // how many steps' turns have been learned from
  last_full_round: Size = 0,
  best: Milestone? = none,
}

// A turn moves the rim a little outside its arc too, so older readings slowly go out of date.
const rounds_between_full_sets = 5

fn measure_all(count: SpokeCount) -> Task {
  claim result.adjustments.is_empty() and asks_enough(result, count)

  Task { adjustments: [], measure: all_spokes(count) }
}

fn ask_for_repair(spokes: [Spoke], count: SpokeCount) -> Task {
  Task { ..measure_all(count), repair: spokes }
}

pub fn Truing.new(wheel_type: WheelType) -> Truing {
  claim result.latest.is_empty() and result.task.adjustments.is_empty()
  claim asks_enough(result.task, wheel_type.spokes)

  Truing { task: measure_all(wheel_type.spokes), estimate: Estimate(wheel_type) }
}

// Takes the readings that were made after the current task's adjustments, in any order. Returns the
// verdict if that ends the work, and otherwise sets the next task. `stuck` has the spokes that are
// stuck now, with this feedback taken into account.
pub fn Truing.submit(
  edit self,
  sent: [Reading],
  wheel_type: WheelType,
  feedback: Feedback = Feedback {},
  stuck: [Spoke] = [],
) -> Verdict? {
  claim succeeds
    == (is_answered_by(old @task, sent, wheel_type.spokes)
      and feedback.is_valid(sent, wheel_type.spokes))

  claim if succeeds { takes_in(old @latest, sent, @latest, wheel_type.spokes) }
  claim if succeeds and result is some(verdict) { follows_from(verdict, sent, @latest, wheel_type) }
  claim if succeeds and result is some(verdict) {
    if @estimate.summary(wheel_type) returns shown {
      is_fair(verdict, @latest, stuck, wheel_type, shown)
    }
  }

  claim if succeeds and result is none {
    are_safe(@task.adjustments, @latest, wheel_type, @estimate)
      and turns_none_of(@task.adjustments, stuck)
      and asks_enough(@task, wheel_type.spokes)
  }

  claim if succeeds and result is none { @stale.is_empty() or @task.adjustments.is_empty() }
  claim if succeeds { feedback.leaves_stale(@stale, sent, wheel_type.spokes) }

  // Only a turn that wasn't asked for can leave a reading stale, and so cost an extra full set.
  claim if succeeds and asks_enough(old @task, wheel_type.spokes) and every turn in feedback.made {
    any asked in old @task.adjustments { asked.spoke == turn.spoke }
  } {
    @stale.is_empty()
  }

  // In whatever order it's sent, a full set passes a good wheel, and isn't just asked for again.
  claim if succeeds and sent.size == wheel_type.spokes {
    (result is some(:passed)) == is_up_to_standard(sent, wheel_type)
      and (result is not none or not @task.adjustments.is_empty() or not @task.repair.is_empty())
  }

  // A loose spoke's repair is asked for at once, and none is asked for that isn't loose or stuck.
  claim if succeeds and result is none { are_due(@task.repair, sent, stuck, wheel_type) }

  // Spokes that could be repaired end a job only once a request for repairs has brought none.
  claim if succeeds and result is some(:check_spokes(:loose_spokes | :stuck_spokes)) {
    not (old @task).repair.is_empty() and feedback.repaired.is_empty()
  }

  // The first set teaches nothing, whatever was turned before it.
  claim if (old @latest).is_empty() {
    identical(@estimate, old @estimate) and @rounds == old @rounds
  }

  // No reading from before a repair is kept, or compared with one from after it.
  claim if succeeds and not feedback.repaired.is_empty() {
    identical(@estimate, old @estimate)
      and every i in 0..wheel_type.spokes { @latest.get(i) is some(reading) and sent.has(reading) }
  }

  claim if fails { identical(self, old self) }

  check_readings(@task, sent, wheel_type.spokes)
  feedback.check(sent, wheel_type.spokes)

  // The first set has nothing to be compared with. After a repair, what the turns did can't be told
  // from what the repair did.
  var is_backward = false
  if not @latest.is_empty() and not feedback.has_repair() {
    turns = feedback.turns_made(@task.adjustments)
    round = Round(turns, @latest, sent, wheel_type, @stale)
    is_backward = round.looks_backward()
    if turns.is_empty() {
      @estimate.look_for_slip(round)
    } else if not is_backward {
      @estimate.learn(round)
      @rounds += 1
    }
  }

  @stale = feedback.left_unmeasured(sent, wheel_type.spokes)
  in_order = sent.sorted_by(reading => reading.spoke)
  proof sorts_to_full_set(sent, in_order, wheel_type.spokes)
  answer = if is_full_set(in_order, wheel_type.spokes) {
    @latest = in_order
    prove every spoke in 1..=wheel_type.spokes { has_reading(sent, spoke) } by {
      prove sent.has(@latest[spoke - 1])
    }

    prove takes_in(old @latest, sent, @latest, wheel_type.spokes)
    prove @stale.is_empty() by { prove @stale.is_empty() or has_reading(sent, @stale[0]) }
    prove is_up_to_standard(@latest, wheel_type) == is_up_to_standard(sent, wheel_type)
    if feedback.has_repair() { @best = none }
    @note_progress(wheel_type)
    @after_full_set(feedback, stuck, wheel_type)
  } else {
    for reading in sent { @latest[reading.spoke - 1] = reading }
    prove takes_in(old @latest, sent, @latest, wheel_type.spokes)
    prove if feedback.has_repair() {
      every i in 0..wheel_type.spokes {
        has_reading(sent, i + 1) and @latest.get(i) is some(reading) and sent.has(reading)
      }
    }

    Answer.next(@after_arc(in_order, stuck, wheel_type))
  }

  match answer {
    :finished(verdict) => return verdict
    :next(task) => @task = Task { ..task, check_direction: is_backward }
  }

  none
}

// As many readings as the wheel has spokes, with none twice, have to be one for each.
proof fn sorts_to_full_set(sent: [Reading], in_order: [Reading], count: SpokeCount) {
  require is_permutation(in_order, sent)
  require every i in 1..in_order.size { in_order[i - 1].spoke <= in_order[i].spoke }
  require sent.all_distinct(reading => reading.spoke), every it in sent { it.spoke <= count }
  claim if sent.size == count {
    every i in 0..count { in_order[i].spoke == i + 1 }
  }

  prove in_order.size == sent.size
  prove every i in 1..in_order.size { in_order[i - 1].spoke < in_order[i].spoke }
}

fn Truing.note_progress(edit self, wheel_type: WheelType) {
  @last_full_round = @rounds
  now = Milestone(@rounds, @latest, wheel_type)
  @best = if @best is some(best) { best.after(now, wheel_type.spokes) } else { now }
}

// Only a full set can end the work, whatever the verdict.
fn Truing.after_full_set(
  self,
  feedback: Feedback,
  stuck: [Spoke],
  wheel_type: WheelType,
) -> Answer {
  claim (result is :finished(:passed)) == is_up_to_standard(@latest, wheel_type)
  claim if result is :next(task) {
    are_safe(task.adjustments, @latest, wheel_type, @estimate)
      and turns_none_of(task.adjustments, stuck)
      and asks_enough(task, wheel_type.spokes)
      and are_due(task.repair, @latest, stuck, wheel_type)
      and not (task.adjustments.is_empty() and task.repair.is_empty())
  }

  claim if result is :finished(:check_spokes(:loose_spokes | :stuck_spokes)) {
    not @task.repair.is_empty() and feedback.repaired.is_empty()
  }

  claim if result is :finished(verdict) {
    if @estimate.summary(wheel_type) returns shown {
      is_fair(verdict, @latest, stuck, wheel_type, shown)
    }
  }

  if meets_standard(@latest, wheel_type) { return :finished(:passed) }
  faulty = spokes_to_repair(@latest, stuck, wheel_type)
  if not faulty.is_empty() { return @repair_or_end(faulty, feedback, wheel_type) }
  if @best is some(best) and best.has_run_out(@rounds) {
    return @give_up(:turns_stopped_helping, feedback, stuck, wheel_type)
  }

  plan = strategy.next_plan(:full_set, @latest, stuck, wheel_type, @estimate, @rounds)
    else return @give_up(:no_safe_turn_helps, feedback, stuck, wheel_type)

  :next(Task { adjustments: plan.adjustments, measure: plan.arc })
}

// Turns that get nowhere are only held against the rim if the spokes don't explain them.
fn Truing.give_up(
  self,
  reason: Reason,
  feedback: Feedback,
  stuck: [Spoke],
  wheel_type: WheelType,
) -> Answer {
  if not stuck.is_empty() { return @repair_or_end(stuck, feedback, wheel_type) }
  if not planner.can_turn_any(@latest, wheel_type, @estimate) {
    return :finished(:check_spokes(:no_room_to_turn))
  }

  :finished(:replace_rim(reason))
}

// Returns the spokes that no turn would bring within their limits.
fn spokes_to_repair(readings: [Reading], stuck: [Spoke], wheel_type: WheelType) -> List<Spoke> {
  claim are_due(result, readings, stuck, wheel_type)

  readings
    .filter(it => {
      it.is_loose(wheel_type)
        or (stuck.has(it.spoke) and not wheel_type.limits(it.spoke).allow(it.tension_n))
    })
    .map(it => it.spoke)
}

// Repairs aren't asked for again when the last request brought none.
fn Truing.repair_or_end(
  self,
  spokes: [Spoke],
  feedback: Feedback,
  wheel_type: WheelType,
) -> Answer {
  if @task.repair.is_empty() or feedback.has_repair() {
    return :next(ask_for_repair(spokes, wheel_type.spokes))
  }

  is_any_loose = @latest.any(reading => reading.is_loose(wheel_type))
  :finished(:check_spokes(if is_any_loose { :loose_spokes } else { :stuck_spokes }))
}

fn Truing.after_arc(self, arc: [Reading], stuck: [Spoke], wheel_type: WheelType) -> Task {
  claim are_safe(result.adjustments, @latest, wheel_type, @estimate)
  claim turns_none_of(result.adjustments, stuck) and asks_enough(result, wheel_type.spokes)
  claim are_due(result.repair, arc, stuck, wheel_type)
  claim @stale.is_empty() or result.adjustments.is_empty()

  // A stuck spoke's repair waits for a full set.
  loose = spokes_to_repair(arc, stuck: [], wheel_type)
  if not loose.is_empty() { return ask_for_repair(loose, wheel_type.spokes) }

  full_set = measure_all(wheel_type.spokes)
  if not @stale.is_empty() or @estimate.doubt is not none { return full_set }
  if meets_standard(@latest, wheel_type) { return full_set }
  if @rounds - @last_full_round >= rounds_between_full_sets { return full_set }
  plan =
    strategy.next_plan(:arc, @latest, stuck, wheel_type, @estimate, @rounds) else return full_set

  Task { adjustments: plan.adjustments, measure: plan.arc }
}
