// What a mechanic could write down as they work, to see that each task keeps the rules in NOTES.md.
// It shares no counting with the service.
import ./feedback { Feedback }
import ./readings { Reading }
import ./task { Adjustment, Task }
import ./wheel { Spoke, WheelType }

pub data Diary {
  tensions: Map<Int, Int> = Map(),  // only those that were read since a spoke nearby was turned
  rounds: Int = 0,
  rounds_since_full_set: Int = 0,
  was_backward: Bool = false,
  loose: List<Spoke> = [],  // in the last readings
}

fn eighth_of(count: Int) -> Int { (count + 7) / 8 }

pub fn Diary.check(self, task: Task, wheel_type: WheelType) {
  count = wheel_type.spokes
  expect Set.of(task.measure).size == task.measure.size
  expect task.check_direction == @was_backward
  expect task.repair == @loose.sorted() and (@loose.is_empty() or task.adjustments.is_empty())
  if task.adjustments.is_empty() {
    expect task.measure.size == count
    return
  }

  expect @tensions.size == count and @rounds_since_full_set < 5
  for Adjustment { spoke, quarter_turns, predicted_tension_n } in task.adjustments {
    expect (spoke - task.adjustments[0].spoke).floor_mod(count) < 4
    expect 1 <= quarter_turns.abs() <= if @rounds < 2 { 2 } else { 4 }
    tension = @tension_of(spoke)
    limits = if spoke % 2 == 1 { wheel_type.right_tension_n } else { wheel_type.left_tension_n }
    expect min(tension, limits.min) <= predicted_tension_n <= max(tension, limits.max)
    expect 4 * (predicted_tension_n - tension) / quarter_turns >= wheel_type.quarter_turn.tension_n
  }

  // The arc is no longer than it has to be, but for any gap between the turned spokes.
  expect task.measure.size <= 4 + 2 * eighth_of(count)
}

fn Diary.tension_of(self, spoke: Int) -> Int {
  @tensions.get(spoke) else panic("a spoke is measured both before and after it's turned")
}

// Writes down what was sent in answer to this task.
pub fn Diary.note(
  edit self,
  task: Task,
  sent: [Reading],
  feedback: Feedback,
  wheel_type: WheelType,
) {
  var quarters = Map.of(task.adjustments, it => (Int(it.spoke), Int(it.quarter_turns)))
  for it in feedback.made { quarters[it.spoke] = it.quarter_turns }
  quarters.retain((_, turned) => turned != 0)
  turns = quarters.map((spoke, turned) => (spoke, turned, @tension_of(spoke)))

  count = wheel_type.spokes
  for (spoke, _, _) in turns {
    for steps in -eighth_of(count)..=eighth_of(count) {
      _ = @tensions.swap_remove((spoke - 1 + steps).floor_mod(count) + 1)
    }
  }

  for reading in sent { @tensions[reading.spoke] = reading.tension_n }
  @loose =
    sent.filter(it => 10 * it.tension_n < wheel_type.limits(it.spoke).min).map(it => it.spoke)

  has_repair = not feedback.repaired.is_empty()
  total = turns.sum(((spoke, turned, before)) => turned * (@tension_of(spoke) - before))
  @was_backward = not has_repair and total + wheel_type.quarter_turn.tension_n < 0
  if not turns.is_empty() and not has_repair and not @was_backward {
    @rounds += 1
    @rounds_since_full_set += 1
  }

  if sent.size == count { @rounds_since_full_set = 0 }
}
