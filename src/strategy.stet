// Which kind of round to ask for next. planner.stet finds the turns for each kind.
import ./estimate { Estimate }
import ./judges { are_safe, covers, turns_none_of }
import ./planner { Plan }
import ./readings { findings, Reading }
import ./wheel { Spoke, WheelType }

// The first rounds rest on a guess. So they turn less, and are tried even if the guess says that
// they won't help, rather than condemn a rim from which nothing has been learned.
const trial_rounds = 2

const least_useful_gain = 0.5

// Most wheels pass within this many rounds. After that, a straight rim only has its faulty tensions
// put right. Otherwise the turns that keep it straight can go on pushing neighboring spokes out of
// their limits, which isn't predicted.
const usual_rounds = 10

type Kind =
  | useful        // lowers the wheel's cost by enough to be worth making
  | narrow_pass   // is predicted to pass the wheel, with or without a margin
  | tension_only  // turns just spokes that are outside their limits, whatever that does to the rim

// What has just been measured.
pub type Measured = arc | full_set

// The kinds of round to try, best first. If there's none after an arc, the job asks for a full set.
// But if there's none after a full set it's given up, and a narrow pass, or a round that makes the
// wheel worse for now, is still better than a new rim.
table preferred(measured: Measured, is_late_and_straight: Bool) -> List<Kind> {
  :arc      | false => [:useful]
  :arc      | true  => [:tension_only, :useful]
  :full_set | false => [:useful, :narrow_pass, :tension_only]
  :full_set | true  => [:tension_only, :useful, :narrow_pass]
}

// Returns the next round, if there's one worth making. `latest` has every spoke's newest reading,
// and `rounds` is how many the job has had.
pub fn next_plan(
  measured: Measured,
  latest: [Reading],
  stuck: [Spoke],
  wheel_type: WheelType,
  estimate: Estimate,
  rounds: Size,
) -> Plan? {
  claim if result is some(found) {
    not found.adjustments.is_empty()
      and are_safe(found.adjustments, latest, wheel_type, estimate)
      and turns_none_of(found.adjustments, stuck)
      and covers(found.arc, found.adjustments, wheel_type.spokes)
  }

  is_trial = rounds < trial_rounds
  is_unsure = is_trial or estimate.doubt is not none
  most_quarters = if is_trial { 2 } else { 4 }
  is_late_and_straight =
    rounds >= usual_rounds and findings(latest, wheel_type).is_straight(wheel_type)

  for kind in preferred(measured, is_late_and_straight) {
    found = match kind {
      :useful => planner.plan(latest, stuck, wheel_type, estimate, most_quarters)
      :narrow_pass => planner.plan(latest, stuck, wheel_type, estimate, most_quarters, :pass_now)
      :tension_only => {
        // The faulty spokes all have to be turned sooner or later, and one round's wobble is often
        // undone by the others'.
        left_alone = stuck + within_limits(latest, wheel_type)
        planner.plan(latest, left_alone, wheel_type, estimate, most_quarters)
      }
    }

    plan = found else continue
    if kind is not :useful or is_unsure or plan.gain >= least_useful_gain { return plan }
  }

  none
}

fn within_limits(readings: [Reading], wheel_type: WheelType) -> List<Spoke> {
  readings.filter(it => wheel_type.limits(it.spoke).allow(it.tension_n)).map(it => it.spoke)
}
