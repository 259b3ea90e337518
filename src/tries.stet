// Repeats the whole test of a motor that got no table. All the rules between tries are here: when
// there's another, and what it has to have in common with the first.
import ./board { Board }
import ./controller { Controller }
import ./fault { Fault }
import ./identify { Findings }
import ./power { Limit }
import ./windings { Milliohms, PairMilliohms, WindingTest }

const max_count = 5

pub type Count = Int where 1 <= it <= max_count, "has to be from 1 to 5"
pub type Verdict = accepted(Findings) | refused(Fault)

// `verdict` is the last try's. `earlier` has the fault of each try before it, and then none.
pub data Outcome { earlier: [Fault?; max_count - 1], verdict: Verdict }

// All that a try knows of earlier ones, which is the first one's opening winding test. Without it,
// three windings that have shorted alike would be taken for another motor.
pub type Baseline = untried | tried(WindingTest)

pub fn run(limit: Limit, controller: Controller?, allowed: Count) -> Outcome {
  // There are never more tries than were allowed, and none after a table.
  claim identify.try_once.calls.size <= allowed
  claim before identify.try_once(_, _, _) { identify.try_once never returned _ }

  // Only a table, or passing the limit, leaves any unused.
  claim if result.verdict is :refused(fault) and fault is not :overcurrent(_) {
    identify.try_once.calls.size == allowed
  }

  // Each has the same limit and controller, and nothing else uses the board.
  claim before identify.try_once(its_limit, its_controller, _) {
    its_limit == limit and its_controller == controller
  }

  claim never uses Board except [identify.try_once]

  // The verdict is the last try's, and a table comes with just what that try found.
  claim last next_verdict returned verdict and verdict == result.verdict
  claim if result.verdict is :accepted(findings) {
    last identify.try_once returned passed and passed == findings
  }

  // The earlier tries' faults are all listed, in order.
  claim lists_earlier(result.earlier, next_verdict.calls)

  // No wire of an accepted motor has under 80% of its resistance in the very first winding test.
  claim if result.verdict is :accepted(findings)
      and windings.run_test.calls.first()?.result is some(opening)
      and opening.verdict is :passed(first) {
    not has_fallen(first, findings.survey.milliohms)
  }

  // After more than one try, nor is any pair over 20% from what that test measured, passed or not.
  claim if result.verdict is :accepted(_) and result.earlier[0] is not none {
    windings.run_test.calls.first()?.result is some(first)
      and last windings.run_test returned closing
      and pairs_are_close(first.pairs, closing.pairs)
  }

  // No tick of any try follows one in which the current passed the limit, and there's no table.
  claim before Board.drive(_) { power.stayed_within(limit) }
  claim if result.verdict is :accepted(_) { power.stayed_within(limit) }

  // The motor is left without power. A panic would skip the cut.
  claim after Board.drive(_) returned _ { Board.cut called }
  claim never panics
  claim never allocates
  claim terminates

  var earlier: [Fault?; max_count - 1] = [none; max_count - 1]
  var baseline = Baseline.untried
  var verdict = next_verdict(limit, controller, edit baseline)
  for i in 0..allowed - 1 {
    // The claims above, for the tries so far. The prover can find some, but only by a long search.
    invariant identify.try_once.calls.size == i + 1 and next_verdict.calls.size == i + 1
    invariant next_verdict.calls[i].result == verdict
    invariant power.stayed_within(limit) or verdict is :refused(:overcurrent(_))
    invariant verdict is :accepted(_) or identify.try_once never returned _
    invariant lists_earlier(earlier, next_verdict.calls)
    invariant is_from_opening(baseline)
    invariant if verdict is :accepted(findings)
        and baseline is :tried(first)
        and first.verdict is :passed(milliohms) {
      not has_fallen(milliohms, findings.survey.milliohms)
    }

    invariant if verdict is :accepted(_) and earlier[0] is not none and baseline is :tried(first) {
      last windings.run_test returned closing and pairs_are_close(first.pairs, closing.pairs)
    }

    :refused(fault) = verdict else break

    // Once the current has passed the limit, it never comes back on.
    if fault is :overcurrent(_) { break }

    earlier[i] = fault
    verdict = next_verdict(limit, controller, edit baseline)
  }

  Outcome { earlier, verdict }
}

spec fn lists_earlier(earlier: [Fault?; max_count - 1], made: [CallOf<next_verdict>]) -> Bool {
  every i, listed in earlier {
    if i < made.size - 1 {
      made[i].result is some(:refused(fault)) and listed == fault
    } else {
      listed is none
    }
  }
}

// Whether it holds the very first winding test.
spec fn is_from_opening(baseline: Baseline) -> Bool {
  baseline is :tried(first)
    and windings.run_test.calls.first() is some(opening)
    and opening.result == first
}

// Some Wire has under 80% of the resistance that it had.
spec fn has_fallen(first: [Milliohms; 3], later: [Milliohms; 3]) -> Bool {
  any i in 0..3 { 5 * later[i] < 4 * first[i] }
}

// Each pair that has a resistance in `first` has one in `later`, within 20% of the higher one.
spec fn pairs_are_close(first: PairMilliohms, later: PairMilliohms) -> Bool {
  every i in 0..3 {
    if first[i] is some(one) {
      later[i] is some(other) and 5 * (one - other).abs() <= max(one, other)
    }
  }
}

fn next_verdict(limit: Limit, controller: Controller?, edit baseline: Baseline) -> Verdict {
  claim if result is :refused(fault) { identify.try_once failed fault }

  // The first try sets the baseline, and no later try changes it.
  claim if old baseline is :untried { is_from_opening(baseline) } else { baseline == old baseline }

  // There's no table if a wire has under 80% of the resistance that it had then.
  claim if result is :accepted(findings)
      and baseline is :tried(first)
      and first.verdict is :passed(milliohms) {
    not has_fallen(milliohms, findings.survey.milliohms)
  }

  // Nor is there in a later try if a pair has changed by over 20%, in either of its winding tests.
  claim if result is :accepted(_) and old baseline is :tried(first) {
    every windings.run_test(_, _) returned later { pairs_are_close(first.pairs, later.pairs) }
  }

  findings = identify.try_once(limit, controller, edit baseline) catch fault {
    return :refused(fault)
  }

  :accepted(findings)
}

// Runs a try's opening winding test, and returns each Wire's resistance. The first try's becomes
// the baseline. A later try waits for the wheel to stop, and is compared with that.
pub fn Baseline.open_try(edit self, limit: Limit) -> [Milliohms; 3] {
  claim power.stayed_within(limit) or fails :overcurrent(_)

  :tried(first) = self else {
    opening = windings.run_test(limit)
    self = :tried(opening)
    return opening.wires()
  }

  power.coast(limit)
  opening = windings.run_test(limit)
  milliohms = opening.wires()
  if first.verdict is :passed(wires) { check_wires_against_first_try(wires, milliohms) }
  check_pairs_against_first_try(first.pairs, opening.pairs)
  milliohms
}

// Checks a try's closing winding test, against the baseline that the try began with. Otherwise a
// pair could change by 20% before that try, and by 20% more during it.
pub fn Baseline.check_closing(self, closing: WindingTest) {
  if self is :tried(first) { check_pairs_against_first_try(first.pairs, closing.pairs) }
}

// A pair is two Wires, so it shows only about half of a fall in one of them. This sees all of it,
// but needs a first test that passed.
fn check_wires_against_first_try(first: [Milliohms; 3], later: [Milliohms; 3]) {
  claim if has_fallen(first, later) { fails :resistance_changed } else { succeeds }

  for i in 0..3 {
    if windings.is_far_below(later[i], first[i]) { fail Fault.resistance_changed }
  }
}

// Unlike a Wire's, a pair's resistance is true even if the test failed, or the motor changed in it.
fn check_pairs_against_first_try(first: PairMilliohms, later: PairMilliohms) {
  claim if pairs_are_close(first, later) { succeeds } else { fails :resistance_changed }

  for i in 0..3 {
    one = first[i] else continue
    other = later[i] else fail Fault.resistance_changed
    if windings.are_far_apart(one, other) { fail Fault.resistance_changed }
  }
}
