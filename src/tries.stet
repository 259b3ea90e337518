// Repeats the whole test of a motor that got no table.
import ./board { Board }
import ./controller { Controller }
import ./fault { Fault }
import ./identify { Baseline, Findings }
import ./power { Limit }
import ./windings

const max_count = 5

pub type Count = Int where 1 <= it <= max_count, "has to be from 1 to 5"
pub type Verdict = accepted(Findings) | refused(Fault)

// `verdict` is the last try's. `earlier` has the fault of each try before it, and then none.
pub data Outcome { earlier: [Fault?; max_count - 1], verdict: Verdict }

pub fn run(limit: Limit, controller: Controller?, allowed: Count) -> Outcome {
  // There are never more tries than were allowed, and none after a table.
  claim identify.try_once.calls.size <= allowed
  claim before identify.try_once(_, _, _) { identify.try_once never returned _ }

  // Only a table, or passing the limit, leaves any unused.
  claim if result.verdict is :refused(fault) and fault is not :overcurrent(_) {
    identify.try_once.calls.size == allowed
  }

  // Each has the same limit and controller, and nothing else uses the board.
  claim before identify.try_once(its_limit, its_controller, _) {
    its_limit == limit and its_controller == controller
  }

  claim never uses Board except [identify.try_once]

  // The verdict is the last try's, and a table comes with just what that try found.
  claim last next_verdict returned verdict and verdict == result.verdict
  claim if result.verdict is :accepted(findings) {
    last identify.try_once returned passed and passed == findings
  }

  // The earlier tries' faults are all listed, in order.
  claim lists_earlier(result.earlier, next_verdict.calls)

  // No wire of an accepted motor has under 80% of its resistance in the very first winding test.
  claim if result.verdict is :accepted(findings)
      and windings.run_test.calls.first()?.result is some(opening)
      and opening.verdict is :passed(first) {
    not windings.has_fallen(first, findings.survey.milliohms)
  }

  // After more than one try, nor is any pair over 20% from what that test measured, passed or not.
  claim if result.verdict is :accepted(_) and result.earlier[0] is not none {
    windings.run_test.calls.first()?.result is some(first)
      and last windings.run_test returned closing
      and windings.pairs_are_close(first.pairs, closing.pairs)
  }

  // No tick of any try follows one in which the current passed the limit, and there's no table.
  claim before Board.drive(_) { power.stayed_within(limit) }
  claim if result.verdict is :accepted(_) { power.stayed_within(limit) }

  // The motor is left without power. A panic would skip the cut.
  claim after Board.drive(_) returned _ { Board.cut called }
  claim never panics
  claim never allocates
  claim terminates

  var earlier: [Fault?; max_count - 1] = [none; max_count - 1]
  var baseline = Baseline.untried
  var verdict = next_verdict(limit, controller, edit baseline)
  for i in 0..allowed - 1 {
    // The claims above, for the tries so far. The prover can find some, but only by a long search.
    invariant identify.try_once.calls.size == i + 1 and next_verdict.calls.size == i + 1
    invariant next_verdict.calls[i].result == verdict
    invariant power.stayed_within(limit) or verdict is :refused(:overcurrent(_))
    invariant verdict is :accepted(_) or identify.try_once never returned _
    invariant lists_earlier(earlier, next_verdict.calls)
    invariant identify.is_from_opening(baseline)
    invariant if verdict is :accepted(findings)
        and baseline is :tried(first)
        and first.verdict is :passed(milliohms) {
      not windings.has_fallen(milliohms, findings.survey.milliohms)
    }

    invariant if verdict is :accepted(_) and earlier[0] is not none and baseline is :tried(first) {
      last windings.run_test returned closing
        and windings.pairs_are_close(first.pairs, closing.pairs)
    }

    :refused(fault) = verdict else break

    // Once the current has passed the limit, it never comes back on.
    if fault is :overcurrent(_) { break }

    earlier[i] = fault
    verdict = next_verdict(limit, controller, edit baseline)
  }

  Outcome { earlier, verdict }
}

spec fn lists_earlier(earlier: [Fault?; max_count - 1], made: [CallOf<next_verdict>]) -> Bool {
  every i, listed in earlier {
    if i < made.size - 1 {
      made[i].result is some(:refused(fault)) and listed == fault
    } else {
      listed is none
    }
  }
}

fn next_verdict(limit: Limit, controller: Controller?, edit baseline: Baseline) -> Verdict {
  claim if result is :refused(fault) { identify.try_once failed fault }

  findings = identify.try_once(limit, controller, edit baseline) catch fault {
    return :refused(fault)
  }

  :accepted(findings)
}
