// Repeats the whole test of a motor that got no table.
import ./controller { Controller }
import ./fault { Fault }
import ./identify { Baseline, Findings }
import ./power { Limit }

const max_count = 5

pub type Count = Int where 1 <= it <= max_count, "has to be from 1 to 5"
pub type Verdict = accepted(Findings) | refused(Fault)

// `verdict` is the last try's. `earlier` has the fault of each try before it, and then none.
pub data Outcome { earlier: [Fault?; max_count - 1], verdict: Verdict }

pub fn run(limit: Limit, controller: Controller?, allowed: Count) -> Outcome {
  var earlier: [Fault?; max_count - 1] = [none; max_count - 1]
  var baseline = Baseline.untried
  var verdict = next_verdict(limit, controller, edit baseline)
  for i in 0..allowed - 1 {
    :refused(fault) = verdict else break

    // Once the current has passed the limit, it never comes back on.
    if fault is :overcurrent(_) { break }

    earlier[i] = fault
    verdict = next_verdict(limit, controller, edit baseline)
  }

  Outcome { earlier, verdict }
}

fn next_verdict(limit: Limit, controller: Controller?, edit baseline: Baseline) -> Verdict {
  findings = identify.try_once(limit, controller, edit baseline) catch fault {
    return :refused(fault)
  }

  :accepted(findings)
}
