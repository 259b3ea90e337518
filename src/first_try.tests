// For the tests that need just one try.
import ./controller { Controller }
import ./identify { Baseline, Findings }
import ./power { Limit }

pub fn run(limit: Limit, controller: Controller? = none) -> Findings {
  var baseline = Baseline.untried
  identify.try_once(limit, controller, edit baseline)
}
