// For the tests that need just one try.
import ./controller { Controller }
import ./identify { Findings }
import ./power { Limit }
import ./tries { Baseline }

pub fn run(limit: Limit, controller: Controller? = none) -> Findings {
  var baseline = Baseline.untried
  identify.try_once(limit, controller, edit baseline)
}
