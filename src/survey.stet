// Finds a motor's wire order and positions, once its windings have passed their test.
import ./array
import ./board { Duty, Pattern }
import ./field { Order, Strength }
import ./positions { Positions }
import ./power { Limit }
import ./sweep { Sweeps }
import ./windings { Milliohms }

// What the winding test and the sweeps found.
pub data Survey { milliohms: [Milliohms; 3], order: Order, agreed: Positions }

// The sweeps agreed on six distinct positions, and the forward sweep could be repeated. The survey
// has just those positions, where the sweeps saw them.
pub spec fn Survey.is_from(self, sweeps: Sweeps) -> Bool {
  opaque
  (forward, backward) = (sweeps.forward.first_turn, sweeps.backward.first_turn)
  positions.sweeps_agree(forward, backward)
    and positions.is_repeated(forward, sweeps.again.first_turn)
    and @agreed.is_placed_by(forward, backward)
    and @order == sweeps.order
    and every pattern: Pattern {
      @agreed.has(pattern) == forward.any(crossing => crossing.pattern == pattern)
    }
}

pub fn measure(milliohms: [Milliohms; 3], limit: Limit) -> (Survey, Sweeps) {
  claim power.stayed_within(limit) or fails :overcurrent(_)
  claim if succeeds {
    any sweep.both_ways(_, _) returned sweeps { result.0.is_from(sweeps) }
  }

  amplitude = test_duty([array.highest(milliohms); 3], limit) / 2
  sweeps = sweep.both_ways(Strength { amplitude, milliohms }, limit)
  agreed = positions.agreed_by(sweeps.forward.first_turn, sweeps.backward.first_turn)
  positions.check_repeated(sweeps.forward.first_turn, sweeps.again.first_turn)
  (Survey { milliohms, order: sweeps.order, agreed }, sweeps)
}

// The duty that sends the test current through two of these windings at rest, or as near as the
// supply can get.
pub fn test_duty(milliohms: [Milliohms; 3], limit: Limit) -> Duty {
  millivolts = 2 * milliohms.sum() * power.test_current(limit) / 3000
  min(millivolts * board.full_duty / board.supply_millivolts, board.full_duty)
}
