// Finds a motor's wire order and positions, once its windings have passed their test.
import ./array
import ./board { Duty }
import ./field { Order, Strength }
import ./positions { Positions }
import ./power { Limit }
import ./sweep { Sweeps }
import ./windings { Milliohms }

// What the winding test and the sweeps found.
pub data Survey { milliohms: [Milliohms; 3], order: Order, agreed: Positions }

pub fn measure(milliohms: [Milliohms; 3], limit: Limit) -> (Survey, Sweeps) {
  claim power.stayed_within(limit) or fails :overcurrent(_)

  amplitude = test_duty([array.highest(milliohms); 3], limit) / 2
  sweeps = sweep.both_ways(Strength { amplitude, milliohms }, limit)
  agreed = positions.agreed_by(sweeps.forward.crossings, sweeps.backward.crossings)
  positions.check_repeated(sweeps.forward.crossings, sweeps.again.crossings)
  (Survey { milliohms, order: sweeps.order, agreed }, sweeps)
}

// The duty that sends the test current through two of these windings at rest, or as near as the
// supply can get.
pub fn test_duty(milliohms: [Milliohms; 3], limit: Limit) -> Duty {
  millivolts = 2 * milliohms.sum() * power.test_current(limit) / 3000
  min(millivolts * board.full_duty / board.supply_millivolts, board.full_duty)
}
