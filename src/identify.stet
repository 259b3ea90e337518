// The whole test of a motor, from the first current to the last.
import ./board { Board }
import ./commutation { Table }
import ./field { Order }
import ./positions { Positions }
import ./power { Limit }
import ./spin { Cruise }
import ./sweep
import ./windings { Milliohms }

pub data Findings {
  milliohms: [Milliohms; 3],
  order: Order,
  agreed: Positions,
  table: Table,
  cruise: Cruise,
}

pub fn run(limit: Limit) -> Findings {
  findings = examine(limit) catch fault {
    Board.cut()
    fail fault
  }

  Board.cut()
  findings
}

fn examine(limit: Limit) -> Findings {
  milliohms = windings.check(limit)
  duty = test_duty(milliohms, limit)
  sweeps = sweep.both_ways(duty / 2, limit)
  agreed = positions.agreed_by(sweeps.forward, sweeps.backward)
  table = Table(agreed, sweeps.order)
  Findings { milliohms, order: sweeps.order, agreed, table, cruise: spin.run(table, duty, limit) }
}

// The duty that sends the test current through two of these windings at rest, or as near as the
// supply can get.
fn test_duty(milliohms: [Milliohms; 3], limit: Limit) -> board.Duty {
  millivolts = 2 * milliohms.sum() * power.test_current(limit) / 3000
  min(millivolts * board.full_duty / board.supply_millivolts, board.full_duty)
}
