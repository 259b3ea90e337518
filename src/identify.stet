// The whole test of a motor, from the first current to the last.
import ./board { Board }
import ./power { Limit }
import ./windings { Milliohms }

pub data Findings { milliohms: [Milliohms; 3] }

pub fn run(limit: Limit) -> Findings {
  findings = examine(limit) catch fault {
    Board.cut()
    fail fault
  }

  Board.cut()
  findings
}

fn examine(limit: Limit) -> Findings { Findings { milliohms: windings.check(limit) } }
