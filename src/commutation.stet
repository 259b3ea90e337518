// The commutation table, which says which coils to power for each sensor pattern.
import ./board { Coils, Pattern }
import ./field { Order }
import ./positions { Lateness, Positions }

// At each position, the windings that current goes in and out by for the most forward torque.
const steps = [(0, 1), (0, 2), (1, 2), (1, 0), (2, 0), (2, 1)]

// A row also describes the position after its own, so that one lookup does for a whole position.
pub data Row { coils: Coils, late: Lateness, next: Pattern, next_coils: Coils, next_late: Lateness }

// The two patterns that can't occur have no row.
pub type Table { rows: [Row?; 8] }

pub fn Table.new(agreed: Positions, order: Order) -> Table {
  claim every pattern: Pattern { result.has_row(pattern) == agreed.has(pattern) }

  var rows: [Row?; 8] = [none; 8]
  for i, position in agreed.in_order {
    next = agreed.in_order[(i + 1) % 6]
    rows[position.pattern] = Row {
      coils: coils_at(i, order),
      late: position.late,
      next: next.pattern,
      next_coils: coils_at((i + 1) % 6, order),
      next_late: next.late,
    }
  }

  Table { rows }
}

pub spec fn Table.has_row(self, pattern: Pattern) -> Bool { @rows[pattern] is not none }

pub fn Table.lookup(self, pattern: Pattern) -> Row? { @rows[pattern] }

fn coils_at(position: Size, order: Order) -> Coils {
  require position < 6

  (high, low) = steps[position]
  Coils { high: order.wires[high], low: order.wires[low] }
}
