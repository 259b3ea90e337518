// The commutation table, which says which coils to power for each sensor pattern.
import ./array
import ./board { Coils, Pattern, PatternSet }
import ./field { Order }
import ./positions { Lateness, Positions }

// At each position, the windings that current goes in and out by for the most forward torque.
const steps = [(0, 1), (0, 2), (1, 2), (1, 0), (2, 0), (2, 1)]

// A row also describes the position after its own, so that one lookup does for a whole position.
pub data Row { coils: Coils, late: Lateness, next: Pattern, next_coils: Coils, next_late: Lateness }

// The two patterns that can't occur have no row.
pub type Table { rows: [Row?; 8] }
  // What a row says of the next position is what that position's own row says.
  claim every slot in @rows {
    if slot is some(row) {
      @rows[row.next] is some(next) and next.coils == row.next_coils and next.late == row.next_late
    }
  }

// How far the rotor is from where this winding drives it forward hardest, in tenths of a degree.
// A winding's torque is the cosine of that.
spec fn distance_from_peak(winding: Int, rotor: Int) -> Int {
  past = (rotor - 600 - 1200 * winding).floor_mod(3600)
  min(past, 3600 - past)
}

// Wherever the rotor is in this position, current goes in by the winding with the most forward
// torque, and out by the one with the most backward torque.
spec fn are_best(coils: Coils, position: Int, order: Order) -> Bool {
  any high in 0..3 {
    any low in 0..3 {
      coils.high == order.wires[high]
        and coils.low == order.wires[low]
        and every rotor in 600 * position..=600 * (position + 1) {
          distance_from_peak(high, rotor) <= 600 and distance_from_peak(low, rotor) >= 1200
        }
    }
  }
}

// Each position's row has the best coils and its own correction, and leads to the next position.
pub spec fn Table.suits(self, agreed: Positions, order: Order) -> Bool {
  every i in 0..6 {
    @rows[agreed.in_order[i].pattern] is some(row)
      and are_best(row.coils, i, order)
      and row.late == agreed.in_order[i].late
      and row.next == agreed.in_order[(i + 1) % 6].pattern
  }
}

pub fn Table.new(agreed: Positions, order: Order) -> Table {
  claim every pattern: Pattern { result.has_row(pattern) == agreed.has(pattern) }
  claim result.suits(agreed, order)

  var rows: [Row?; 8] = [none; 8]
  for i, position in agreed.in_order {
    next = agreed.in_order[(i + 1) % 6]
    rows[position.pattern] = Row {
      coils: coils_at(i, order),
      late: position.late,
      next: next.pattern,
      next_coils: coils_at((i + 1) % 6, order),
      next_late: next.late,
    }
  }

  Table { rows }
}

pub spec fn Table.has_row(self, pattern: Pattern) -> Bool { @rows[pattern] is not none }

pub spec fn Table.row(self, pattern: Pattern) -> Row? { @rows[pattern] }

// Whether the table lets these coils be on while the sensors read this pattern. They're the row's
// own, or a neighbor's where a correction moves the switch into this position.
pub spec fn Table.allows(self, pattern: Pattern, coils: Coils) -> Bool {
  @rows[pattern] is some(row)
    and (coils == row.coils
      or (@rows[row.next] is some(next) and next.late > 0 and coils == next.coils)
      or (row.late < 0 and @comes_before(coils, pattern)))
}

pub spec fn Table.comes_before(self, coils: Coils, pattern: Pattern) -> Bool {
  any before: Pattern {
    @rows[before] is some(row) and row.next == pattern and row.coils == coils
  }
}

pub fn Table.lookup(self, pattern: Pattern) -> Row? { @rows[pattern] }

pub fn Table.patterns(self) -> PatternSet {
  claim every pattern: Pattern { result[pattern] == @has_row(pattern) }

  array.map(@rows, row => row is not none)
}

// The same positions with the given coils, by Pattern, and no corrections.
pub fn Table.with_fixed_coils(self, coils: [Coils?; 8]) -> Table {
  proved require every pattern: Pattern {
    if @has_row(pattern) { coils[pattern] is not none }
  }

  claim every pattern: Pattern { result.has_row(pattern) == @has_row(pattern) }
  claim every pattern: Pattern {
    if result.row(pattern) is some(row) { row.coils == coils[pattern] and row.late == 0 }
  }

  var rows: [Row?; 8] = [none; 8]
  for pattern, slot in @rows {
    row = slot else continue
    rows[pattern] = Row {
      coils: coils[pattern] else panic("each position has coils"),
      late: 0,
      next: row.next,
      next_coils: coils[row.next] else panic("each position has coils"),
      next_late: 0,
    }
  }

  Table { rows }
}

// In tenths of a degree, either way.
pub fn Table.largest_correction(self) -> Size {
  claim every slot in @rows {
    if slot is some(row) { -result <= row.late <= result }
  }

  claim result == 0 or any slot in @rows { slot is some(row) and Int(row.late).abs() == result }

  var largest = 0
  for slot in @rows {
    if slot is some(row) { largest = max(largest, Int(row.late).abs()) }
  }

  largest
}

fn coils_at(position: Size, order: Order) -> Coils {
  require position < 6
  claim are_best(result, position, order)

  (high, low) = steps[position]
  Coils { high: order.wires[high], low: order.wires[low] }
}
