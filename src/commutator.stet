// Chooses the coils for each tick. An edge costs one lookup, which sets two timers, and any other
// tick only compares with those.
import ./angle
import ./board { Coils, Pattern }
import ./commutation { Row, Table }
import ./fault { Fault }

const no_timer = Int.max_value()

pub type Commutator {
  pub readonly table: Table,
  pub readonly pattern: Pattern,
  row: Row,
  previous_coils: Coils,
  own_coils_from: Int = 0,  // After an early edge, the previous coils stay on until this tick.
  next_coils_from: Int = no_timer,  // Before a late edge, the next coils come on at this tick.
  entered_at: [u32?; 8] = [none; 8],  // by Pattern
}
  claim @table.row(@pattern) == @row
  claim if @own_coils_from > 0 {
    @row.late < 0 and @table.comes_before(@previous_coils, @pattern)
  }
  claim if @next_coils_from != no_timer { @row.next_late > 0 }

pub fn Commutator.new(table: Table, pattern: Pattern) -> Commutator {
  row = table.lookup(pattern) else fail Fault.impossible_patterns
  Commutator { table, pattern, row, previous_coils: row.coils }
}

// Call this when the pattern changes. It fails unless the wheel has gone one position forward.
pub fn Commutator.on_edge(edit self, pattern: Pattern, now: u32) {
  claim Table.lookup.calls.size <= 1
  claim succeeds == (pattern == old @row.next)
  claim if succeeds { @pattern == pattern }

  if pattern != @row.next { fail Fault.impossible_patterns }
  row = @table.lookup(pattern) else panic("every row leads to another")
  @previous_coils = @row.coils
  @pattern = pattern
  @row = row
  @own_coils_from = 0
  @next_coils_from = no_timer

  // The speed comes from a whole turn, which misplaced sensors don't distort. Until there's been
  // one, the coils switch at the edges.
  turn_began = replace(edit @entered_at[pattern], now) else return
  turn_ticks = Int(now) - turn_began
  if row.late < 0 { @own_coils_from = now - row.late * turn_ticks / angle.turn }
  if row.next_late > 0 {
    @next_coils_from = now + (angle.sixth - row.late) * turn_ticks / angle.turn
  }
}

pub fn Commutator.coils(self, now: u32) -> Coils {
  claim @table.allows(@pattern, result)

  if now < @own_coils_from { return @previous_coils }
  if now < @next_coils_from { @row.coils } else { @row.next_coils }
}
