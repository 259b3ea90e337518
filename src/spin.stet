// Tests a table by spinning the wheel with it.
import ./board { Board, Coils, Duty, Milliamps, Outputs, Pattern, Wire }
import ./commutation { Table }
import ./commutator { Commutator }
import ./fault { Fault }
import ./power { Limit }

// Sixty electrical turns take any hub motor's wheel most or all of the way around, so a spoke will
// meet a lock that the sweeps were too short to reach.
pub const edges = 6 * 60
const measured_edges = 6 * 10  // the last ones, when the speed has settled
const cruising_duty = board.full_duty / 4
const resting_ticks = board.ticks_per_second / 2  // A sweep leaves the wheel barely moving.
const stall_ticks = board.ticks_per_second

// A lost edge or a sudden stop makes the current surge. Giving up at this part of the limit leaves
// the cause free to be found, where passing the limit would rule out any more tests.
const surge_percent = 80

// What was measured at full speed.
pub data Cruise { edges_per_second: Int, lowest: Milliamps, highest: Milliamps }

// The range of the current over some ticks.
data Currents { lowest: Milliamps = board.max_milliamps, highest: Milliamps = 0 }

fn Currents.add(edit self, milliamps: Milliamps) {
  @lowest = min(@lowest, milliamps)
  @highest = max(@highest, milliamps)
}

data Spinner { commutator: Commutator, duty: Duty, limit: Limit, now: u32 = 0 }

// One wire has the duty, one is held low and the third floats, as the table allows at this pattern.
spec fn obeys(outputs: Outputs, table: Table, pattern: Pattern) -> Bool {
  opaque
  any coils: Coils { table.allows(pattern, coils) and powers(outputs, coils) }
}

pub spec fn powers(outputs: Outputs, coils: Coils) -> Bool {
  outputs[Int(coils.low)] == 0 and every wire: Wire {
    (outputs[Int(wire)] is none) == (wire != coils.high and wire != coils.low)
  }
}

spec fn was_last_read(pattern: Pattern) -> Bool {
  last Board.drive returned reading and reading.pattern == pattern
}

// `test_duty` gives the test current while the wheel stands still.
pub fn run(table: Table, test_duty: Duty, limit: Limit) -> Cruise {
  claim before Board.drive(_) { power.stayed_within(limit) }
  claim power.stayed_within(limit) or fails :overcurrent(_)
  claim if succeeds { last Board.wheel_motion returned some(:forward) }

  // It only ever powers coils that the table gives for the latest pattern.
  claim before Board.drive(outputs) {
    outputs == board.all_floating
      or (last Board.drive returned reading and obeys(outputs, table, reading.pattern))
  }

  // One lookup to start, and one for each edge.
  claim Table.lookup.calls.size <= 1 + edges

  // A table only passes if it had a row for every pattern that came.
  claim if succeeds {
    every Board.drive(_) returned reading { table.has_row(reading.pattern) }
  }

  var spinner = Spinner {
    commutator: Commutator(table, power.pause(resting_ticks, limit, table.patterns())),
    duty: min(test_duty, cruising_duty),
    limit,
  }

  _ = Board.wheel_motion()

  // As the wheel speeds up, its own voltage lowers the current and makes room for more duty.
  for _ in 0..edges - measured_edges {
    // So the coils that the commutator chooses are those for the latest reading.
    invariant was_last_read(spinner.commutator.pattern)

    if spinner.cross_position().highest < power.test_current(limit) {
      spinner.duty = min(spinner.duty + test_duty / 8, cruising_duty)
    }
  }

  began = spinner.now
  var overall = Currents {}
  for _ in 0..measured_edges {
    invariant was_last_read(spinner.commutator.pattern)

    currents = spinner.cross_position()
    overall.add(currents.lowest)
    overall.add(currents.highest)
  }

  if Board.wheel_motion() != :forward { fail Fault.turned_backward }
  edges_per_second = measured_edges * board.ticks_per_second / Int(spinner.now - began)
  Cruise { edges_per_second, lowest: overall.lowest, highest: overall.highest }
}

// Drives the wheel as far as the next edge.
fn Spinner.cross_position(edit self) -> Currents {
  claim @commutator.table == old @commutator.table
  claim if succeeds { was_last_read(@commutator.pattern) }
  claim before Board.drive(outputs) {
    obeys(outputs, old @commutator.table, old @commutator.pattern)
      and (Board.drive never called or was_last_read(old @commutator.pattern))
  }

  claim if succeeds {
    every Board.drive(_) returned reading { @commutator.table.has_row(reading.pattern) }
  }

  var currents = Currents {}
  for _ in 0..stall_ticks {
    invariant Board.drive never called or was_last_read(@commutator.pattern)

    reading = power.drive(@commutator.coils(@now).outputs(@duty), @limit)
    @now += 1
    if reading.milliamps * 100 > @limit * surge_percent { fail Fault.ran_roughly }
    currents.add(reading.milliamps)
    if reading.pattern != @commutator.pattern {
      @commutator.on_edge(reading.pattern, @now)
      return currents
    }
  }

  fail Fault.blocked
}
