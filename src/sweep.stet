// Drags the rotor slowly around with a turning field, and records where the sensors switch.
import ./angle { Angle }
import ./board { Board, Direction, Milliamps, Pattern }
import ./fault { Fault }
import ./field { Order, Strength }
import ./power { Limit }
import ./recorder { Recorder, Turn }

// A step is a tenth of a degree, so a turn takes 1.44 s at 4 A. A weaker field has to turn more
// slowly, or the rotor's own voltage would hold it far behind.
fn ticks_per_step(limit: Limit) -> Size { 16_000 / power.test_current(limit) }

pub const half_turns = 2 * recorder.turns

// What one sweep saw in its two turns. In each half turn, each Wire carries the most current for
// one sixth of a turn, and `milliamps` has the average over that sixth.
pub data Sweep { first_turn: Turn, second_turn: Turn, milliamps: [[Milliamps; 3]; half_turns] }

// `again` is a second forward sweep, which shows whether the friction changed on the way.
pub data Sweeps { order: Order, strength: Strength, forward: Sweep, backward: Sweep, again: Sweep }

data Sweeper { order: Order, strength: Strength, limit: Limit }

pub fn both_ways(strength: Strength, limit: Limit) -> Sweeps {
  claim before Board.drive(_) { power.stayed_within(limit) }
  claim power.stayed_within(limit) or fails :overcurrent(_)
  claim if succeeds { Sweeper.record(direction: :forward) returned result.forward }
  claim if succeeds {
    Sweeper.record(direction: :backward) returned result.backward
  }

  claim if succeeds {
    last Sweeper.record(direction: :forward) returned result.again
  }

  claim if succeeds { Sweeper.record.calls.size == 3 }
  claim if succeeds {
    every Sweeper.record(used, _) returned _ { used.order == result.order }
  }

  sweeper = Sweeper { order: find_order(strength, limit), strength, limit }
  forward = sweeper.record(:forward)
  backward = sweeper.record(:backward)
  again = sweeper.record(:forward)
  Sweeps { order: sweeper.order, strength, forward, backward, again }
}

fn find_order(strength: Strength, limit: Limit) -> Order {
  claim power.stayed_within(limit) or fails :overcurrent(_)

  _ = Board.wheel_motion()
  _ = Sweeper { order: :abc, strength, limit }.lead_in(:forward)
  match Board.wheel_motion() else fail Fault.blocked {
    :forward => :abc
    :backward => :acb
  }
}

fn Sweeper.record(self, direction: Direction) -> Sweep {
  claim power.stayed_within(@limit) or fails :overcurrent(_)
  claim if succeeds { Sweeper.watch(direction: direction) returned result }

  pattern = @lead_in(direction)
  _ = Board.wheel_motion()
  @watch(pattern, direction)
}

fn Sweeper.watch(self, first: Pattern, direction: Direction) -> Sweep {
  // A locked wheel still rocks, so it has to be seen to follow the field in each sixth of a turn.
  claim if succeeds { Board.wheel_motion.calls.size == 12 }
  claim if succeeds {
    every Board.wheel_motion returned motion { motion == direction }
  }

  var seen = Recorder(first)
  var milliamps: [[Milliamps; 3]; half_turns] = [[0; 3]; half_turns]
  for sixth in 0..6 * recorder.turns {
    var total = 0
    for step in 1..=angle.sixth {
      invariant 0 <= total <= (step - 1) * ticks_per_step(@limit) * board.max_milliamps

      total += @hold(angle_after(sixth * angle.sixth + step, direction), edit seen)
    }

    if Board.wheel_motion() != direction { fail Fault.blocked }

    middle = angle_after(sixth * angle.sixth + angle.sixth / 2, direction)
    wire = field.strongest_wire(middle, @order)
    milliamps[sixth / 3][Int(wire)] = total / (angle.sixth * ticks_per_step(@limit))
  }

  Sweep { first_turn: seen.finish(), second_turn: seen.second_turn(), milliamps }
}

// Points the field here for one step, and returns the sum of its ticks' currents.
fn Sweeper.hold(self, at: Angle, edit seen: Recorder) -> Size {
  claim if succeeds { result <= ticks_per_step(@limit) * board.max_milliamps }

  outputs = field.pointing_at(at, @order, @strength)
  var total = 0
  for _ in 0..ticks_per_step(@limit) {
    reading = power.drive(outputs, @limit)
    seen.note(reading.pattern, at)
    total += reading.milliamps
  }

  total
}

// One turn for the rotor to catch the field and settle behind it. Returns the last pattern.
fn Sweeper.lead_in(self, direction: Direction) -> Pattern {
  var pattern: Pattern = 0
  for step in 1..=angle.turn {
    outputs = field.pointing_at(angle_after(step, direction), @order, @strength)
    for _ in 0..ticks_per_step(@limit) { pattern = power.drive(outputs, @limit).pattern }
  }

  pattern
}

fn angle_after(steps: Size, direction: Direction) -> Angle {
  match direction {
    :forward => angle.wrap(steps)
    :backward => angle.wrap(-steps)
  }
}
