// Drags the rotor slowly around with a turning field, and records where the sensors switch.
import ./angle { Angle }
import ./board { Board, Direction, Pattern }
import ./fault { Fault }
import ./field { Amplitude, Order }
import ./power { Limit }
import ./recorder { Recorder, Sweep }

// A step is a tenth of a degree, so a turn takes 1.44 s at 4 A. A weaker field has to turn more
// slowly, or the rotor's own voltage would hold it far behind.
fn ticks_per_step(limit: Limit) -> Size { 16_000 / power.test_current(limit) }

pub data Sweeps { order: Order, forward: Sweep, backward: Sweep }

data Sweeper { order: Order, amplitude: Amplitude, limit: Limit }

pub fn both_ways(amplitude: Amplitude, limit: Limit) -> Sweeps {
  sweeper = Sweeper { order: find_order(amplitude, limit), amplitude, limit }
  forward = sweeper.record(:forward)
  backward = sweeper.record(:backward)
  Sweeps { order: sweeper.order, forward, backward }
}

fn find_order(amplitude: Amplitude, limit: Limit) -> Order {
  _ = Board.wheel_motion()
  _ = Sweeper { order: :abc, amplitude, limit }.lead_in(:forward)
  match Board.wheel_motion() else fail Fault.blocked {
    :forward => :abc
    :backward => :acb
  }
}

fn Sweeper.record(self, direction: Direction) -> Sweep {
  var seen = Recorder(@lead_in(direction))
  _ = Board.wheel_motion()
  for step in 1..=recorder.turns * angle.turn {
    at = angle_after(step, direction)
    outputs = field.pointing_at(at, @order, @amplitude)
    for _ in 0..ticks_per_step(@limit) { seen.note(power.drive(outputs, @limit).pattern, at) }

    // A locked wheel still rocks, so it has to be seen to follow the field all the way.
    if step % angle.sixth == 0 and Board.wheel_motion() != direction { fail Fault.blocked }
  }

  seen.finish()
}

// One turn for the rotor to catch the field and settle behind it. Returns the last pattern.
fn Sweeper.lead_in(self, direction: Direction) -> Pattern {
  var pattern: Pattern = 0
  for step in 1..=angle.turn {
    outputs = field.pointing_at(angle_after(step, direction), @order, @amplitude)
    for _ in 0..ticks_per_step(@limit) { pattern = power.drive(outputs, @limit).pattern }
  }

  pattern
}

fn angle_after(steps: Size, direction: Direction) -> Angle {
  match direction {
    :forward => angle.wrap(steps)
    :backward => angle.wrap(-steps)
  }
}
