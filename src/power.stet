// The one way to the coils, which package.stet enforces. Every tick's current is checked here.
import ./board { Board, Milliamps, Outputs, Pattern, PatternSet, Reading }
import ./fault { Fault }

// In milliamps. The board's switches are rated for 30 A.
pub type Limit = Int where 100 <= it <= 30_000

const max_test_current = 4000
const min_coasting_ticks = 3 * board.ticks_per_second  // Most wheels stop from full speed in this.
const max_coasting_ticks = 30 * board.ticks_per_second
const ticks_per_look = board.ticks_per_second / 4  // at the roller

// The current to aim for. It leaves room for what a swinging rotor adds.
pub fn test_current(limit: Limit) -> Milliamps { min(limit / 2, max_test_current) }

pub spec fn stayed_within(limit: Limit) -> Bool {
  every Board.drive(_) returned reading { reading.milliamps <= limit }
}

pub spec fn saw_only(possible: PatternSet) -> Bool {
  every Board.drive(_) returned reading { possible[reading.pattern] }
}

// Drives the outputs for one tick. Until there's a table, any pattern is possible.
pub fn drive(outputs: Outputs, limit: Limit, possible: PatternSet = board.any_pattern) -> Reading {
  claim succeeds == (stayed_within(limit) and saw_only(possible))
  claim stayed_within(limit) or fails :overcurrent(_)
  claim after Board.drive(_) returned measured { measured.milliamps <= limit or Board.cut called }

  reading = Board.drive(outputs)
  if reading.milliamps > limit {
    Board.cut()
    fail Fault.overcurrent(reading.milliamps)
  }

  if not possible[reading.pattern] { fail Fault.impossible_patterns }
  reading
}

// Leaves the wheel without power until it has stopped.
pub fn coast(limit: Limit, possible: PatternSet = board.any_pattern) {
  claim if succeeds { saw_only(possible) }
  claim stayed_within(limit) or fails :overcurrent(_)

  // It takes 3 to 30 s, and only returns once the roller has shown that the wheel is still.
  claim if succeeds { last Board.wheel_motion returned none }
  claim if succeeds { Board.drive.calls.size >= 30_000 }
  claim Board.drive.calls.size <= 300_000
  claim if fails :never_stopped {
    Board.drive.calls.size == 300_000 and last Board.wheel_motion returned some(_)
  }

  _ = pause(min_coasting_ticks - ticks_per_look, limit, possible)
  _ = Board.wheel_motion()
  for until in min_coasting_ticks..=max_coasting_ticks by ticks_per_look {
    invariant Board.drive.calls.size == until - ticks_per_look

    _ = pause(ticks_per_look, limit, possible)
    if Board.wheel_motion() is none { return }
  }

  fail Fault.never_stopped
}

// Lets these ticks pass without power, and returns the last pattern.
pub fn pause(ticks: Size, limit: Limit, possible: PatternSet) -> Pattern {
  claim if succeeds { saw_only(possible) }
  claim stayed_within(limit) or fails :overcurrent(_)
  claim if succeeds { Board.drive.calls.size == max(ticks, 1) }
  claim succeeds or fails :overcurrent(_) | :impossible_patterns
  claim if succeeds {
    last Board.drive returned reading and reading.pattern == result
  }

  for _ in 1..ticks { _ = drive(board.all_floating, limit, possible) }
  drive(board.all_floating, limit, possible).pattern
}
