// The one way to the coils, which package.stet enforces. Every tick's current is checked here.
import ./board { Board, Milliamps, Outputs, Pattern, PatternSet, Reading }
import ./fault { Fault }

// In milliamps. The board's switches are rated for 30 A.
pub type Limit = Int where 100 <= it <= 30_000

const max_test_current = 4000
const coasting_ticks = 3 * board.ticks_per_second  // enough to stop from full speed

// The current to aim for. It leaves room for what a swinging rotor adds.
pub fn test_current(limit: Limit) -> Milliamps { min(limit / 2, max_test_current) }

pub spec fn stayed_within(limit: Limit) -> Bool {
  every Board.drive(_) returned reading { reading.milliamps <= limit }
}

pub spec fn saw_only(possible: PatternSet) -> Bool {
  every Board.drive(_) returned reading { possible[reading.pattern] }
}

// Drives the outputs for one tick. Until there's a table, any pattern is possible.
pub fn drive(outputs: Outputs, limit: Limit, possible: PatternSet = board.any_pattern) -> Reading {
  claim succeeds == (stayed_within(limit) and saw_only(possible))
  claim stayed_within(limit) or fails :overcurrent(_)
  claim after Board.drive(_) returned measured { measured.milliamps <= limit or Board.cut called }

  reading = Board.drive(outputs)
  if reading.milliamps > limit {
    Board.cut()
    fail Fault.overcurrent(reading.milliamps)
  }

  if not possible[reading.pattern] { fail Fault.impossible_patterns }
  reading
}

// Lets the wheel come to rest without power, and returns the pattern where it stops.
pub fn coast(
  limit: Limit,
  possible: PatternSet = board.any_pattern,
  ticks: Size = coasting_ticks,
) -> Pattern {
  claim if succeeds { saw_only(possible) }
  claim stayed_within(limit) or fails :overcurrent(_)
  claim if succeeds {
    last Board.drive returned reading and reading.pattern == result
  }

  for _ in 1..ticks { _ = drive(board.all_floating, limit, possible) }
  drive(board.all_floating, limit, possible).pattern
}
