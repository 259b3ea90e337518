// Decides whether two sweeps agree, and where the six positions really begin. The rotor trails the
// field by the same angle in both directions, so the middle of two readings is the true one.
// Each sweep is given by its first turn.
import ./angle { Angle, Offset }
import ./array
import ./board { Pattern }
import ./fault { Fault }
import ./recorder { Crossing, Turn }

const max_gap = 90 * angle.degree  // between an edge's forward and backward readings
const max_gap_spread = 6 * angle.degree
const max_slip = 1 * angle.degree   // between an edge's two forward readings
const min_width = 5 * angle.degree  // A narrower position could pass between two ticks.

// Beyond this, the coils may be too weak to start the wheel.
const max_lateness = 45 * angle.degree

pub type Lateness = i16 where -max_lateness <= it <= max_lateness

// `late` is how far past its ideal angle the position begins.
pub data Position { pattern: Pattern, late: Lateness }

// Position i ideally begins i sixths into the turn. Only `agreed_by` makes one of these.
pub type Positions { pub readonly in_order: [Position; 6] }
  claim is_possible(@in_order.map(position => position.pattern))

pub spec fn Positions.has(self, pattern: Pattern) -> Bool {
  @in_order.any(position => position.pattern == pattern)
}

// Six distinct patterns, in which one sensor switches at a time, and switches back half a turn on.
spec fn is_possible(patterns: [Pattern]) -> Bool {
  patterns.size == 6 and every i in 0..6 {
    (patterns[i] ^ patterns[(i + 1) % 6]) is 1 | 2 | 4
      and patterns[i] + patterns[(i + 3) % 6] == 0b111
      and every j in 0..i { patterns[j] != patterns[i] }
  }
}

proof fn stays_possible(patterns: [Pattern], rotated: [Pattern], first: Int) {
  require is_possible(patterns), rotated.size == 6, 0 <= first < 6
  require every i in 0..6 { rotated[i] == patterns[(first + i) % 6] }
  claim is_possible(rotated) by { cases first }
}

// The forward sweep saw six possible positions, and the backward one saw the same in reverse, at
// angles that agree.
pub spec fn sweeps_agree(forward: Turn, backward: Turn) -> Bool {
  is_possible(forward.map(crossing => crossing.pattern))
    and is_reverse(forward, backward)
    and gaps_agree(forward, backward)
}

spec fn is_reverse(forward: Turn, backward: Turn) -> Bool {
  any start in 0..6 {
    every i in 0..6 { backward[(start + 6 - i) % 6].pattern == forward[i].pattern }
  }
}

// How far the forward sweep's edge i is past the place where the backward sweep crossed it.
spec fn gap(forward: Turn, backward: Turn, i: Int) -> Int {
  previous = forward[(i + 5).floor_mod(6)].pattern
  back = backward.find_where(crossing => crossing.pattern == previous) else 0
  (forward[i.floor_mod(6)].at - backward[back].at).floor_mod(3600)
}

// Each gap is at most 90°, and they're all within 6° of each other.
spec fn gaps_agree(forward: Turn, backward: Turn) -> Bool {
  opaque
  every i in 0..6 {
    gap(forward, backward, i) <= 900
      and every j in 0..6 { gap(forward, backward, i) - gap(forward, backward, j) <= 60 }
  }
}

// Halfway between the two readings of the forward sweep's edge i.
spec fn middle(forward: Turn, backward: Turn, i: Int) -> Int {
  opaque
  (forward[i.floor_mod(6)].at - gap(forward, backward, i) / 2).floor_mod(3600)
}

// Each position, with its lateness, begins where the sweeps saw its pattern begin.
pub spec fn Positions.is_placed_by(self, forward: Turn, backward: Turn) -> Bool {
  any first in 0..6 {
    every i in 0..6 {
      @in_order[i].pattern == forward[(first + i) % 6].pattern
        and (600 * i + @in_order[i].late).floor_mod(3600)
          == middle(forward, backward, (first + i) % 6)
    }
  }
}

// The second forward sweep met each of the first one's edges, no more than 1° away.
pub spec fn is_repeated(forward: Turn, again: Turn) -> Bool {
  every first in forward {
    any second in again {
      second.pattern == first.pattern and not (10 < (second.at - first.at).abs() < 3590)
    }
  }
}

pub fn agreed_by(forward: Turn, backward: Turn) -> Positions {
  claim if succeeds { sweeps_agree(forward, backward) }
  claim if succeeds { result.is_placed_by(forward, backward) }
  claim if succeeds {
    every pattern: Pattern {
      result.has(pattern) == forward.any(crossing => crossing.pattern == pattern)
    }
  }

  if not switches_in_turn(forward) { fail Fault.impossible_patterns }
  place(forward, true_starts(forward, backward))
}

// Numbers the forward sweep's positions, which begin at `starts`, and works out how late each is.
fn place(forward: Turn, starts: [Angle; 6]) -> Positions {
  proved require is_possible(forward.map(crossing => crossing.pattern))
  claim if succeeds {
    any first in 0..6 {
      every i in 0..6 {
        result.in_order[i].pattern == forward[(first + i) % 6].pattern
          and (600 * i + result.in_order[i].late).floor_mod(3600) == starts[(first + i) % 6]
      }
    }
  }

  first = first_position(starts)
  var in_order = [Position { pattern: 0, late: 0 }; 6]
  for i in 0..6 {
    invariant every j in 0..i {
      (600 * j + in_order[j].late).floor_mod(3600) == starts[(first + j) % 6]
    }

    seen = (first + i) % 6
    offset = angle.between(i * angle.sixth, starts[seen])
    width = angle.between(starts[seen], starts[(seen + 1) % 6])
    if offset.abs() > max_lateness or width < min_width { fail Fault.misplaced_sensors }
    in_order[i] = Position { pattern: forward[seen].pattern, late: i16(offset) }
  }

  proof stays_possible(
    forward.map(crossing => crossing.pattern),
    in_order.map(position => position.pattern),
    first,
  )
  Positions { in_order }
}

// The middle of two readings is only true if the friction was the same both ways. If a brake began
// to rub in between, every edge would shift alike, and the sweeps would still agree with each
// other. But a second forward sweep would trail further behind than the first.
pub fn check_repeated(forward: Turn, again: Turn) {
  claim succeeds == is_repeated(forward, again)

  for first in forward {
    if not again.any(second => is_same_edge(first, second)) { fail Fault.sweeps_disagree }
  }
}

fn is_same_edge(first: Crossing, second: Crossing) -> Bool {
  first.pattern == second.pattern and angle.between(first.at, second.at).abs() <= max_slip
}

// Whether each sensor switches once in the first three edges, and the last three repeat those.
fn switches_in_turn(forward: Turn) -> Bool {
  claim result == is_possible(forward.map(crossing => crossing.pattern))

  [a, b, c, d, e, f] = array.map(forward, crossing => crossing.pattern)
  (a ^ b).count_ones() == 1
    and (b ^ c).count_ones() == 1
    and (c ^ d).count_ones() == 1
    and (a ^ d) == 0b111
    and (b ^ e) == 0b111
    and (c ^ f) == 0b111
}

// Where each of the forward sweep's positions begins.
fn true_starts(forward: Turn, backward: Turn) -> [Angle; 6] {
  proved require is_possible(forward.map(crossing => crossing.pattern))
  claim if succeeds { is_reverse(forward, backward) }
  claim if succeeds { gaps_agree(forward, backward) }
  claim if succeeds {
    every i in 0..6 { result[i] == middle(forward, backward, i) }
  }

  start = backward.find_where(crossing => crossing.pattern == forward[0].pattern)
    else fail Fault.sweeps_disagree

  var gaps: [Offset; 6] = [0; 6]
  for i in 0..6 {
    invariant every j in 0..i {
      backward[(start + 7 - j) % 6].pattern == forward[(j + 5) % 6].pattern
    }

    invariant every j in 0..i {
      gaps[j] == angle.between(backward[(start + 7 - j) % 6].at, forward[j].at)
    }

    // Going backward, this edge leads into the position before.
    leaving = backward[(start + 7 - i) % 6]
    if leaving.pattern != forward[(i + 5) % 6].pattern { fail Fault.sweeps_disagree }
    gaps[i] = angle.between(leaving.at, forward[i].at)
  }

  (least, most) = extremes(gaps)
  if least < 0 or most > max_gap or most - least > max_gap_spread { fail Fault.sweeps_disagree }
  prove every i in 0..6 { gaps[i] == gap(forward, backward, i) }

  array.from_fn(i => angle.wrap(forward[i].at - gaps[i] / 2))
}

// Which of them to put at angle zero, so that the largest correction is as small as it can be.
fn first_position(starts: [Angle; 6]) -> Size {
  claim result < 6

  (least, most) =
    extremes(array.from_fn(i => angle.between(angle.wrap(starts[0] + i * angle.sixth), starts[i])))
  sixths = (starts[0] + (least + most) / 2 + angle.sixth / 2).floor_div(angle.sixth)
  (-sixths).floor_mod(6)
}

fn extremes(offsets: [Offset; 6]) -> (Offset, Offset) {
  claim every offset in offsets { result.0 <= offset <= result.1 }

  var least = offsets[0], most = offsets[0]
  for offset in offsets { (least, most) = (min(least, offset), max(most, offset)) }
  (least, most)
}
