// Looks in the sweeps for signs of a plug that was worse for a while, which neither winding test
// would see. A long spell bends the field in every turn alike, but makes the currents uneven. A
// short one may hardly show in those, but moves an edge in one turn and not in the next.
import ./angle { Angle }
import ./array
import ./board { Milliamps }
import ./fault { Fault }
import ./field { Strength }
import ./recorder { Turn }
import ./sweep { Sweeps }
import ./windings { Milliohms }

// The most that the two signs may add up to. That leaves 0.1° of the 1° that a correction may be
// out.
const max_error = 9 * angle.degree / 10

// The most for the currents alone, since a heavy wheel swings further in a field that stays bent.
const max_bend = 7 * angle.degree / 10

// Currents that are 1% apart bend the field by 0.36°, and a rotor that swings can overshoot that.
// The 0.2° in src/windings.stet is for 1% of resistance. That only puts the currents about half a
// percent apart, since a wire's current also passes through the other two.
const bend_per_percent = angle.degree / 2

const sixth_average_permille = 955  // of a cosine's peak, over the sixth of a turn around it

// The wires' currents were `spread / whole` apart. It's kept as a fraction, so nothing is rounded.
data Unevenness { spread: Int, whole: Int }

pub fn check(sweeps: Sweeps) {
  drift = largest_drift(sweeps)
  var suspect_halves = 0
  for half in 0..sweep.half_turns {
    (forward, backward) = (sweeps.forward.milliamps[half], sweeps.backward.milliamps[half])
    if is_suspect(unevenness(forward, backward, sweeps.strength), drift) { suspect_halves += 1 }
  }

  // Three plugs that get worse alike don't bend the field, but the half turn in which they do is
  // uneven. A spell that short can't move an edge in both turns.
  if suspect_halves > 1 { fail Fault.resistance_changed }
}

// Whether the two signs could put a correction too far out. A correction is the middle of an edge's
// two readings, so it moves by the whole of a bend, and by half of their drift.
fn is_suspect(currents: Unevenness, drift: Int) -> Bool {
  // Each angle is multiplied by `whole`, in place of dividing the bend by it.
  whole = currents.whole
  bend = bend_per_percent * 100 * currents.spread
  bend > max_bend * whole or 2 * bend + drift * whole > 2 * max_error * whole
}

// The most that an edge's forward and backward readings, added together, had moved when they were
// taken again. The rotor may still swing in the first turn of `again`, and a brake may start to rub
// in its second, so the one that agrees better counts.
fn largest_drift(sweeps: Sweeps) -> Int {
  back_first = by_pattern(sweeps.backward.first_turn)
  back_second = by_pattern(sweeps.backward.second_turn)
  again_first = by_pattern(sweeps.again.first_turn)
  again_second = by_pattern(sweeps.again.second_turn)

  var largest = 0
  for i, edge in sweeps.forward.first_turn {
    // Going backward, this edge leads into the position before.
    previous = sweeps.forward.first_turn[(i + 5) % 6].pattern
    back = angle.between(back_first[previous], back_second[previous])
    one = back + angle.between(edge.at, again_first[edge.pattern])
    other = back + angle.between(edge.at, again_second[edge.pattern])
    largest = max(largest, min(one.abs(), other.abs()))
  }

  largest
}

fn by_pattern(crossings: Turn) -> [Angle; 8] {
  var angles: [Angle; 8] = [0; 8]
  for crossing in crossings { angles[crossing.pattern] = crossing.at }
  angles
}

// Takes each Wire's current in a half turn each way. As with the angles, adding the two directions
// cancels what pulls the currents to one side.
fn unevenness(forward: [Milliamps; 3], backward: [Milliamps; 3], strength: Strength) -> Unevenness {
  // The field gives each wire the current that this voltage would send through the highest
  // resistance. So the currents are compared as voltages across that, for both directions together.
  peak_microvolts = strength.amplitude * board.supply_millivolts * 1000 / board.full_duty
  expected = 2 * peak_microvolts * sixth_average_permille / 1000
  highest = array.highest(strength.milliohms)

  // The rotor's own voltage takes some of each current, and less where there's more resistance in
  // its path. Weighted by that resistance, the losses are equal.
  paths: [Int; 3] = array.from_fn(i => path_weight(strength.milliohms, i))
  losses: [Int; 3] =
    array.from_fn(i => (expected - (forward[i] + backward[i]) * highest) * paths[i])

  Unevenness {
    spread: array.highest(losses) - array.lowest(losses),
    whole: expected * (paths.sum() / 3),
  }
}

// A current goes in by its own wire, and out by the other two side by side, which have about a
// quarter of their sum. This is four times that path's resistance, to keep it whole.
fn path_weight(milliohms: [Milliohms; 3], wire: Size) -> Int {
  4 * milliohms[wire] + milliohms[(wire + 1) % 3] + milliohms[(wire + 2) % 3]
}

test is_suspect {
  Unevenness { spread: 140, whole: 10_000 }, 4 => false  // 0.7° and 0.2°
  Unevenness { spread: 141, whole: 10_000 }, 0 => true
  Unevenness { spread: 130, whole: 10_000 }, 5 => false  // 0.65° and 0.25°
  Unevenness { spread: 131, whole: 10_000 }, 5 => true
  Unevenness { spread: 0, whole: 10_000 }, 18  => false
  Unevenness { spread: 0, whole: 10_000 }, 19  => true
}
