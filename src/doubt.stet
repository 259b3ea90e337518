// Looks in the sweeps for signs of a plug that was worse for a while, which neither winding test
// would see. A long spell bends the field in every turn alike, but makes the currents uneven. A
// short one may hardly show in those, but moves an edge in one turn and not in the next.
import ./angle { Angle }
import ./array
import ./board { Milliamps }
import ./fault { Fault }
import ./field { Strength }
import ./recorder { Turn }
import ./sweep { Sweeps }

// The most that the two signs may add up to, in twentieths of a degree. That leaves 0.1° of the 1°
// that a correction may be out.
const max_doubt = 18

// The most for the currents alone, since a heavy wheel swings further in a field that stays bent.
const max_bend = 14

// Currents that are 1% apart bend the field by 0.36°, and a rotor that swings can overshoot that.
const doubt_per_percent = 10

const sixth_average_permille = 955  // of a cosine's peak, over the sixth of a turn around it

pub fn check(sweeps: Sweeps) {
  allowed = min(max_doubt - largest_shift(sweeps), max_bend)
  var uneven = 0
  for half in 0..sweep.half_turns {
    (forward, backward) = (sweeps.forward.milliamps[half], sweeps.backward.milliamps[half])
    if bends_by_over(allowed, forward, backward, sweeps.strength) { uneven += 1 }
  }

  // Three plugs that get worse alike don't bend the field, but the half turn in which they do is
  // uneven. A spell that short can't move an edge in both turns.
  if uneven > 1 { fail Fault.resistance_changed }
}

// How far a correction would move if it came from later readings of its edge, in twentieths of a
// degree. The rotor may still swing in the first turn of `again`, and a brake may start to rub in
// its second, so the one that agrees better counts.
fn largest_shift(sweeps: Sweeps) -> Int {
  back_first = by_pattern(sweeps.backward.first_turn)
  back_second = by_pattern(sweeps.backward.second_turn)
  again_first = by_pattern(sweeps.again.first_turn)
  again_second = by_pattern(sweeps.again.second_turn)

  var largest = 0
  for i, edge in sweeps.forward.first_turn {
    // Going backward, this edge leads into the position before.
    previous = sweeps.forward.first_turn[(i + 5) % 6].pattern
    back = angle.between(back_first[previous], back_second[previous])
    one = back + angle.between(edge.at, again_first[edge.pattern])
    other = back + angle.between(edge.at, again_second[edge.pattern])
    largest = max(largest, min(one.abs(), other.abs()))
  }

  largest
}

fn by_pattern(crossings: Turn) -> [Angle; 8] {
  var angles: [Angle; 8] = [0; 8]
  for crossing in crossings { angles[crossing.pattern] = crossing.at }
  angles
}

// Whether the currents of a half turn each way are too uneven for this many twentieths of a degree.
// As with the angles, adding the two directions cancels what pulls the currents to one side.
fn bends_by_over(
  allowed: Int,
  forward: [Milliamps; 3],
  backward: [Milliamps; 3],
  strength: Strength,
) -> Bool {
  peak_microvolts = strength.amplitude * board.supply_millivolts * 1000 / board.full_duty
  expected = 2 * peak_microvolts * sixth_average_permille / 1000
  total = strength.milliohms.sum()

  // The rotor's own voltage takes some of each current, and less where there's more resistance in
  // its path, which is its own wire and then the other two. Weighted by that, the losses are equal.
  losses: [Int; 3] = array.from_fn(i => {
    measured = (forward[i] + backward[i]) * array.highest(strength.milliohms)
    (expected - measured) * (3 * strength.milliohms[i] + total)
  })

  spread = array.highest(losses) - min(losses[0], min(losses[1], losses[2]))
  100 * doubt_per_percent * spread > allowed * expected * 2 * total
}
