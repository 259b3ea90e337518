// Sweeps for tests, worked out on paper.
import ./angle
import ./array
import ./board { Pattern }
import ./positions { Positions }
import ./recorder { Crossing, Sweep }

pub const standard: [Pattern; 6] = [0b101, 0b100, 0b110, 0b010, 0b011, 0b001]

// Position i begins `late[i]` after its ideal angle, and the rotor trails the field by `lag`.
pub fn sweeps(
  late: [Int; 6] = [0; 6],
  lag: Int = 100,
  patterns: [Pattern; 6] = standard,
) -> (Sweep, Sweep) {
  edges: [Int; 6] = array.from_fn(i => i * 600 + late[i])
  forward: Sweep =
    array.from_fn(i => Crossing { pattern: patterns[i], at: angle.wrap(edges[i] + lag) })
  backward: Sweep = array.from_fn(i => {
    Crossing { pattern: patterns[(10 - i) % 6], at: angle.wrap(edges[5 - i] - lag) }
  })

  (forward, backward)
}

pub fn agreed(late: [Int; 6] = [0; 6]) -> Positions {
  (forward, backward) = sweeps(late)
  positions.agreed_by(forward, backward)
}
