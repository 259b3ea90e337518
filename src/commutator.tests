import ./array
import ./board { Wire }
import ./samples

// The plain version, which knows the rotor's true angle. Current goes in by the winding that gives
// the most forward torque there, and out by the one that gives the most backward.
fn best_coils(tenths: Int) -> Coils {
  torques = Wire.all.map(wire => {
    ((F64(tenths) + 0.5) / 10.0 - 60.0 - 120.0 * F64(Int(wire))).to_radians().cos()
  })

  ranked = Wire.all.sorted_by(wire => torques[Int(wire)])
  Coils { high: ranked[2], low: ranked[0] }
}

// Each sensor is high for the half turn after its own edge.
fn pattern_at(tenths: Int, late: [Int; 3]) -> Pattern {
  var pattern = 0
  for i in 0..3 {
    pattern = 2 * pattern + Int((tenths - 1200 * i - late[i]).floor_mod(3600) < 1800)
  }

  u8(pattern)
}

type TenthsLate = Int where -275 <= it <= 275

test "at a steady speed, misplaced sensors still give the best coils" (shifts: [TenthsLate; 3]) {
  late = array.map(shifts, shift => Int(shift))
  agreed = samples.agreed([late[0], late[2], late[1], late[0], late[2], late[1]])
  var commutator = Commutator(Table(agreed, :abc), pattern_at(0, late))

  // The rotor moves a tenth of a degree in each tick.
  for now in 0..3 * angle.turn {
    pattern = pattern_at(now, late)
    if pattern != commutator.pattern { commutator.on_edge(pattern, u32(now)) }
    if now >= 2 * angle.turn { expect commutator.coils(u32(now)) == best_coils(now) }
  }
}

test "a commutator won't start from an impossible pattern" {
  expect Commutator(Table(samples.agreed(), :abc), each(0b000, 0b111)) fails :impossible_patterns
}

test "an impossible pattern, a skipped position and a step back are all refused" {
  var commutator = Commutator(Table(samples.agreed(), :abc), 0b101)
  expect commutator.on_edge(each(0b111, 0b110, 0b001), 10) fails :impossible_patterns
}
