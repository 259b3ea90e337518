// Electrical angles, in tenths of a degree. A turn moves the rotor past one pair of magnets.
// Zero is where the sensor of wire A's winding should rise, and angles grow as the wheel goes
// forward.

pub const degree = 10
pub const sixth = 60 * degree
pub const third = 120 * degree
pub const half = 180 * degree
pub const turn = 360 * degree

pub type Angle = Int where 0 <= it < turn
pub type Offset = Int where -half <= it < half

pub fn wrap(tenths: Int) -> Angle { tenths.floor_mod(turn) }

// How far `to` is ahead of `from`, by the shorter way around.
pub fn between(from: Angle, to: Angle) -> Offset {
  claim wrap(from + result) == to

  wrap(to - from + half) - half
}

test between {
  100, 250 => 150
  3590, 20 => 30
  20, 3590 => -30
}
