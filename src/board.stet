// The controller board on the test stand. This port is all that the identifier knows of a motor.

pub const ticks_per_second = 10_000  // A tick is one PWM period.
pub const supply_millivolts = 36_000
pub const full_duty = 10_000
pub const max_milliamps = 1_000_000

// The controller's three power outputs.
pub table Wire | label: Str {
  a            | "A"
  b            | "B"
  c            | "C"
}

// The controller's three inputs for Hall sensors.
pub table Sensor | label: Str | mask: u8 {
  h1             | "H1"       | 0b100
  h2             | "H2"       | 0b010
  h3             | "H3"       | 0b001
}

// The levels of all three sensors, which read H1 H2 H3 in binary.
pub type Pattern = u8 where it < 8

pub const all_patterns: [Pattern; 8] = [0, 1, 2, 3, 4, 5, 6, 7]

pub type PatternSet = [Bool; 8]  // by Pattern

pub const any_pattern: PatternSet = [true; 8]

pub fn Sensor.is_high(self, pattern: Pattern) -> Bool { (pattern & @mask) != 0 }

pub type Duty = Int where 0 <= it <= full_duty
pub type Milliamps = Int where 0 <= it <= max_milliamps
pub type Direction = forward | backward

// The PWM duty of each Wire. With none, both of its switches are open and it floats.
pub type Outputs = [Duty?; 3]

pub const all_floating: Outputs = [none, none, none]

// Two windings in series. Current goes in by `high` and out by `low`, and the third wire floats.
pub data Coils { high: Wire, low: Wire }

pub fn Coils.outputs(self, duty: Duty) -> Outputs {
  var outputs = all_floating
  outputs[Int(@high)] = duty
  outputs[Int(@low)] = 0
  outputs
}

// The sensors at the end of a tick, and the highest current in any wire during it.
pub data Reading { pattern: Pattern, milliamps: Milliamps }

pub port Board {
  // Sets the outputs and lets one tick pass. They stay set until the next `drive` or `cut`.
  drive(outputs: Outputs) -> Reading

  // Opens every switch at once.
  cut()

  // Which way the tire has moved the stand's roller since the last call, if it has.
  wheel_motion() -> Direction?
}
