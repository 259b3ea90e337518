import ./board { Coils }

// Puts 1.44 V across two wires for a second, which is long enough for the wheel to settle.
fn hold(high: Wire, low: Wire) -> Reading {
  outputs = Coils { high, low }.outputs(400)
  for _ in 1..board.ticks_per_second { _ = Board.drive(outputs) }
  Board.drive(outputs)
}

test "a settled current follows Ohm's law" with Board = Simulator(Motor {}) {
  expect hold(:a, :b).milliamps == 3600
  expect Board.drive(board.all_floating).milliamps == 0
}

test "a corroded plug adds to its own wire's resistance, once its time has come" {
  damage = Damage { plug_milliohms: [100, 0, 0] }
  with Board = Simulator(Motor { damage, healthy_ticks: board.ticks_per_second }) {
    expect hold(:a, :b).milliamps == 3600
    expect hold(:a, :b).milliamps == 2880
    expect hold(:b, :c).milliamps == 3600
  }
}

test "a bad spell adds to a plug's corrosion, between its two moments" {
  second = board.ticks_per_second
  bad_spell = BadSpell { wire: :a, milliohms: 100, from_tick: second, until_tick: 3 * second }
  with Board = Simulator(Motor { damage: Damage { plug_milliohms: [100, 0, 0] }, bad_spell }) {
    expect hold(:a, :b).milliamps == 2880
    expect hold(:a, :b).milliamps == 2400
    expect hold(:b, :c).milliamps == 3600
    expect hold(:a, :b).milliamps == 2880
  }
}

test "the rotor lines up with the powered coils, short of friction"
    with Board = Simulator(Motor {}) {
  _ = hold(:a, :b)
  expect (Board.angle.to_degrees() - 120.0).abs() < 9.0
  expect Board.wheel_motion() == :forward
  expect Board.wheel_motion() is none
}

test "two swapped power wires turn the wheel the other way" {
  with Board = Simulator(Motor { windings: [:u, :w, :v] }) {
    _ = hold(:c, :a)
    _ = Board.wheel_motion()
    _ = hold(:a, :b)
    expect Board.wheel_motion() == :backward
  }
}

fn first_pattern(motor: Motor) -> Pattern {
  with Board = Simulator(motor) { Board.drive(board.all_floating).pattern }
}

test "the sensors' order, polarity and placing all show in the pattern" {
  early = Motor { degrees_late: [-10.0; 3] }
  expect first_pattern(early) == 0b101
  expect first_pattern(Motor { ..early, sensors: [:v, :u, :w] }) == 0b011
  expect first_pattern(Motor { ..early, inverted: [false, true, false] }) == 0b111
  expect first_pattern(Motor { degrees_late: [10.0; 3] }) == 0b001
}

test "a current that's off the scale reads as the top of it" {
  var simulator = Simulator(Motor {})
  simulator.amps[1] = each(-1e300, 1000.001, F64.infinity())
  expect simulator.read_ammeter() == board.max_milliamps
}
