import ./board { Board }
import ./simulator { Damage, Motor, Simulator }

fn check_board(limit: Limit) -> [Milliohms; 3] { run_test(limit).wires() }

fn check_motor(damage: Damage, limit: Limit = 8000) -> [Milliohms; 3] {
  with Board = Simulator(Motor { damage }) { check_board(limit) }
}

test "healthy windings are measured exactly, within any limit" {
  expect check_motor(Damage {}, each(100, 1000, 8000, 30_000)) == [200, 200, 200]
}

test "an open winding is named" {
  wire = each(0..3)
  var damage = Damage {}, expected = [Health.conducts; 3]
  damage.windings[wire] = :open
  expected[wire] = :open
  expect check_motor(damage) fails :bad_windings(expected)
}

test "a shorted winding is named" {
  wire = each(0..3)
  var damage = Damage {}, expected = [Health.ok(200); 3]
  damage.windings[wire] = :shorted
  expected[wire] = :shorted(60)
  expect check_motor(damage) fails :bad_windings(expected)
}

test "two shorted windings are both named" {
  expect check_motor(Damage { windings: [:shorted, none, :shorted] }) fails :bad_windings([
    :shorted(60),
    :ok(200),
    :shorted(60),
  ])
}

test "with two open windings, the third isn't blamed" {
  expect check_motor(Damage { windings: [:open, none, :open] }) fails :bad_windings([
    :unknown,
    :unknown,
    :unknown,
  ])
}

test "a pinched cable is cut in the first tick" {
  with Board = Simulator(Motor { damage: Damage { is_pinched: true } }) {
    expect check_board(30_000) fails :overcurrent(_)
    expect Board.ticks == 1 and Board.outputs == board.all_floating
  }
}

test judge {
  [360, 400, 360], [false; 3]           => [:ok(160), :ok(200), :ok(200)]
  [359, 400, 359], [false; 3]           => [:ok(159), :bad_contact(200), :bad_contact(200)]
  [359, 400, 359], [true, false, false] => [:shorted(159), :ok(200), :ok(200)]
  [199, 400, 199], [true, false, false] => [:shorted(0), :ok(200), :ok(200)]
  [310, 450, 260], [true, false, false] => [:shorted(60), :ok(250), :ok(200)]
  [440, 520, 480], [false; 3]           => [:ok(200), :ok(240), :bad_contact(280)]
  [400, 400, none], [false; 3]          => [:conducts, :conducts, :conducts]
}

test "the resistances may change by 20% together, but only by 2% against each other" {
  expect check_closing_against_opening(
    [200; 3],
    each([250; 3], [160; 3], [204, 200, 200], [240, 240, 244]),
  ) succeeds
  changed: [[Milliohms; 3]] = [
    [251; 3],
    [159; 3],
    [200, 205, 200],
    [200, 200, 196],
    [203, 198, 200],
  ]
  for again in changed {
    expect check_closing_against_opening([200; 3], again) fails :resistance_changed
  }
}

test have_lost_turns {
  [510, 600, 510]   => [false, false, false]
  [509, 600, 509]   => [true, false, false]
  [3270, 540, 3270] => [false, true, true]
}

test "a plug doesn't change the inductance that's measured" {
  damage = Damage { plug_milliohms: [each(0, 100, 1000), each(0, 1000), 0] }
  with Board = Simulator(Motor { damage }) {
    meter = Meter { limit: each(250, 1000, 2500, 8000) }
    expect meter.inductance(Coils { high: :a, low: :b }) is some(588..=612)
  }
}

test "the one wire that isn't shorted is ok, however corroded" {
  damage = Damage { windings: [:shorted, :shorted, none], plug_milliohms: [0, 0, 1000] }
  expect check_motor(damage) fails :bad_windings([:shorted(60), :shorted(60), :ok(1200)])
}

// A+ B- pushes neither way at 300°, and friction holds the rotor for 8° around there. At the brink
// of that range it breaks away late, and is still swinging long after the ramp.
test "a rotor that breaks away late doesn't spoil the measurement" {
  resting_degrees = 300.0 + each(-1.0, 1.0) * (7.8 + F64(each(0..50)) / 200.0)
  with Board = Simulator(Motor { resting_degrees }) {
    expect Meter { limit: 8000 }.settle(Coils { high: :a, low: :b }).resistance() is some(399..=401)
  }
}

// Through 2.4 Ω, friction holds the rotor for 57° around there.
test "a rotor that creeps away, as the plugs leave it little current, doesn't spoil a measurement" {
  damage = Damage { plug_milliohms: [1000, 1000, 0] }
  with Board = Simulator(Motor { damage, resting_degrees: 356.6 + F64(each(0..40)) / 50.0 }) {
    expect Meter { limit: 8000 }.settle(Coils { high: :a, low: :b }).resistance()
      is some(2388..=2412)
  }
}

test "a rotor that's slow to stop doesn't take the current past a low limit" {
  expect check_motor(Damage {}, each(1282, 1283)) == [200, 200, 200]
}

// The ammeter shows `milliamps` and `milliamps + ripple` by turns, for a step each.
type Restless { milliamps: Int, ripple: Int, motion: board.Direction?, ticks: Int = 0 }

Restless is Board {
  fn drive(edit self, _outputs: board.Outputs) -> board.Reading {
    @ticks += 1
    board.Reading { pattern: 1, milliamps: @milliamps + @ticks / ticks_per_step % 2 * @ripple }
  }

  fn cut(self) {}
  fn wheel_motion(self) -> board.Direction? { @motion }
}

test "a wheel that keeps moving isn't measured, even if its current is steady" {
  with Board = Restless { milliamps: 3000, ripple: 0, motion: each(:forward, :backward) } {
    expect check_board(8000) fails :unsteady
  }
}

test "a current that keeps changing by over 1% isn't measured" {
  with Board = Restless { milliamps: 3000, ripple: 30, motion: none } {
    expect check_board(8000) succeeds
  }

  with Board = Restless { milliamps: 3000, ripple: 31, motion: none } {
    expect check_board(8000) fails :unsteady
  }
}
