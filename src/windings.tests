import ./board { Board }
import ./simulator { Damage, Motor, Simulator }

fn check_motor(damage: Damage, limit: Limit = 8000) -> [Milliohms; 3] {
  with Board = Simulator(Motor { damage }) { check(limit) }
}

test "healthy windings are measured exactly, within any limit" {
  expect check_motor(Damage {}, each(100, 1000, 8000, 30_000)) == [200, 200, 200]
}

test "an open winding is named" {
  wire = each(0..3)
  var damage = Damage {}, expected = [Health.conducts; 3]
  damage.windings[wire] = :open
  expected[wire] = :open
  expect check_motor(damage) fails :bad_windings(expected)
}

test "a shorted winding is named" {
  wire = each(0..3)
  var damage = Damage {}, expected = [Health.ok(200); 3]
  damage.windings[wire] = :shorted
  expected[wire] = :shorted(60)
  expect check_motor(damage) fails :bad_windings(expected)
}

test "two shorted windings are both named" {
  expect check_motor(Damage { windings: [:shorted, none, :shorted] }) fails :bad_windings([
    :shorted(60),
    :ok(200),
    :shorted(60),
  ])
}

test "with two open windings, the third isn't blamed" {
  expect check_motor(Damage { windings: [:open, none, :open] }) fails :bad_windings([
    :unknown,
    :unknown,
    :unknown,
  ])
}

test "a pinched cable is cut in the first tick" {
  with Board = Simulator(Motor { damage: Damage { is_pinched: true } }) {
    expect check(30_000) fails :overcurrent(_)
    expect Board.ticks == 1 and Board.outputs == board.all_floating
  }
}

test judge {
  [360, 400, 360]  => [:ok(160), :ok(200), :ok(200)]
  [359, 400, 359]  => [:shorted(159), :ok(200), :ok(200)]
  [199, 400, 199]  => [:shorted(0), :ok(200), :ok(200)]
  [400, 400, none] => [:conducts, :conducts, :conducts]
}
