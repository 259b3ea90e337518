import ./simulator { Damage, Motor, SensorDamage, Simulator, Winding }

fn sweep_motor(motor: Motor) -> Sweeps {
  with Board = Simulator(motor) {
    both_ways(Strength { amplitude: 222, milliohms: [200; 3] }, 8000)
  }
}

test "a sweep meets the six patterns in order, each a little after its place" {
  sweeps = sweep_motor(Motor {})
  expect sweeps.forward.first_turn.map(seen => seen.pattern)
    == [0b101, 0b100, 0b110, 0b010, 0b011, 0b001]
  expect sweeps.backward.first_turn.map(seen => seen.pattern)
    == [0b001, 0b011, 0b010, 0b110, 0b100, 0b101]
  for i, seen in sweeps.forward.first_turn { expect 100 < seen.at - i * angle.sixth < 200 }
}

test "each wire's current is noted in each half turn, whichever way the field turns" {
  windings: [Winding; 3] = each([:u, :v, :w], [:v, :u, :w])
  weak = each(0..3)
  var damage = Damage {}
  damage.plug_milliohms[weak] = 30
  sweeps = sweep_motor(Motor { windings, damage })
  for one in [sweeps.forward, sweeps.backward] {
    for milliamps in one.milliamps {
      for i, own in milliamps {
        expect if i == weak { 3300 < own < 3450 } else { 3550 < own < 3700 }
      }
    }
  }
}

test "the order of the power wires is found" {
  expect sweep_motor(Motor { windings: [:v, :w, :u] }).order == :abc
  expect sweep_motor(Motor { windings: [:v, :u, :w] }).order == :acb
}

test "a failed sensor is named, and the others aren't" {
  sensor = each(0..3)
  (kind, health): (SensorDamage, recorder.Health) =
    each((:stuck_low, :stuck_low), (:stuck_high, :stuck_high), (:flickering, :erratic))
  var damage = Damage {}, expected = [recorder.Health.ok; 3]
  damage.sensors[sensor] = kind
  expected[sensor] = health
  expect sweep_motor(Motor { damage }) fails :bad_sensors(expected)
}

test "two sensor wires that touch are both named" {
  damage = Damage { sensors: [:bridged, none, :bridged] }
  expect sweep_motor(Motor { damage }) fails :bad_sensors([:bridged(:h3), :ok, :bridged(:h1)])
}

test "a locked wheel isn't taken for dead sensors, however far it rocks" {
  damage = Damage { lock_play: each(0.0, 1.0, 3.0, 8.0, 20.0, 40.0) }
  expect sweep_motor(Motor { damage }) fails :blocked
}

test "unplugged sensors aren't taken for a locked wheel" {
  damage = Damage { sensors: [:stuck_high; 3] }
  expect sweep_motor(Motor { damage }) fails :bad_sensors([:stuck_high, :stuck_high, :stuck_high])
}
