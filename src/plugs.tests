// Whole tests of motors whose power plugs are corroded.
import ./array
import ./board { Board }
import ./identify
import ./power { Limit }
import ./simulator { Damage, Motor, Simulator }

type Corrosion = Int where 1 <= it <= 1000
type Condition = clean | corroded(Corrosion) | shorted
type UsableLimit = Int where 2500 <= it <= 30_000
type Tick = Int where 0 <= it < 30 * board.ticks_per_second

fn motor_with(wires: [Condition; 3], healthy_ticks: Int = 0) -> Motor {
  var damage = Damage {}
  for i, condition in wires {
    match condition {
      :clean => {}
      :corroded(milliohms) => damage.plug_milliohms[i] = milliohms
      :shorted => damage.windings[i] = :shorted
    }
  }

  Motor { damage, healthy_ticks }
}

// Whether each Wire's winding is reported as failed.
fn blamed_windings(motor: Motor, limit: Limit) -> [Bool; 3] {
  with Board = Simulator(motor) {
    _ = identify.run(limit) catch fault {
      expect fault is not :bad_sensors(_)
      if fault is :bad_windings(health) { return array.map(health, found => found.has_failed()) }
    }
  }

  [false; 3]
}

test "whatever the state of the plugs, just the shorted windings are blamed" (
  wires: [Condition; 3],
  limit: UsableLimit,
) {
  shorted = array.map(wires, condition => condition is :shorted)

  // Three windings that are shorted alike look like another motor.
  expect blamed_windings(motor_with(wires), limit)
    == if shorted == [true; 3] { [false; 3] } else { shorted }
}

test "nor is a winding that works blamed under a low limit, or when the damage comes later" (
  wires: [Condition; 3],
  limit: Limit,
  healthy_ticks: Tick,
) {
  for i, is_blamed in blamed_windings(motor_with(wires, healthy_ticks), limit) {
    if is_blamed { expect wires[i] is :shorted }
  }
}

// If it comes between two pairs' measurements, the first test takes another wire for corroded too.
test "a contact that goes bad in any stage is named, and no other" {
  with Board = Simulator(motor_with([:corroded(100), :clean, :clean], 15_000 * each(1..19))) {
    expect identify.run(8000) fails :bad_windings([:bad_contact(300), :ok(200), :ok(200)])
  }
}
