// Whole tests of motors that are damaged, or come to be during the test.
import ./array
import ./board { Board, Sensor, Wire }
import ./controller { Controller }
import ./fault { Fault }
import ./helpers { DegreesLate, Mystery, UsableLimit, expect_truth, first_try, scrambled }
import ./power { Limit }
import ./simulator { Damage, Motor, SensorDamage, Simulator, WindingDamage }
import ./spin { Cruise }

type Play = Int where 0 <= it <= 180     // in the wheel's degrees
type Rubbing = Int where 1 <= it <= 300  // in hundredths of a newton-meter

type Mishap =
  | winding(Wire, WindingDamage)
  | sensor(Sensor, SensorDamage)
  | pinch
  | jam
  | lock(Play)
  | brake(Rubbing)

fn Mishap.damage(self) -> Damage {
  var damage = Damage {}
  match self {
    :winding(wire, kind) => damage.windings[Int(wire)] = kind
    :sensor(sensor, kind) => {
      damage.sensors[Int(sensor)] = kind
      if kind is :bridged { damage.sensors[(Int(sensor) + 1) % 3] = kind }
    }
    :pinch => damage.is_pinched = true
    :jam => damage.lock_play = 0.0
    :lock(play) => damage.lock_play = F64(play)
    :brake(rubbing) => damage.brake_torque = F64(rubbing) / 100.0
  }

  damage
}

// Whether the fault names what's damaged, and nothing else.
fn is_fair(fault: Fault, mishap: Mishap, limit: Limit) -> Bool {
  damage = mishap.damage()
  match fault {
    :bad_windings(health) => every i in 0..3 {
      (health[i] is :open | :shorted(_)) == (damage.windings[i] is not none)
    }
    :bad_sensors(health) => every i in 0..3 { (health[i] is :ok) == (damage.sensors[i] is none) }
    :blocked => mishap is :jam | :lock(_) | :brake(_)

    // At full speed, one tick can add 1.5 A. Below 7.5 A that's more than the spin leaves spare.
    :overcurrent(_) => mishap is :pinch or (limit < 7500 and mishap is not :brake(_))

    // A brake makes the rotor trail, which can also push edges past the end of a sweep.
    :sweeps_disagree | :impossible_patterns | :ran_roughly => mishap is :brake(_)
    :hookup_ran_roughly => mishap is :brake(_)
    else => false
  }
}

// Sensors only switch together if they're out of place by the same angle, give or take some sixths
// of a turn. Three angles that were drawn freely would hardly ever do that.
type Slot = Int where -3 <= it < 3

data Placing { slots: [Slot; 3], shift: DegreesLate, inverted: [Bool; 3] }

fn Placing.motor(self) -> Motor {
  degrees_late = array.map(@slots, slot => F64(60 * slot + @shift))
  Motor { inverted: @inverted, degrees_late }
}

// Whether each Sensor is reported as failed.
fn blamed_sensors(motor: Motor, limit: Limit, controller: Controller? = none) -> [Bool; 3] {
  with Board = Simulator(motor) {
    _ = first_try(limit, controller) catch fault {
      expect fault is not :bad_windings(_) | :intermittent
      if fault is :bad_sensors(health) { return array.map(health, found => found is not :ok) }
    }
  }

  [false; 3]
}

test "wherever the sensors sit, just the broken ones are blamed" (
  placing: Placing,
  broken: Sensor,
  limit: UsableLimit,
) {
  kinds: [SensorDamage?; 4] = [none, :stuck_low, :stuck_high, :flickering]
  for kind in kinds {
    var motor = placing.motor()
    motor.damage.sensors[Int(broken)] = kind
    expect blamed_sensors(motor, limit)
      == array.map(motor.damage.sensors, damage => damage is not none)
  }
}

test "two sensor wires that touch are named, even if the sensors are only 5° apart" {
  damage = Damage { sensors: [:bridged, :bridged, none] }
  degrees_late = [120.0 + each(-5.0, 5.0, -60.0, -120.0, -175.0, -180.0), 0.0, 0.0]
  expect blamed_sensors(Motor { degrees_late, damage }, each(2500, 8000)) == [true, true, false]
}

// Notes when the wheel was last left to coast. In a test that passes, that ends its last spin.
type Stopwatch { ticks: Int = 0, was_driving: Bool = false, let_go_at: Int = 0 }

Stopwatch is Board {
  forward cut, wheel_motion

  fn drive(edit self, outputs: board.Outputs) -> board.Reading {
    if replace(edit @was_driving, outputs != board.all_floating) and not @was_driving {
      @let_go_at = @ticks
    }

    @ticks += 1
    Board.drive(outputs)
  }
}

// Damage that comes later than this before the end of the spin may go unseen.
const ticks_to_notice = 2500

const at_full_speed = 210_200  // for the scrambled motor

test "the tests of damage at full speed come just before the spin ends" {
  with Board = Simulator(scrambled.motor()) {
    with Board = Stopwatch {} {
      _ = first_try(8000)
      expect ticks_to_notice <= Board.let_go_at - at_full_speed <= 2 * ticks_to_notice
    }
  }
}

fn try_mishap(
  mystery: Mystery,
  mishap: Mishap,
  healthy_ticks: Int,
  limit: Limit = 8000,
  controller: Controller? = none,
) {
  with Board = Simulator(Motor { ..mystery.motor(), damage: mishap.damage(), healthy_ticks }) {
    var stopwatch = Stopwatch {}
    findings = with Board = edit stopwatch { first_try(limit, controller) } catch fault {
      expect is_fair(fault, mishap, limit)
      expect Board.outputs == board.all_floating
      return
    }

    // A light brake is no reason to refuse a table. It can move one of the two readings of an edge
    // by 1° unnoticed, which adds 0.5° to the 0.1° that they're rounded to.
    if mishap is :brake(_) { return expect_truth(findings, mystery, tolerance: 6) }

    expect healthy_ticks + ticks_to_strike(mishap, findings.cruise)
      > stopwatch.let_go_at - ticks_to_notice
    expect_truth(findings, mystery)
  }
}

// A lock does nothing until the wheel has used up its play. A turn of the wheel has 138 edges.
fn ticks_to_strike(mishap: Mishap, cruise: Cruise) -> Int {
  :lock(play) = mishap else return 0
  play * 138 * board.ticks_per_second / (360 * cruise.edges_per_second)
}

test "damage in any stage is blamed on the right part" {
  mishap = each(
    Mishap.winding(:a, :open),
    Mishap.winding(:b, :shorted),
    Mishap.sensor(:h1, :stuck_low),
    Mishap.sensor(:h2, :flickering),
    Mishap.sensor(:h3, :bridged),
    Mishap.pinch,
    Mishap.jam,
    Mishap.lock(10),
    Mishap.lock(90),
  )

  healthy_ticks = each(20_000, 40_000, 90_000, 120_000, 170_000, 185_000, at_full_speed)
  try_mishap(scrambled, mishap, healthy_ticks)
}

test "a sensor that dies at full speed is named, wherever the rotor is" {
  try_mishap(scrambled, :sensor(:h1, :stuck_low), at_full_speed - 25 * each(0..12))
}

type Second = Int where 0 <= it < 30
type TickOfSecond = Int where 0 <= it < board.ticks_per_second

test "damage at any moment never gives a wrong table" (
  mystery: Mystery,
  mishap: Mishap,
  second: Second,
  tick: TickOfSecond,
) {
  try_mishap(mystery, mishap, second * board.ticks_per_second + tick)
}

test "damage at any moment never gives a wrong table, under any usable limit" (
  mystery: Mystery,
  mishap: Mishap,
  second: Second,
  tick: TickOfSecond,
  limit: UsableLimit,
) {
  // The sweeps are slower under a low limit, and at 2.5 A the whole test takes twice as long.
  stretch = if limit < 8000 { 2 } else { 1 }
  try_mishap(mystery, mishap, stretch * (second * board.ticks_per_second + tick), limit)
}

test "a brake that starts to rub in any stage never gives wrong corrections" {
  try_mishap(scrambled, :brake(each(2, 10, 150)), 15_000 * each(0..15))
}

test "a brake that starts to rub between the sweeps gives no table" {
  damage = Damage { brake_torque: each(0.1, 1.5) }
  with Board =
      Simulator(Motor { damage, healthy_ticks: each(100_000, 105_000, 110_000, 115_000) }) {
    expect first_try(8000) fails :sweeps_disagree
  }
}

test "a sensor that fails while the wheel coasts is named" {
  mishap = Mishap.sensor(each(Sensor.all), each(:stuck_low, :stuck_high))
  motor = Motor { ..scrambled.motor(), damage: mishap.damage(), healthy_ticks: 225_000 }
  expect blamed_sensors(motor, 8000)
    == array.map(motor.damage.sensors, damage => damage is not none)
}

test "a short circuit in any stage is the last tick of the test" {
  healthy_ticks = each(20_000, 60_000, 100_000, 140_000, at_full_speed, 268_000)
  with Board = Simulator(Motor { damage: Damage { is_pinched: true }, healthy_ticks }) {
    expect first_try(8000) fails :overcurrent(_)
    expect Board.ticks == healthy_ticks + 1
  }
}

const at_full_speed_again = 266_000  // for the scrambled motor

test "the tests of damage in the second spin come just before it ends" {
  with Board = Simulator(scrambled.motor()) {
    with Board = Stopwatch {} {
      _ = first_try(8000, scrambled.kind().standard())
      expect ticks_to_notice <= Board.let_go_at - at_full_speed_again <= 2 * ticks_to_notice
    }
  }
}

test "damage between the spins or during the second is blamed on the right part" {
  mishap = each(
    Mishap.winding(:a, :open),
    Mishap.winding(:b, :shorted),
    Mishap.sensor(:h1, :stuck_low),
    Mishap.sensor(:h2, :flickering),
    Mishap.sensor(:h3, :bridged),
    Mishap.pinch,
    Mishap.jam,
  )

  healthy_ticks = each(240_000, 255_000, at_full_speed_again)
  try_mishap(scrambled, mishap, healthy_ticks, controller: scrambled.kind().standard())
}

test "a sensor that fails while the wheel coasts after the second spin is named" {
  mishap = Mishap.sensor(each(Sensor.all), each(:stuck_low, :stuck_high))
  motor = Motor { ..scrambled.motor(), damage: mishap.damage(), healthy_ticks: 281_000 }
  expect blamed_sensors(motor, 8000, scrambled.kind().standard())
    == array.map(motor.damage.sensors, damage => damage is not none)
}

type LongSecond = Int where 0 <= it < 36

test "with a controller, damage at any moment never gives a wrong table" (
  mystery: Mystery,
  mishap: Mishap,
  second: LongSecond,
  tick: TickOfSecond,
) {
  // Small corrections leave a hookup to try.
  tame = Mystery { ..mystery, late: array.map(mystery.late, degrees => degrees * 3 / 5) }
  healthy_ticks = second * board.ticks_per_second + tick
  try_mishap(tame, mishap, healthy_ticks, controller: tame.kind().standard())
}
