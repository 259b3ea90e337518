import ./board { Sensor, Wire }
import ./simulator { Damage, Motor, SensorDamage, Simulator, Winding, WindingDamage }
import ./wiring

const arrangements: [[Winding; 3]; 6] = [
  [:u, :v, :w],
  [:v, :w, :u],
  [:w, :u, :v],
  [:u, :w, :v],
  [:v, :u, :w],
  [:w, :v, :u],
]

type Arrangement = Int where 0 <= it < 6
type Shift = Int where -25 <= it <= 25

data Mystery { phases: Arrangement, halls: Arrangement, inverted: [Bool; 3], late: [Shift; 3] }

fn Mystery.motor(self) -> Motor {
  Motor {
    windings: arrangements[@phases],
    sensors: arrangements[@halls],
    inverted: @inverted,
    degrees_late: [F64(@late[0]), F64(@late[1]), F64(@late[2])],
  }
}

fn expect_truth(findings: Findings, mystery: Mystery) {
  motor = mystery.motor()
  expect findings.survey.order == if mystery.phases < 3 { :abc } else { :acb }
  for i, sensor in Sensor.all {
    found = wiring.of_sensor(sensor, findings.survey.agreed, findings.survey.order)
    expect motor.windings[Int(found.wire)] == motor.sensors[i]
    expect found.is_inverted == motor.inverted[i]
    expect (Int(found.late) - 10 * mystery.late[i]).abs() <= 3
  }
}

test "any wiring is found, and each sensor's place to within 0.3°" (mystery: Mystery) {
  with Board = Simulator(mystery.motor()) {
    expect_truth(run(8000), mystery)
    expect Board.outputs == board.all_floating
  }
}

const scrambled = Mystery { phases: 4, halls: 2, inverted: [false, true, false], late: [12, 0, -7] }

test "a low limit gives the same answer" {
  with Board = Simulator(scrambled.motor()) { expect_truth(run(each(2500, 3000, 5000)), scrambled) }
}

type Mishap = winding(Wire, WindingDamage) | sensor(Sensor, SensorDamage) | pinch | jam

fn Mishap.damage(self) -> Damage {
  var damage = Damage {}
  match self {
    :winding(wire, kind) => damage.windings[Int(wire)] = kind
    :sensor(sensor, kind) => {
      damage.sensors[Int(sensor)] = kind
      if kind is :bridged { damage.sensors[(Int(sensor) + 1) % 3] = kind }
    }
    :pinch => damage.is_pinched = true
    :jam => damage.lock_play = 0.0
  }

  damage
}

// Whether the fault names what's damaged, and nothing else.
fn is_fair(fault: Fault, mishap: Mishap) -> Bool {
  damage = mishap.damage()
  match fault {
    :bad_windings(health) => every i in 0..3 {
      (health[i] is :open | :shorted(_)) == (damage.windings[i] is not none)
    }
    :bad_sensors(health) => every i in 0..3 { (health[i] is :ok) == (damage.sensors[i] is none) }
    :blocked => mishap is :jam
    :overcurrent(_) => mishap is :pinch
    else => false
  }
}

// The spin test ends about 2,500 ticks later, and damage after that may go unseen.
const at_full_speed = 200_000

fn try_mishap(mystery: Mystery, mishap: Mishap, healthy_ticks: Int) {
  with Board = Simulator(Motor { ..mystery.motor(), damage: mishap.damage(), healthy_ticks }) {
    findings = run(8000) catch fault {
      expect is_fair(fault, mishap)
      expect Board.outputs == board.all_floating
      return
    }

    expect healthy_ticks > at_full_speed
    expect_truth(findings, mystery)
  }
}

test "damage in any stage is blamed on the right part" {
  mishap = each(
    Mishap.winding(:a, :open),
    Mishap.winding(:b, :shorted),
    Mishap.sensor(:h1, :stuck_low),
    Mishap.sensor(:h2, :flickering),
    Mishap.sensor(:h3, :bridged),
    Mishap.pinch,
    Mishap.jam,
  )

  try_mishap(scrambled, mishap, each(20_000, 40_000, 90_000, 140_000, 170_000, at_full_speed))
}

test "a sensor that dies at full speed is named, wherever the rotor is" {
  try_mishap(scrambled, :sensor(:h1, :stuck_low), at_full_speed - 25 * each(0..12))
}

type Second = Int where 0 <= it < 30
type Tick = Int where 0 <= it < board.ticks_per_second

test "damage at any moment never gives a wrong table" (
  mystery: Mystery,
  mishap: Mishap,
  second: Second,
  tick: Tick,
) {
  try_mishap(mystery, mishap, second * board.ticks_per_second + tick)
}

test "a short circuit in any stage is the last tick of the test" {
  healthy_ticks = each(20_000, 60_000, 140_000, 200_000, 280_000)
  with Board = Simulator(Motor { damage: Damage { is_pinched: true }, healthy_ticks }) {
    expect run(8000) fails :overcurrent(_)
    expect Board.ticks == healthy_ticks + 1
  }
}

test "a fault that has gone by the retest still gives no table" with Board = Simulator(Motor {}) {
  for _ in 0..2 { Board.wheel_motion.answer_next(none) }
  expect run(8000) fails :blocked
}
