import ./array
import ./board { Sensor, Wire }
import ./controller { Kind }
import ./helpers {
  DegreesLate, Interference, Mystery, Onlooker, UsableLimit, expect_truth, first_try, glitch,
  scrambled,
}
import ./simulator { Damage, Motor, SensorDamage, Simulator, WindingDamage }
import ./tries
import ./windings { Milliohms, PairMilliohms, WindingTest }

test "any wiring is found, and each sensor's place to within 0.3°" (mystery: Mystery) {
  with Board = Simulator(mystery.motor()) {
    expect_truth(first_try(8000), mystery)
    expect Board.outputs == board.all_floating
  }
}

test "a low limit gives the same answer" {
  with Board = Simulator(scrambled.motor()) {
    expect_truth(first_try(each(2500, 3000, 5000)), scrambled)
  }
}

type Play = Int where 0 <= it <= 180     // in the wheel's degrees
type Rubbing = Int where 1 <= it <= 300  // in hundredths of a newton-meter

type Mishap =
  | winding(Wire, WindingDamage)
  | sensor(Sensor, SensorDamage)
  | pinch
  | jam
  | lock(Play)
  | brake(Rubbing)

fn Mishap.damage(self) -> Damage {
  var damage = Damage {}
  match self {
    :winding(wire, kind) => damage.windings[Int(wire)] = kind
    :sensor(sensor, kind) => {
      damage.sensors[Int(sensor)] = kind
      if kind is :bridged { damage.sensors[(Int(sensor) + 1) % 3] = kind }
    }
    :pinch => damage.is_pinched = true
    :jam => damage.lock_play = 0.0
    :lock(play) => damage.lock_play = F64(play)
    :brake(rubbing) => damage.brake_torque = F64(rubbing) / 100.0
  }

  damage
}

// Whether the fault names what's damaged, and nothing else.
fn is_fair(fault: Fault, mishap: Mishap, limit: Limit) -> Bool {
  damage = mishap.damage()
  match fault {
    :bad_windings(health) => every i in 0..3 {
      (health[i] is :open | :shorted(_)) == (damage.windings[i] is not none)
    }
    :bad_sensors(health) => every i in 0..3 { (health[i] is :ok) == (damage.sensors[i] is none) }
    :blocked => mishap is :jam | :lock(_) | :brake(_)

    // At full speed, one tick can add 1.5 A. Below 7.5 A that's more than the spin leaves spare.
    :overcurrent(_) => mishap is :pinch or (limit < 7500 and mishap is not :brake(_))

    // A brake makes the rotor trail, which can also push edges past the end of a sweep.
    :sweeps_disagree | :impossible_patterns | :ran_roughly => mishap is :brake(_)
    :hookup_ran_roughly => mishap is :brake(_)
    else => false
  }
}

// Sensors only switch together if they're out of place by the same angle, give or take some sixths
// of a turn. Three angles that were drawn freely would hardly ever do that.
type Slot = Int where -3 <= it < 3

data Placing { slots: [Slot; 3], shift: DegreesLate, inverted: [Bool; 3] }

fn Placing.motor(self) -> Motor {
  degrees_late = array.map(@slots, slot => F64(60 * slot + @shift))
  Motor { inverted: @inverted, degrees_late }
}

// Whether each Sensor is reported as failed.
fn blamed_sensors(motor: Motor, limit: Limit, controller: Controller? = none) -> [Bool; 3] {
  with Board = Simulator(motor) {
    _ = first_try(limit, controller) catch fault {
      expect fault is not :bad_windings(_) | :intermittent
      if fault is :bad_sensors(health) { return array.map(health, found => found is not :ok) }
    }
  }

  [false; 3]
}

test "wherever the sensors sit, just the broken ones are blamed" (
  placing: Placing,
  broken: Sensor,
  limit: UsableLimit,
) {
  kinds: [SensorDamage?; 4] = [none, :stuck_low, :stuck_high, :flickering]
  for kind in kinds {
    var motor = placing.motor()
    motor.damage.sensors[Int(broken)] = kind
    expect blamed_sensors(motor, limit)
      == array.map(motor.damage.sensors, damage => damage is not none)
  }
}

test "two sensor wires that touch are named, even if the sensors are only 5° apart" {
  damage = Damage { sensors: [:bridged, :bridged, none] }
  degrees_late = [120.0 + each(-5.0, 5.0, -60.0, -120.0, -175.0, -180.0), 0.0, 0.0]
  expect blamed_sensors(Motor { degrees_late, damage }, each(2500, 8000)) == [true, true, false]
}

// Notes when the wheel was last left to coast. In a test that passes, that ends its last spin.
type Stopwatch { ticks: Int = 0, was_driving: Bool = false, let_go_at: Int = 0 }

Stopwatch is Board {
  forward cut, wheel_motion

  fn drive(edit self, outputs: board.Outputs) -> board.Reading {
    if replace(edit @was_driving, outputs != board.all_floating) and not @was_driving {
      @let_go_at = @ticks
    }

    @ticks += 1
    Board.drive(outputs)
  }
}

// Damage that comes later than this before the end of the spin may go unseen.
const ticks_to_notice = 2500

const at_full_speed = 210_200  // for the scrambled motor

test "the tests of damage at full speed come just before the spin ends" {
  with Board = Simulator(scrambled.motor()) {
    with Board = Stopwatch {} {
      _ = first_try(8000)
      expect ticks_to_notice <= Board.let_go_at - at_full_speed <= 2 * ticks_to_notice
    }
  }
}

fn try_mishap(
  mystery: Mystery,
  mishap: Mishap,
  healthy_ticks: Int,
  limit: Limit = 8000,
  controller: Controller? = none,
) {
  with Board = Simulator(Motor { ..mystery.motor(), damage: mishap.damage(), healthy_ticks }) {
    var stopwatch = Stopwatch {}
    findings = with Board = edit stopwatch { first_try(limit, controller) } catch fault {
      expect is_fair(fault, mishap, limit)
      expect Board.outputs == board.all_floating
      return
    }

    // A light brake is no reason to refuse a table. It can move one of the two readings of an edge
    // by 1° unnoticed, which adds 0.5° to the 0.1° that they're rounded to.
    if mishap is :brake(_) { return expect_truth(findings, mystery, tolerance: 6) }

    expect healthy_ticks + ticks_to_strike(mishap, findings.cruise)
      > stopwatch.let_go_at - ticks_to_notice
    expect_truth(findings, mystery)
  }
}

// A lock does nothing until the wheel has used up its play. A turn of the wheel has 138 edges.
fn ticks_to_strike(mishap: Mishap, cruise: Cruise) -> Int {
  :lock(play) = mishap else return 0
  play * 138 * board.ticks_per_second / (360 * cruise.edges_per_second)
}

test "damage in any stage is blamed on the right part" {
  mishap = each(
    Mishap.winding(:a, :open),
    Mishap.winding(:b, :shorted),
    Mishap.sensor(:h1, :stuck_low),
    Mishap.sensor(:h2, :flickering),
    Mishap.sensor(:h3, :bridged),
    Mishap.pinch,
    Mishap.jam,
    Mishap.lock(10),
    Mishap.lock(90),
  )

  healthy_ticks = each(20_000, 40_000, 90_000, 120_000, 170_000, 185_000, at_full_speed)
  try_mishap(scrambled, mishap, healthy_ticks)
}

test "a sensor that dies at full speed is named, wherever the rotor is" {
  try_mishap(scrambled, :sensor(:h1, :stuck_low), at_full_speed - 25 * each(0..12))
}

type Second = Int where 0 <= it < 30
type TickOfSecond = Int where 0 <= it < board.ticks_per_second

test "damage at any moment never gives a wrong table" (
  mystery: Mystery,
  mishap: Mishap,
  second: Second,
  tick: TickOfSecond,
) {
  try_mishap(mystery, mishap, second * board.ticks_per_second + tick)
}

test "nor does it under any limit that's enough for a table" (
  mystery: Mystery,
  mishap: Mishap,
  second: Second,
  tick: TickOfSecond,
  limit: UsableLimit,
) {
  // The sweeps are slower under a low limit, and at 2.5 A the whole test takes twice as long.
  stretch = if limit < 8000 { 2 } else { 1 }
  try_mishap(mystery, mishap, stretch * (second * board.ticks_per_second + tick), limit)
}

test "a brake that starts to rub in any stage never gives wrong corrections" {
  try_mishap(scrambled, :brake(each(2, 10, 150)), 15_000 * each(0..15))
}

test "a short circuit in any stage is the last tick of the test" {
  healthy_ticks = each(20_000, 60_000, 100_000, 140_000, at_full_speed, 268_000)
  with Board = Simulator(Motor { damage: Damage { is_pinched: true }, healthy_ticks }) {
    expect first_try(8000) fails :overcurrent(_)
    expect Board.ticks == healthy_ticks + 1
  }
}

// A stand whose roller sticks for a while.
type StickyRoller { until_tick: Int, ticks: Int = 0 }

StickyRoller is Board {
  forward cut

  fn drive(edit self, outputs: board.Outputs) -> board.Reading {
    @ticks += 1
    Board.drive(outputs)
  }

  fn wheel_motion(self) -> board.Direction? {
    motion = Board.wheel_motion()
    if @ticks < @until_tick { none } else { motion }
  }
}

test "a fault that has gone by the retest still gives no table" with Board = Simulator(Motor {}) {
  with Board = StickyRoller { until_tick: 70_000 } { expect first_try(8000) fails :blocked }
}

test "a part that fails once, and then passes, isn't blamed" with Board = Simulator(Motor {}) {
  with Board = each(glitch(:flipped_sensor, 80_000), Interference {
    noise: :halved_current,
    from_tick: 0,
    until_tick: 20_000,
  }) {
    expect first_try(8000) fails :intermittent
  }
}

test "one impossible pattern gives no table, from the rest before the spin to the last tick" {
  last_tick = with Board = Simulator(Motor {}) {
    _ = first_try(8000)
    Board.ticks
  }

  with Board = Simulator(Motor {}) {
    with Board = glitch(:impossible_pattern, each(190_000, 200_000, 230_000, 260_000, last_tick)) {
      expect first_try(8000) fails :impossible_patterns
    }

    expect Board.outputs == board.all_floating
  }
}

test "it only costs the try that it came in" with Board = Simulator(Motor {}) {
  with Board = glitch(:impossible_pattern, 200_000) {
    outcome = tries.run(8000, none, 2)
    expect outcome.earlier[0] == :impossible_patterns and outcome.verdict is :accepted(_)
  }
}

test "a sensor that fails while the wheel coasts is named" {
  mishap = Mishap.sensor(each(Sensor.all), each(:stuck_low, :stuck_high))
  motor = Motor { ..scrambled.motor(), damage: mishap.damage(), healthy_ticks: 225_000 }
  expect blamed_sensors(motor, 8000)
    == array.map(motor.damage.sensors, damage => damage is not none)
}

// Either measurement may be the wrong one, and the first can't be repeated. A wrong first one
// doubles the test current, so this needs a high limit to get through the spin.
test "windings whose resistance all seems to change aren't blamed"
    with Board = Simulator(Motor {}) {
  with Board = each(
    Interference { noise: :halved_current, from_tick: 0, until_tick: 80_000 },
    Interference { noise: :halved_current, from_tick: 230_000, until_tick: 1_000_000 },
  ) {
    expect first_try(30_000) fails :resistance_changed
  }
}

// Each of these once had a winding called shorted, because its rotor was still swinging.
test "a healthy motor isn't blamed for where its rotor stopped" {
  (mystery, limit) = each(
    (Mystery { phases: 2, halls: 4, inverted: [true; 3], late: [-4, 3, 5] }, 8000),
    (Mystery { phases: 0, halls: 5, inverted: [false; 3], late: [-7, 14, 6] }, 15_000),
  )

  with Board = Simulator(mystery.motor()) { expect_truth(first_try(limit), mystery) }
}

test "a brake that starts to rub between the sweeps gives no table" {
  damage = Damage { brake_torque: each(0.1, 1.5) }
  with Board =
      Simulator(Motor { damage, healthy_ticks: each(100_000, 105_000, 110_000, 115_000) }) {
    expect first_try(8000) fails :sweeps_disagree
  }
}

// At 2 A even a healthy motor's sweeps disagree, so the winding breaks during the first retest.
test "damage that appears during a retest is still named" {
  damage = Damage { windings: [:open, none, none] }
  with Board = Simulator(Motor { damage, healthy_ticks: 750_000 }) {
    expect first_try(2000) fails :bad_windings([:open, :conducts, :conducts])
  }
}

// Checks each powered tick of the second spin against a controller that's wired with this hookup.
type Witness {
  controller: Controller,
  wired: Hookup,
  from_tick: Int,
  ticks: Int = 0,
  pattern: Pattern = 0,
  edges: Int = 0,
  began_at: Int? = none,
}

Witness is Board {
  forward cut, wheel_motion

  fn drive(edit self, outputs: board.Outputs) -> board.Reading {
    @ticks += 1
    reading = Board.drive(outputs)
    if @ticks > @from_tick and @edges < spin.edges and outputs != board.all_floating {
      pair = @controller.rows[@wired.sensors.levels(@pattern)] else panic("the controller is off")
      for i, pin in @wired.power.pins {
        expect (outputs[i] is none) == (pin != pair.high and pin != pair.low)
        expect (outputs[i] == 0) == (pin == pair.low)
      }

      if @began_at is none { @began_at = @ticks }
      if reading.pattern != @pattern { @edges += 1 }
    }

    @pattern = reading.pattern
    reading
  }
}

test "the second spin starts from rest, and switches as the controller would, right at each edge" {
  controller = Kind.sixty.standard()
  wired = Hookup { power: :bgy, sensors: :ygb }
  var witness = Witness { controller, wired, from_tick: at_full_speed + 2 * ticks_to_notice }
  with Board = Onlooker { simulator: Simulator(scrambled.motor()) } {
    with Board = edit witness { expect first_try(8000, controller).advice == :use(wired) }
    expect witness.edges == spin.edges
    expect witness.began_at == Board.restarts[0].tick
    expect Board.restarts[0].still_ticks > board.ticks_per_second
    expect Board.simulator.outputs == board.all_floating
  }
}

// Returns the findings, and how many ticks the test took.
fn run_timed(motor: Motor, controller: Controller?) -> (Findings, Int) {
  with Board = Simulator(motor) { (first_try(8000, controller), Board.ticks) }
}

test "a controller changes nothing but the advice, and only a hookup makes the test longer" (
  mystery: Mystery,
  kind: Kind,
) {
  (alone, ticks_alone) = run_timed(mystery.motor(), none)
  (findings, ticks) = run_timed(mystery.motor(), kind.standard())
  expect Findings { ..findings, advice: none } == alone
  if findings.advice is some(:use(_)) {
    expect ticks > ticks_alone
  } else {
    expect ticks == ticks_alone
  }
}

test "at the default limit, sensors that are up to 15° out in any direction get a hookup" {
  degrees_late = [each(-15.0, 0.0, 15.0), each(-15.0, 0.0, 15.0), each(-15.0, 15.0)]
  (findings, _) = run_timed(Motor { degrees_late }, Kind.one_twenty.standard())
  expect findings.advice == :use(Hookup { power: :ygb, sensors: :ygb })
}

const at_full_speed_again = 266_000  // for the scrambled motor

test "the tests of damage in the second spin come just before it ends" {
  with Board = Simulator(scrambled.motor()) {
    with Board = Stopwatch {} {
      _ = first_try(8000, scrambled.kind().standard())
      expect ticks_to_notice <= Board.let_go_at - at_full_speed_again <= 2 * ticks_to_notice
    }
  }
}

test "damage between the spins or during the second is blamed on the right part" {
  mishap = each(
    Mishap.winding(:a, :open),
    Mishap.winding(:b, :shorted),
    Mishap.sensor(:h1, :stuck_low),
    Mishap.sensor(:h2, :flickering),
    Mishap.sensor(:h3, :bridged),
    Mishap.pinch,
    Mishap.jam,
  )

  healthy_ticks = each(240_000, 255_000, at_full_speed_again)
  try_mishap(scrambled, mishap, healthy_ticks, controller: scrambled.kind().standard())
}

test "a sensor that fails while the wheel coasts after the second spin is named" {
  mishap = Mishap.sensor(each(Sensor.all), each(:stuck_low, :stuck_high))
  motor = Motor { ..scrambled.motor(), damage: mishap.damage(), healthy_ticks: 281_000 }
  expect blamed_sensors(motor, 8000, scrambled.kind().standard())
    == array.map(motor.damage.sensors, damage => damage is not none)
}

test "one impossible pattern gives no hookup, from the end of the first spin to the last tick" {
  controller = Kind.one_twenty.standard()
  (_, last_tick) = run_timed(Motor {}, controller)
  with Board = Simulator(Motor {}) {
    with Board = glitch(:impossible_pattern, each(230_000, 247_000, 260_000, 290_000, last_tick)) {
      expect first_try(8000, controller) fails :impossible_patterns
    }
  }
}

test "a surge that only the controller's table causes is put down to it" {
  motor = Motor { degrees_late: [-15.0, 0.0, 15.0] }
  with Board = Simulator(motor) { expect first_try(4000).advice is none }
  with Board = Simulator(motor) {
    expect first_try(4000, Kind.one_twenty.standard()) fails :hookup_ran_roughly
    expect Board.outputs == board.all_floating
  }
}

test "a surge in the first spin isn't" {
  with Board = Simulator(Motor {}) {
    with Board = glitch(:surge, 200_000) {
      expect first_try(8000, Kind.one_twenty.standard()) fails :ran_roughly
    }
  }
}

type LongSecond = Int where 0 <= it < 36

test "with a controller, damage at any moment never gives a wrong table either" (
  mystery: Mystery,
  mishap: Mishap,
  second: LongSecond,
  tick: TickOfSecond,
) {
  // Small corrections leave a hookup to try.
  tame = Mystery { ..mystery, late: array.map(mystery.late, degrees => degrees * 3 / 5) }
  healthy_ticks = second * board.ticks_per_second + tick
  try_mishap(tame, mishap, healthy_ticks, controller: tame.kind().standard())
}

fn passed_with(milliohms: [Milliohms; 3]) -> Baseline {
  [a, b, c] = milliohms
  :tried(WindingTest { pairs: [a + b, b + c, c + a], verdict: :passed(milliohms) })
}

fn failed_with(pairs: PairMilliohms, fault: Fault = :unsteady) -> Baseline {
  :tried(WindingTest { pairs, verdict: :failed(fault) })
}

test "the first try keeps its opening winding test, whatever it finds later" {
  (healthy_ticks, expected) = each(
    (0, failed_with([500, 400, 500], :bad_windings([:bad_contact(300), :ok(200), :ok(200)]))),
    (
      20_000,
      failed_with([400, 400, 500], :bad_windings([:bad_contact(250), :ok(150), :bad_contact(250)])),
    ),
    (100_000, passed_with([200; 3])),
  )

  damage = Damage { plug_milliohms: [100, 0, 0] }
  var baseline = Baseline.untried
  with Board = Simulator(Motor { damage, healthy_ticks }) {
    expect try_once(8000, none, edit baseline) fails :bad_windings(_)
  }

  expect baseline == expected
}

test "a later try is refused if any wire has under 80% of its first resistance" {
  var first: [Milliohms; 3] = [210; 3]
  first[each(0..3)] = 251
  var baseline = passed_with(first)
  with Board = Simulator(Motor {}) {
    expect try_once(8000, none, edit baseline) fails :resistance_changed
    expect Board.outputs == board.all_floating
  }

  expect baseline == passed_with(first)
}

test "or if any pair has changed by over 20%, whether or not the first test passed" {
  var pairs: PairMilliohms = [none; 3]
  pairs[each(0..3)] = each(319, 501)
  verdict: windings.Verdict = each(:failed(:unsteady), :passed([200; 3]))
  var baseline = Baseline.tried(WindingTest { pairs, verdict })
  with Board = Simulator(Motor {}) {
    expect try_once(8000, none, edit baseline) fails :resistance_changed
    expect Board.ticks < 90_000  // It didn't go on to the sweeps.
  }
}

test "or if a pair only passes 20% in the later try's closing test" {
  var baseline = passed_with([180; 3])
  damage = Damage { plug_milliohms: [30; 3] }
  with Board = Simulator(Motor { damage, healthy_ticks: 230_000 }) {
    expect try_once(8000, none, edit baseline) fails :resistance_changed
  }
}

test "but not at 20% either way, after a change of proportions, or with nothing to compare" {
  earlier = each(
    passed_with([250; 3]),
    passed_with([160; 3]),
    passed_with([240, 200, 200]),
    failed_with([500, 320, none]),
    failed_with([none; 3]),
  )

  var baseline = copy earlier
  with Board = Simulator(scrambled.motor()) {
    expect_truth(try_once(8000, none, edit baseline), scrambled)
  }

  expect baseline == earlier
}

test "a first test that's cut short keeps the pairs that it had measured" {
  var baseline = Baseline.untried
  with Board = Simulator(Motor { damage: Damage { is_pinched: true }, healthy_ticks: 20_000 }) {
    expect try_once(8000, none, edit baseline) fails :overcurrent(_)
  }

  expect baseline is :tried(first)
    and first.pairs == [400, none, none]
    and first.verdict is :failed(:overcurrent(_))
}

test "a winding that fails a later try's opening test is named, and not just called changed" {
  var baseline = passed_with([200; 3])
  with Board = Simulator(Motor { damage: Damage { windings: [none, :shorted, none] } }) {
    expect try_once(8000, none, edit baseline) fails :bad_windings([:ok(_), :shorted(60), :ok(_)])
  }
}
