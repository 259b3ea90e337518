// Whole tests of motors whose power plugs are corroded.
import ./array
import ./board { Board, Sensor, Wire }
import ./fault { Fault }
import ./helpers { DegreesLate, UsableLimit, first_try }
import ./identify { Findings }
import ./options { Corrosion }
import ./power { Limit }
import ./report
import ./simulator { BadSpell, Damage, Motor, Simulator, Wheel }

type Condition = clean | corroded(Corrosion) | shorted
type TickInOneTry = Int where 0 <= it < 30 * board.ticks_per_second

fn motor_with(wires: [Condition; 3], healthy_ticks: Int = 0) -> Motor {
  var damage = Damage {}
  for i, condition in wires {
    match condition {
      :clean => {}
      :corroded(milliohms) => damage.plug_milliohms[i] = milliohms
      :shorted => damage.windings[i] = :shorted
    }
  }

  Motor { damage, healthy_ticks }
}

// Whether each Wire's winding is reported as failed.
fn blamed_windings(motor: Motor, limit: Limit) -> [Bool; 3] {
  with Board = Simulator(motor) {
    _ = first_try(limit) catch fault {
      expect fault is not :bad_sensors(_)
      if fault is :bad_windings(health) { return array.map(health, found => found.has_failed()) }
    }
  }

  [false; 3]
}

test "whatever the state of the plugs, just the shorted windings are blamed" (
  wires: [Condition; 3],
  limit: UsableLimit,
) {
  shorted = array.map(wires, condition => condition is :shorted)

  // Three windings that are shorted alike look like another motor.
  expect blamed_windings(motor_with(wires), limit)
    == if shorted == [true; 3] { [false; 3] } else { shorted }
}

test "a winding that works isn't blamed under a low limit, or when the damage comes later" (
  wires: [Condition; 3],
  limit: Limit,
  healthy_ticks: TickInOneTry,
) {
  for i, is_blamed in blamed_windings(motor_with(wires, healthy_ticks), limit) {
    if is_blamed { expect wires[i] is :shorted }
  }
}

// If it comes between two pairs' measurements, the first test takes another wire for corroded too.
test "a contact that goes bad in any stage is named, and no other" {
  with Board = Simulator(motor_with([:corroded(100), :clean, :clean], 15_000 * each(1..19))) {
    expect first_try(8000) fails :bad_windings([:bad_contact(300), :ok(200), :ok(200)])
  }
}

type PassableExcess = Int where 0 <= it <= 24

// A motor whose resistances are even enough for a table. Each Wire has `excess` percent more than
// its winding and the corrosion that all the plugs share.
data Weathered {
  common: Corrosion?,
  excess: [PassableExcess; 3],
  is_mirrored: Bool,
  late: [DegreesLate; 3],
}

fn Weathered.motor(self, healthy_ticks: Int = 0) -> Motor {
  milliohms = 200 + (@common else 0)
  Motor {
    windings: if @is_mirrored { [:v, :u, :w] } else { [:u, :v, :w] },
    degrees_late: array.map(@late, degrees => F64(degrees)),
    damage: Damage {
      plug_milliohms: array.map(@excess, percent => milliohms * (100 + percent) / 100 - 200),
    },
    healthy_ticks,
  }
}

// Each row's correction has to be that of the sensor whose edge leads into it.
fn expect_corrections(findings: Findings, late: [DegreesLate; 3], within_tenths: Int) {
  for position in findings.survey.agreed.in_order {
    row = findings.table.lookup(position.pattern) else panic("each position has a row")
    for i, sensor in Sensor.all {
      if sensor.is_high(position.pattern) != sensor.is_high(row.next) {
        expect (Int(row.next_late) - 10 * late[i]).abs() <= within_tenths
      }
    }
  }
}

// With more resistance in every wire, the rotor's swing takes longer to die away in each sweep.
fn expect_true_table(drawn: Weathered) {
  within_tenths = if drawn.common is none { 5 } else { 10 }
  with Board = Simulator(drawn.motor()) {
    expect_corrections(first_try(8000), drawn.late, within_tenths)
  }
}

test "plugs that are corroded nearly alike give a table, with true corrections" (drawn: Weathered) {
  expect_true_table(drawn)
}

test "three plugs that are badly corroded alike give a table, with true corrections" {
  expect_true_table(Weathered { common: 952, excess: [8; 3], is_mirrored: true, late: [0, 7, 0] })
}

// If the reason says that something failed, that has to allow for a plug.
fn expect_fair_reason(fault: Fault) {
  for line in report.refused(fault).lines() {
    if line.contains("failed") or line.contains("FAILED") { expect line.contains("plug") }
  }
}

type TickInOpeningTest = Int where 0 <= it < 5 * board.ticks_per_second

test "when only plugs are dirty, no reason says that only a sensor or a winding can have failed" (
  slight: Weathered,
  plugs: [Corrosion?; 3],
  healthy_ticks: TickInOpeningTest,
) {
  damage = Damage { plug_milliohms: array.map(plugs, milliohms => milliohms else 0) }
  for motor in [slight.motor(healthy_ticks), Motor { damage, healthy_ticks }] {
    with Board = Simulator(motor) {
      _ = first_try(8000) catch fault { expect_fair_reason(fault) }
    }
  }
}

fn expect_no_false_table(drawn: Weathered, healthy_ticks: Int, limit: Limit) {
  with Board = Simulator(drawn.motor(healthy_ticks)) {
    findings = first_try(limit) catch fault {
      expect not fault.blames_parts()
      return
    }

    expect_corrections(findings, drawn.late, within_tenths: 10)
  }
}

test "whenever plugs corrode, no correction is over 1° out" (
  drawn: Weathered,
  healthy_ticks: TickInOneTry,
  limit: UsableLimit,
) {
  expect_no_false_table(drawn, healthy_ticks, limit)
}

// The sweeps can't notice these, since they all see the same field.
test "a plug that corrodes in the opening test, or just after it, puts no correction over 1° out" {
  var drawn = Weathered { common: none, excess: [0; 3], is_mirrored: false, late: [15; 3] }
  drawn.excess[each(0..3)] = each(2, 3, 6)
  expect_no_false_table(drawn, each(20_000, 35_000, 50_000), 8000)
}

test "a plug that's worse throughout the sweeps, and then recovers, gives no table" {
  bad_spell = BadSpell {
    wire: :a,
    milliohms: each(200, 30),
    from_tick: 46_000,
    until_tick: 195_000,
  }

  with Board = Simulator(Motor { bad_spell }) { expect first_try(8000) fails :resistance_changed }
}

fn expect_true_or_none(drawn: Weathered, bad_spell: BadSpell, limit: Limit = 8000) {
  with Board = Simulator(Motor { ..drawn.motor(), bad_spell }) {
    findings = first_try(limit) catch fault {
      if fault is :bad_windings(health) { expect not health.any(found => found.has_failed()) }
      expect fault is not :bad_sensors(_)
      return
    }

    expect_corrections(findings, drawn.late, within_tenths: 10)
  }
}

test "whenever a plug gets worse and recovers, and by however much, no correction is over 1° out" (
  drawn: Weathered,
  wire: Wire,
  milliohms: Corrosion,
  moments: (TickInOneTry, TickInOneTry),
  limit: UsableLimit,
) {
  // Under a limit of 8 A, the sweeps are slower in proportion.
  from_tick = min(moments.0, moments.1) * 8000 / min(limit, 8000)
  until_tick = max(moments.0, moments.1) * 8000 / min(limit, 8000)
  expect_true_or_none(drawn, BadSpell { wire, milliohms, from_tick, until_tick }, limit)
}

// Most of those spells fail some other test. The next three kinds are the hardest to notice.
type Slight = Int where 1 <= it <= 60
type BeforeSweeps = Int where 45_000 <= it < 75_000
type AfterSweeps = Int where 185_000 <= it < 245_000
type InBackwardSweep = Int where 112_000 <= it < 146_000
type Instant = Int where 1 <= it <= 300

fn clean_plugs(late: [DegreesLate; 3]) -> Weathered {
  Weathered { common: none, excess: [0; 3], is_mirrored: false, late }
}

test "a bad spell that lasts through the sweeps puts no correction over 1° out" (
  late: [DegreesLate; 3],
  wire: Wire,
  milliohms: Slight,
  from_tick: BeforeSweeps,
  until_tick: AfterSweeps,
) {
  expect_true_or_none(clean_plugs(late), BadSpell { wire, milliohms, from_tick, until_tick })
}

test "a bad spell in the backward sweep, which isn't repeated, puts no correction over 1° out" (
  drawn: Weathered,
  wire: Wire,
  milliohms: Slight,
  moments: (InBackwardSweep, InBackwardSweep),
) {
  (from_tick, until_tick) = (min(moments.0, moments.1), max(moments.0, moments.1))
  expect_true_or_none(drawn, BadSpell { wire, milliohms, from_tick, until_tick })
}

test "a bad spell that only jolts the rotor puts no correction over 1° out" (
  late: [DegreesLate; 3],
  wire: Wire,
  milliohms: Corrosion,
  from_tick: InBackwardSweep,
  ticks: Instant,
) {
  until_tick = from_tick + ticks
  expect_true_or_none(clean_plugs(late), BadSpell { wire, milliohms, from_tick, until_tick })
}

test "a jolt that shifts just one reading of one edge gives no table" {
  from_tick = each(117_800, 122_200)
  bad_spell = BadSpell { wire: :a, milliohms: 200, from_tick, until_tick: from_tick + 200 }
  with Board = Simulator(Motor { bad_spell }) { expect first_try(8000) fails :resistance_changed }
}

// This was 1.1° out with no bound on the currents alone.
test "a slight bad spell that a heavy wheel makes more of gives no table" {
  motor = Motor {
    degrees_late: [13.7, 13.6, 1.3],
    wheel: Wheel { inertia: 0.27 },
    damage: Damage { plug_milliohms: [48, 0, 48] },
    bad_spell: BadSpell { wire: :b, milliohms: 8, from_tick: 44_639, until_tick: 229_161 },
  }

  with Board = Simulator(motor) { expect first_try(16_000) fails :resistance_changed }
}

test "a bad spell that makes the sweeps disagree is refused for that" {
  bad_spell = BadSpell { wire: :a, milliohms: 200, from_tick: 46_000, until_tick: 110_000 }
  with Board = Simulator(Motor { bad_spell }) { expect first_try(8000) fails :sweeps_disagree }
}

type LightRubbing = Int where 0 <= it <= 100  // in hundredths of a newton-meter

// The rotor's own voltage makes such a motor's currents uneven too.
test "steady, uneven plugs aren't taken for one that recovered, whatever the brake and the limit" (
  drawn: Weathered,
  rubbing: LightRubbing,
  limit: UsableLimit,
) {
  var motor = drawn.motor()
  motor.damage.brake_torque = F64(rubbing) / 100.0
  with Board = Simulator(motor) {
    _ = first_try(limit) catch fault { expect fault is not :resistance_changed }
  }
}

test "a brake that starts to rub isn't taken for a plug that recovered" (
  rubbing: LightRubbing,
  healthy_ticks: TickInOneTry,
) {
  for brake_torque in [F64(rubbing) / 100.0, F64(rubbing) / 1500.0] {
    with Board = Simulator(Motor { damage: Damage { brake_torque }, healthy_ticks }) {
      _ = first_try(8000) catch fault { expect fault is not :resistance_changed }
    }
  }
}

test "plugs that get 2% worse, or 5% worse all alike, keep their table whenever they do" {
  damage = Damage { plug_milliohms: each([4, 0, 0], [10, 10, 10]) }
  with Board = Simulator(Motor { damage, healthy_ticks: 50_000 + 7000 * each(0..20) }) {
    expect first_try(8000) succeeds
  }
}
