// Measures each pair of windings in series, and works out the state of each one.
import ./array
import ./board { Board, Coils, Duty, Milliamps }
import ./fault { Fault }
import ./power { Limit }

const ramp_steps = 400  // One unit of duty each, so an open winding sees about 1.4 V at most.
const ticks_per_step = 30
const steps_per_watch = 80  // about a quarter of a second
const max_watches = 40
const steady_percent = 1
const open_milliohms = 10_000
const shorted_percent = 80  // of the highest winding's resistance

const pairs = [
  Coils { high: :a, low: :b },
  Coils { high: :b, low: :c },
  Coils { high: :c, low: :a },
]

pub type Milliohms = Int where 0 <= it < open_milliohms

pub type Health =
  | ok(Milliohms)
  | shorted(Milliohms)
  | open
  | conducts  // It carries current, but can't be measured unless the other two do.
  | unknown   // No pair carries current, so at most one winding is whole.

pub fn Health.has_failed(self) -> Bool { self is :shorted(_) | :open }

// Each Wire's two resistances differ by at most 20% of the higher one.
pub spec fn are_close(one: [Milliohms; 3], other: [Milliohms; 3]) -> Bool {
  every i in 0..3 { 5 * (one[i] - other[i]).abs() <= max(one[i], other[i]) }
}

pub spec fn are_balanced(milliohms: [Milliohms; 3]) -> Bool {
  every one in milliohms {
    every other in milliohms { 5 * one >= 4 * other }
  }
}

// Returns each Wire's resistance.
pub fn check(limit: Limit) -> [Milliohms; 3] {
  claim before Board.drive(_) { power.stayed_within(limit) }
  claim power.stayed_within(limit) or fails :overcurrent(_)
  claim if succeeds { are_balanced(result) }

  var pair_milliohms: [Milliohms?; 3] = [none; 3]
  for i, coils in pairs { pair_milliohms[i] = measure(coils, limit) }

  health = judge(pair_milliohms)
  [:ok(a), :ok(b), :ok(c)] = health else fail Fault.bad_windings(health)
  [a, b, c]
}

// `check` only compares the windings with each other, so it passes three that have shorted alike.
pub fn check_unchanged(first: [Milliohms; 3], again: [Milliohms; 3]) {
  claim succeeds == are_close(first, again)

  for i in 0..3 {
    (lower, higher) = (min(first[i], again[i]), max(first[i], again[i]))
    if compare(lower, higher).has_failed() { fail Fault.resistance_changed }
  }
}

// Returns none if the circuit is open. A moving rotor adds a voltage of its own, and friction can
// hold it for any time before it swings into line. So no fixed wait is long enough, and this
// watches until the current is steady and the wheel is still.
fn measure(coils: Coils, limit: Limit) -> Milliohms? {
  claim power.stayed_within(limit) or fails :overcurrent(_)
  claim if succeeds { last Board.wheel_motion returned none }

  var duty: Duty = ramp_up(coils, limit)
  for _ in 0..max_watches {
    _ = Board.wheel_motion()
    milliamps = steady_current(coils, edit duty, limit) else continue
    if Board.wheel_motion() is none { return resistance(duty, milliamps) }
  }

  fail Fault.unsteady
}

// Returns the duty that it reached. It's slow, so that the rotor swings while the current is small.
fn ramp_up(coils: Coils, limit: Limit) -> Duty {
  var duty: Duty = 1
  for _ in 0..ramp_steps {
    if hold(coils, duty, limit) < power.test_current(limit) {
      duty += 1
    } else if duty > 1 {
      duty -= 1
    }
  }

  duty
}

// Watches the current, and returns none if it changed. It rises as the rotor stops, so this lowers
// the duty when it passes the test current.
fn steady_current(coils: Coils, edit duty: Duty, limit: Limit) -> Milliamps? {
  first = hold(coils, duty, limit)
  var latest = first, is_steady = true
  for _ in 1..steps_per_watch {
    if latest > power.test_current(limit) and duty > 1 {
      duty -= 1
      is_steady = false
    }

    latest = hold(coils, duty, limit)
    if (latest - first).abs() * 100 > first * steady_percent { is_steady = false }
  }

  if is_steady { latest } else { none }
}

fn resistance(duty: Duty, milliamps: Milliamps) -> Milliohms? {
  if milliamps == 0 { return none }
  microvolts = duty * board.supply_millivolts * 1000 / board.full_duty
  Milliohms.of((microvolts + milliamps / 2) / milliamps)
}

// Holds the duty for one step, and returns the current in its last tick.
fn hold(coils: Coils, duty: Duty, limit: Limit) -> Milliamps {
  outputs = coils.outputs(duty)
  for _ in 1..ticks_per_step { _ = power.drive(outputs, limit) }
  power.drive(outputs, limit).milliamps
}

// Takes the resistances of `pairs`, and returns each Wire's health.
fn judge(pair_milliohms: [Milliohms?; 3]) -> [Health; 3] {
  // Equal windings aren't blamed for errors of measurement that put the pairs up to 5% apart.
  claim if pair_milliohms is [some(ab), some(bc), some(ca)]
      and 100 * min(ab, min(bc, ca)) >= 95 * max(ab, max(bc, ca)) {
    every health in result { health is :ok(_) }
  }

  // Nor is a winding called open if current went through it. Wire i is in pairs i and i - 1.
  claim every i in 0..3 {
    if result[i] is :open {
      pair_milliohms[i] is none and pair_milliohms[(i + 2) % 3] is none
    }
  }

  if pair_milliohms is [some(ab), some(bc), some(ca)] {
    own = [share(ab, ca, bc), share(ab, bc, ca), share(bc, ca, ab)]
    highest = max(own[0], max(own[1], own[2]))
    return array.map(own, milliohms => compare(milliohms, highest))
  }

  [ab, bc, ca] = array.map(pair_milliohms, milliohms => milliohms is not none)
  [continuity(ab or ca, bc), continuity(ab or bc, ca), continuity(bc or ca, ab)]
}

// One winding's resistance, from the two pairs that have it and the one that doesn't. An error of
// measurement can put a dead short below zero.
fn share(first: Milliohms, second: Milliohms, without: Milliohms) -> Milliohms {
  max(first + second - without, 0) / 2
}

fn compare(milliohms: Milliohms, highest: Milliohms) -> Health {
  if milliohms * 100 < highest * shorted_percent { :shorted(milliohms) } else { :ok(milliohms) }
}

table continuity(conducts_with_it: Bool, conducts_without_it: Bool) -> Health {
  true  | _     => :conducts
  false | true  => :open
  false | false => :unknown
}
