// Measures each pair of windings in series, and works out the state of each one.
import ./array
import ./board { Coils, Duty }
import ./fault { Fault }
import ./power { Limit }

const ramp_steps = 400  // One unit of duty each, so an open winding sees about 1.4 V at most.
const ticks_per_ramp_step = 30
const settling_ticks = 5000
const open_milliohms = 10_000
const shorted_percent = 80  // of the highest winding's resistance

const pairs = [
  Coils { high: :a, low: :b },
  Coils { high: :b, low: :c },
  Coils { high: :c, low: :a },
]

pub type Milliohms = Int where 0 <= it < open_milliohms

pub type Health =
  | ok(Milliohms)
  | shorted(Milliohms)
  | open
  | conducts  // It carries current, but can't be measured unless the other two do.
  | unknown   // No pair carries current, so at most one winding is whole.

// Returns each Wire's resistance.
pub fn check(limit: Limit) -> [Milliohms; 3] {
  claim power.stayed_within(limit) or fails :overcurrent(_)

  var pair_milliohms: [Milliohms?; 3] = [none; 3]
  for i, coils in pairs { pair_milliohms[i] = measure(coils, limit) }

  health = judge(pair_milliohms)
  [:ok(a), :ok(b), :ok(c)] = health else fail Fault.bad_windings(health)
  [a, b, c]
}

// Returns none if the circuit is open. The ramp is slow so that the rotor swings into line while
// the current is still small, and the wait after it lets the rotor's own voltage die away.
fn measure(coils: Coils, limit: Limit) -> Milliohms? {
  var duty: Duty = 1
  for _ in 0..ramp_steps {
    if hold(coils, duty, ticks_per_ramp_step, limit) < power.test_current(limit) {
      duty += 1
    } else if duty > 1 {
      duty -= 1
    }
  }

  milliamps = hold(coils, duty, settling_ticks, limit)
  if milliamps == 0 { return none }
  microvolts = duty * board.supply_millivolts * 1000 / board.full_duty
  Milliohms.of((microvolts + milliamps / 2) / milliamps)
}

// Returns the current in the last tick.
fn hold(coils: Coils, duty: Duty, ticks: Int, limit: Limit) -> board.Milliamps {
  outputs = coils.outputs(duty)
  for _ in 1..ticks { _ = power.drive(outputs, limit) }
  power.drive(outputs, limit).milliamps
}

// Takes the resistances of `pairs`, and returns each Wire's health.
fn judge(pair_milliohms: [Milliohms?; 3]) -> [Health; 3] {
  if pair_milliohms is [some(ab), some(bc), some(ca)] {
    own = [share(ab, ca, bc), share(ab, bc, ca), share(bc, ca, ab)]
    highest = max(own[0], max(own[1], own[2]))
    return array.map(own, milliohms => compare(milliohms, highest))
  }

  [ab, bc, ca] = array.map(pair_milliohms, milliohms => milliohms is not none)
  [continuity(ab or ca, bc), continuity(ab or bc, ca), continuity(bc or ca, ab)]
}

// One winding's resistance, from the two pairs that have it and the one that doesn't. An error of
// measurement can put a dead short below zero.
fn share(first: Milliohms, second: Milliohms, without: Milliohms) -> Milliohms {
  max(first + second - without, 0) / 2
}

fn compare(milliohms: Milliohms, highest: Milliohms) -> Health {
  if milliohms * 100 < highest * shorted_percent { :shorted(milliohms) } else { :ok(milliohms) }
}

table continuity(conducts_with_it: Bool, conducts_without_it: Bool) -> Health {
  true  | _     => :conducts
  false | true  => :open
  false | false => :unknown
}
