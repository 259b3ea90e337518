// Measures each pair of windings in series, and works out the state of each one.
import ./array
import ./board { Board, Coils, Duty, Milliamps, PatternSet, Wire }
import ./fault { Fault }
import ./power { Limit }

const ramp_steps = 400  // One unit of duty each, so an open winding sees about 1.4 V at most.
const ticks_per_step = 30
const steps_per_watch = 80  // about a quarter of a second
const max_watches = 40
const steady_percent = 1
const open_milliohms = 10_000
const even_percent = 80  // of the higher of two resistances

// The most that the ratio of two resistances may change. Each 1% of that bends the field by 0.2°.
const max_shift_percent = 2

// Inductance goes with the square of the turns. So a short that leaves under 80% of a winding's
// resistance leaves under 64% of its inductance.
const shorted_percent = 70      // of the highest winding's inductance
const min_rise_milliamps = 100  // With less, the ammeter is too coarse to time the current's rise.
const max_rise_ticks = 1000

const pairs = [
  Coils { high: :a, low: :b },
  Coils { high: :b, low: :c },
  Coils { high: :c, low: :a },
]

pub type Milliohms = Int where 0 <= it < open_milliohms
type Microhenries = Size

// The resistance of each of `pairs`. There's none for one that's open, or wasn't measured.
pub type PairMilliohms = [Milliohms?; 3]

// What one winding test found. It only compares the Wires with each other, and passes with the
// resistance of each. The pairs that it measured are true even if it failed.
pub data WindingTest { pairs: PairMilliohms, verdict: Verdict }
pub type Verdict = passed([Milliohms; 3]) | failed(Fault)

// Returns each Wire's resistance, or fails with the test's fault.
pub fn WindingTest.wires(self) -> [Milliohms; 3] {
  claim if succeeds { @verdict == :passed(result) }

  match @verdict {
    :passed(milliohms) => milliohms
    :failed(fault) => fail fault
  }
}

pub type Health =
  | ok(Milliohms)
  | bad_contact(Milliohms)  // The winding is whole, and its plug adds resistance.
  | shorted(Milliohms)
  | open
  | conducts  // It carries current, but can't be measured unless the other two do.
  | unknown   // No pair carries current, so at most one winding is whole.

pub fn Health.has_failed(self) -> Bool { self is :shorted(_) | :open }
pub fn Health.has_bad_contact(self) -> Bool { self is :bad_contact(_) }

// A measurement ends at once if the current passes the limit, or a pattern isn't possible.
data Meter { limit: Limit, possible: PatternSet = board.any_pattern }

// The current that a duty gives once the rotor is at rest.
data Settled { duty: Duty, milliamps: Milliamps }

// Each Wire's two resistances differ by at most 20% of the higher one.
pub spec fn are_close(one: [Milliohms; 3], other: [Milliohms; 3]) -> Bool {
  every i in 0..3 { 5 * (one[i] - other[i]).abs() <= max(one[i], other[i]) }
}

// The ratio of any two Wires' resistances is the same in both, to within 2%.
pub spec fn are_in_proportion(one: [Milliohms; 3], other: [Milliohms; 3]) -> Bool {
  every i in 0..3 {
    every j in 0..3 { 100 * (one[i] * other[j]) <= 102 * (one[j] * other[i]) }
  }
}

pub spec fn are_balanced(milliohms: [Milliohms; 3]) -> Bool {
  every one in milliohms {
    every other in milliohms { 5 * one >= 4 * other }
  }
}

pub fn run_test(limit: Limit, possible: PatternSet = board.any_pattern) -> WindingTest {
  claim before Board.drive(_) { power.stayed_within(limit) }
  claim power.stayed_within(limit) or result.verdict is :failed(:overcurrent(_))
  claim if result.verdict is :passed(_) { power.saw_only(possible) }
  claim if result.verdict is :passed(milliohms) { are_balanced(milliohms) }

  meter = Meter { limit, possible }
  var measured: PairMilliohms = [none; 3]
  verdict: Verdict = {
    for i, coils in pairs { measured[i] = meter.settle(coils).resistance() }
    :passed(meter.healthy_wires(measured))
  } catch fault {
    :failed(fault)
  }

  WindingTest { pairs: measured, verdict }
}

// Compares a try's two winding tests, each of which would pass three windings that have shorted
// alike. The sweeps relied on the opening one's proportions, so even a slightly worse contact fails
// here. src/tries.stet asks less between tries, since each allows for the resistances it finds.
pub fn check_closing_against_opening(opening: [Milliohms; 3], closing: [Milliohms; 3]) {
  claim succeeds == (are_close(opening, closing) and are_in_proportion(opening, closing))

  for i in 0..3 {
    if are_far_apart(opening[i], closing[i]) { fail Fault.resistance_changed }
    for j in 0..3 {
      if opening[i] * closing[j] * 100 > opening[j] * closing[i] * (100 + max_shift_percent) {
        fail Fault.resistance_changed
      }
    }
  }
}

// Returns each Wire's resistance, and fails unless all three are ok.
fn Meter.healthy_wires(self, pair_milliohms: PairMilliohms) -> [Milliohms; 3] {
  // By resistance alone, a short in one winding looks like bad contacts on the other two.
  var health = judge(pair_milliohms, is_shorted: [false; 3])
  if health.any(found => found.has_bad_contact()) {
    health = judge(pair_milliohms, is_shorted: @find_shorts())
  }

  [:ok(a), :ok(b), :ok(c)] = health else fail Fault.bad_windings(health)
  [a, b, c]
}

// Whether each Wire's winding is shorted. A short takes turns out, which lowers the inductance, and
// a bad contact takes none.
fn Meter.find_shorts(self) -> [Bool; 3] {
  var pair_microhenries: [Microhenries; 3] = [0; 3]
  for i, coils in pairs {
    pair_microhenries[i] = @inductance(coils) else fail Fault.uneven
  }

  have_lost_turns(pair_microhenries)
}

// Times the current's rise from nothing to half of its settled value, with the rotor in line so
// that it stays still. Returns none if it can't.
fn Meter.inductance(self, coils: Coils) -> Microhenries? {
  settled = @settle(coils)
  milliohms = try settled.resistance()
  if settled.milliamps < min_rise_milliamps { return none }

  // The voltage that the resistance isn't using yet builds the current: L × i = R × ∫(I - i) dt.
  _ = power.drive(board.all_floating, @limit, @possible)
  var shortfall = 0
  for _ in 0..max_rise_ticks {
    milliamps = power.drive(coils.outputs(settled.duty), @limit, @possible).milliamps
    shortfall += settled.milliamps - milliamps
    if 2 * milliamps >= settled.milliamps {
      return Microhenries.of(1000 * milliohms * shortfall / (milliamps * board.ticks_per_second))
    }
  }

  none
}

// A moving rotor adds a voltage of its own, and friction can hold it for any time before it swings
// into line. So no fixed wait is long enough, and this watches until the current is steady and the
// wheel is still.
fn Meter.settle(self, coils: Coils) -> Settled {
  claim power.stayed_within(@limit) or fails :overcurrent(_)
  claim if succeeds { power.saw_only(@possible) }
  claim if succeeds { last Board.wheel_motion returned none }

  var duty: Duty = @ramp_up(coils)
  for _ in 0..max_watches {
    _ = Board.wheel_motion()
    milliamps = @steady_current(coils, edit duty) else continue
    if Board.wheel_motion() is none { return Settled { duty, milliamps } }
  }

  fail Fault.unsteady
}

// Returns the duty that it reached. It's slow, so that the rotor swings while the current is small.
fn Meter.ramp_up(self, coils: Coils) -> Duty {
  var duty: Duty = 1
  for _ in 0..ramp_steps {
    if @hold(coils, duty) < power.test_current(@limit) { duty += 1 } else if duty > 1 { duty -= 1 }
  }

  duty
}

// Watches the current, and returns none if it changed. It rises as the rotor stops, so this lowers
// the duty when it passes the test current. The reading is from the middle of the watch, since the
// weak current through a corroded plug can start the rotor too slowly for the end of it to show.
fn Meter.steady_current(self, coils: Coils, edit duty: Duty) -> Milliamps? {
  first = @hold(coils, duty)
  var latest = first, middle = first, is_steady = true
  for step in 1..steps_per_watch {
    if latest > power.test_current(@limit) and duty > 1 {
      duty -= 1
      is_steady = false
    }

    latest = @hold(coils, duty)
    if step == steps_per_watch / 2 { middle = latest }
    if (latest - first).abs() * 100 > first * steady_percent { is_steady = false }
  }

  if is_steady { middle } else { none }
}

// Returns none if the circuit is open.
fn Settled.resistance(self) -> Milliohms? {
  if @milliamps == 0 { return none }
  microvolts = @duty * board.supply_millivolts * 1000 / board.full_duty
  Milliohms.of((microvolts + @milliamps / 2) / @milliamps)
}

// Holds the duty for one step, and returns the current in its last tick.
fn Meter.hold(self, coils: Coils, duty: Duty) -> Milliamps {
  outputs = coils.outputs(duty)
  for _ in 1..ticks_per_step { _ = power.drive(outputs, @limit, @possible) }
  power.drive(outputs, @limit, @possible).milliamps
}

// Takes the resistances of `pairs`, and returns each Wire's health.
fn judge(pair_milliohms: PairMilliohms, is_shorted: [Bool; 3]) -> [Health; 3] {
  // Equal windings aren't blamed for errors of measurement that put the pairs up to 5% apart.
  claim if pair_milliohms is [some(ab), some(bc), some(ca)]
      and 100 * min(ab, min(bc, ca)) >= 95 * max(ab, max(bc, ca)) {
    every i in 0..3 { is_shorted[i] or result[i] is :ok(_) }
  }

  // No resistance, however uneven, makes a winding count as failed while all the pairs conduct.
  claim if pair_milliohms is [some(_), some(_), some(_)] {
    every i in 0..3 { result[i].has_failed() == is_shorted[i] }
  }

  // A contact is only blamed by comparison with a wire that's ok.
  claim every health in result {
    if health is :bad_contact(own) {
      any other in result { other is :ok(lowest) and 5 * lowest < 4 * own }
    }
  }

  // A winding isn't called open if current went through it. Wire i is in pairs i and i - 1.
  claim every i in 0..3 {
    if result[i] is :open {
      pair_milliohms[i] is none and pair_milliohms[(i + 2) % 3] is none
    }
  }

  if pair_milliohms is [some(ab), some(bc), some(ca)] {
    own: [Milliohms; 3] = [share(ab, ca, bc), share(ab, bc, ca), share(bc, ca, ab)]
    return array.from_fn(i => compare(Wire.all[i], own, is_shorted))
  }

  [ab, bc, ca] = array.map(pair_milliohms, milliohms => milliohms is not none)
  [continuity(ab or ca, bc), continuity(ab or bc, ca), continuity(bc or ca, ab)]
}

// Takes the inductances of `pairs`, and answers for each Wire.
fn have_lost_turns(pair_microhenries: [Microhenries; 3]) -> [Bool; 3] {
  // Equal windings aren't blamed for errors of measurement that put the pairs up to 10% apart.
  claim if every one in pair_microhenries {
    every other in pair_microhenries { 10 * one >= 9 * other }
  } {
    result == [false; 3]
  }

  [ab, bc, ca] = pair_microhenries
  own = [share(ab, ca, bc), share(ab, bc, ca), share(bc, ca, ab)]
  array.map(own, microhenries => microhenries * 100 < array.highest(own) * shorted_percent)
}

// One winding's resistance or inductance, from the two pairs that have it and the one that doesn't.
// An error of measurement can put a dead short below zero.
fn share(first: Size, second: Size, without: Size) -> Size { max(first + second - without, 0) / 2 }

fn compare(wire: Wire, milliohms: [Milliohms; 3], is_shorted: [Bool; 3]) -> Health {
  own = milliohms[Int(wire)]
  if is_shorted[Int(wire)] { return :shorted(own) }
  for i, other in milliohms {
    if not is_shorted[i] and is_far_below(other, own) { return :bad_contact(own) }
  }

  :ok(own)
}

pub fn is_far_below(lower: Milliohms, higher: Milliohms) -> Bool {
  lower * 100 < higher * even_percent
}

pub fn are_far_apart(one: Milliohms, other: Milliohms) -> Bool {
  is_far_below(min(one, other), max(one, other))
}

table continuity(conducts_with_it: Bool, conducts_without_it: Bool) -> Health {
  true  | _     => :conducts
  false | true  => :open
  false | false => :unknown
}
