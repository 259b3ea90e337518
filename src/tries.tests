import ./array
import ./board { Board }
import ./controller { Kind }
import ./helpers { Onlooker, expect_truth, first_try, glitch, scrambled }
import ./options { Corrosion }
import ./simulator { Damage, Motor, Simulator }

fn Outcome.tries_made(self) -> Int { 1 + @earlier.count(fault => fault is not none) }

// Returns the outcome, and how many ticks the tries took.
fn run_timed(
  motor: Motor,
  allowed: Count,
  limit: Limit = 8000,
  controller: Controller? = none,
) -> (Outcome, Int) {
  with Board = Simulator(motor) {
    outcome = run(limit, controller, allowed)
    expect Board.outputs == board.all_floating
    (outcome, Board.ticks)
  }
}

test "a table ends the tries, even with no hookup" {
  controller: Controller? = each(none, Kind.one_twenty.standard(), Kind.sixty.standard())
  with Board = Simulator(Motor {}) {
    verdict = Verdict.accepted(first_try(8000, controller))
    expect run_timed(Motor {}, 5, 8000, controller)
      == (Outcome { earlier: [none; 4], verdict }, Board.ticks)
  }
}

test "lasting damage uses up just the tries that were allowed" {
  allowed = each(1..6)
  (outcome, _) = run_timed(Motor { damage: Damage { windings: [:open, none, none] } }, allowed)
  expect outcome.tries_made() == allowed
  expect outcome.verdict == :refused(:bad_windings([:open, :conducts, :conducts]))
}

test "after a plug gets slightly worse, the second try gives a table with its own figures" {
  motor = Motor { damage: Damage { plug_milliohms: [40, 0, 0] }, healthy_ticks: 200_000 }
  (outcome, _) = run_timed(motor, each(2, 5))
  expect outcome.earlier == [:resistance_changed, none, none, none]
  expect outcome.verdict is :accepted(findings) and findings.survey.milliohms == [240, 200, 200]
}

test "an impossible pattern only costs the try that it came in" with Board = Simulator(Motor {}) {
  with Board = glitch(:impossible_pattern, 200_000) {
    outcome = run(8000, none, 2)
    expect outcome.earlier[0] == :impossible_patterns and outcome.verdict is :accepted(_)
  }
}

test "three windings that short alike are refused in every later try" {
  motor = Motor { damage: Damage { windings: [:shorted; 3] }, healthy_ticks: 140_000 }
  (outcome, _) = run_timed(motor, 5, 30_000)
  changed = Fault.resistance_changed
  expect outcome.earlier == [:sweeps_disagree, changed, changed, changed]
  expect outcome.verdict == :refused(changed)
}

// With 0.5 A the wheel doesn't follow the sweeps, so each try fails before there's any damage.
test "a short circuit in any try is the last tick of them all" {
  made = each(1..4)
  (_, ticks) = run_timed(Motor {}, made, 500)
  pinched = Motor { damage: Damage { is_pinched: true }, healthy_ticks: ticks - 1 }
  (outcome, ticks_pinched) = run_timed(pinched, 5, 500)
  expect outcome.verdict is :refused(:overcurrent(_))
  expect outcome.tries_made() == made and ticks_pinched == ticks
}

test "the wheel stops between tries" {
  motor = Motor { damage: Damage { brake_torque: 0.5 }, healthy_ticks: 100_000 }
  with Board = Onlooker { simulator: Simulator(motor) } {
    expect run(8000, none, 3).verdict is :accepted(_)
    later_tries = Board.restarts.filter(restart => restart.follows_cut)
    expect later_tries.size == 1 and later_tries[0].still_ticks > board.ticks_per_second
  }
}

type SlightExcess = Int where 0 <= it <= 20  // in percent

// Damage that's so alike in the three wires that a winding test passes.
type Decline = shorted | corroded(Corrosion, [SlightExcess; 3])

fn Decline.damage(self) -> Damage {
  :corroded(common, excess) = self else return Damage { windings: [:shorted; 3] }
  Damage { plug_milliohms: array.map(excess, percent => common + (200 + common) * percent / 100) }
}

// The first try has measured its first pair of wires by 2 s, and its last by 5 s.
type TickAfterFirstPair = Int where 20_000 <= it < 50_000
type TickAfterOpeningTest = Int where 50_000 <= it < 250_000

test "whenever three wires change alike, no table has a pair that's over 20% from the first" (
  decline: Decline,
  moments: (TickAfterFirstPair, TickAfterOpeningTest),
) {
  for healthy_ticks in [moments.0, moments.1] {
    (outcome, _) = run_timed(Motor { damage: decline.damage(), healthy_ticks }, 2, 30_000)
    :accepted(findings) = outcome.verdict else continue
    [a, b, c] = findings.survey.milliohms
    for pair in if healthy_ticks < 50_000 { [a + b; 3] } else { [a + b, b + c, c + a] } {
      expect 320 <= pair <= 500
    }
  }
}

test "a pair that was measured may change by 20% of the higher, up or down" {
  expect check_pairs_against_first_try([400, 400, none], [500, 320, 9999]) succeeds
  changed: [PairMilliohms] = [[501, 400, 400], [400, 319, 400], [none, 400, 400]]
  for again in changed {
    expect check_pairs_against_first_try([400, 400, none], again) fails :resistance_changed
  }
}

fn passed_with(milliohms: [Milliohms; 3]) -> Baseline {
  [a, b, c] = milliohms
  :tried(WindingTest { pairs: [a + b, b + c, c + a], verdict: :passed(milliohms) })
}

fn failed_with(pairs: PairMilliohms, fault: Fault = :unsteady) -> Baseline {
  :tried(WindingTest { pairs, verdict: :failed(fault) })
}

test "the first try keeps its opening winding test, whatever it finds later" {
  (healthy_ticks, expected) = each(
    (0, failed_with([500, 400, 500], :bad_windings([:bad_contact(300), :ok(200), :ok(200)]))),
    (
      20_000,
      failed_with([400, 400, 500], :bad_windings([:bad_contact(250), :ok(150), :bad_contact(250)])),
    ),
    (100_000, passed_with([200; 3])),
  )

  damage = Damage { plug_milliohms: [100, 0, 0] }
  var baseline = Baseline.untried
  with Board = Simulator(Motor { damage, healthy_ticks }) {
    expect identify.try_once(8000, none, edit baseline) fails :bad_windings(_)
  }

  expect baseline == expected
}

test "a later try is refused if any wire has under 80% of its first resistance" {
  var first: [Milliohms; 3] = [210; 3]
  first[each(0..3)] = 251
  var baseline = passed_with(first)
  with Board = Simulator(Motor {}) {
    expect identify.try_once(8000, none, edit baseline) fails :resistance_changed
    expect Board.outputs == board.all_floating
  }

  expect baseline == passed_with(first)
}

test "a later try is refused if any pair has changed by over 20%, even if the first test failed" {
  var pairs: PairMilliohms = [none; 3]
  pairs[each(0..3)] = each(319, 501)
  verdict: windings.Verdict = each(:failed(:unsteady), :passed([200; 3]))
  var baseline = Baseline.tried(WindingTest { pairs, verdict })
  with Board = Simulator(Motor {}) {
    expect identify.try_once(8000, none, edit baseline) fails :resistance_changed
    expect Board.ticks < 90_000  // It didn't go on to the sweeps.
  }
}

test "a later try is refused if a pair's change only passes 20% in its closing test" {
  var baseline = passed_with([180; 3])
  damage = Damage { plug_milliohms: [30; 3] }
  with Board = Simulator(Motor { damage, healthy_ticks: 230_000 }) {
    expect identify.try_once(8000, none, edit baseline) fails :resistance_changed
  }
}

test "a later try passes at 20% either way, with new proportions, or with nothing to compare" {
  earlier = each(
    passed_with([250; 3]),
    passed_with([160; 3]),
    passed_with([240, 200, 200]),
    failed_with([500, 320, none]),
    failed_with([none; 3]),
  )

  var baseline = copy earlier
  with Board = Simulator(scrambled.motor()) {
    expect_truth(identify.try_once(8000, none, edit baseline), scrambled)
  }

  expect baseline == earlier
}

test "a first test that's cut short keeps the pairs that it had measured" {
  var baseline = Baseline.untried
  with Board = Simulator(Motor { damage: Damage { is_pinched: true }, healthy_ticks: 20_000 }) {
    expect identify.try_once(8000, none, edit baseline) fails :overcurrent(_)
  }

  expect baseline is :tried(first)
    and first.pairs == [400, none, none]
    and first.verdict is :failed(:overcurrent(_))
}

test "a winding that fails a later try's opening test is named, and not just called changed" {
  var baseline = passed_with([200; 3])
  with Board = Simulator(Motor { damage: Damage { windings: [none, :shorted, none] } }) {
    expect identify.try_once(8000, none, edit baseline) fails :bad_windings([
      :ok(_),
      :shorted(60),
      :ok(_),
    ])
  }
}
