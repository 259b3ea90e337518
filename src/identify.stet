// The whole test of a motor, from the first current to the last.
import ./array
import ./board { Board, Coils, Pattern }
import ./commutation { Table }
import ./controller { Controller }
import ./doubt
import ./fault { Fault }
import ./field { Order, Strength }
import ./hookup { Advice, Hookup }
import ./positions { Positions }
import ./power { Limit }
import ./spin { Cruise }
import ./sweep { Sweeps }
import ./windings { Milliohms, WindingTest }

// Damage that appears during the second retest is found by the third, and confirmed by the fourth.
const max_retests = 4

// What the winding test and the sweeps found.
pub data Survey { milliohms: [Milliohms; 3], order: Order, agreed: Positions }

// `cruise` is from the spin with `table`. There's only advice if a controller was given.
pub data Findings { survey: Survey, table: Table, cruise: Cruise, advice: Advice? }

// All that a try knows of earlier ones, which is the first one's opening winding test.
pub type Baseline = untried | tried(WindingTest)

// Whether it holds the very first winding test.
pub spec fn is_from_opening(baseline: Baseline) -> Bool {
  baseline is :tried(first)
    and windings.run_test.calls.first() is some(opening)
    and opening.result == first
}

pub fn try_once(limit: Limit, controller: Controller?, edit baseline: Baseline) -> Findings {
  // No tick follows one in which the current passed the limit, and such a test gives no table.
  claim before Board.drive(_) { power.stayed_within(limit) }
  claim if succeeds { power.stayed_within(limit) }
  claim power.stayed_within(limit) or fails :overcurrent(_)

  // The motor is left without power, whether it passes or fails. A panic would skip the cut.
  claim after Board.drive(_) returned _ { Board.cut called }
  claim never panics

  // The sweeps agreed on six distinct positions, and the forward sweep could be repeated. The
  // table has rows for just those, and they're where the sweeps saw them.
  claim if succeeds {
    any sweep.both_ways(_, _) returned sweeps {
      positions.sweeps_agree(sweeps.forward.crossings, sweeps.backward.crossings)
        and positions.is_repeated(sweeps.forward.crossings, sweeps.again.crossings)
        and result.survey.agreed.is_placed_by(sweeps.forward.crossings, sweeps.backward.crossings)
        and result.survey.order == sweeps.order
        and every pattern: Pattern {
          result.table.has_row(pattern)
            == sweeps.forward.crossings.any(crossing => crossing.pattern == pattern)
        }
    }
  }

  // Each row has the coils that turn the wheel forward best at its position.
  claim if succeeds {
    result.table.suits(result.survey.agreed, result.survey.order)
  }

  // That very table has spun the wheel, and the wheel was seen to go forward.
  claim if succeeds { spin.run(table: result.table) returned _ }
  claim if succeeds { Board.wheel_motion returned some(:forward) }

  // It has a row for every pattern that was read after the sweeps, with or without power.
  claim if succeeds {
    after sweep.both_ways(_, _) returned _ {
      every Board.drive(_) returned reading { result.table.has_row(reading.pattern) }
    }
  }

  // The windings were measured after the spin too, and each resistance that's reported is within
  // 20% of every measurement of it.
  claim if succeeds {
    after spin.run(_, _, _) returned _ { windings.run_test returned _ }
  }

  claim if succeeds {
    every windings.run_test(_, _) returned found {
      found.verdict is :passed(measured) and windings.are_close(result.survey.milliohms, measured)
    }
  }

  // In none of those measurements did a winding have under 80% of another's resistance.
  claim if succeeds {
    every windings.run_test(_, _) returned found {
      found.verdict is :passed(measured) and windings.are_balanced(measured)
    }
  }

  // The sweeps allowed for the reported resistances, and every measurement found those in the same
  // proportions. Otherwise the field would have been bent, and the corrections with it.
  claim if succeeds {
    every sweep.both_ways(strength, _) returned _ { strength.milliohms == result.survey.milliohms }
  }

  claim if succeeds {
    every windings.run_test(_, _) returned found {
      found.verdict is :passed(measured)
        and windings.are_in_proportion(result.survey.milliohms, measured)
    }
  }

  // Nor did those sweeps show signs of a plug that was worse in between.
  claim if succeeds {
    after sweep.both_ways(_, _) returned sweeps { doubt.check(sweeps) returned _ }
  }

  // A hookup fits that table, and has spun the wheel with the given controller.
  claim if succeeds { (result.advice is none) == (controller is none) }
  claim if succeeds and result.advice is some(:use(chosen)) and controller is some(given) {
    chosen.fits(result.table, given) and try_hookup(chosen, given) returned _
  }

  // Another kind of controller is only called for if no hookup fits.
  claim if succeeds and result.advice is some(:no_fit(given)) {
    controller == given and every way: Hookup { not way.fits(result.table, given) }
  }

  // With no hookup to try, there's no second spin.
  claim if succeeds and result.advice is not some(:use(_)) { spin.run.calls.size == 1 }

  // The resistances and the spin's figures were measured in this try, like the positions.
  claim if succeeds {
    any windings.run_test(_, _) returned found { found.verdict == :passed(result.survey.milliohms) }
  }

  claim if succeeds { spin.run(table: result.table) returned result.cruise }

  // The first try sets the baseline by its opening winding test, and no later try changes it.
  claim if old baseline is :untried { is_from_opening(baseline) } else { baseline == old baseline }

  // There's no table if a wire has under 80% of the resistance that it had then.
  claim if succeeds and baseline is :tried(first) and first.verdict is :passed(milliohms) {
    not windings.has_fallen(milliohms, result.survey.milliohms)
  }

  // Nor is there in a later try if a pair has changed by over 20%, in either of its winding tests.
  claim if succeeds and old baseline is :tried(first) {
    every windings.run_test(_, _) returned found {
      windings.pairs_are_close(first.pairs, found.pairs)
    }
  }

  // Only the very first winding test can begin without the wheel having been seen to stop.
  claim before windings.run_test(_, _) {
    (old baseline is :untried and windings.run_test never called)
      or last Board.wheel_motion returned none
  }

  // A symptom is never reported without being diagnosed.
  claim if fails {
    any diagnose(_, _) returned cause { fails cause }
  }

  claim never allocates
  claim terminates

  findings = examine(limit, controller, edit baseline) catch symptom {
    cause = diagnose(symptom, limit)
    Board.cut()
    fail cause
  }

  Board.cut()
  findings
}

fn examine(limit: Limit, controller: Controller?, edit baseline: Baseline) -> Findings {
  claim power.stayed_within(limit) or fails :overcurrent(_)
  claim if succeeds {
    after sweep.both_ways(_, _) returned _ {
      every Board.drive(_) returned reading { result.table.has_row(reading.pattern) }
    }
  }

  known = baseline
  (survey, sweeps) = take_survey(open_try(limit, edit baseline), limit)
  table = Table(survey.agreed, survey.order)
  duty = test_duty(survey.milliohms, limit)
  cruise = spin.run(table, duty, limit)

  var advice: Advice? = none
  if controller is some(given) {
    advice = hookup.advise(table, given)
    if advice is some(:use(chosen)) { try_hookup(chosen, given, table, duty, limit) }
  }

  // A spinning wheel would carry on past a winding that broke.
  power.coast(limit, table.patterns())
  closing = windings.run_test(limit, table.patterns())
  windings.check_closing_against_opening(survey.milliohms, closing.wires())
  if known is :tried(first) {
    windings.check_pairs_against_first_try(first.pairs, closing.pairs)
  }

  // This comes last, since most other faults would also raise doubt, and have a better reason.
  doubt.check(sweeps)
  Findings { survey, table, cruise, advice }
}

// The opening winding test. After an earlier try, the wheel is left to stop first.
fn open_try(limit: Limit, edit baseline: Baseline) -> [Milliohms; 3] {
  claim power.stayed_within(limit) or fails :overcurrent(_)

  :tried(first) = baseline else {
    opening = windings.run_test(limit)
    baseline = :tried(opening)
    return opening.wires()
  }

  power.coast(limit)
  opening = windings.run_test(limit)
  milliohms = opening.wires()
  if first.verdict is :passed(wires) { windings.check_wires_against_first_try(wires, milliohms) }
  windings.check_pairs_against_first_try(first.pairs, opening.pairs)
  milliohms
}

// Lets the wheel stop, and spins it again as the controller would.
fn try_hookup(
  chosen: Hookup,
  controller: Controller,
  table: Table,
  duty: board.Duty,
  limit: Limit,
) {
  proved require chosen.fits(table, controller)
  claim power.stayed_within(limit) or fails :overcurrent(_)
  claim if succeeds {
    spin.run returned _ and last Board.wheel_motion returned some(:forward)
  }

  claim before spin.run(_, _, _) { last Board.wheel_motion returned none }

  // It only ever powers the coils that the controller would, at the latest pattern.
  claim before Board.drive(outputs) {
    outputs == board.all_floating
      or (last Board.drive returned reading and any coils: Coils {
        chosen.powers(controller, reading.pattern, coils) and spin.powers(outputs, coils)
      })
  }

  power.coast(limit, table.patterns())
  _ = spin.run(chosen.table(table, controller), duty, limit) catch :ran_roughly {
    fail Fault.hookup_ran_roughly
  }
}

fn take_survey(milliohms: [Milliohms; 3], limit: Limit) -> (Survey, Sweeps) {
  claim power.stayed_within(limit) or fails :overcurrent(_)

  amplitude = test_duty([array.highest(milliohms); 3], limit) / 2
  sweeps = sweep.both_ways(Strength { amplitude, milliohms }, limit)
  agreed = positions.agreed_by(sweeps.forward.crossings, sweeps.backward.crossings)
  positions.check_repeated(sweeps.forward.crossings, sweeps.again.crossings)
  (Survey { milliohms, order: sweeps.order, agreed }, sweeps)
}

// A part that fails in the middle of a measurement can make another look guilty. So this surveys
// the motor again until a fault repeats. One that has gone away still stands, but names no part.
fn diagnose(symptom: Fault, limit: Limit) -> Fault {
  claim before Board.drive(_) {
    symptom is not :overcurrent(_) and power.stayed_within(limit)
  }

  // A part is only blamed if two tests in a row found the same.
  claim if result is :bad_windings(_) | :bad_sensors(_) {
    retest.calls.size >= 1
      and finding(symptom, retest.calls, retest.calls.size) == result
      and finding(symptom, retest.calls, retest.calls.size - 1) is some(earlier)
      and result.is_like(earlier)
  }

  var latest = symptom
  for _ in 0..max_retests {
    invariant power.stayed_within(limit) or latest is :overcurrent(_)
    invariant finding(symptom, retest.calls, retest.calls.size) == latest

    if latest is :overcurrent(_) { break }

    // A retest would take three shorted windings for healthy, and their weakness for a lock.
    if latest is :resistance_changed { break }

    // The wheel has had all the time that it gets, and a retest would begin with another wait.
    if latest is :never_stopped { break }

    again = retest(limit) else break
    if again.is_like(latest) { return again }
    latest = again
  }

  if latest.blames_parts() { :intermittent } else { latest }
}

// What had been found after this many retests.
spec fn finding(symptom: Fault, retests: [CallOf<retest>], count: Int) -> Fault? {
  call = retests.get(count - 1) else return symptom
  call.result else none
}

fn retest(limit: Limit) -> Fault? {
  claim power.stayed_within(limit) or result is some(:overcurrent(_))

  power.coast(limit) catch fault { return fault }
  _ = take_survey(windings.run_test(limit).wires(), limit) catch fault { return fault }
  none
}

// The duty that sends the test current through two of these windings at rest, or as near as the
// supply can get.
fn test_duty(milliohms: [Milliohms; 3], limit: Limit) -> board.Duty {
  millivolts = 2 * milliohms.sum() * power.test_current(limit) / 3000
  min(millivolts * board.full_duty / board.supply_millivolts, board.full_duty)
}
