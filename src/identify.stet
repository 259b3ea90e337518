// One try: the whole test of a motor, from the first current to the last.
import ./board { Board, Coils, Pattern }
import ./commutation { Table }
import ./controller { Controller }
import ./diagnosis
import ./fault { Fault }
import ./hookup { Advice, Hookup }
import ./power { Limit }
import ./recovered_plug
import ./spin { Cruise }
import ./survey { Survey }
import ./sweep
import ./tries { Baseline }
import ./windings { Milliohms, WindingTest }

// `cruise` is from the spin with `table`. There's only advice if a controller was given.
pub data Findings { survey: Survey, table: Table, cruise: Cruise, advice: Advice? }

pub fn try_once(limit: Limit, controller: Controller?, edit baseline: Baseline) -> Findings {
  // No tick follows one in which the current passed the limit, and such a test gives no table.
  claim before Board.drive(_) { power.stayed_within(limit) }
  claim if succeeds { power.stayed_within(limit) }
  claim power.stayed_within(limit) or fails :overcurrent(_)

  // The motor is left without power, whether it passes or fails. A panic would skip the cut.
  claim after Board.drive(_) returned _ { Board.cut called }
  claim never panics

  // What each part of the findings rests on. These are spelled out at the end of this file.
  claim if succeeds { table_is_from_sweeps(result.table, result.survey) }
  claim if succeeds { table_passed_spin(result.table, result.cruise) }
  claim if succeeds { resistances_held(result.survey.milliohms) }
  claim if succeeds { advice_is_sound(result.advice, result.table, controller) }

  // Only the very first winding test can begin without the wheel having been seen to stop.
  claim before windings.run_test(_, _) {
    (old baseline is :untried and windings.run_test never called)
      or last Board.wheel_motion returned none
  }

  // A symptom is never reported without being diagnosed.
  claim if fails {
    any diagnosis.find_cause(_, _) returned cause { fails cause }
  }

  claim never allocates
  claim terminates

  findings = examine(limit, controller, edit baseline) catch symptom {
    cause = diagnosis.find_cause(symptom, limit)
    Board.cut()
    fail cause
  }

  Board.cut()
  findings
}

fn examine(limit: Limit, controller: Controller?, edit baseline: Baseline) -> Findings {
  claim power.stayed_within(limit) or fails :overcurrent(_)
  claim if succeeds { table_is_from_sweeps(result.table, result.survey) }
  claim if succeeds { knows_patterns_after_sweeps(result.table) }

  earlier = baseline  // A first try sets the baseline, but isn't held to it.
  (surveyed, sweeps) = survey.measure(baseline.open_try(limit), limit)
  table = Table(surveyed.agreed, surveyed.order)
  duty = survey.test_duty(surveyed.milliohms, limit)
  cruise = spin.run(table, duty, limit)

  var advice: Advice? = none
  if controller is some(given) {
    advice = hookup.advise(table, given)
    if advice is some(:use(chosen)) { try_hookup(chosen, given, table, duty, limit) }
  }

  closing = run_closing_test(table, limit)
  windings.check_closing_against_opening(surveyed.milliohms, closing.wires())
  earlier.check_closing(closing)

  // This comes last, since most other faults would show the same signs, and have a better reason.
  recovered_plug.check(sweeps)
  Findings { survey: surveyed, table, cruise, advice }
}

// Lets the wheel stop, and spins it again as the controller would.
fn try_hookup(
  chosen: Hookup,
  controller: Controller,
  table: Table,
  duty: board.Duty,
  limit: Limit,
) {
  proved require chosen.fits(table, controller)
  claim power.stayed_within(limit) or fails :overcurrent(_)
  claim if succeeds {
    spin.run returned _ and last Board.wheel_motion returned some(:forward)
  }

  claim before spin.run(_, _, _) { last Board.wheel_motion returned none }
  claim if succeeds { knows_patterns_read(table) }

  // It only ever powers the coils that the controller would, at the latest pattern.
  claim before Board.drive(outputs) {
    outputs == board.all_floating
      or (last Board.drive returned reading and any coils: Coils {
        chosen.powers(controller, reading.pattern, coils) and spin.powers(outputs, coils)
      })
  }

  power.coast(limit, table.patterns())
  _ = spin.run(chosen.table(table, controller), duty, limit) catch :ran_roughly {
    fail Fault.hookup_ran_roughly
  }
}

// Lets the wheel stop, and tests the windings again. A spinning wheel would carry on past a winding
// that broke.
fn run_closing_test(table: Table, limit: Limit) -> WindingTest {
  claim power.stayed_within(limit)
    or fails :overcurrent(_)
    or (succeeds and result.verdict is :failed(:overcurrent(_)))
  claim if succeeds and result.verdict is :passed(_) { knows_patterns_read(table) }

  power.coast(limit, table.patterns())
  windings.run_test(limit, table.patterns())
}

// The table has rows for just the six positions that the sweeps agreed on. Each row has the coils
// that turn the wheel forward best there.
spec fn table_is_from_sweeps(table: Table, surveyed: Survey) -> Bool {
  any sweep.both_ways(_, _) returned sweeps { surveyed.is_from(sweeps) }
    and every pattern: Pattern { table.has_row(pattern) == surveyed.agreed.has(pattern) }
    and table.suits(surveyed.agreed, surveyed.order)
}

// That very table has spun the wheel with these figures, and the wheel was seen to go forward.
spec fn table_passed_spin(table: Table, cruise: Cruise) -> Bool {
  spin.run(table: table) returned cruise
    and Board.wheel_motion returned some(:forward)
    and knows_patterns_after_sweeps(table)
}

// It has a row for every pattern that was read after the sweeps, with or without power.
spec fn knows_patterns_after_sweeps(table: Table) -> Bool {
  after sweep.both_ways(_, _) returned _ { knows_patterns_read(table) }
}

spec fn knows_patterns_read(table: Table) -> Bool {
  every Board.drive(_) returned reading { table.has_row(reading.pattern) }
}

spec fn resistances_held(reported: [Milliohms; 3]) -> Bool {
  // They were measured in this try, and the windings were tested again after each spin.
  any windings.run_test(_, _) returned found { found.verdict == :passed(reported) }
    and after spin.run(_, _, _) returned _ { windings.run_test returned _ }
    // Every test passed, with no winding under 80% of another. It found each resistance within 20%
    // of the reported one, and all in the same proportions.
    and every windings.run_test(_, _) returned found {
      found.verdict is :passed(measured)
        and windings.are_balanced(measured)
        and windings.are_close(reported, measured)
        and windings.are_in_proportion(reported, measured)
    }
    // The sweeps allowed for those, and showed no signs of a plug that was worse in between.
    // Otherwise the field would have been bent, and the corrections with it.
    and every sweep.both_ways(strength, _) returned _ { strength.milliohms == reported }
    and after sweep.both_ways(_, _) returned sweeps { recovered_plug.check(sweeps) returned _ }
}

// There's advice just when a controller was given, and a second spin just when that's a hookup.
spec fn advice_is_sound(advice: Advice?, table: Table, controller: Controller?) -> Bool {
  match advice {
    none => controller is none and spin.run.calls.size == 1
    some(:too_far_out) => controller is not none and spin.run.calls.size == 1

    // Another kind of controller is only called for if no hookup fits.
    some(:no_fit(given)) => controller == given
      and spin.run.calls.size == 1
      and every way: Hookup { not way.fits(table, given) }

    // A hookup fits the table, and has spun the wheel with the given controller.
    some(:use(chosen)) => controller is some(given)
      and chosen.fits(table, given)
      and try_hookup(chosen, given) returned _
  }
}
