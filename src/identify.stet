// The whole test of a motor, from the first current to the last.
import ./board { Board, Coils, Pattern }
import ./commutation { Table }
import ./controller { Controller }
import ./diagnosis
import ./doubt
import ./fault { Fault }
import ./hookup { Advice, Hookup }
import ./positions
import ./power { Limit }
import ./spin { Cruise }
import ./survey { Survey }
import ./sweep
import ./tries { Baseline }
import ./windings

// `cruise` is from the spin with `table`. There's only advice if a controller was given.
pub data Findings { survey: Survey, table: Table, cruise: Cruise, advice: Advice? }

pub fn try_once(limit: Limit, controller: Controller?, edit baseline: Baseline) -> Findings {
  // No tick follows one in which the current passed the limit, and such a test gives no table.
  claim before Board.drive(_) { power.stayed_within(limit) }
  claim if succeeds { power.stayed_within(limit) }
  claim power.stayed_within(limit) or fails :overcurrent(_)

  // The motor is left without power, whether it passes or fails. A panic would skip the cut.
  claim after Board.drive(_) returned _ { Board.cut called }
  claim never panics

  // The sweeps agreed on six distinct positions, and the forward sweep could be repeated. The
  // table has rows for just those, and they're where the sweeps saw them.
  claim if succeeds {
    any sweep.both_ways(_, _) returned sweeps {
      positions.sweeps_agree(sweeps.forward.crossings, sweeps.backward.crossings)
        and positions.is_repeated(sweeps.forward.crossings, sweeps.again.crossings)
        and result.survey.agreed.is_placed_by(sweeps.forward.crossings, sweeps.backward.crossings)
        and result.survey.order == sweeps.order
        and every pattern: Pattern {
          result.table.has_row(pattern)
            == sweeps.forward.crossings.any(crossing => crossing.pattern == pattern)
        }
    }
  }

  // Each row has the coils that turn the wheel forward best at its position.
  claim if succeeds {
    result.table.suits(result.survey.agreed, result.survey.order)
  }

  // That very table has spun the wheel, and the wheel was seen to go forward.
  claim if succeeds { spin.run(table: result.table) returned _ }
  claim if succeeds { Board.wheel_motion returned some(:forward) }

  // It has a row for every pattern that was read after the sweeps, with or without power.
  claim if succeeds {
    after sweep.both_ways(_, _) returned _ {
      every Board.drive(_) returned reading { result.table.has_row(reading.pattern) }
    }
  }

  // The windings were measured after the spin too, and each resistance that's reported is within
  // 20% of every measurement of it.
  claim if succeeds {
    after spin.run(_, _, _) returned _ { windings.run_test returned _ }
  }

  claim if succeeds {
    every windings.run_test(_, _) returned found {
      found.verdict is :passed(measured) and windings.are_close(result.survey.milliohms, measured)
    }
  }

  // In none of those measurements did a winding have under 80% of another's resistance.
  claim if succeeds {
    every windings.run_test(_, _) returned found {
      found.verdict is :passed(measured) and windings.are_balanced(measured)
    }
  }

  // The sweeps allowed for the reported resistances, and every measurement found those in the same
  // proportions. Otherwise the field would have been bent, and the corrections with it.
  claim if succeeds {
    every sweep.both_ways(strength, _) returned _ { strength.milliohms == result.survey.milliohms }
  }

  claim if succeeds {
    every windings.run_test(_, _) returned found {
      found.verdict is :passed(measured)
        and windings.are_in_proportion(result.survey.milliohms, measured)
    }
  }

  // Nor did those sweeps show signs of a plug that was worse in between.
  claim if succeeds {
    after sweep.both_ways(_, _) returned sweeps { doubt.check(sweeps) returned _ }
  }

  // A hookup fits that table, and has spun the wheel with the given controller.
  claim if succeeds { (result.advice is none) == (controller is none) }
  claim if succeeds and result.advice is some(:use(chosen)) and controller is some(given) {
    chosen.fits(result.table, given) and try_hookup(chosen, given) returned _
  }

  // Another kind of controller is only called for if no hookup fits.
  claim if succeeds and result.advice is some(:no_fit(given)) {
    controller == given and every way: Hookup { not way.fits(result.table, given) }
  }

  // With no hookup to try, there's no second spin.
  claim if succeeds and result.advice is not some(:use(_)) { spin.run.calls.size == 1 }

  // The resistances and the spin's figures were measured in this try, like the positions.
  claim if succeeds {
    any windings.run_test(_, _) returned found { found.verdict == :passed(result.survey.milliohms) }
  }

  claim if succeeds { spin.run(table: result.table) returned result.cruise }

  // Only the very first winding test can begin without the wheel having been seen to stop.
  claim before windings.run_test(_, _) {
    (old baseline is :untried and windings.run_test never called)
      or last Board.wheel_motion returned none
  }

  // A symptom is never reported without being diagnosed.
  claim if fails {
    any diagnosis.find_cause(_, _) returned cause { fails cause }
  }

  claim never allocates
  claim terminates

  findings = examine(limit, controller, edit baseline) catch symptom {
    cause = diagnosis.find_cause(symptom, limit)
    Board.cut()
    fail cause
  }

  Board.cut()
  findings
}

fn examine(limit: Limit, controller: Controller?, edit baseline: Baseline) -> Findings {
  claim power.stayed_within(limit) or fails :overcurrent(_)
  claim if succeeds {
    after sweep.both_ways(_, _) returned _ {
      every Board.drive(_) returned reading { result.table.has_row(reading.pattern) }
    }
  }

  earlier = baseline
  (surveyed, sweeps) = survey.measure(baseline.open_try(limit), limit)
  table = Table(surveyed.agreed, surveyed.order)
  duty = survey.test_duty(surveyed.milliohms, limit)
  cruise = spin.run(table, duty, limit)

  var advice: Advice? = none
  if controller is some(given) {
    advice = hookup.advise(table, given)
    if advice is some(:use(chosen)) { try_hookup(chosen, given, table, duty, limit) }
  }

  // A spinning wheel would carry on past a winding that broke.
  power.coast(limit, table.patterns())
  closing = windings.run_test(limit, table.patterns())
  windings.check_closing_against_opening(surveyed.milliohms, closing.wires())
  earlier.check_closing(closing)

  // This comes last, since most other faults would also raise doubt, and have a better reason.
  doubt.check(sweeps)
  Findings { survey: surveyed, table, cruise, advice }
}

// Lets the wheel stop, and spins it again as the controller would.
fn try_hookup(
  chosen: Hookup,
  controller: Controller,
  table: Table,
  duty: board.Duty,
  limit: Limit,
) {
  proved require chosen.fits(table, controller)
  claim power.stayed_within(limit) or fails :overcurrent(_)
  claim if succeeds {
    spin.run returned _ and last Board.wheel_motion returned some(:forward)
  }

  claim before spin.run(_, _, _) { last Board.wheel_motion returned none }

  // It only ever powers the coils that the controller would, at the latest pattern.
  claim before Board.drive(outputs) {
    outputs == board.all_floating
      or (last Board.drive returned reading and any coils: Coils {
        chosen.powers(controller, reading.pattern, coils) and spin.powers(outputs, coils)
      })
  }

  power.coast(limit, table.patterns())
  _ = spin.run(chosen.table(table, controller), duty, limit) catch :ran_roughly {
    fail Fault.hookup_ran_roughly
  }
}
