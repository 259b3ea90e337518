import cli
import io
import ./board { Board }
import ./identify
import ./options { Options }
import ./report
import ./simulator { Simulator }

// The board is used for one test and nothing else, so the power can't come back on after it.
claim never uses Board except [identify.try_once]
claim before identify.try_once(_, _, _) { identify.try_once never called }

// That test has the limit and the controller that were asked for.
claim before identify.try_once(limit, controller, _) {
  any cli.read<Options>(_, _, _, _, _) returned given {
    limit == given.limit_milliamps() and controller == given.controller
  }
}

// The only table that's ever reported is one that passed the whole test.
claim before report.accepted(findings) {
  any identify.try_once(_, _, _) returned passed { passed == findings }
}

// A report is printed as it was written, and only an accepted one exits with 0. That's 4 instead
// if a controller was given, and there's no hookup for it.
claim before print(text, exit_code) {
  any report.accepted(findings) returned printed {
    printed == text and exit_code == if findings.advice is none | some(:use(_)) { 0 } else { 4 }
  } or any report.refused(_) returned printed { printed == text and exit_code == 1 }
}

fn print(text: Str, exit_code: u8) -> u8 {
  io.write_stdout(text) catch e { return io.report(3, "motorid: output was lost: {e}") }
  exit_code
}

fn main() -> u8 {
  given = cli.read<Options>("motorid") catch e { return cli.report(e) }
  with Board = Simulator(given.motor()) {
    var baseline = identify.Baseline.untried
    limit = given.limit_milliamps()
    findings = identify.try_once(limit, given.controller, edit baseline) catch fault {
      return print(report.refused(fault), 1)
    }

    has_no_hookup = findings.advice is some(:too_far_out | :no_fit(_))
    print(report.accepted(findings), if has_no_hookup { 4 } else { 0 })
  }
}
