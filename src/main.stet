import cli
import io
import ./board { Board }
import ./identify
import ./options { Options }
import ./report
import ./simulator { Simulator }
import ./tries

// The board is only used for one run of tries, so the power can't come back on after it.
claim never uses Board except [tries.run]
claim before tries.run(_, _, _) { tries.run never called }

// That run has the limit, the controller and the number of tries that were asked for.
claim before tries.run(limit, controller, allowed) {
  any cli.read<Options>(_, _, _, _, _) returned given {
    limit == given.limit_milliamps() and controller == given.controller and allowed == given.tries
  }
}

// The only table that's ever reported is one that passed a whole try.
claim before report.accepted(findings) {
  any identify.try_once(_, _, _) returned passed { passed == findings }
}

// What's reported is that run's verdict, and its earlier faults.
claim before report.refused(fault) {
  any tries.run(_, _, _) returned outcome { outcome.verdict == :refused(fault) }
}

claim before report.earlier_tries(faults) {
  any tries.run(_, _, _) returned outcome { outcome.earlier == faults }
}

// A report is printed as it was written, after the earlier tries, and only an accepted one exits
// with 0. That's 4 instead if a controller was given, and there's no hookup for it.
claim before print(text, exit_code) {
  any report.earlier_tries(_) returned earlier {
    any report.accepted(findings) returned printed {
      earlier + printed == text
        and exit_code == if findings.advice is none | some(:use(_)) { 0 } else { 4 }
    } or any report.refused(_) returned printed { earlier + printed == text and exit_code == 1 }
  }
}

fn print(text: Str, exit_code: u8) -> u8 {
  io.write_stdout(text) catch e { return io.report(3, "motorid: output was lost: {e}") }
  exit_code
}

fn main() -> u8 {
  given = cli.read<Options>("motorid") catch e { return cli.report(e) }
  outcome = with Board = Simulator(given.motor()) {
    tries.run(given.limit_milliamps(), given.controller, given.tries)
  }

  earlier = report.earlier_tries(outcome.earlier)
  match outcome.verdict {
    :refused(fault) => print(earlier + report.refused(fault), 1)
    :accepted(findings) => {
      has_no_hookup = findings.advice is some(:too_far_out | :no_fit(_))
      print(earlier + report.accepted(findings), if has_no_hookup { 4 } else { 0 })
    }
  }
}
