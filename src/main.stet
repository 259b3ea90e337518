import cli
import io
import ./board { Board }
import ./identify
import ./options { Options }
import ./report
import ./simulator { Simulator }

// The board is used for one test and nothing else, so the power can't come back on after it.
claim never uses Board except [identify.run]
claim before identify.run(_, _) { identify.run never called }

// That test has the limit that was asked for.
claim before identify.run(limit, _) {
  any cli.read<Options>(_, _, _, _, _) returned given { limit == given.limit_milliamps() }
}

// The only table that's ever reported is one that passed the whole test.
claim before report.accepted(findings) {
  any identify.run(_, _) returned passed { passed == findings }
}

// A report is printed as it was written, and only an accepted one exits with 0.
claim before print(text, exit_code) {
  any report.accepted(_) returned printed { printed == text and exit_code == 0 }
    or any report.refused(_) returned printed { printed == text and exit_code == 1 }
}

fn print(text: Str, exit_code: u8) -> u8 {
  io.write_stdout(text) catch e { return io.report(3, "motorid: output was lost: {e}") }
  exit_code
}

fn main() -> u8 {
  given = cli.read<Options>("motorid") catch e { return cli.report(e) }
  with Board = Simulator(given.motor()) {
    findings = identify.run(given.limit_milliamps()) catch fault {
      return print(report.refused(fault), 1)
    }

    print(report.accepted(findings), 0)
  }
}
