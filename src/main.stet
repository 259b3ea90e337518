import cli
import io
import ./board { Board }
import ./identify
import ./options { Options }
import ./report
import ./simulator { Simulator }

// The only table that's ever reported is one that passed the whole test.
claim before report.accepted(findings) {
  any identify.run(_) returned passed { passed == findings }
}

fn print(text: Str, exit_code: u8) -> u8 {
  io.write_stdout(text) catch e { return io.report(3, "motorid: output was lost: {e}") }
  exit_code
}

fn main() -> u8 {
  given = cli.read<Options>("motorid") catch e { return cli.report(e) }
  with Board = Simulator(given.motor()) {
    findings = identify.run(given.limit_milliamps()) catch fault {
      return print(report.refused(fault), 1)
    }

    print(report.accepted(findings), 0)
  }
}
