import cli

// Finds out how a simulated hub motor is wired, then builds and tests its commutation table.
data Options {}

Options is cli.Cli

fn main() -> u8 {
  _ = cli.read<Options>("motorid") catch e { return cli.report(e) }
  0
}
