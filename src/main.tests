import server/scenarios { CommandResult, run_command }

fn with_tool(scene: fn()) { scenarios.run(main, autostart: false, scene) }

test "a failed winding is printed, with no table" with scenarios {
  with_tool(() => {
    stdout = """
      Windings
        A   ok, 200 mΩ
        B   FAILED: shorted, 60 mΩ
        C   ok, 200 mΩ

      No table: the windings failed their test.
      Check the power wires and their plug before you open the hub.

      """
    expect run_command("--shorted b") == CommandResult { exit_code: 1, stdout }
  })
}

// Expects that the command gives no table, and prints this.
fn expect_refusal(arguments: Str, message: Str) {
  ran = run_command(arguments)
  expect ran.exit_code == 1 and ran.stdout.contains("No table: ")
  expect ran.stdout.contains(message)
}

test "each kind of damage gets its own message" with scenarios {
  with_tool(() => {
    expect_refusal("--open c", "C   FAILED: open")
    expect_refusal("--open a --open b", "C   no current")
    expect_refusal("--pinched", "was cut at 60.00 A")
    expect_refusal("--stuck-low h1", "H1  FAILED: stuck low\n  H2  ok\n  H3  ok\n")
    expect_refusal("--stuck-high h2", "H2  FAILED: stuck high")
    expect_refusal("--flickering h3", "H3  FAILED: switches erratically")
    expect_refusal("--bridged h1 --bridged h2", "H1  FAILED: always reads the same as H2")
    for arguments in ["--blocked", "--lock 10", "--brake 5", "--limit 0.5"] {
      expect_refusal(arguments, "the wheel didn't turn freely")
    }
  })
}

const impossible_motors = [
  "--limit 0",
  "--limit 30.1",
  "--limit nan",
  "--phases uuw",
  "--open d",
  "--open a --shorted a",
  "--stuck-low h1 --flickering h1",
  "--bridged h1",
  "--late h1 181",
  "--late h1 1 --late h1 2",
  "--lock -1",
  "--brake inf",
]

test "a motor that can't exist is refused" with scenarios {
  with_tool(() => {
    for arguments in impossible_motors {
      ran = run_command(arguments)
      expect ran.exit_code == 2 and ran.stdout == ""
    }
  })
}
