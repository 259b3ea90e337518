import server/scenarios { CommandResult, run_command }

fn with_tool(scene: fn()) { scenarios.run(main, autostart: false, scene) }

test "a failed winding is printed, with no table" with scenarios {
  with_tool(() => {
    stdout = """
      Windings
        A   ok, 200 mΩ
        B   FAILED: shorted, 60 mΩ
        C   ok, 200 mΩ

      No table: the windings failed their test.
      Check the power wires and their plug before you open the hub.

      """
    expect run_command("--shorted b") == CommandResult { exit_code: 1, stdout }
    expect run_command("--open c").stdout.contains("C   FAILED: open")
  })
}

test "a motor that can't exist is refused" with scenarios {
  arguments = each("--limit 0", "--limit 30.1", "--limit nan", "--open d", "--open a --shorted a")
  with_tool(() => {
    ran = run_command(arguments)
    expect ran.exit_code == 2 and ran.stdout == ""
  })
}
