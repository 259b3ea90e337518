import server/scenarios { CommandResult, run_command }

fn with_tool(scene: fn()) { scenarios.run(main, autostart: false, scene) }

test "a scrambled motor gets its wiring, its corrections and a tested table" with scenarios {
  with_tool(() => {
    stdout = """
      Windings
        A   ok, 200 mΩ
        B   ok, 200 mΩ
        C   ok, 200 mΩ

      Wiring
        Powering A, C, B in turn drives the wheel forward.
        H1  goes with C, normal, 12.0° late
        H2  goes with B, inverted, in line
        H3  goes with A, normal, 7.5° early

      Commutation table
        H1 H2 H3  Coils  Switch
        0  0  0   B+ C-  12.0° before the edge
        0  0  1   A+ C-  7.5° after the edge
        0  1  0   off    impossible pattern
        0  1  1   A+ B-  at the edge
        1  0  0   B+ A-  at the edge
        1  0  1   off    impossible pattern
        1  1  0   C+ A-  7.5° after the edge
        1  1  1   C+ B-  12.0° before the edge

      Spin test
        The wheel went forward through 360 edges, all in order.
        It reached 201 edges a second, on 0.10 to 1.26 A.

      Table accepted. Every sensor and winding passed its tests.

      """
    expect run_command("--phases vuw --halls wuv --inverted h2 --late h1 12 --late h3 -7.5")
      == CommandResult { stdout }
  })
}

test "a failed winding is printed, with no table" with scenarios {
  with_tool(() => {
    stdout = """
      Windings
        A   ok, 200 mΩ
        B   FAILED: shorted, 60 mΩ
        C   ok, 200 mΩ

      No table: the windings failed their test.
      Check the power wires and their plug before you open the hub.

      """
    expect run_command("--shorted b") == CommandResult { exit_code: 1, stdout }
  })
}

const contact_ending = """
  No table: a power wire has a bad contact.
  Clean or replace its plug, and test again before you open the hub.
  """

const winding_ending = """
  No table: the windings failed their test.
  Check the power wires and their plug before you open the hub.
  """

fn expect_windings(arguments: Str, wires: [Str; 3], ending: Str) {
  [a, b, c] = wires
  stdout = "Windings\n  A   {a}\n  B   {b}\n  C   {c}\n\n{ending}\n"
  expect run_command(arguments) == CommandResult { exit_code: 1, stdout }
}

test "a bad contact is told from a shorted winding" with scenarios {
  with_tool(() => {
    good = "ok, 200 mΩ"
    shorted = "FAILED: shorted, 60 mΩ"
    expect_windings("--corroded a 100", ["bad contact, 300 mΩ", good, good], contact_ending)
    expect_windings(
      "--corroded a 100 --shorted b",
      ["bad contact, 300 mΩ", shorted, good],
      winding_ending,
    )
    expect_windings(
      "--phases vuw --halls wuv --inverted h2 --corroded b 200 --corroded c 100 --after 15s",
      [good, "bad contact, 400 mΩ", "bad contact, 300 mΩ"],
      contact_ending,
    )

    // The resistances are in the same proportion as when B is shorted.
    expect_windings(
      "--corroded a 467 --corroded c 467",
      ["bad contact, 667 mΩ", good, "bad contact, 667 mΩ"],
      contact_ending,
    )

    // And these are as if A's plug were corroded.
    expect_windings("--shorted b --shorted c", [good, shorted, shorted], winding_ending)
  })
}

test "with too little current, neither a bad contact nor a short is named" with scenarios {
  with_tool(() => {
    stdout = """
      No table: the windings' resistances are uneven.
      Look for a bad contact or a shorted winding, or allow more current.

      """
    for damage in ["--corroded a 100", "--shorted b"] {
      expect run_command("{damage} --limit 0.15") == CommandResult { exit_code: 1, stdout }
    }
  })
}

// Expects that the command gives no table, and prints this.
fn expect_refusal(arguments: Str, message: Str) {
  ran = run_command(arguments)
  expect ran.exit_code == 1 and ran.stdout.contains("No table: ")
  expect ran.stdout.contains(message)
}

test "a slightly corroded plug doesn't shift the corrections" with scenarios {
  with_tool(() => {
    ran = run_command("--corroded a 40")
    expect ran.exit_code == 0 and ran.stdout.contains("A   ok, 240 mΩ")
    expect ran.stdout.count("°") == ran.stdout.count(" 0.1°")  // one step of a sweep
  })
}

test "a plug that corrodes just after its winding was measured gives no table" with scenarios {
  with_tool(() => expect_refusal("--corroded a 40 --after 5s", "resistance changed"))
}

test "each kind of damage gets its own message" with scenarios {
  with_tool(() => {
    expect_refusal("--open c", "C   FAILED: open")
    expect_refusal("--open a --open b", "C   no current")
    expect_refusal("--open b --after 20s", "B   FAILED: open")
    expect_refusal("--pinched", "was cut at 60.00 A")
    expect_refusal("--stuck-low h1", "H1  FAILED: stuck low\n  H2  ok\n  H3  ok\n")
    expect_refusal("--stuck-high h2", "H2  FAILED: stuck high")
    expect_refusal("--flickering h3", "H3  FAILED: switches erratically")
    expect_refusal("--bridged h1 --bridged h2", "H1  FAILED: always reads the same as H2")
    expect_refusal("--late h1 70", "too uneven")
    expect_refusal("--brake 1.5 --after 11500ms", "the sweeps didn't agree")
    expect_refusal("--brake 2", "the sweeps didn't agree")
    for arguments in [
      "--blocked", "--lock 10", "--lock 60", "--lock 180", "--brake 5", "--limit 0.5",
    ] {
      expect_refusal(arguments, "the wheel didn't turn freely")
    }
  })
}

test "a sensor that dies while the wheel coasts is named" with scenarios {
  with_tool(() => {
    stdout = """
      Sensors
        H1  FAILED: stuck high, or not connected
        H2  ok
        H3  ok

      No table: the sensors failed their test.
      Check the sensor wires and their plug before you open the hub.

      """
    expect run_command("--stuck-high h1 --after 22s") == CommandResult { exit_code: 1, stdout }
  })
}

test "two working sensors that switch together give no table, and aren't blamed" with scenarios {
  with_tool(() => {
    stdout = """
      No table: the sensors gave patterns that a turning wheel can't.
      Look for a loose sensor or a bad contact.

      """
    for arguments in ["--late h1 30 --late h3 -30 --inverted h3", "--late h1 120"] {
      expect run_command(arguments) == CommandResult { exit_code: 1, stdout }
    }
  })
}

test "windings that all short after their first test give no table" with scenarios {
  with_tool(() => {
    for timing in ["--after 22s", "--after 47s --limit 3"] {
      expect_refusal("--shorted a --shorted b --shorted c {timing}", "resistance changed")
    }
  })
}

const impossible_motors = [
  "--limit 0",
  "--limit 30.1",
  "--limit nan",
  "--phases uuw",
  "--open d",
  "--open a --shorted a",
  "--corroded a 0",
  "--corroded a 1.5",
  "--corroded a",
  "--corroded a 100 --shorted a",
  "--corroded a 100 --corroded a 200",
  "--stuck-low h1 --flickering h1",
  "--bridged h1",
  "--late h1 181",
  "--late h1 1 --late h1 2",
  "--lock -1",
  "--after -1s",
  "--brake inf",
]

test "a motor that can't exist is refused" with scenarios {
  with_tool(() => {
    for arguments in impossible_motors {
      ran = run_command(arguments)
      expect ran.exit_code == 2 and ran.stdout == ""
    }
  })
}

test "a wrong --corroded is explained" with scenarios {
  with_tool(() => {
    for (arguments, reason) in [
      ("--corroded a 100 --open a", "fault"),
      ("--corroded a 1001", "1000"),
    ] {
      ran = run_command(arguments)
      expect ran.exit_code == 2 and ran.stdout == "" and ran.stderr.contains(reason)
    }
  })
}

const scrambled = "--phases vuw --halls wuv --inverted h2 --late h1 12 --late h3 -7.5"

// Expects the report that this motor gets with no controller, a blank line and the advice.
fn expect_advice(motor: Str, controller: Str, exit_code: u8, advice: Str) {
  alone = run_command(motor)
  expect alone.exit_code == 0
  expect run_command("{motor} --controller {controller}")
    == CommandResult { exit_code, stdout: "{alone.stdout}\n{advice}\n" }
}

test "a hookup that fits follows the report" with scenarios {
  with_tool(() => {
    expect_advice(scrambled, "60", 0, """
      Hookup
        A to blue, B to green, C to yellow
        H1 to yellow, H2 to green, H3 to blue
        The controller's table turned the wheel forward, switching up to 12.0° out.
      """)

    inverted = "--inverted h1 --inverted h2 --inverted h3"
    expect_advice("--phases wuv --halls wvu {inverted} --late h2 -15", "120", 0, """
      Hookup
        A to yellow, B to blue, C to green
        H1 to green, H2 to blue, H3 to yellow
        The controller's table turned the wheel forward, switching up to 15.0° out.
      """)

    sheet = "000:yb,001:yg,010:gb,101:bg,110:gy,111:by"
    expect_advice("--phases vuw --halls vwu --inverted h3 --corroded a 40", sheet, 0, """
      Hookup
        A to green, B to yellow, C to blue
        H1 to green, H2 to blue, H3 to yellow
        The controller's table turned the wheel forward, switching up to 0.1° out.
      """)

    expect_advice("--phases uvw", "120", 0, """
      Hookup
        A to yellow, B to green, C to blue
        H1 to yellow, H2 to green, H3 to blue
        The controller's table turned the wheel forward, switching up to 0.0° out.
      """)
  })
}

test "with no hookup, the report says what would help" with scenarios {
  with_tool(() => {
    expect_advice(scrambled, "120", 4, """
      No hookup: this motor needs a 60° controller.
      Use one, or invert the signal of H2.
      """)

    expect_advice("--halls vuw", "60", 4, """
      No hookup: this motor needs a 120° controller.
      Use one, or invert the signal of H1.
      """)

    expect_advice("--inverted h3 --late h1 15.1", "120", 4, """
      No hookup: a fixed table would switch up to 15.1° out.
      Use a controller that takes corrections, or move the sensors.
      """)
  })
}

test "a winding that breaks after the second spin gives no table and no hookup" with scenarios {
  with_tool(() => {
    unmeasured = "carries current, but couldn't be measured"
    wires: [Str; 3] = [unmeasured, "FAILED: open", unmeasured]
    expect_windings("--open b --after 28s --controller 120", wires, winding_ending)
  })
}

test "a surge with the controller's table is the whole report" with scenarios {
  with_tool(() => {
    stdout = """
      No table: the current surged with the controller's table.
      Allow more current, or test again without --controller.

      """
    expect run_command("--late h1 -15 --late h3 15 --limit 4 --controller 120")
      == CommandResult { exit_code: 1, stdout }
  })
}

test "a wrong --controller is named" with scenarios {
  with_tool(() => {
    for table in ["101:yg,100:yb,110:gb,010:gy,011:bg,001:by", "90", ""] {
      ran = run_command("--controller {table}")
      expect ran.exit_code == 2 and ran.stdout == "" and ran.stderr.contains("--controller")
    }
  })
}

// Expects these lines, a blank one, and then just what one try gives for `motor_now`.
fn expect_tries(arguments: Str, lines: [Str], exit_code: u8, motor_now: Str) {
  stdout = "{lines.join("\n")}\n\n{run_command(motor_now).stdout}"
  expect run_command(arguments) == CommandResult { exit_code, stdout }
}

const first_sweeps_failed = "Try 1 failed: the sweeps didn't agree on where the positions are."

test "a brake that starts to rub only costs one try" with scenarios {
  with_tool(() => {
    stdout = """
      {first_sweeps_failed}

      Windings
        A   ok, 200 mΩ
        B   ok, 200 mΩ
        C   ok, 200 mΩ

      Wiring
        Powering A, B, C in turn drives the wheel forward.
        H1  goes with A, normal, in line
        H2  goes with B, normal, in line
        H3  goes with C, normal, in line

      Commutation table
        H1 H2 H3  Coils  Switch
        0  0  0   off    impossible pattern
        0  0  1   C+ B-  at the edge
        0  1  0   B+ A-  at the edge
        0  1  1   C+ A-  at the edge
        1  0  0   A+ C-  at the edge
        1  0  1   A+ B-  at the edge
        1  1  0   B+ C-  at the edge
        1  1  1   off    impossible pattern

      Spin test
        The wheel went forward through 360 edges, all in order.
        It reached 195 edges a second, on 0.68 to 1.86 A.

      Table accepted. Every sensor and winding passed its tests.

      """
    expect run_command("--brake 0.5 --after 10s --tries 3") == CommandResult { stdout }

    advice = "No hookup: this motor needs a 120° controller.\nUse one, or invert the signal of H1."
    expect run_command("--brake 0.5 --after 12s --controller 60 --tries 5")
      == CommandResult { exit_code: 4, stdout: "{stdout}\n{advice}\n" }
  })
}

test "a plug that gets slightly worse costs one try, and the next has a hookup" with scenarios {
  with_tool(() => {
    motor = "--corroded a 40 --controller 120"
    line = "Try 1 failed: the windings' resistance changed during the test."
    expect_tries("{motor} --after 20s --tries 2", [line], 0, motor)
  })
}

test "damage that has come stays, and the last try's report names it" with scenarios {
  with_tool(() => {
    reason = "the sensors failed their test.\n  H2  FAILED: stuck low"
    expect_tries(
      "--stuck-low h2 --tries 3",
      ["Try 1 failed: {reason}", "Try 2 failed: {reason}"],
      1,
      "--stuck-low h2",
    )

    line = "Try 1 failed: the windings failed their test.\n  B   FAILED: open"
    expect_tries("--open b --after 20s --tries 2", [line], 1, "--open b")
  })
}

test "a later try doesn't take three shorted windings for another motor" with scenarios {
  with_tool(() => {
    stdout = """
      {first_sweeps_failed}

      No table: the windings' resistance changed during the test.
      Look for a short in all three windings, or a bad contact.

      """
    expect run_command("--shorted a --shorted b --shorted c --limit 30 --after 14s --tries 2")
      == CommandResult { exit_code: 1, stdout }
  })
}

const intermittent = "a sensor, a winding or a plug failed one test, but not the next."

const changed_ending = """
  No table: the windings' resistance changed during the test.
  Look for a short in all three windings, or a bad contact.
  """

test "a later try is refused if a pair of wires has changed by over 20%" with scenarios {
  with_tool(() => {
    for (motor, reason) in [
      ("--shorted a --shorted b --shorted c --after 3s", intermittent),
      (
        "--corroded a 1000 --corroded b 1000 --corroded c 1000 --after 10s",
        "the wheel didn't turn freely.",
      ),
      (
        "--corroded a 40 --corroded b 55 --corroded c 55 --after 20s",
        "the windings' resistance changed during the test.",
      ),
    ] {
      expect run_command("{motor} --tries 2")
        == CommandResult { exit_code: 1, stdout: "Try 1 failed: {reason}\n\n{changed_ending}\n" }
    }
  })
}

test "a later try gets its table if each pair has changed by under 20%" with scenarios {
  with_tool(() => {
    motor = "--corroded a 30 --corroded b 45 --corroded c 45"
    line = "Try 1 failed: the windings' resistance changed during the test."
    expect_tries("{motor} --after 20s --tries 2", [line], 0, motor)
  })
}

test "a dirty plug that fails one test isn't put down to a sensor or a winding" with scenarios {
  with_tool(() => {
    stdout = "No table: {intermittent}\nLook for a bad contact, and try again.\n"
    expect run_command("--corroded b 46 --after 2s") == CommandResult { exit_code: 1, stdout }

    line = "Try 1 failed: {intermittent}"
    expect_tries("--corroded b 46 --after 2s --tries 2", [line], 0, "--corroded b 46")
  })
}

test "a part that only an earlier try named is still in the report" with scenarios {
  with_tool(() => {
    motor = "--phases vwu --late h1 -3.6 --late h2 -19.2 --inverted h3 --late h3 0.9"
    stdout = """
      Try 1 failed: the sensors failed their test.
        H1  FAILED: switches erratically
      Try 2 failed: the wheel didn't turn freely.

      No table: the wheel didn't turn freely.
      Check the lock and the brake. A very low current limit can cause this too.

      """
    expect run_command("{motor} --lock 169 --flickering h1 --after 15962ms --tries 3")
      == CommandResult { exit_code: 1, stdout }
  })
}

test "an earlier try lists its bad contacts too, and not the wires that are ok" with scenarios {
  with_tool(() => {
    motor = "--corroded a 100 --shorted b"
    lines: [Str] = [
      "Try 1 failed: the windings failed their test.",
      "  A   bad contact, 300 mΩ",
      "  B   FAILED: shorted, 60 mΩ",
    ]

    expect_tries("{motor} --tries 2", lines, 1, motor)
  })
}

test "nothing is added if the first try gives a table, or passes the limit" with scenarios {
  with_tool(() => {
    for motor in ["--phases uvw", "--controller 60", "--pinched", "--pinched --after 20s"] {
      expect run_command("{motor} --tries 5") == run_command(motor)
    }
  })
}

test "a wrong --tries is named" with scenarios {
  with_tool(() => {
    for count in ["6", "0", "-1", "2.5", "two", "99999999999999999999", ""] {
      ran = run_command("--tries {count}")
      expect ran.exit_code == 2 and ran.stdout == "" and ran.stderr.contains("--tries")
    }
  })
}

test "three sensors that are 35° late are printed as 25° early and inverted" with scenarios {
  with_tool(() => {
    stdout = """
      Windings
        A   ok, 200 mΩ
        B   ok, 200 mΩ
        C   ok, 200 mΩ

      Wiring
        Powering A, B, C in turn drives the wheel forward.
        H1  goes with C, inverted, 25.0° early
        H2  goes with A, inverted, 25.0° early
        H3  goes with B, inverted, 25.0° early

      Commutation table
        H1 H2 H3  Coils  Switch
        0  0  0   off    impossible pattern
        0  0  1   A+ B-  25.0° after the edge
        0  1  0   C+ A-  25.0° after the edge
        0  1  1   C+ B-  25.0° after the edge
        1  0  0   B+ C-  25.0° after the edge
        1  0  1   A+ C-  25.0° after the edge
        1  1  0   B+ A-  25.0° after the edge
        1  1  1   off    impossible pattern

      Spin test
        The wheel went forward through 360 edges, all in order.
        It reached 201 edges a second, on 0.10 to 1.17 A.

      Table accepted. Every sensor and winding passed its tests.

      """
    expect run_command("--late h1 35 --late h2 35 --late h3 35") == CommandResult { stdout }
  })
}

test "a sensor that's 70° late has come out of its slot" with scenarios {
  with_tool(() => {
    stdout = """
      No table: the six positions are too uneven to correct.
      A sensor has probably come out of its slot.

      """
    expect run_command("--late h1 70") == CommandResult { exit_code: 1, stdout }
  })
}

test "a cut current is the whole report, however many tries were allowed" with scenarios {
  with_tool(() => {
    stdout = """
      No table: the current passed the limit, and was cut at 60.00 A.
      Look for a short circuit, or for something that stopped the wheel.

      """
    expect run_command("--pinched --limit 5 --tries 3") == CommandResult { exit_code: 1, stdout }
  })
}

test "two bridged sensors are both listed under an earlier try" with scenarios {
  with_tool(() => {
    stdout = """
      Try 1 failed: the sensors failed their test.
        H1  FAILED: always reads the same as H3
        H3  FAILED: always reads the same as H1

      Sensors
        H1  FAILED: always reads the same as H3
        H2  ok
        H3  FAILED: always reads the same as H1

      No table: the sensors failed their test.
      Check the sensor wires and their plug before you open the hub.

      """
    expect run_command("--bridged h1 --bridged h3 --tries 2")
      == CommandResult { exit_code: 1, stdout }
  })
}

test "with two open windings, an earlier try lists no part" with scenarios {
  with_tool(() => {
    stdout = """
      Try 1 failed: the windings failed their test.

      Windings
        A   no current: two or more are open, or the motor is unplugged
        B   no current: two or more are open, or the motor is unplugged
        C   no current: two or more are open, or the motor is unplugged

      {winding_ending}

      """
    expect run_command("--open a --open b --tries 2") == CommandResult { exit_code: 1, stdout }
  })
}

test "a wrong --bridged is named" with scenarios {
  with_tool(() => {
    ran = run_command("--bridged h1")
    expect ran.exit_code == 2 and ran.stdout == "" and ran.stderr.contains("--bridged")
  })
}
