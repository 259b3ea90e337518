test "a fault that names no part prints no table and no blame" {
  (fault, message): (Fault, Text) = each(
    (:intermittent, "failed one test, but not the next"),
    (:unsteady, "never settled"),
    (:never_stopped, "never settled"),
    (:impossible_patterns, "patterns that a turning wheel can't"),
    (:ran_roughly, "surged"),
    (:turned_backward, "didn't turn the wheel forward"),
  )

  text = refused(fault)
  expect text.starts_with("No table: ") and text.contains(message) and not text.contains("FAILED")
}

test "each earlier try gets the rest of its \"No table:\" line" {
  expect earlier_tries([none, none]) == ""
  expect earlier_tries([:turned_backward, :bad_sensors([:ok, :erratic, :ok]), none]) == """
    Try 1 failed: the spin test didn't turn the wheel forward.
    Try 2 failed: the sensors failed their test.
      H2  FAILED: switches erratically


    """
}

// The lines of a Windings or Sensors section that name a part.
fn naming_lines(text: Str) -> List<Text> {
  var named = List<Text>()
  for line in text.lines() {
    if line.starts_with("  ") and (line.contains("FAILED") or line.contains("bad contact")) {
      named.push(line)
    }
  }

  named
}

test "every part that a try's own report would name is under its line, and nothing else" (
  faults: List<Fault>,
) {
  var expected = List<Text>()
  for i, fault in faults {
    alone = refused(fault)
    reason =
      alone.lines().first_where(line => line.starts_with("No table: ")) else panic("no reason")
    expected.push(reason.replace("No table: ", "Try {i + 1} failed: "))
    expected.append(naming_lines(alone))
  }

  if not faults.is_empty() { expected.push("\n") }
  expect earlier_tries(faults.map(fault => some(fault))) == expected.join("\n")
}
