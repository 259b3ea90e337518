test "a fault that names no part prints no table and no blame" {
  (fault, message): (Fault, Text) = each(
    (:intermittent, "failed one test, but not the next"),
    (:unsteady, "never settled"),
    (:impossible_patterns, "patterns that a turning wheel can't"),
    (:ran_roughly, "surged"),
    (:turned_backward, "didn't turn the wheel forward"),
  )

  text = refused(fault)
  expect text.starts_with("No table: ") and text.contains(message) and not text.contains("FAILED")
}

test "each earlier try gets the rest of its \"No table:\" line" {
  expect earlier_tries([none, none]) == ""
  expect earlier_tries([:turned_backward, :bad_sensors([:ok, :erratic, :ok]), none]) == """
    Try 1 failed: the spin test didn't turn the wheel forward.
    Try 2 failed: the sensors failed their test.


    """
}
