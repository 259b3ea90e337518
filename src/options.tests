test "the limit is 8 A, unless another is given" {
  expect given().limit_milliamps() == 8000
  (amps, milliamps) = each((0.1, 100), (1.001, 1001), (2.5, 2500), (30.0, 30_000))
  expect Options { ..given(), limit: amps }.limit_milliamps() == milliamps
}

fn given() -> Options {
  Options {
    inverted: [],
    late: [],
    open: [],
    shorted: [],
    pinched: false,
    stuck_low: [],
    stuck_high: [],
    flickering: [],
    bridged: [],
    blocked: false,
    lock: none,
  }
}
