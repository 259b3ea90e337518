test "the limit is 8 A, unless another is given" {
  expect given().limit_milliamps() == 8000
  (amps, milliamps) = each((0.1, 100), (1.001, 1001), (2.5, 2500), (30.0, 30_000))
  expect Options { ..given(), limit: amps }.limit_milliamps() == milliamps
}

test "each corroded plug gets its own resistance" {
  options = Options { ..given(), corroded: [(:c, 1), (:a, 1000)] }
  expect options.motor().damage.plug_milliohms == [1000, 0, 1]
}

fn given() -> Options {
  Options {
    controller: none,
    inverted: [],
    late: [],
    open: [],
    shorted: [],
    corroded: [],
    pinched: false,
    stuck_low: [],
    stuck_high: [],
    flickering: [],
    bridged: [],
    blocked: false,
    lock: none,
  }
}
