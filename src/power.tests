import ./board { Coils }
import ./simulator { Motor, Simulator }

test "a current at the limit is allowed, and one milliamp more is cut" {
  Board.drive.answer_next(Reading { pattern: 1, milliamps: 8000 })
  expect drive(board.all_floating, 8000).milliamps == 8000
  expect Board.cut never called

  Board.drive.answer_next(Reading { pattern: 1, milliamps: 8001 })
  expect drive(board.all_floating, 8000) fails :overcurrent(8001)
  expect Board.cut called
}

test "an impossible pattern fails, but doesn't hide a current over the limit" {
  var possible = board.any_pattern
  possible[0b111] = false
  Board.drive.answer_next(Reading { pattern: 0b111, milliamps: 8000 })
  expect drive(board.all_floating, 8000, possible) fails :impossible_patterns

  Board.drive.answer_next(Reading { pattern: 0b111, milliamps: 8001 })
  expect drive(board.all_floating, 8000, possible) fails :overcurrent(8001)
}

test "full duty is cut in its second tick" with Board = Simulator(Motor {}) {
  outputs = Coils { high: :a, low: :b }.outputs(board.full_duty)
  expect drive(outputs, 8000) succeeds
  expect drive(outputs, 8000) fails :overcurrent(_)
  expect Board.outputs == board.all_floating
}

// A wheel that rolls for this many ticks.
type Rolling { until_tick: Int, ticks: Int = 0, looked_at: Int = 0 }

Rolling is Board {
  fn drive(edit self, outputs: Outputs) -> Reading {
    expect outputs == board.all_floating
    @ticks += 1
    Reading { pattern: 1, milliamps: 0 }
  }

  fn cut(self) {}
  fn wheel_motion(edit self) -> board.Direction? {
    if replace(edit @looked_at, @ticks) < @until_tick { :backward } else { none }
  }
}

test "a coast takes 3 s, or until the wheel has stood for a quarter of a second" {
  (until_tick, ticks) = each((0, 30_000), (27_500, 30_000), (27_501, 32_500), (297_500, 300_000))
  with Board = Rolling { until_tick } {
    coast(8000)
    expect Board.ticks == ticks
  }
}

test "a coast takes no more than 30 s" with Board = Rolling { until_tick: 297_501 } {
  expect coast(8000) fails :never_stopped
  expect Board.ticks == 300_000
}

test test_current {
  3000   => 1500
  8000   => 4000
  30_000 => 4000
}
