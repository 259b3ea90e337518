import ./board { Coils }
import ./simulator { Motor, Simulator }

test "a current at the limit is allowed, and one milliamp more is cut" {
  Board.drive.answer_next(Reading { pattern: 1, milliamps: 8000 })
  expect drive(board.all_floating, 8000).milliamps == 8000
  expect Board.cut never called

  Board.drive.answer_next(Reading { pattern: 1, milliamps: 8001 })
  expect drive(board.all_floating, 8000) fails :overcurrent(8001)
  expect Board.cut called
}

test "an impossible pattern fails, but doesn't hide a current over the limit" {
  var possible = board.any_pattern
  possible[0b111] = false
  Board.drive.answer_next(Reading { pattern: 0b111, milliamps: 8000 })
  expect drive(board.all_floating, 8000, possible) fails :impossible_patterns

  Board.drive.answer_next(Reading { pattern: 0b111, milliamps: 8001 })
  expect drive(board.all_floating, 8000, possible) fails :overcurrent(8001)
}

test "full duty is cut in its second tick" with Board = Simulator(Motor {}) {
  outputs = Coils { high: :a, low: :b }.outputs(board.full_duty)
  expect drive(outputs, 8000) succeeds
  expect drive(outputs, 8000) fails :overcurrent(_)
  expect Board.outputs == board.all_floating
}

test test_current {
  3000   => 1500
  8000   => 4000
  30_000 => 4000
}
