const one_turn: List<Pattern> = [0b101, 0b100, 0b110, 0b010, 0b011, 0b001]

// Plays patterns a sixth of a turn apart, with the second turn `drift` later.
fn replay(patterns: [Pattern], drift: Int = 0) -> Turn {
  var recorder = Recorder(0b001)
  for i, pattern in patterns {
    recorder.note(pattern, angle.wrap(i * angle.sixth + i / 6 * drift))
  }

  recorder.finish()
}

test "two like turns give the first, even if an edge at the end comes or goes" {
  first = replay((one_turn + one_turn + one_turn)[..each(11, 12, 13)])
  expect first.map(crossing => crossing.pattern) == one_turn
  expect first.map(crossing => crossing.at) == [0, 600, 1200, 1800, 2400, 3000]
}

test "the second turn is kept too, with the first one's edge for any that it missed" {
  count = each(11, 12, 13)
  var recorder = Recorder(0b001)
  for i in 0..count { recorder.note(one_turn[i % 6], i % 6 * angle.sixth + i / 6) }
  expect recorder.second_turn().map(crossing => crossing.at)
    == [1, 601, 1201, 1801, 2401, if count == 11 { 3000 } else { 3001 }]
}

test "the second turn has to repeat the first one's angles" {
  expect replay(one_turn + one_turn, drift: each(-30, 30)) succeeds
  expect replay(one_turn + one_turn, drift: each(-31, 31)) fails :sweeps_disagree
}

test "the second turn has to repeat the first one's patterns" {
  expect replay(one_turn + [0b101, 0b111, 0b110, 0b010, 0b011, 0b001]) fails :impossible_patterns
}

test "two sensors that switch together leave too few positions" {
  four: List<Pattern> = [0b100, 0b110, 0b011, 0b001]
  expect replay(four + four) fails :impossible_patterns
}

test "a sensor that stops partway is erratic" {
  expect replay(one_turn + [0b101, 0b100, 0b000, 0b001]) fails :bad_sensors([:ok, :erratic, :ok])
}

test "more edges than can be counted are still too many" {
  expect replay((one_turn + one_turn + one_turn)[..14]) fails :impossible_patterns
  expect replay(List.filled_by(300, i => one_turn[i % 6])) fails :bad_sensors([
    :erratic,
    :erratic,
    :erratic,
  ])
}

// H1 and H2 rise together at 10°, and `drift` later on the second turn. H3 is stuck low.
fn replay_twins(width: Int, drift: Int = 0) -> Turn {
  var recorder = Recorder(0b000)
  for rise in [100, 100 + drift] {
    recorder.note(0b110, angle.wrap(rise))
    recorder.note(0b000, angle.wrap(rise + width))
  }

  recorder.finish()
}

test "sensors that read alike are bridged only if they aren't high for half a turn" {
  drift = each(0, -50)
  expect replay_twins(1770 + drift, drift) fails :bad_sensors([:ok, :ok, :stuck_low])
  expect replay_twins(1769 + drift, drift) fails :bad_sensors([:bridged(:h2), :bridged(:h1), _])
}
