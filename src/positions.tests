import ./samples

fn agree(sweeps: (Turn, Turn)) -> Positions { agreed_by(sweeps.0, sweeps.1) }

fn rotated(turn: Turn, by_places: Int) -> Turn { array.from_fn(i => turn[(i + by_places) % 6]) }

type Mild = Int where -275 <= it <= 275
type Lag = Int where 0 <= it <= 450
type Start = Int where 0 <= it < 6

test "the lag cancels, wherever each sweep starts" (
  late: [Mild; 6],
  lag: Lag,
  starts: (Start, Start),
) {
  (forward, backward) = samples.sweeps(array.map(late, tenths => Int(tenths)), lag)
  found = agreed_by(rotated(forward, starts.0), rotated(backward, starts.1))
  for i, position in found.in_order {
    expect position.pattern == samples.standard[i] and position.late == late[i]
  }
}

test "of all lists of six patterns, only the 48 orders and polarities of three sensors pass" {
  var passed = 0
  for digits in 0..1 << 18 {
    patterns: [Pattern; 6] = array.from_fn(i => u8((digits >> (3 * i)) & 7))
    _ = agree(samples.sweeps(patterns: patterns)) catch :impossible_patterns { continue }
    passed += 1
  }

  expect passed == 48
}

test "one wrong pattern in the backward sweep is refused" {
  var sweeps = samples.sweeps()
  sweeps.1[each(0..6)].pattern ^= u8(each(1..8))
  expect agree(sweeps) fails :sweeps_disagree
}

test "a backward sweep that went forward is refused" {
  (forward, _) = samples.sweeps()
  expect agreed_by(forward, forward) fails :sweeps_disagree
}

test "an edge that moved between the sweeps is refused" {
  var sweeps = samples.sweeps()
  edge = each(0..6)
  sweeps.0[edge].at += 60
  expect agree(sweeps) succeeds
  sweeps.0[edge].at += 1
  expect agree(sweeps) fails :sweeps_disagree
}

test "a rotor that leads the field, or trails far behind it, is refused" {
  expect agree(samples.sweeps(lag: each(-1, 451))) fails :sweeps_disagree
}

test "a sensor can be 45° out of place, and no more" {
  sign = each(-1, 1)
  expect agree(samples.sweeps([450 * sign, 0, 0, 450 * sign, 0, 0])).in_order[0].late == 450 * sign
  expect agree(samples.sweeps([451 * sign, 0, 0, 451 * sign, 0, 0])) fails :misplaced_sensors
}

test "a position that's under 5° wide is refused" {
  expect agree(samples.sweeps([275, -275, 0, 275, -275, 0])) succeeds
  expect agree(samples.sweeps([276, -275, 0, 276, -275, 0])) fails :misplaced_sensors
}

test "the second forward sweep has to repeat the first to within 1°, wherever it starts" {
  (forward, _) = samples.sweeps(lag: 0)
  var again = rotated(forward, each(0, 1, 5))
  (edge, sign) = (each(0..6), each(-1, 1))
  again[edge].at = angle.wrap(again[edge].at + 10 * sign)
  expect check_repeated(forward, again) succeeds
  again[edge].at = angle.wrap(again[edge].at + sign)
  expect check_repeated(forward, again) fails :sweeps_disagree
}

test "the second forward sweep has to repeat the first one's patterns" {
  (forward, _) = samples.sweeps()
  var again = copy forward
  again[each(0..6)].pattern ^= 1
  expect check_repeated(forward, again) fails :sweeps_disagree
}
