// One try of a healthy motor. Damage is in damage.tests, plugs.tests and diagnosis.tests.
import ./helpers { Interference, Mystery, expect_truth, first_try, glitch, scrambled }
import ./simulator { Motor, Simulator }

test "any wiring is found, and each sensor's place to within 0.3°" (mystery: Mystery) {
  with Board = Simulator(mystery.motor()) {
    expect_truth(first_try(8000), mystery)
    expect Board.outputs == board.all_floating
  }
}

test "a scrambled motor's wiring and corrections are found under a low limit" {
  with Board = Simulator(scrambled.motor()) {
    expect_truth(first_try(each(2500, 3000, 5000)), scrambled)
  }
}

// Each of these once had a winding called shorted, because its rotor was still swinging.
test "a healthy motor isn't blamed for where its rotor stopped" {
  (mystery, limit) = each(
    (Mystery { phases: 2, halls: 4, inverted: [true; 3], late: [-4, 3, 5] }, 8000),
    (Mystery { phases: 0, halls: 5, inverted: [false; 3], late: [-7, 14, 6] }, 15_000),
  )

  with Board = Simulator(mystery.motor()) { expect_truth(first_try(limit), mystery) }
}

test "one impossible pattern gives no table, from the rest before the spin to the last tick" {
  last_tick = with Board = Simulator(Motor {}) {
    _ = first_try(8000)
    Board.ticks
  }

  with Board = Simulator(Motor {}) {
    with Board = glitch(:impossible_pattern, each(190_000, 200_000, 230_000, 260_000, last_tick)) {
      expect first_try(8000) fails :impossible_patterns
    }

    expect Board.outputs == board.all_floating
  }
}

// Either measurement may be the wrong one, and the first can't be repeated. A wrong first one
// doubles the test current, so this needs a high limit to get through the spin.
test "windings whose resistance all seems to change aren't blamed"
    with Board = Simulator(Motor {}) {
  with Board = each(
    Interference { noise: :halved_current, from_tick: 0, until_tick: 80_000 },
    Interference { noise: :halved_current, from_tick: 230_000, until_tick: 1_000_000 },
  ) {
    expect first_try(30_000) fails :resistance_changed
  }
}
