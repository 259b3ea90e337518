import ./helpers { Interference, first_try, glitch }
import ./simulator { Damage, Motor, Simulator }

// A stand whose roller sticks for a while.
type StickyRoller { until_tick: Int, ticks: Int = 0 }

StickyRoller is Board {
  forward cut

  fn drive(edit self, outputs: board.Outputs) -> board.Reading {
    @ticks += 1
    Board.drive(outputs)
  }

  fn wheel_motion(self) -> board.Direction? {
    motion = Board.wheel_motion()
    if @ticks < @until_tick { none } else { motion }
  }
}

test "a fault that has gone by the retest still gives no table" with Board = Simulator(Motor {}) {
  with Board = StickyRoller { until_tick: 70_000 } { expect first_try(8000) fails :blocked }
}

test "a part that fails once, and then passes, isn't blamed" with Board = Simulator(Motor {}) {
  with Board = each(glitch(:flipped_sensor, 80_000), Interference {
    noise: :halved_current,
    from_tick: 0,
    until_tick: 20_000,
  }) {
    expect first_try(8000) fails :intermittent
  }
}

// At 2 A even a healthy motor's sweeps disagree, so the winding breaks during the first retest.
test "damage that appears during a retest is still named" {
  damage = Damage { windings: [:open, none, none] }
  with Board = Simulator(Motor { damage, healthy_ticks: 750_000 }) {
    expect first_try(2000) fails :bad_windings([:open, :conducts, :conducts])
  }
}
