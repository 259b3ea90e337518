// Whole tests of healthy motors whose wheels take longer to stop.
import ./board { Board }
import ./controller { Kind }
import ./helpers { Onlooker, first_try }
import ./hookup { Hookup }
import ./simulator { Damage, Motor, Simulator, Wheel }
import ./tries

// The usual wheel stops from full speed in under 2 s.
fn wheel_with(inertia: F64 = 1.0, friction: F64 = 1.0) -> Wheel {
  usual = Wheel {}
  Wheel { inertia: inertia * usual.inertia, bearing_torque: friction * usual.bearing_torque }
}

test "a wheel that's heavy or runs freely gets its table, and its hookup" {
  motor = Motor { wheel: each(wheel_with(inertia: 2.7), wheel_with(friction: 1.0 / 3.0)) }
  with Board = Simulator(motor) { expect first_try(8000).table.largest_correction() <= 1 }

  with Board = Simulator(motor) {
    expect first_try(8000, Kind.one_twenty.standard()).advice
      == :use(Hookup { power: :ygb, sensors: :ygb })
  }
}

test "a wheel that's still moving after 30 s is refused there and then" {
  motor = Motor { wheel: wheel_with(friction: 1.0 / 20.0) }
  with Board = Onlooker { simulator: Simulator(motor) } {
    expect first_try(8000) fails :never_stopped
    expect Board.idle_ticks == 30 * board.ticks_per_second and Board.still_ticks == 0
  }
}

type Tenths = Int where 10 <= it <= 35
type TickInTwoTries = Int where 0 <= it < 60 * board.ticks_per_second

// The slowest of these takes 23 s to stop.
fn drawn_wheel(heavier: Tenths, freer: Tenths) -> Wheel {
  wheel_with(inertia: F64(heavier) / 10.0, friction: 10.0 / F64(freer))
}

test "whatever the wheel, it has stopped before a spin, a winding test, a retest or a try" (
  heavier: Tenths,
  freer: Tenths,
  healthy_ticks: TickInTwoTries,
) {
  damage = Damage { sensors: [:flickering, none, none] }
  motor = Motor { wheel: drawn_wheel(heavier, freer), damage, healthy_ticks }
  with Board = Onlooker { simulator: Simulator(motor) } {
    expect tries.run(8000, Kind.one_twenty.standard(), 2).verdict is :accepted(_)
      | :refused(:bad_sensors([:erratic, :ok, :ok]))
  }
}
