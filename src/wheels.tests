// Whole tests of healthy motors whose wheels take longer to stop.
import ./board { Board }
import ./controller { Kind }
import ./first_try
import ./hookup { Hookup }
import ./simulator { Motor, Simulator, Wheel }

// The usual wheel stops from full speed in under 2 s.
fn wheel_with(inertia: F64 = 1.0, friction: F64 = 1.0) -> Wheel {
  usual = Wheel {}
  Wheel { inertia: inertia * usual.inertia, bearing_torque: friction * usual.bearing_torque }
}

test "a wheel that's heavy or runs freely gets its table, and its hookup" {
  motor = Motor { wheel: each(wheel_with(inertia: 2.7), wheel_with(friction: 1.0 / 3.0)) }
  with Board = Simulator(motor) { expect first_try.run(8000).table.largest_correction() <= 1 }

  with Board = Simulator(motor) {
    expect first_try.run(8000, Kind.one_twenty.standard()).advice
      == :use(Hookup { power: :ygb, sensors: :ygb })
  }
}
