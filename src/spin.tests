import ./samples
import ./simulator { Damage, Motor, Simulator }

fn spin_motor(motor: Motor, late: [Int; 6] = [0; 6]) -> Cruise {
  with Board = Simulator(motor) { run(Table(samples.agreed(late), :abc), 444, 30_000) }
}

fn Cruise.ripple(self) -> Int { @highest - @lowest }

test "the wheel reaches the speed at which its own voltage meets the supply's" {
  // At 9 V, less 0.2 V in the windings, 0.0413 V per rad/s gives 213 rad/s.
  expect (spin_motor(Motor {}).edges_per_second - 203).abs() <= 3
}

test "the corrections make misplaced sensors run as smoothly as perfect ones" {
  crooked = Motor { degrees_late: [20.0, -15.0, 5.0] }
  perfect = spin_motor(Motor {}).ripple()
  expect spin_motor(crooked).ripple() > 2 * perfect
  expect spin_motor(crooked, [200, 50, -150, 200, 50, -150]).ripple() < perfect * 11 / 10
}

test "a wheel that stalls is blocked" {
  expect spin_motor(Motor { damage: Damage { lock_play: each(0.0, 10.0) } }) fails :blocked
}

test "a table for the motor's mirror image fails" {
  expect spin_motor(Motor { windings: [:u, :w, :v], sensors: [:v, :u, :w] }) fails :turned_backward
}

test "a wheel that meets a lock at speed is given up before the limit" {
  with Board = Simulator(Motor { damage: Damage { lock_play: 180.0 } }) {
    expect run(Table(samples.agreed(), :abc), 444, 8000) fails :ran_roughly
  }
}
