import ./board { Sensor }
import ./simulator { Motor, Simulator, Winding }
import ./wiring

const arrangements: [[Winding; 3]; 6] = [
  [:u, :v, :w],
  [:v, :w, :u],
  [:w, :u, :v],
  [:u, :w, :v],
  [:v, :u, :w],
  [:w, :v, :u],
]

type Arrangement = Int where 0 <= it < 6
type Shift = Int where -25 <= it <= 25

data Mystery { phases: Arrangement, halls: Arrangement, inverted: [Bool; 3], late: [Shift; 3] }

fn Mystery.motor(self) -> Motor {
  Motor {
    windings: arrangements[@phases],
    sensors: arrangements[@halls],
    inverted: @inverted,
    degrees_late: [F64(@late[0]), F64(@late[1]), F64(@late[2])],
  }
}

fn expect_truth(findings: Findings, mystery: Mystery) {
  motor = mystery.motor()
  expect findings.order == if mystery.phases < 3 { :abc } else { :acb }
  for i, sensor in Sensor.all {
    found = wiring.of_sensor(sensor, findings.agreed, findings.order)
    expect motor.windings[Int(found.wire)] == motor.sensors[i]
    expect found.is_inverted == motor.inverted[i]
    expect (Int(found.late) - 10 * mystery.late[i]).abs() <= 3
  }
}

test "any wiring is found, and each sensor's place to within 0.3°" (mystery: Mystery) {
  with Board = Simulator(mystery.motor()) {
    expect_truth(run(8000), mystery)
    expect Board.outputs == board.all_floating
  }
}

const scrambled = Mystery { phases: 4, halls: 2, inverted: [false, true, false], late: [12, 0, -7] }

test "a low limit gives the same answer" {
  with Board = Simulator(scrambled.motor()) { expect_truth(run(each(2500, 3000, 5000)), scrambled) }
}
