// Helpers that the tests of whole motors share.
import ./board { Board, Outputs, Reading, Sensor }
import ./controller { Controller, Kind }
import ./identify { Findings }
import ./power { Limit }
import ./simulator { Motor, Winding }
import ./tries { Baseline }
import ./wiring

pub type UsableLimit = Int where 2500 <= it <= 30_000  // It's enough for a table.
pub type DegreesLate = Int where -25 <= it <= 25

// Runs one try, with none before it.
pub fn first_try(limit: Limit, controller: Controller? = none) -> Findings {
  var baseline = Baseline.untried
  identify.try_once(limit, controller, edit baseline)
}

const arrangements: [[Winding; 3]; 6] = [
  [:u, :v, :w],
  [:v, :w, :u],
  [:w, :u, :v],
  [:u, :w, :v],
  [:v, :u, :w],
  [:w, :v, :u],
]

pub type Arrangement = Int where 0 <= it < 6

// A healthy motor with any wiring.
pub data Mystery {
  phases: Arrangement,
  halls: Arrangement,
  inverted: [Bool; 3],
  late: [DegreesLate; 3],
}

pub fn Mystery.motor(self) -> Motor {
  Motor {
    windings: arrangements[@phases],
    sensors: arrangements[@halls],
    inverted: @inverted,
    degrees_late: [F64(@late[0]), F64(@late[1]), F64(@late[2])],
  }
}

// The kind of controller that this motor needs.
pub fn Mystery.kind(self) -> Kind {
  if @inverted == [false; 3] or @inverted == [true; 3] { :one_twenty } else { :sixty }
}

pub const scrambled = Mystery {
  phases: 4,
  halls: 2,
  inverted: [false, true, false],
  late: [12, 0, -7],
}

// The tolerance is in tenths of a degree.
pub fn expect_truth(findings: Findings, mystery: Mystery, tolerance: Int = 3) {
  motor = mystery.motor()
  expect findings.survey.milliohms.all(milliohms => (milliohms - 200).abs() <= 1)
  expect findings.survey.order == if mystery.phases < 3 { :abc } else { :acb }
  for i, sensor in Sensor.all {
    found = wiring.of_sensor(sensor, findings.survey.agreed, findings.survey.order)
    expect motor.windings[Int(found.wire)] == motor.sensors[i]
    expect found.is_inverted == motor.inverted[i]
    expect (Int(found.late) - 10 * mystery.late[i]).abs() <= tolerance
  }
}

pub type Noise = flipped_sensor | impossible_pattern | halved_current | surge

// Spoils what the board reads from a healthy motor for a while.
pub data Interference { noise: Noise, from_tick: Int, until_tick: Int, ticks: Int = 0 }

// Interference that lasts one tick.
pub fn glitch(noise: Noise, tick: Int) -> Interference {
  Interference { noise, from_tick: tick, until_tick: tick + 1 }
}

pub Interference is Board {
  forward cut, wheel_motion

  fn drive(edit self, outputs: Outputs) -> Reading {
    @ticks += 1
    reading = Board.drive(outputs)
    if not (@from_tick <= @ticks < @until_tick) { return reading }
    match @noise {
      :flipped_sensor => Reading { ..reading, pattern: reading.pattern ^ Sensor.h2.mask }
      :impossible_pattern => Reading { ..reading, pattern: 0b111 }
      :halved_current => Reading { ..reading, milliamps: reading.milliamps / 2 }
      :surge => Reading { ..reading, milliamps: 7000 }
    }
  }
}
