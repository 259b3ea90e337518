// Helpers that the tests of whole motors share.
import ./board { Board, Outputs, Reading, Sensor }
import ./controller { Controller, Kind }
import ./identify { Findings }
import ./power { Limit }
import ./simulator { Motor, Simulator, Winding }
import ./tries { Baseline }
import ./wiring

pub type UsableLimit = Int where 2500 <= it <= 30_000  // It's enough for a table.
pub type DegreesLate = Int where -25 <= it <= 25

// Runs one try, with none before it.
pub fn first_try(limit: Limit, controller: Controller? = none) -> Findings {
  var baseline = Baseline.untried
  identify.try_once(limit, controller, edit baseline)
}

const arrangements: [[Winding; 3]; 6] = [
  [:u, :v, :w],
  [:v, :w, :u],
  [:w, :u, :v],
  [:u, :w, :v],
  [:v, :u, :w],
  [:w, :v, :u],
]

pub type Arrangement = Int where 0 <= it < 6

// A healthy motor with any wiring.
pub data Mystery {
  phases: Arrangement,
  halls: Arrangement,
  inverted: [Bool; 3],
  late: [DegreesLate; 3],
}

pub fn Mystery.motor(self) -> Motor {
  Motor {
    windings: arrangements[@phases],
    sensors: arrangements[@halls],
    inverted: @inverted,
    degrees_late: [F64(@late[0]), F64(@late[1]), F64(@late[2])],
  }
}

// The kind of controller that this motor needs.
pub fn Mystery.kind(self) -> Kind {
  if @inverted == [false; 3] or @inverted == [true; 3] { :one_twenty } else { :sixty }
}

pub const scrambled = Mystery {
  phases: 4,
  halls: 2,
  inverted: [false, true, false],
  late: [12, 0, -7],
}

// The tolerance is in tenths of a degree.
pub fn expect_truth(findings: Findings, mystery: Mystery, tolerance: Int = 3) {
  motor = mystery.motor()
  expect findings.survey.milliohms.all(milliohms => (milliohms - 200).abs() <= 1)
  expect findings.survey.order == if mystery.phases < 3 { :abc } else { :acb }
  for i, sensor in Sensor.all {
    found = wiring.of_sensor(sensor, findings.survey.agreed, findings.survey.order)
    expect motor.windings[Int(found.wire)] == motor.sensors[i]
    expect found.is_inverted == motor.inverted[i]
    expect (Int(found.late) - 10 * mystery.late[i]).abs() <= tolerance
  }
}

pub type Noise = flipped_sensor | impossible_pattern | halved_current | surge

// Spoils what the board reads from a healthy motor for a while.
pub data Interference { noise: Noise, from_tick: Int, until_tick: Int, ticks: Int = 0 }

// Interference that lasts one tick.
pub fn glitch(noise: Noise, tick: Int) -> Interference {
  Interference { noise, from_tick: tick, until_tick: tick + 1 }
}

pub Interference is Board {
  forward cut, wheel_motion

  fn drive(edit self, outputs: Outputs) -> Reading {
    @ticks += 1
    reading = Board.drive(outputs)
    if not (@from_tick <= @ticks < @until_tick) { return reading }
    match @noise {
      :flipped_sensor => Reading { ..reading, pattern: reading.pattern ^ Sensor.h2.mask }
      :impossible_pattern => Reading { ..reading, pattern: 0b111 }
      :halved_current => Reading { ..reading, milliamps: reading.milliamps / 2 }
      :surge => Reading { ..reading, milliamps: 7000 }
    }
  }
}

// The power came back at this tick, when the wheel had stood for `still_ticks`.
pub data Restart { tick: Int, follows_cut: Bool, still_ticks: Int }

// Checks that after a cut, or over a second without power, it only comes back to a wheel at rest.
// It asks the simulator, and not the roller.
pub data Onlooker {
  simulator: Simulator,
  restarts: List<Restart> = [],
  is_cut: Bool = false,
  idle_ticks: Int = 0,
  still_ticks: Int = 0,
}

pub Onlooker is Board {
  fn drive(edit self, outputs: Outputs) -> Reading {
    before = @simulator.angle
    reading = with Board = edit @simulator { Board.drive(outputs) }
    if outputs == board.all_floating { @idle_ticks += 1 } else { @note_power() }
    @still_ticks = if @simulator.angle == before { @still_ticks + 1 } else { 0 }
    reading
  }

  fn cut(edit self) {
    @is_cut = true
    with Board = edit @simulator { Board.cut() }
  }

  fn wheel_motion(edit self) -> board.Direction? {
    with Board = edit @simulator { Board.wheel_motion() }
  }
}

fn Onlooker.note_power(edit self) {
  if @is_cut or @idle_ticks > board.ticks_per_second {
    expect @still_ticks > 0
    @restarts.push(Restart {
      tick: @simulator.ticks,
      follows_cut: @is_cut,
      still_ticks: @still_ticks,
    })
  }

  @is_cut = false
  @idle_ticks = 0
}
