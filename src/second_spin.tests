// Whole tests with a controller, whose hookup is tried in a second spin.
import ./board { Board, Pattern }
import ./controller { Controller, Kind }
import ./helpers { Mystery, Onlooker, first_try, glitch, scrambled }
import ./hookup { Hookup }
import ./identify { Findings }
import ./simulator { Motor, Simulator }
import ./spin

// Checks each powered tick of the second spin against a controller that's wired with this hookup.
type Witness {
  controller: Controller,
  wired: Hookup,
  from_tick: Int,
  ticks: Int = 0,
  pattern: Pattern = 0,
  edges: Int = 0,
  began_at: Int? = none,
}

Witness is Board {
  forward cut, wheel_motion

  fn drive(edit self, outputs: board.Outputs) -> board.Reading {
    @ticks += 1
    reading = Board.drive(outputs)
    if @ticks > @from_tick and @edges < spin.edges and outputs != board.all_floating {
      pair = @controller.rows[@wired.sensors.levels(@pattern)] else panic("the controller is off")
      for i, pin in @wired.power.pins {
        expect (outputs[i] is none) == (pin != pair.high and pin != pair.low)
        expect (outputs[i] == 0) == (pin == pair.low)
      }

      if @began_at is none { @began_at = @ticks }
      if reading.pattern != @pattern { @edges += 1 }
    }

    @pattern = reading.pattern
    reading
  }
}

const after_first_spin = 215_200  // for the scrambled motor

test "the second spin starts from rest, and switches as the controller would, right at each edge" {
  controller = Kind.sixty.standard()
  wired = Hookup { power: :bgy, sensors: :ygb }
  var witness = Witness { controller, wired, from_tick: after_first_spin }
  with Board = Onlooker { simulator: Simulator(scrambled.motor()) } {
    with Board = edit witness { expect first_try(8000, controller).advice == :use(wired) }
    expect witness.edges == spin.edges
    expect witness.began_at == Board.restarts[0].tick
    expect Board.restarts[0].still_ticks > board.ticks_per_second
    expect Board.simulator.outputs == board.all_floating
  }
}

// Returns the findings, and how many ticks the test took.
fn run_timed(motor: Motor, controller: Controller?) -> (Findings, Int) {
  with Board = Simulator(motor) { (first_try(8000, controller), Board.ticks) }
}

test "a controller changes nothing but the advice, and only a hookup makes the test longer" (
  mystery: Mystery,
  kind: Kind,
) {
  (alone, ticks_alone) = run_timed(mystery.motor(), none)
  (findings, ticks) = run_timed(mystery.motor(), kind.standard())
  expect Findings { ..findings, advice: none } == alone
  if findings.advice is some(:use(_)) {
    expect ticks > ticks_alone
  } else {
    expect ticks == ticks_alone
  }
}

test "at the default limit, sensors that are up to 15° out in any direction get a hookup" {
  degrees_late = [each(-15.0, 0.0, 15.0), each(-15.0, 0.0, 15.0), each(-15.0, 15.0)]
  (findings, _) = run_timed(Motor { degrees_late }, Kind.one_twenty.standard())
  expect findings.advice == :use(Hookup { power: :ygb, sensors: :ygb })
}

test "one impossible pattern gives no hookup, from the end of the first spin to the last tick" {
  controller = Kind.one_twenty.standard()
  (_, last_tick) = run_timed(Motor {}, controller)
  with Board = Simulator(Motor {}) {
    with Board = glitch(:impossible_pattern, each(230_000, 247_000, 260_000, 290_000, last_tick)) {
      expect first_try(8000, controller) fails :impossible_patterns
    }
  }
}

test "a surge that only the controller's table causes is put down to it" {
  motor = Motor { degrees_late: [-15.0, 0.0, 15.0] }
  with Board = Simulator(motor) { expect first_try(4000).advice is none }
  with Board = Simulator(motor) {
    expect first_try(4000, Kind.one_twenty.standard()) fails :hookup_ran_roughly
    expect Board.outputs == board.all_floating
  }
}

test "a surge in the first spin isn't put down to the controller's table" {
  with Board = Simulator(Motor {}) {
    with Board = glitch(:surge, 200_000) {
      expect first_try(8000, Kind.one_twenty.standard()) fails :ran_roughly
    }
  }
}
