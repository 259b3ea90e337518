// Works out how to plug a motor into a controller with a fixed table.
import ./angle
import ./array
import ./board { Coils, Pattern, Sensor, Wire }
import ./commutation { Table }
import ./controller { Controller, Kind, Pin, Pinout }

// The controller can't apply corrections, and at this one the current nearly triples at its peaks.
const max_correction = 15 * angle.degree

pub data Hookup { power: Pinout, sensors: Pinout }

pub fn Hookup.power_pin(self, wire: Wire) -> Pin { @power.pins[Int(wire)] }
pub fn Hookup.sensor_pin(self, sensor: Sensor) -> Pin { @sensors.pins[Int(sensor)] }

// The sensor pins' levels in a data sheet's row, when the motor's sensors read this pattern.
spec fn Hookup.levels(self, pattern: Pattern) -> Int {
  [h1, h2, h3] = @sensors.pins
  pattern / 4 * place_value(h1) + pattern / 2 % 2 * place_value(h2) + pattern % 2 * place_value(h3)
}

spec fn place_value(pin: Pin) -> Int {
  match pin {
    :yellow => 4
    :green => 2
    :blue => 1
  }
}

// Wired like this, the controller powers these coils while the motor's sensors read this pattern.
pub spec fn Hookup.powers(self, controller: Controller, pattern: Pattern, coils: Coils) -> Bool {
  controller.rows[@levels(pattern)] is some(pair)
    and pair.high == @power_pin(coils.high)
    and pair.low == @power_pin(coils.low)
}

pub spec fn Hookup.fits(self, table: Table, controller: Controller) -> Bool {
  @fits_flipped(table, controller, 0)
}

// `flipped` has a bit for each sensor whose signal is inverted on its way to the controller.
spec fn Hookup.fits_flipped(self, table: Table, controller: Controller, flipped: Pattern) -> Bool {
  every pattern: Pattern {
    if table.row(pattern) is some(row) { @powers(controller, pattern ^ flipped, row.coils) }
  }
}

// Whether some hookup would fit, if this sensor's signal were inverted.
spec fn would_fit(table: Table, controller: Controller, inverted: Sensor) -> Bool {
  any way: Hookup { way.fits_flipped(table, controller, inverted.mask) }
}

pub type Advice = too_far_out | no_fit(Controller) | use(Hookup)

pub fn advise(table: Table, controller: Controller) -> Advice {
  claim (result is :too_far_out) == any pattern: Pattern {
    table.row(pattern) is some(row) and not (-150 <= row.late <= 150)
  }

  claim if result is :use(chosen) { chosen.fits(table, controller) }
  claim if result is :no_fit(given) {
    given == controller and every way: Hookup { not way.fits(table, controller) }
  }

  claim if result is :use(chosen) and chosen.power_pin(:a) != :yellow {
    every way: Hookup {
      not (way.fits(table, controller) and way.power_pin(:a) == :yellow)
    }
  }

  if table.largest_correction() > max_correction { return :too_far_out }
  :use(find(table, controller) else return :no_fit(controller))
}

// Every table fits one of the two kinds.
pub fn kind_for(table: Table) -> Kind {
  claim any way: Hookup { way.fits(table, result.standard()) }

  Kind.all.first_where(kind => find(table, kind.standard()) is not none)
    else panic("one kind of controller fits")
}

// For a controller that doesn't fit. Inverting the right sensor turns a motor into the other kind.
pub fn sensor_to_invert(table: Table, controller: Controller) -> Sensor {
  claim would_fit(table, controller, result)
  claim every lower: Sensor {
    if Int(lower) < Int(result) { not would_fit(table, controller, lower) }
  }

  Sensor.all.first_where(sensor => find(table, controller, inverted: sensor) is not none)
    else panic("inverting one sensor makes the controller fit")
}

// The pinouts with A on yellow come first.
fn find(table: Table, controller: Controller, inverted: Sensor? = none) -> Hookup? {
  for power in Pinout.all {
    for sensors in Pinout.all {
      hookup = Hookup { power, sensors }
      if hookup.matches(table, controller, inverted) { return hookup }
    }
  }

  none
}

fn Hookup.matches(self, table: Table, controller: Controller, inverted: Sensor?) -> Bool {
  claim result == @fits_flipped(table, controller, inverted?.mask else 0)

  flipped = inverted?.mask else 0
  for pattern in board.all_patterns {
    row = table.lookup(pattern) else continue
    if @coils(controller, pattern ^ flipped) != row.coils { return false }
  }

  true
}

// The controller's own table, as the motor would get it through this hookup. The motor's table only
// says which pattern should follow which.
pub fn Hookup.table(self, table: Table, controller: Controller) -> Table {
  proved require @fits(table, controller)
  claim every pattern: Pattern { result.has_row(pattern) == table.has_row(pattern) }

  // At no moment does it allow other coils than the controller's.
  claim every pattern: Pattern {
    every coils: Coils {
      if result.allows(pattern, coils) { @powers(controller, pattern, coils) }
    }
  }

  table.with_fixed_coils(array.map(board.all_patterns, pattern => @coils(controller, pattern)))
}

// What the controller powers through this hookup, while the motor's sensors read this pattern.
fn Hookup.coils(self, controller: Controller, pattern: Pattern) -> Coils? {
  claim every coils: Coils { (result == coils) == @powers(controller, pattern, coils) }

  pair = try controller.rows[@sensors.levels(pattern)]
  Coils { high: @wire_on(pair.high), low: @wire_on(pair.low) }
}

fn Hookup.wire_on(self, pin: Pin) -> Wire {
  if @power_pin(:a) == pin { :a } else if @power_pin(:b) == pin { :b } else { :c }
}
