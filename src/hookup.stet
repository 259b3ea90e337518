// Works out how to plug a motor into a controller with a fixed table.
import ./angle
import ./array
import ./board { Coils, Pattern, Sensor, Wire }
import ./commutation { Table }
import ./controller { Controller, Kind, Pin, Pinout }

// The controller can't apply corrections, and at this one the current nearly triples at its peaks.
const max_correction = 15 * angle.degree

pub data Hookup { power: Pinout, sensors: Pinout }

pub fn Hookup.power_pin(self, wire: Wire) -> Pin { @power.pins[Int(wire)] }
pub fn Hookup.sensor_pin(self, sensor: Sensor) -> Pin { @sensors.pins[Int(sensor)] }

pub type Advice = too_far_out | no_fit(Controller) | use(Hookup)

pub fn advise(table: Table, controller: Controller) -> Advice {
  if table.largest_correction() > max_correction { return :too_far_out }
  :use(find(table, controller) else return :no_fit(controller))
}

// Every table fits one of the two kinds.
pub fn kind_for(table: Table) -> Kind {
  Kind.all.first_where(kind => find(table, kind.standard()) is not none)
    else panic("one kind of controller fits")
}

// For a controller that doesn't fit. Inverting the right sensor turns a motor into the other kind.
pub fn sensor_to_invert(table: Table, controller: Controller) -> Sensor {
  Sensor.all.first_where(sensor => find(table, controller, inverted: sensor) is not none)
    else panic("inverting one sensor makes the controller fit")
}

// The pinouts with A on yellow come first.
fn find(table: Table, controller: Controller, inverted: Sensor? = none) -> Hookup? {
  for power in Pinout.all {
    for sensors in Pinout.all {
      hookup = Hookup { power, sensors }
      if hookup.matches(table, controller, inverted) { return hookup }
    }
  }

  none
}

fn Hookup.matches(self, table: Table, controller: Controller, inverted: Sensor?) -> Bool {
  flipped = inverted?.mask else 0
  for pattern in board.all_patterns {
    row = table.lookup(pattern) else continue
    if @coils(controller, pattern ^ flipped) != row.coils { return false }
  }

  true
}

// The controller's own table, as the motor would get it through this hookup. The motor's table only
// says which pattern should follow which.
pub fn Hookup.table(self, table: Table, controller: Controller) -> Table {
  table.with_fixed_coils(array.map(board.all_patterns, pattern => @coils(controller, pattern)))
}

// What the controller powers through this hookup, while the motor's sensors read this pattern.
fn Hookup.coils(self, controller: Controller, pattern: Pattern) -> Coils? {
  pair = try controller.rows[@sensors.levels(pattern)]
  Coils { high: @wire_on(pair.high), low: @wire_on(pair.low) }
}

fn Hookup.wire_on(self, pin: Pin) -> Wire {
  if @power_pin(:a) == pin { :a } else if @power_pin(:b) == pin { :b } else { :c }
}
