// A direct-drive hub motor in a lifted 20-inch wheel, which stands in for the real Board.
// Quantities are in SI units. Angles are electrical, unless they're said to be the wheel's.
import math { tau }
import ./array
import ./board { Board, Direction, Outputs, Pattern, Reading, Sensor, Wire }

const pole_pairs = 23.0
const winding_ohms = 0.2
const winding_henries = 0.0003
const shorted_turns = 0.3  // the part of a shorted winding that still works
const pinch_ohms = 0.6
const magnet_webers = 0.025
const hysteresis = 0.02    // A sensor switches when the field is this far past zero: about 1°.
const roller_slack = 0.05  // The roller doesn't notice a smaller movement than this.
const flicker_ticks = 701  // A flickering sensor is wrong for one tick in this many.
const tick_seconds = 1.0 / F64(board.ticks_per_second)
const supply_volts = F64(board.supply_millivolts) / 1000.0

// The motor's own windings, in the order that turns it forward. Each has a sensor.
pub type Winding = u | v | w

pub type WindingDamage = open | shorted

// All the sensors that are bridged touch each other.
pub type SensorDamage = stuck_low | stuck_high | flickering | bridged

pub data Damage {
  windings: [WindingDamage?; 3] = [none; 3],  // by Wire
  plug_milliohms: [Int; 3] = [0; 3],  // what corrosion adds to each Wire
  is_pinched: Bool = false,  // The power wires touch inside the cable.
  sensors: [SensorDamage?; 3] = [none; 3],  // by Sensor
  lock_play: F64? = none,  // A lock stops the wheel after this many of its degrees, either way.
  brake_torque: F64 = 0.0,
}

pub data Wheel { inertia: F64 = 0.1, bearing_torque: F64 = 0.5 }

// One Wire's plug is worse for a while, and then recovers.
pub data BadSpell { wire: Wire, milliohms: Int, from_tick: Int, until_tick: Int }

// The hidden facts that the identifier has to find.
pub data Motor {
  windings: [Winding; 3] = [:u, :v, :w],  // by Wire
  sensors: [Winding; 3] = [:u, :v, :w],   // by Sensor
  inverted: [Bool; 3] = [false; 3],       // by Sensor
  degrees_late: [F64; 3] = [0.0; 3],      // by Sensor
  resting_degrees: F64 = 0.0,             // where the rotor is when the test begins
  wheel: Wheel = Wheel {},
  damage: Damage = Damage {},
  healthy_ticks: Int = 0,  // The damage appears after this many.
  bad_spell: BadSpell? = none,
}

// A unit vector. With one for each part, a tick needs just the rotor's sine and cosine.
data Axis { x: F64, y: F64 }

fn Axis.at(radians: F64) -> Axis { Axis { x: radians.cos(), y: radians.sin() } }
fn Axis.dot(self, other: Axis) -> F64 { @x * other.x + @y * other.y }

fn Winding.axis(self, degrees_on: F64) -> Axis {
  Axis.at(F64(Int(self)) * tau / 3.0 + degrees_on.to_radians())
}

pub type Simulator {
  motor: Motor,
  torque_axes: [Axis; 3],      // where the rotor gets the most torque from each Wire
  sensor_axes: [Axis; 3],      // the middle of the half turn in which each Sensor is active
  damage: Damage = Damage {},  // so far
  lock_angle: F64 = 0.0,
  is_active: [Bool; 3] = [false; 3],
  amps: [F64; 3] = [0.0; 3],
  speed: F64 = 0.0,
  roller_angle: F64,
  pub readonly angle: F64,
  pub readonly ticks: Int = 0,
  pub readonly outputs: Outputs = board.all_floating,
}

pub fn Simulator.new(motor: Motor) -> Simulator {
  Simulator {
    motor,
    torque_axes: array.map(motor.windings, winding => winding.axis(60.0)),
    sensor_axes: array.from_fn(i => motor.sensors[i].axis(90.0 + motor.degrees_late[i])),
    roller_angle: motor.resting_degrees.to_radians(),
    angle: motor.resting_degrees.to_radians(),
  }
}

pub Simulator is Board {
  fn drive(edit self, outputs: Outputs) -> Reading {
    if @ticks == @motor.healthy_ticks {
      @damage = @motor.damage
      @lock_angle = @angle
    }

    @outputs = outputs
    @ticks = @ticks +% 1  // It runs free, like a real timer, and wraps after millions of years.

    rotor = Axis.at(@angle)
    var coupling = array.map(@torque_axes, axis => magnet_webers * axis.dot(rotor))
    @update_currents(edit coupling)
    @update_rotor(coupling)
    Reading { pattern: @read_sensors(rotor), milliamps: @read_ammeter() }
  }

  fn cut(edit self) { @outputs = board.all_floating }

  fn wheel_motion(edit self) -> Direction? {
    moved = @angle - replace(edit @roller_angle, @angle)
    if moved > roller_slack { :forward } else if moved < -roller_slack { :backward } else { none }
  }
}

// One implicit Euler step for three windings in a star. `coupling` is each one's volts per rad/s,
// which a short lowers. A floating wire's current dies in the switches' diodes in less than a tick.
fn Simulator.update_currents(edit self, edit coupling: [F64; 3]) {
  var siemens = [0.0; 3], volts = [0.0; 3]
  for i in 0..3 {
    duty = @outputs[i] else continue
    turns = match @damage.windings[i] {
      none => 1.0
      some(:shorted) => shorted_turns
      some(:open) => continue
    }

    coupling[i] *= turns
    inductive_ohms = winding_henries * turns * turns / tick_seconds
    plug_ohms = @plug_ohms(Wire.all[i])
    siemens[i] = 1.0 / (winding_ohms * turns + plug_ohms + inductive_ohms)
    applied = supply_volts * F64(duty) / F64(board.full_duty)
    volts[i] = applied - coupling[i] * @speed + inductive_ohms * @amps[i]
  }

  // The star point settles at the voltage that makes the currents add up to zero.
  total = siemens.sum()
  star_volts = if total > 0.0 { math.dot(siemens, volts) / total } else { 0.0 }
  for i in 0..3 { @amps[i] = siemens[i] * (volts[i] - star_volts) }
}

fn Simulator.plug_ohms(self, wire: Wire) -> F64 {
  var milliohms = F64(@damage.plug_milliohms[Int(wire)])
  if @motor.bad_spell is some(spell) and spell.wire == wire {
    if spell.from_tick < @ticks <= spell.until_tick { milliohms += F64(spell.milliohms) }
  }

  milliohms / 1000.0
}

fn Simulator.update_rotor(edit self, coupling: [F64; 3]) {
  speed_per_torque = pole_pairs * tick_seconds / @motor.wheel.inertia
  free_speed = @speed + pole_pairs * math.dot(coupling, @amps) * speed_per_torque

  // Friction can stop the wheel, but never turns it back.
  friction = (@motor.wheel.bearing_torque + @damage.brake_torque) * speed_per_torque
  @speed = free_speed - free_speed.clamp(-friction, friction)
  if @damage.lock_play is some(play) {
    travel = @angle + @speed * tick_seconds - @lock_angle
    if travel.abs() > play.to_radians() * pole_pairs { @speed = 0.0 }
  }

  @angle += @speed * tick_seconds
}

fn Simulator.read_sensors(edit self, rotor: Axis) -> Pattern {
  var pattern: u8 = 0, bridge: u8 = 0
  for i, sensor in Sensor.all {
    field = @sensor_axes[i].dot(rotor)
    if field.abs() > hysteresis { @is_active[i] = field > 0.0 }
    var is_high = @is_active[i] != @motor.inverted[i]
    match @damage.sensors[i] {
      none => {}
      some(:stuck_low) => is_high = false
      some(:stuck_high) => is_high = true
      some(:flickering) => if @ticks % flicker_ticks == i { is_high = not is_high }
      some(:bridged) => bridge |= sensor.mask
    }

    if is_high { pattern |= sensor.mask }
  }

  // The outputs are open collectors, so a low one pulls down any that touch it.
  if (pattern & bridge) == bridge { pattern } else { pattern & ~bridge }
}

fn Simulator.read_ammeter(self) -> board.Milliamps {
  var peak = max(@amps[0].abs(), max(@amps[1].abs(), @amps[2].abs()))

  // A pinch has no inductance to smooth the PWM, so the briefest pulse draws the whole current.
  if @damage.is_pinched and has_pulses(@outputs) { peak += supply_volts / pinch_ohms }

  // What's off the scale reads as the top of it. That passes any limit, so the power is cut.
  (peak * 1000.0).round().to_int(0, board.max_milliamps) else board.max_milliamps
}

// Whether two driven wires are ever at different voltages.
fn has_pulses(outputs: Outputs) -> Bool {
  outputs.any(one => one is not none and outputs.any(other => other is not none and other != one))
}
