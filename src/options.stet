// The command line. All but --limit, --controller and --tries describes the simulated motor, which
// the identifier can't see.
import cli
import ./array
import ./board { Sensor, Wire }
import ./controller { Controller }
import ./power { Limit }
import ./simulator { Damage, Motor, Winding }
import ./tries

type Amps = F64 where 0.1 <= it <= 30.0, "has to be from 0.1 to 30"
type Shift = F64 where -180.0 <= it <= 180.0, "has to be from -180 to 180"
type Play = F64 where 0.0 <= it <= 180.0, "has to be from 0 to 180"
type Torque = F64 where 0.0 <= it <= F64.max_value(), "can't be negative"
pub type Corrosion = Int where 1 <= it <= 1000, "has to be from 1 to 1000"
type Delay = Duration where it >= 0s, "can't be negative"
type Arrangement = uvw | uwv | vuw | vwu | wuv | wvu

// Finds out how a simulated hub motor is wired, then builds and tests its commutation table.
pub type Options {
  limit: Amps = 8.0,  // cut the current when it passes this
  pub readonly controller: Controller?,  // find a hookup for this table: 120, 60 or 101:yg,...
  pub readonly tries: tries.Count = 1,  // if there's no table, test up to N times in all, 1 to 5
  phases: Arrangement = :uvw,  // the windings on wires A, B and C
  halls: Arrangement = :uvw,  // the windings whose sensors are on H1, H2 and H3
  inverted: List<Sensor>,  // flip this sensor's polarity
  late: List<(Sensor, Shift)>,  // move a sensor by electrical degrees, as in --late h2 -7.5
  open: List<Wire>,  // break the winding on this wire
  shorted: List<Wire>,  // short most of the winding on this wire
  corroded: List<(Wire, Corrosion)>,  // add resistance to this wire's plug
  pinched: Bool,  // short the power wires together in the cable
  stuck_low: List<Sensor>,  // hold this sensor low
  stuck_high: List<Sensor>,  // hold this sensor high
  flickering: List<Sensor>,  // give this sensor a bad contact
  bridged: List<Sensor>,  // make two or three sensors' wires touch
  blocked: Bool,  // hold the wheel still
  lock: Play?,  // let the wheel move only this far each way
  brake: Torque = 0.0,  // make the brake rub, in newton-meters
  after: Delay = 0s,  // hold back all damage and blocking for this much simulated time
}
  where is_unique(open + shorted), "a winding can only have one fault",
    is_unique(open + shorted + corroded.map(plug => plug.0)), "a wire can only have one fault",
    is_unique(stuck_low + stuck_high + flickering + bridged), "a sensor can only have one fault",
    is_unique(late.map(shift => shift.0)), "--late names a sensor twice",
    bridged.size != 1, "--bridged has to be given for two or three sensors"

pub Options is cli.Cli {
  limit as "--limit AMPS",
  controller as "--controller TABLE",
  tries as "--tries N",
  phases as "--phases ORDER",
  halls as "--halls ORDER",
  inverted as "--inverted SENSOR",
  late as "--late SENSOR DEGREES",
  open as "--open WIRE",
  shorted as "--shorted WIRE",
  corroded as "--corroded WIRE MILLIOHMS",
  stuck_low as "--stuck-low SENSOR",
  stuck_high as "--stuck-high SENSOR",
  flickering as "--flickering SENSOR",
  bridged as "--bridged SENSOR",
  lock as "--lock DEGREES",
  brake as "--brake TORQUE",
  after as "--after TIME"
}

fn is_unique<T: Equal>(items: [T]) -> Bool {
  items.all(item => items.count(other => other == item) == 1)
}

pub fn Options.limit_milliamps(self) -> Limit {
  (@limit * 1000.0).round().to_int() else panic("Amps are finite")
}

pub fn Options.motor(self) -> Motor {
  var motor = Motor { windings: @phases.windings(), sensors: @halls.windings(), damage: @damage() }
  motor.healthy_ticks = @after.micros() / (1_000_000 / board.ticks_per_second)
  for sensor in @inverted { motor.inverted[Int(sensor)] = true }
  for (sensor, degrees) in @late { motor.degrees_late[Int(sensor)] = degrees }
  motor
}

fn Arrangement.windings(self) -> [Winding; 3] { array.from_fn(i => Winding.all[@name[i] - 'u']) }

fn Options.damage(self) -> Damage {
  lock_play: F64? = if @blocked { 0.0 } else { @lock }
  var damage = Damage { is_pinched: @pinched, lock_play, brake_torque: @brake }
  for wire in @open { damage.windings[Int(wire)] = :open }
  for wire in @shorted { damage.windings[Int(wire)] = :shorted }
  for (wire, milliohms) in @corroded { damage.plug_milliohms[Int(wire)] = milliohms }
  for sensor in @stuck_low { damage.sensors[Int(sensor)] = :stuck_low }
  for sensor in @stuck_high { damage.sensors[Int(sensor)] = :stuck_high }
  for sensor in @flickering { damage.sensors[Int(sensor)] = :flickering }
  for sensor in @bridged { damage.sensors[Int(sensor)] = :bridged }
  damage
}
