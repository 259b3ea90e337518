// Works out which winding each sensor belongs to. A winding's sensor rises where current should
// start to go in by that winding, which is at position 0, 2 or 4. An inverted one falls there.
import ./board { Sensor, Wire }
import ./field { Order }
import ./positions { Lateness, Positions }

pub data SensorWiring { wire: Wire, is_inverted: Bool, late: Lateness }

pub fn of_sensor(sensor: Sensor, agreed: Positions, order: Order) -> SensorWiring {
  for winding, wire in order.wires {
    previous = agreed.in_order[(2 * winding + 5) % 6]
    position = agreed.in_order[2 * winding]
    if sensor.is_high(previous.pattern) == sensor.is_high(position.pattern) { continue }

    opposite = agreed.in_order[(2 * winding + 3) % 6]
    late = (position.late + opposite.late) / 2
    return SensorWiring { wire, is_inverted: sensor.is_high(previous.pattern), late }
  }

  panic("a sensor's two edges are three positions apart, so one is at an even position")
}
