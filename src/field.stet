// Points the stator's magnetic field in any direction, by driving all three wires with sine waves.
import ./angle { Angle }
import ./array
import ./board { Outputs, Wire }
import ./windings { Milliohms }

// The order in which the wires have to be powered to turn the wheel forward. A motor's windings
// are all alike, so the one on wire A counts as the first.
pub table Order | wires: [Wire; 3] {
  abc           | [:a, :b, :c]
  acb           | [:a, :c, :b]
}

const middle_duty = board.full_duty / 2
pub type Amplitude = Int where 0 <= it <= middle_duty

// The field only points true if each wire's current swings as far as the others'. So the Wire with
// the highest resistance gets the whole amplitude, and the others get less in proportion.
pub data Strength { amplitude: Amplitude, milliohms: [Milliohms; 3] }

// Where the rotor comes to rest when the first winding has its highest current.
const first_winding_axis = 150 * angle.degree

const cosine_bits = 14
const cosine_one = 1 << cosine_bits
type Cosine = i16 where -cosine_one <= it <= cosine_one
const cosines: [Cosine; angle.turn] = array.from_fn(at => fixed_cosine(at))

fn fixed_cosine(at: Int) -> Cosine {
  exact = (F64(at) / F64(angle.degree)).to_radians().cos() * F64(cosine_one)
  i16(exact.round().to_int() else panic("a cosine is finite"))
}

// The outputs that pull the rotor to this angle.
pub fn pointing_at(at: Angle, order: Order, strength: Strength) -> Outputs {
  highest = array.highest(strength.milliohms)
  var outputs = board.all_floating
  for i, wire in order.wires {
    cosine = cosines[angle.wrap(at - first_winding_axis - i * angle.third)]
    own = strength.milliohms[Int(wire)]
    scaled = if own < highest { own * cosine / highest } else { Int(cosine) }
    outputs[Int(wire)] =
      middle_duty + ((strength.amplitude * scaled + cosine_one / 2) >> cosine_bits)
  }

  outputs
}

// The Wire that carries the most current while the field points here.
pub fn strongest_wire(at: Angle, order: Order) -> Wire { order.wires[2 - at / angle.sixth % 3] }

test "the strongest wire is the one that's driven furthest from the middle" (
  at: Angle,
  order: Order,
) {
  outputs = pointing_at(at, order, Strength { amplitude: middle_duty, milliohms: [200; 3] })
  swings =
    array.map(outputs, duty => ((duty else panic("it drives all three")) - middle_duty).abs())
  expect swings[Int(strongest_wire(at, order))] >= array.highest(swings) - 1
}

test pointing_at {
  1500, :abc, Strength { amplitude: 200, milliohms: [200; 3] }        => [5200, 4900, 4900]
  2700, :abc, Strength { amplitude: 200, milliohms: [200; 3] }        => [4900, 5200, 4900]
  2700, :acb, Strength { amplitude: 200, milliohms: [200; 3] }        => [4900, 4900, 5200]
  3300, :abc, Strength { amplitude: 5000, milliohms: [200; 3] }       => [0, 7500, 7500]
  2700, :acb, Strength { amplitude: 240, milliohms: [200, 220, 240] } => [4900, 4890, 5240]
}
