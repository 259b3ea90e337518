// Points the stator's magnetic field in any direction, by driving all three wires with sine waves.
import ./angle { Angle }
import ./array
import ./board { Outputs, Wire }

// The order in which the wires have to be powered to turn the wheel forward. A motor's windings
// are all alike, so the one on wire A counts as the first.
pub table Order | wires: [Wire; 3] {
  abc           | [:a, :b, :c]
  acb           | [:a, :c, :b]
}

const middle_duty = board.full_duty / 2
pub type Amplitude = Int where 0 <= it <= middle_duty

// Where the rotor comes to rest when the first winding has its highest current.
const first_winding_axis = 150 * angle.degree

const cosine_bits = 14
const cosine_one = 1 << cosine_bits
type Cosine = i16 where -cosine_one <= it <= cosine_one
const cosines: [Cosine; angle.turn] = array.from_fn(at => fixed_cosine(at))

fn fixed_cosine(at: Int) -> Cosine {
  exact = (F64(at) / F64(angle.degree)).to_radians().cos() * F64(cosine_one)
  i16(exact.round().to_int() else panic("a cosine is finite"))
}

// The outputs that pull the rotor to this angle.
pub fn pointing_at(at: Angle, order: Order, amplitude: Amplitude) -> Outputs {
  var outputs = board.all_floating
  for i, wire in order.wires {
    cosine = cosines[angle.wrap(at - first_winding_axis - i * angle.third)]
    outputs[Int(wire)] = middle_duty + ((amplitude * cosine + cosine_one / 2) >> cosine_bits)
  }

  outputs
}

test pointing_at {
  1500, :abc, 200  => [5200, 4900, 4900]
  2700, :abc, 200  => [4900, 5200, 4900]
  2700, :acb, 200  => [4900, 4900, 5200]
  3300, :abc, 5000 => [0, 7500, 7500]
}
