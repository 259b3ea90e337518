// Sweeps and controllers for tests, worked out on paper.
import ./angle
import ./array
import ./board { Pattern }
import ./positions { Positions }
import ./recorder { Crossing, Turn }

pub const standard: [Pattern; 6] = [0b101, 0b100, 0b110, 0b010, 0b011, 0b001]

// Position i begins `late[i]` after its ideal angle, and the rotor trails the field by `lag`.
pub fn sweeps(
  late: [Int; 6] = [0; 6],
  lag: Int = 100,
  patterns: [Pattern; 6] = standard,
) -> (Turn, Turn) {
  edges: [Int; 6] = array.from_fn(i => i * 600 + late[i])
  forward: Turn =
    array.from_fn(i => Crossing { pattern: patterns[i], at: angle.wrap(edges[i] + lag) })
  backward: Turn = array.from_fn(i => {
    Crossing { pattern: patterns[(10 - i) % 6], at: angle.wrap(edges[5 - i] - lag) }
  })

  (forward, backward)
}

pub fn agreed(late: [Int; 6] = [0; 6]) -> Positions {
  (forward, backward) = sweeps(late)
  positions.agreed_by(forward, backward)
}

// Both kinds of controller's tables, with the pins swapped about in each of the 36 ways.
pub fn data_sheets() -> List<Text> {
  orders = [[0, 1, 2], [0, 2, 1], [1, 0, 2], [1, 2, 0], [2, 0, 1], [2, 1, 0]]
  var sheets = List<Text>()
  for sheet in [
    "101:yg,100:yb,110:gb,010:gy,011:by,001:bg", "111:yg,110:yb,100:gb,000:gy,001:by,011:bg",
  ] {
    for power in orders {
      for sensors in orders {
        sheets.push(sheet.split(',').map(row => swap_pins(row, power, sensors)).join(","))
      }
    }
  }

  sheets
}

fn swap_pins(row: Str, power: [Int; 3], sensors: [Int; 3]) -> Text {
  digits = sensors.map(i => row[i])
  letters = row.bytes[4..].map(letter => "ygb"[power["ygb".find_or_end(letter)]])
  concat([digits, ":", letters]).utf8_lossy()
}
