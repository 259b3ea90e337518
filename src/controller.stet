// A replacement controller whose table is fixed. It has three power pins and three sensor pins.
import ./array
import ./board { Pattern }

// `mask` is a sensor pin's bit in a row's levels, which read yellow, green, blue in binary.
pub table Pin | letter: u8 | mask: u8 {
  yellow      | 'y'        | 0b100
  green       | 'g'        | 0b010
  blue        | 'b'        | 0b001
}

// The ways to give each of three wires its own pin.
pub table Pinout | pins: [Pin; 3] {
  ygb            | [:yellow, :green, :blue]
  ybg            | [:yellow, :blue, :green]
  gyb            | [:green, :yellow, :blue]
  gby            | [:green, :blue, :yellow]
  byg            | [:blue, :yellow, :green]
  bgy            | [:blue, :green, :yellow]
}

claim every pins: [Pin; 3] {
  (pins[0] != pins[1] and pins[1] != pins[2] and pins[2] != pins[0])
    == any pinout: Pinout { pinout.pins == pins }
}

// The levels of the sensor pins, when the three wires carry this pattern.
pub fn Pinout.levels(self, pattern: Pattern) -> Pattern {
  var levels: Pattern = 0
  for i, sensor in board.Sensor.all {
    if sensor.is_high(pattern) { levels |= @pins[i].mask }
  }

  levels
}

// The kinds are named for the angle between the sensors that they expect.
pub table Kind | degrees: Int | sheet: Str {
  one_twenty   | 120          | "101:yg,100:yb,110:gb,010:gy,011:by,001:bg"
  sixty        | 60           | "111:yg,110:yb,100:gb,000:gy,001:by,011:bg"
}

pub fn Kind.standard(self) -> Controller { parse_rows(@sheet) else panic("a sheet has six rows") }

// Current goes in by the power pin `high`, and out by `low`.
pub data PinPair { high: Pin, low: Pin }

pub type Controller { pub readonly rows: [PinPair?; 8] }  // by the sensor pins' levels

pub Controller is FromText {
  misfit = "has to be 120, 60, or the six rows of one of those, perhaps with pins swapped"

  fn read(text: Str) -> Controller? {
    if Kind.all.first_where(kind => text == "{kind.degrees}") is some(kind) {
      return kind.standard()
    }

    given = try parse_rows(text)
    if Kind.all.any(kind => given.is_rewiring_of(kind.standard())) { given } else { none }
  }
}

pub Controller is Shown {
  fn text(self) -> Text {
    var rows = List<Text>()
    for levels, row in @rows {
      pair = row else continue
      rows.push("{levels.to_radix(2, 3)}:{Char(pair.high.letter)}{Char(pair.low.letter)}")
    }

    rows.join(",")
  }
}

// Reads rows such as 101:yg. Returns none if one is malformed, or two have the same levels.
fn parse_rows(text: Str) -> Controller? {
  var rows: [PinPair?; 8] = [none; 8]
  for row in text.split(',') {
    [_, _, _, ':', high, low] = row.bytes else return none
    levels = try row.bytes[..3].parse_digits(2)
    if rows[levels] is not none { return none }
    rows[levels] = PinPair { high: try parse_pin(high), low: try parse_pin(low) }
  }

  Controller { rows }
}

fn parse_pin(letter: u8) -> Pin? { Pin.all.first_where(pin => pin.letter == letter) }

fn Controller.is_rewiring_of(self, other: Controller) -> Bool {
  Pinout.all.any(power => Pinout.all.any(sensors => self == other.rewired(power, sensors)))
}

// The same controller with its pins swapped about.
fn Controller.rewired(self, power: Pinout, sensors: Pinout) -> Controller {
  rows: [PinPair?; 8] = array.from_fn(levels => {
    pair = try @rows[sensors.levels(u8(levels))]
    PinPair { high: power.pins[Int(pair.high)], low: power.pins[Int(pair.low)] }
  })

  Controller { rows }
}
