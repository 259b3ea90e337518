import ./array
import ./field { Order }
import ./samples
import ./positions

type Arrangement = Int where 0 <= it < 6

// A motor's table, when its sensors are swapped about and some are inverted.
fn table_of(order: Order, halls: Arrangement, inverted: Pattern, late: [Int; 6] = [0; 6]) -> Table {
  patterns: [Pattern; 6] =
    array.map(samples.standard, pattern => Pinout.all[halls].levels(pattern) ^ inverted)
  (forward, backward) = samples.sweeps(late, patterns: patterns)
  Table(positions.agreed_by(forward, backward), order)
}

fn controller_of(sheet: Str) -> Controller { Controller.read(sheet) else panic("a valid table") }

// The plain version, which writes out the rows that a data sheet needs for this hookup.
fn is_on_sheet(table: Table, hookup: Hookup, sheet: Str) -> Bool {
  board.all_patterns.all(pattern => {
    row = table.lookup(pattern) else return true
    var needed: List<u8> = copy "???:".bytes
    for i, pin in hookup.sensors.pins { needed[Int(pin)] = pattern.to_radix(2, 3)[i] }
    for wire in [row.coils.high, row.coils.low] { needed.push(hookup.power_pin(wire).name[0]) }
    sheet.bytes.contains(needed)
  })
}

fn all_that_fit(table: Table, sheet: Str) -> List<Hookup> {
  ways = Pinout.all.flat_map(power => Pinout.all.map(sensors => Hookup { power, sensors }))
  ways.filter(hookup => is_on_sheet(table, hookup, sheet))
}

test "every motor and controller get the advice that trying all 36 ways would give" {
  (order, halls, inverted) = (each(Order.all), each(0..6), u8(each(0..8)))
  table = table_of(order, halls, inverted)
  for sheet in samples.data_sheets() {
    controller = controller_of(sheet)
    fitting = all_that_fit(table, sheet)
    if fitting.is_empty() {
      expect advise(table, controller) == :no_fit(controller)
      expect not all_that_fit(table, kind_for(table).sheet).is_empty()
      expect sensor_to_invert(table, controller) == Sensor.all.first_where(sensor => {
        not all_that_fit(table_of(order, halls, inverted ^ sensor.mask), sheet).is_empty()
      })
    } else {
      chosen = fitting.filter(hookup => fitting.size == 1 or hookup.power_pin(:a) == :yellow)
      expect chosen.size == 1 and advise(table, controller) == :use(chosen[0])
    }
  }
}

test "a correction of over 15.0° in any row rules out a hookup, whether or not one fits" {
  (position, sign) = (each(0..6), each(-1, 1))
  var late = [0; 6]
  late[position] = 150 * sign
  table = table_of(:abc, 0, 0, late)
  expect advise(table, controller_of("120")) == :use(Hookup { power: :ygb, sensors: :ygb })
  expect advise(table, controller_of("60")) is :no_fit(_)

  late[position] = 151 * sign
  expect advise(table_of(:abc, 0, 0, late), controller_of(each("120", "60"))) == :too_far_out
}
