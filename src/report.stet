// Puts the findings into words for a mechanic.
import ./array
import ./board { Pattern, Sensor, Wire, all_patterns }
import ./commutation { Row, Table }
import ./fault { Fault }
import ./hookup { Advice, Hookup }
import ./identify { Findings }
import ./positions { Lateness }
import ./recorder
import ./spin { Cruise }
import ./survey { Survey }
import ./windings
import ./wiring

// Why there's no table, and what to do about it.
data Explanation { reason: Text, advice: Text? = none }

// Which parts get a line.
type Listed = all | blamed

pub fn accepted(findings: Findings) -> Text {
  claim result.contains(table_section(findings.table))
  claim if findings.advice is some(:use(chosen)) { result.contains(pin_lines(chosen)) }

  var sections: List<Text> = [
    windings_section(
      array.map(findings.survey.milliohms, milliohms => windings.Health.ok(milliohms))
    ),
    wiring_section(findings.survey),
    table_section(findings.table),
    spin_section(findings.cruise),
    "Table accepted. Every sensor and winding passed its tests.\n",
  ]

  if findings.advice is some(advice) { sections.push(advice_section(advice, findings.table)) }
  sections.join("\n")
}

pub fn refused(fault: Fault) -> Text {
  details = match fault {
    :bad_windings(health) => "{windings_section(health)}\n"
    :bad_sensors(health) => "{sensors_section(health)}\n"
    else => ""
  }

  explanation = explain(fault)
  var text = "{details}No table: {explanation.reason}\n"
  if explanation.advice is some(advice) { text.add("{advice}\n") }
  text
}

// What goes before the last try's report.
pub fn earlier_tries(faults: [Fault?]) -> Text {
  claim every found in faults {
    if found is some(fault) { result.contains(named_parts(fault)) }
  }

  var text = ""
  for i, found in faults {
    invariant every listed in faults[..i] {
      if listed is some(fault) { text.contains(named_parts(fault)) }
    }

    fault = found else continue
    text.add("Try {i + 1} failed: {explain(fault).reason}\n")
    text.add(named_parts(fault))
  }

  if not text.is_empty() { text.add("\n") }
  text
}

// The lines of the fault's Windings or Sensors section that blame a part or a contact.
fn named_parts(fault: Fault) -> Text {
  claim if fault is :bad_windings(health) {
    every i in 0..3 {
      if health[i] is :open | :shorted(_) | :bad_contact(_) {
        result.contains(winding_line(Wire.all[i], health[i]))
      }
    }
  }

  claim if fault is :bad_sensors(health) {
    every i in 0..3 {
      health[i] is :ok or result.contains(sensor_line(Sensor.all[i], health[i]))
    }
  }

  match fault {
    :bad_windings(health) => winding_lines(health, :blamed)
    :bad_sensors(health) => sensor_lines(health, :blamed)
    else => ""
  }
}

fn explain(fault: Fault) -> Explanation {
  match fault {
    :overcurrent(milliamps) => Explanation {
      reason: "the current passed the limit, and was cut at {amps(milliamps)} A.",
      advice: "Look for a short circuit, or for something that stopped the wheel.",
    }
    :bad_windings(health) if has_only_bad_contacts(health) => Explanation {
      reason: "a power wire has a bad contact.",
      advice: "Clean or replace its plug, and test again before you open the hub.",
    }
    :bad_windings(_) => Explanation {
      reason: "the windings failed their test.",
      advice: "Check the power wires and their plug before you open the hub.",
    }
    :bad_sensors(_) => Explanation {
      reason: "the sensors failed their test.",
      advice: "Check the sensor wires and their plug before you open the hub.",
    }
    :intermittent => Explanation {
      reason: "a sensor, a winding or a plug failed one test, but not the next.",
      advice: "Look for a bad contact, and try again.",
    }
    :unsteady | :never_stopped => Explanation {
      reason: "the windings couldn't be measured, as the wheel or the current never settled.",
      advice: "Keep the wheel still, and look for a bad contact.",
    }
    :uneven => Explanation {
      reason: "the windings' resistances are uneven.",
      advice: "Look for a bad contact or a shorted winding, or allow more current.",
    }
    :resistance_changed => Explanation {
      reason: "the windings' resistance changed during the test.",
      advice: "Look for a short in all three windings, or a bad contact.",
    }
    :blocked => Explanation {
      reason: "the wheel didn't turn freely.",
      advice: "Check the lock and the brake. A very low current limit can cause this too.",
    }
    :impossible_patterns => Explanation {
      reason: "the sensors gave patterns that a turning wheel can't.",
      advice: "Look for a loose sensor or a bad contact.",
    }
    :sweeps_disagree => Explanation {
      reason: "the sweeps didn't agree on where the positions are.",
      advice: "Look for a loose sensor or a rubbing brake, or allow more current.",
    }
    :misplaced_sensors => Explanation {
      reason: "the six positions are too uneven to correct.",
      advice: "A sensor has probably come out of its slot.",
    }
    :ran_roughly => Explanation {
      reason: "the current surged in the spin test.",
      advice: "Look for a bad contact or something that catches the wheel, or allow more current.",
    }
    :hookup_ran_roughly => Explanation {
      reason: "the current surged with the controller's table.",
      advice: "Allow more current, or test again without --controller.",
    }
    :turned_backward => Explanation { reason: "the spin test didn't turn the wheel forward." }
  }
}

fn has_only_bad_contacts(health: [windings.Health; 3]) -> Bool {
  health.any(found => found.has_bad_contact()) and not health.any(found => found.has_failed())
}

fn windings_section(health: [windings.Health; 3]) -> Text {
  "Windings\n{winding_lines(health, :all)}"
}

fn winding_lines(health: [windings.Health; 3], listed: Listed) -> Text {
  var text = ""
  for i, found in health {
    is_blamed = found.has_failed() or found.has_bad_contact()
    if listed is :all or is_blamed { text.add(winding_line(Wire.all[i], found)) }
  }

  text
}

fn winding_line(wire: Wire, health: windings.Health) -> Text {
  "  {wire.label}   {describe_winding(health)}\n"
}

fn describe_winding(health: windings.Health) -> Text {
  match health {
    :ok(milliohms) => "ok, {milliohms} mΩ"
    :bad_contact(milliohms) => "bad contact, {milliohms} mΩ"
    :shorted(milliohms) => "FAILED: shorted, {milliohms} mΩ"
    :open => "FAILED: open"
    :conducts => "carries current, but couldn't be measured"
    :unknown => "no current: two or more are open, or the motor is unplugged"
  }
}

fn sensors_section(health: [recorder.Health; 3]) -> Text { "Sensors\n{sensor_lines(health, :all)}" }

fn sensor_lines(health: [recorder.Health; 3], listed: Listed) -> Text {
  var text = ""
  for i, found in health {
    if listed is :all or found is not :ok { text.add(sensor_line(Sensor.all[i], found)) }
  }

  text
}

fn sensor_line(sensor: Sensor, health: recorder.Health) -> Text {
  "  {sensor.label}  {describe_sensor(health)}\n"
}

fn describe_sensor(health: recorder.Health) -> Text {
  match health {
    :ok => "ok"
    :stuck_low => "FAILED: stuck low"
    :stuck_high => "FAILED: stuck high, or not connected"
    :erratic => "FAILED: switches erratically"
    :bridged(other) => "FAILED: always reads the same as {other.label}"
  }
}

fn wiring_section(survey: Survey) -> Text {
  order = survey.order.wires.map(wire => wire.label).join(", ")
  var text = "Wiring\n  Powering {order} in turn drives the wheel forward.\n"
  for sensor in Sensor.all {
    found = wiring.of_sensor(sensor, survey.agreed, survey.order)
    polarity = if found.is_inverted { "inverted" } else { "normal" }
    place = describe_angle(found.late, negative: "early", zero: "in line", positive: "late")
    text.add("  {sensor.label}  goes with {found.wire.label}, {polarity}, {place}\n")
  }

  text
}

const table_heading = "Commutation table\n  H1 H2 H3  Coils  Switch\n"

fn table_section(table: Table) -> Text {
  claim result.bytes
    == table_heading.bytes + all_patterns.flat_map(pattern => table_line(table, pattern).bytes)

  var text: Text = table_heading
  for pattern in all_patterns { text.add(table_line(table, pattern)) }
  text
}

fn table_line(table: Table, pattern: Pattern) -> Text {
  // The line has the pattern in binary, and then the coils of that pattern's row.
  spec levels = "  {pattern / 4}  {pattern / 2 % 2}  {pattern % 2}   "
  claim match table.row(pattern) {
    none => result.starts_with("{levels}off")
    some(row) => result.starts_with("{levels}{row.coils.high.label}+ {row.coils.low.label}-")
  }

  [h1, h2, h3] = array.map([Sensor.h1, :h2, :h3], sensor => Int(sensor.is_high(pattern)))
  "  {h1}  {h2}  {h3}   {describe_row(table.lookup(pattern))}\n"
}

fn describe_row(found: Row?) -> Text {
  row = found else return "off    impossible pattern"
  timing = describe_angle(row.late, negative: "after", zero: "at", positive: "before")
  "{row.coils.high.label}+ {row.coils.low.label}-  {timing} the edge"
}

fn describe_angle(tenths: Lateness, negative: Str, zero: Str, positive: Str) -> Text {
  if tenths == 0 { return zero }
  "{degrees(tenths.abs())} {if tenths < 0 { negative } else { positive }}"
}

fn degrees(tenths: Size) -> Text { "{tenths / 10}.{tenths % 10}°" }

fn spin_section(cruise: Cruise) -> Text {
  """
    Spin test
      The wheel went forward through {spin.edges} edges, all in order.
      It reached {cruise.edges_per_second} edges a second, on {amps(cruise.lowest)} to {amps(cruise.highest)} A.

    """
}

fn advice_section(advice: Advice, table: Table) -> Text {
  worst = degrees(table.largest_correction())
  match advice {
    :too_far_out => """
      No hookup: a fixed table would switch up to {worst} out.
      Use a controller that takes corrections, or move the sensors.

      """
    :no_fit(controller) => """
      No hookup: this motor needs a {hookup.kind_for(table).degrees}° controller.
      Use one, or invert the signal of {hookup.sensor_to_invert(table, controller).label}.

      """
    :use(chosen) => """
      Hookup
      {pin_lines(chosen)}
        The controller's table turned the wheel forward, switching up to {worst} out.

      """
  }
}

fn pin_lines(chosen: Hookup) -> Text {
  spec power = chosen.power.pins
  spec signal = chosen.sensors.pins
  claim result
    == "  A to {power[0].name}, B to {power[1].name}, C to {power[2].name}\n"
      + "  H1 to {signal[0].name}, H2 to {signal[1].name}, H3 to {signal[2].name}"

  wires = Wire.all.map(wire => "{wire.label} to {chosen.power_pin(wire).name}")
  sensors = Sensor.all.map(sensor => "{sensor.label} to {chosen.sensor_pin(sensor).name}")
  "  {wires.join(", ")}\n  {sensors.join(", ")}"
}

fn amps(milliamps: Int) -> Text { (F64(milliamps) / 1000.0).to_fixed(2) }
