// Puts the findings into words for a mechanic.
import ./board { Wire }
import ./fault { Fault }
import ./identify { Findings }
import ./windings

pub fn accepted(findings: Findings) -> Text {
  windings_section(findings.milliohms.map(milliohms => windings.Health.ok(milliohms)))
}

pub fn refused(fault: Fault) -> Text {
  details = match fault {
    :bad_windings(health) => "{windings_section(health)}\n"
    else => ""
  }

  "{details}No table: {explain(fault)}\n"
}

fn explain(fault: Fault) -> Text {
  match fault {
    :overcurrent(milliamps) => """
      the current passed the limit, and was cut at {amps(milliamps)} A.
      Look for a short circuit, or for something that stopped the wheel.
      """
    :bad_windings(_) => """
      the windings failed their test.
      Check the power wires and their plug before you open the hub.
      """
  }
}

fn windings_section(health: [windings.Health]) -> Text {
  var text = "Windings\n"
  for i, wire in Wire.all { text.add("  {wire.label}   {describe_winding(health[i])}\n") }
  text
}

fn describe_winding(health: windings.Health) -> Text {
  match health {
    :ok(milliohms) => "ok, {milliohms} mΩ"
    :shorted(milliohms) => "FAILED: shorted, {milliohms} mΩ"
    :open => "FAILED: open"
    :conducts => "carries current, but couldn't be measured"
    :unknown => "no current: two or more are open, or the motor is unplugged"
  }
}

fn amps(milliamps: Int) -> Text { (F64(milliamps) / 1000.0).to_fixed(2) }
