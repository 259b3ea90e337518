// The command line. All but --limit describes the simulated motor, and is hidden from the
// identifier.
import cli
import ./board { Wire }
import ./power { Limit }
import ./simulator { Damage, Motor }

type Amps = F64 where 0.1 <= it <= 30.0, "has to be from 0.1 to 30"

// Finds out how a simulated hub motor is wired, then builds and tests its commutation table.
pub type Options {
  limit: Amps = 8.0,    // cut the current when it passes this
  open: List<Wire>,     // break the winding on this wire
  shorted: List<Wire>,  // short most of the winding on this wire
  pinched: Bool,        // short the power wires together in the cable
} where not open.any(wire => shorted.has(wire)), "a winding can't be both --open and --shorted"

pub Options is cli.Cli {
  limit as "--limit AMPS", open as "--open", shorted as "--shorted"
}

pub fn Options.limit_milliamps(self) -> Limit {
  (@limit * 1000.0).round().to_int() else panic("Amps are finite")
}

pub fn Options.motor(self) -> Motor { Motor { damage: @damage() } }

fn Options.damage(self) -> Damage {
  var damage = Damage { is_pinched: @pinched }
  for wire in @open { damage.windings[Int(wire)] = :open }
  for wire in @shorted { damage.windings[Int(wire)] = :shorted }
  damage
}
