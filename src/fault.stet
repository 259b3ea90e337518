import ./board { Milliamps }
import ./recorder
import ./windings

// Every reason for which a motor gets no table. The report words `unsteady` and `never_stopped`
// alike, since a mechanic would do the same about both, but only `unsteady` gets a retest.
pub type Fault =
  | overcurrent(Milliamps)
  | bad_windings([windings.Health; 3])  // by Wire
  | bad_sensors([recorder.Health; 3])  // by Sensor
  | intermittent  // A part failed one test, and not the next.
  | unsteady  // Under power, the wheel or the current didn't settle in a winding test.
  | never_stopped  // Without power, the wheel was still rolling at the end of the wait for it.
  | uneven  // It could be a bad contact or a shorted winding.
  | resistance_changed
  | blocked
  | impossible_patterns
  | sweeps_disagree
  | misplaced_sensors
  | turned_backward
  | ran_roughly
  | hookup_ran_roughly  // Under a low limit, a healthy motor can do that without its corrections.

pub fn Fault.blames_parts(self) -> Bool { self is :bad_windings(_) | :bad_sensors(_) }

// Whether two tests found the same thing. A resistance may differ a little from one to the next.
pub fn Fault.is_like(self, other: Fault) -> Bool {
  if self is :bad_windings(ours) and other is :bad_windings(theirs) {
    return every i in 0..3 {
      ours[i].has_failed() == theirs[i].has_failed()
        and ours[i].has_bad_contact() == theirs[i].has_bad_contact()
    }
  }

  self == other
}

const shorted_a = Fault.bad_windings([:shorted(60), :ok(200), :ok(200)])
expect shorted_a.is_like(:bad_windings([:shorted(61), :ok(199), :ok(200)]))
expect not shorted_a.is_like(:bad_windings([:shorted(60), :shorted(60), :ok(200)]))
expect not shorted_a.is_like(:bad_windings([:conducts, :open, :conducts]))
expect not shorted_a.is_like(:blocked)

const corroded_a = Fault.bad_windings([:bad_contact(300), :ok(200), :ok(200)])
expect corroded_a.is_like(:bad_windings([:bad_contact(400), :ok(199), :ok(200)]))
expect not corroded_a.is_like(:bad_windings([:bad_contact(250), :ok(150), :bad_contact(250)]))
expect not corroded_a.is_like(:bad_windings([:unknown; 3]))
expect not corroded_a.is_like(shorted_a)

const stuck_h1 = Fault.bad_sensors([:stuck_low, :ok, :ok])
expect stuck_h1.is_like(stuck_h1) and not stuck_h1.is_like(:bad_sensors([:ok, :stuck_low, :ok]))
