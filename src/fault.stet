import ./board { Milliamps }
import ./recorder
import ./windings

// Every reason for which a motor gets no table.
pub type Fault =
  | overcurrent(Milliamps)
  | bad_windings([windings.Health; 3])  // by Wire
  | bad_sensors([recorder.Health; 3])   // by Sensor
  | unsteady
  | blocked
  | impossible_patterns
  | sweeps_disagree
  | misplaced_sensors
  | turned_backward
  | ran_roughly
