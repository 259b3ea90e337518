import ./board { Milliamps }
import ./windings

// Every reason for which a motor gets no table.
pub type Fault =
  | overcurrent(Milliamps)
  | bad_windings([windings.Health; 3])  // by Wire
