import ./board { Milliamps }

// Every reason for which a motor gets no table.
pub type Fault = | overcurrent(Milliamps)
