// The crew's shifts.
import time
import ./times { Hours }

// `offset` is the one that the shift's beginning was written with, which is the crew's clock.
pub data Shift { name: Text, hours: Hours, offset: time.Offset }

pub type Roster = List<Shift> where not it.is_empty()
