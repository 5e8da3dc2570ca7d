// The crew's shifts.
import time
import ./times { Hours }

// The offsets are those that the shift's ends were written with. The first is the crew's clock.
pub data Shift { name: Text, hours: Hours, from_offset: time.Offset, to_offset: time.Offset }

pub type Roster = List<Shift> where not it.is_empty()
