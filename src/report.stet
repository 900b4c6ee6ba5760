// What an audit finds.

import ./shifts { Shift }

pub data Report { shifts: List<Shift> }
