// The units that the rules and the protocol share.

pub const last_time = 253_402_300_799  // the end of the year 9999

// Whole seconds since the start of 1970, in UTC.
pub type Time = Int where 0 <= it <= last_time
