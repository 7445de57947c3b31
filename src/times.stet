// Every time is a whole number of nanoseconds. The ranges are there only so that a corrected time,
// and the gap between any two, fit in 64 bits. They hold Unix time until the year 2096.

const max_timestamp = 4_000_000_000_000_000_000
const max_offset = 100_000_000_000_000_000

// A time as the input gives it.
pub type Timestamp = Int where -max_timestamp <= it <= max_timestamp

// This is negative if delays are measured against a longer reference cable.
pub type CableDelay = Int where -max_offset <= it <= max_offset

// A time at a sensor, which is a timestamp less that sensor's cable delay.
pub type Time = Int where -max_timestamp - max_offset <= it <= max_timestamp + max_offset

pub const earliest_time = -max_timestamp - max_offset

// The longest gap that a rule allows between two hits.
pub type Window = Int where 0 <= it <= max_offset
