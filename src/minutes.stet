// Counts are kept by the minute.

pub type Minute = Moment where it.round_down(1m) == it, "must be the start of a minute"
