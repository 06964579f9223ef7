// Counts are kept by the minute.

pub type Minute = Moment where it.round_down(1m) == it, "must be the start of a minute"

// In UTC, and with no fraction of a second. A `time.Timestamp` would clamp one that an offset has
// taken past the year 9999.
pub fn text_of(minute: Minute) -> Text { "{minute}".replace(".000Z", "Z") }

// It includes `from`, and stops before `to`.
pub data Period { from: Moment, to: Moment }

pub fn Period.has(self, minute: Moment) -> Bool { @from <= minute < @to }
