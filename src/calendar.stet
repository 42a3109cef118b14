// The island's days. An allowance is earned by the local day, and not by the day in UTC.
import settings
import time { Date }
import zone { Zone }

// A date that the office's records can hold.
pub type Day = Date where it.year >= 2000, "must be in 2000 or later"

pub const earliest: Day = Date { year: 2000, month: 1, day: 1 }

pub fn day_of(moment: Moment) -> Date { settings.Given<Zone>.get().to_local(moment).date }

pub fn today() -> Date { day_of(Clock.now()) }
