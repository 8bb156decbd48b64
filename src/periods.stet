// Pay periods, and the days that they share.
import json { Json }
import time { Date }

// A pay period, by its first and last days.
pub data Period { start: Date, end: Date }

pub Period is Json

pub Period is Shown {
  fn text(self) -> Text { "{@start} to {@end}" }
}

pub spec fn Period.has(self, day: Date) -> Bool { @start <= day <= @end }

// Counts both ends.
pub fn Period.days(self) -> Int { @end.day_number() - @start.day_number() + 1 }

pub fn Period.overlaps(self, other: Period) -> Bool {
  claim result == any day: Date { @has(day) and other.has(day) }

  first_shared = if @start < other.start { other.start } else { @start }
  first_shared <= @end and first_shared <= other.end
}

// It's the same period, or shares a day with it.
pub spec fn Period.touches(self, other: Period) -> Bool { self == other or @overlaps(other) }
