// The times and the surveys that the scenes share.
import time

// Every helper takes a time as a reply shows it, which is in UTC and has no milliseconds.
pub fn time_after(from: Str, seconds: Int) -> Text {
  start = time.parse(from) else panic("that's a time")
  time.format(start + 1s * seconds).replace(".000Z", "Z")
}

// Levels from here on cross midnight in UTC.
pub const near_midnight: Str = "2026-05-01T23:30:00Z"

pub const may_day: (Str, Str) = ("2026-05-01T00:00:00Z", "2026-05-02T00:00:00Z")
pub const october_day: (Str, Str) = ("2026-10-01T00:00:00Z", "2026-10-02T00:00:00Z")

pub const hour_before: (Str, Str) = ("2026-05-01T15:00:00Z", "2026-05-01T16:00:00Z")
pub const hour_after: (Str, Str) = ("2026-10-01T15:00:00Z", "2026-10-01T16:00:00Z")
pub const quarter_past_before: Str = "2026-05-01T15:15:00Z"
pub const quarter_past_after: Str = "2026-10-01T15:15:00Z"

// The start and the end of each survey.
pub data Surveys { before: (Str, Str), after: (Str, Str) }

pub const one_hour = Surveys { before: hour_before, after: hour_after }

pub const one_quarter = Surveys {
  before: (hour_before.0, quarter_past_before),
  after: (hour_after.0, quarter_past_after),
}

pub const one_week = Surveys {
  before: (may_day.0, "2026-05-08T00:00:00Z"),
  after: (october_day.0, "2026-10-08T00:00:00Z"),
}
