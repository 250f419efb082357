// The places and times that random members shop in. Their clocks are written out here, so that the
// model doesn't get its days from the library that the code uses. They're all in the past, since
// a country can still move a change that's to come.
import time { Date }

// Five weeks from `first_day`. The clocks go from `before` to `after` ahead of UTC at `change`.
pub data Season {
  time_zone: Text,
  first_day: Date,
  before: Duration,
  change: Moment,
  after: Duration,
}

pub const season_days = 35

fn season(
  time_zone: Str,
  first_day: Str,
  before: Duration,
  change: Str,
  after: Duration,
) -> Season {
  Season {
    time_zone,
    first_day: Date.read(first_day) else panic("not a date"),
    before,
    change: time.parse(change) else panic("not a time"),
    after,
  }
}

pub const seasons: List<Season> = [
  // The clocks never change, but the year does.
  season("Asia/Tokyo", "2024-12-18", 9h, "2025-01-01T00:00:00Z", 9h),
  season("Europe/London", "2025-03-14", 0h, "2025-03-30T01:00:00Z", 1h),
  season("America/New_York", "2025-10-16", -4h, "2025-11-02T06:00:00Z", -5h),
  // A Sunday has no midnight.
  season("America/Havana", "2025-02-22", -5h, "2025-03-09T05:00:00Z", -4h),
  // A Saturday's last hour comes twice.
  season("America/Santiago", "2025-03-17", -3h, "2025-04-06T03:00:00Z", -4h),
  season("Australia/Lord_Howe", "2025-03-23", 11h, "2025-04-05T15:00:00Z", 10h + 30m),
]

pub fn Season.day(self, number: Int) -> Date {
  @first_day.plus_days(number) else panic("that's a date")
}

pub fn local_day(time_zone: Str, at: Moment) -> Date {
  its = seasons.first_where(each_season => each_season.time_zone == time_zone)
    else panic("no season is in that zone")
  time.date(at + if at < its.change { its.before } else { its.after })
}
