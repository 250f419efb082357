// All of the rules that managers have set, as one value.
import json { Json }
import time { Date }
import tzdata
import zone { Zone }
import ./challenges { Challenge }
import ./terms { Terms }
import ./values { Code }

pub type ZoneName = Text where tzdata.load(it) is not none, "must be a name such as Europe/London"

// Every day and week in a program is one in its time zone.
pub data Program is Json {
  time_zone: ZoneName,
  terms: Map<Date, Terms>,
  challenges: Map<Code, Challenge> = Map(),
}

pub fn zone_named(name: ZoneName) -> Zone {
  tzdata.load(name) else panic("a ZoneName is in the database")
}

pub fn Program.zone(self) -> Zone { zone_named(@time_zone) }

pub fn Program.day_of(self, at: Moment) -> Date { @zone().to_local(at).date }

// Whether `from` is the first day of the latest terms that have begun by `day`.
pub spec fn Program.is_in_force(self, from: Date?, day: Date) -> Bool {
  latest = from else return every start, _ in @terms { day < start }
  @terms.has(latest)
    and latest <= day
    and every start, _ in @terms { start <= latest or day < start }
}

// Returns the first day of the terms that are in force on `day`, if there are any.
pub fn Program.start_of_terms_on(self, day: Date) -> Date? {
  claim @is_in_force(result, day)

  @terms.keys().filter(from => from <= day).max()
}

// Whether this has all of the rules that `before` had for the days through `last_day`. It may have
// more challenges.
pub spec fn Program.keeps_past_of(self, before: Program, last_day: Date) -> Bool {
  @time_zone == before.time_zone
    and (every from: Date {
      from > last_day or @terms.get(from) == before.terms.get(from)
    })
    and every id, offered in before.challenges {
      offered.from > last_day or @challenges.get(id) == offered
    }
}
