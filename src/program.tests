import time

// The recount takes a member's receipts in time order to be in order of days too. That's why an
// Instant can't be from before 2012. A newer copy of the time zones could make this false.
test "in every time zone, no clock change since 2012 goes back to an earlier date" {
  (start, end) = (midnight("2012-01-01"), midnight("2100-01-01"))
  var changes = 0
  for name in tzdata.names() {
    zone = Program { time_zone: name, terms: Map() }.zone()
    var at = start
    while zone.next_change(at) is some(change) and change < end {
      expect (name, zone.to_local(change - 1ms).date) <= (name, zone.to_local(change).date)
      at = change
      changes += 1
    }
  }

  expect changes > 10_000
}

fn midnight(date: Str) -> Moment { time.parse("{date}T00:00:00Z") else panic("not a date") }
