import tzdata

test "in no time zone does the date of an Instant run backward" {
  for name in tzdata.names() {
    place = tzdata.load(name) else panic("it's listed")
    var at = time.parse("2012-01-01T00:00:00Z") else panic("that's a time")
    while place.next_change(at) is some(change) and time.date(change).year < 2050 {
      expect place.to_local(change - 1ms).date <= place.to_local(change).date
      at = change
    }
  }
}
