import ./samples { challenge, day }

// The challenge needs four of the eight weeks from 01-04 to 02-28.
fn needed(days_shopped: [Str], today: Str) -> List<Text> {
  weeks_needed(challenge(:weeks_running(4)), 4, days_shopped.map(day), day(today))
    .map(monday => "{monday}"[5..])
}

test "a missed streak names the fewest weeks that would have completed it" {
  expect needed(["01-05", "01-19", "01-26"], today: "03-01") == ["01-11"]
  expect needed(["01-05", "02-16", "02-28"], today: "03-01") == ["02-01", "02-08"]
  expect needed([], today: "06-01") == ["02-01", "02-08", "02-15", "02-22"]
}

test "an open streak names weeks that the member can still shop in, if that would do" {
  expect needed(["01-05", "01-12"], today: "01-24") == ["01-18", "01-25"]
  expect needed(["01-05", "01-12", "01-19"], today: "02-01") == ["02-01", "02-08", "02-15", "02-22"]
  expect needed(["01-05", "01-12", "01-19"], today: "02-08") == ["01-25"]
}

test "on its last day, a streak still prefers the week that the member can shop in" {
  days = ["01-05", "01-12", "01-19", "02-02", "02-09", "02-16"]
  expect needed(days, today: "02-28") == ["02-22"]
  expect needed(days, today: "03-01") == ["01-25"]
}

fn needed_in_the_past(days_shopped: [Str], today: Str) -> List<Text>? {
  mondays = past_weeks_needed(challenge(:weeks_running(4)), 4, days_shopped.map(day), day(today))
  (try mondays).map(monday => "{monday}"[5..])
}

test "the past weeks are those of the nearest run that has begun, and the earliest on a tie" {
  expect needed_in_the_past(["01-05"], today: "01-24") is none
  expect needed_in_the_past([], today: "02-28") == ["01-04", "01-11", "01-18", "01-25"]
  expect needed_in_the_past(["01-26", "02-02"], today: "02-28") == ["01-11", "01-18"]
  expect needed_in_the_past(["01-05", "02-02", "02-09"], today: "02-15") == ["01-18", "01-25"]
  expect needed_in_the_past(["01-05", "02-02", "02-09", "02-16"], today: "02-28") == ["01-25"]
}
