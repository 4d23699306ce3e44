import ./laptop { utc }

// Resolves a deadline in central Europe. `now` is in UTC.
fn resolved(text: Str, now: Str) -> Moment? {
  here = zone.parse_posix("CET-1CEST,M3.5.0,M10.5.0/3") else panic("the zone is valid")
  (Deadline.parse(text) else panic("{text} is valid")).resolve(utc(now), here)
}

test "a date and a time are local, unless they have an offset" {
  text = each(
    "2027-01-08T06:00",
    "2027-01-08 06:00:00",
    "2027-01-08T05:00:00Z",
    "2027-01-08T13:00:00+08:00",
  )
  expect resolved(text, now: "2027-01-07T08:00:00") == utc("2027-01-08T05:00:00")
  expect resolved(text, now: "2027-01-08T05:00:00") is none
}

test "a time by itself is the next time that the clock shows it" {
  expect resolved("09:01", now: "2027-01-07T08:00:00") == utc("2027-01-07T08:01:00")
  expect resolved("09:00", now: "2027-01-07T08:00:00") == utc("2027-01-08T08:00:00")
  expect resolved("00:15", now: "2027-01-07T23:30:00") == utc("2027-01-08T23:15:00")
}

test "a time that summer time skips or repeats" {
  expect resolved("02:30", now: "2027-03-27T20:00:00") == utc("2027-03-28T01:30:00")
  expect resolved("02:30", now: "2027-10-30T20:00:00") == utc("2027-10-31T00:30:00")
  expect resolved("02:30", now: "2027-10-31T00:45:00") == utc("2027-10-31T01:30:00")
}

expect Deadline.parse(each("", "6", "25:00", "2027-01-08", "2027-02-30T06:00", "2h")) is none
