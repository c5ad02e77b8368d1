test "the coming day changes at midnight in Lagos" {
  midnight = time.parse("2027-12-31T23:00:00Z") else panic("a valid time")
  expect "{coming_day(midnight - 1ms)}" == "2028-01-01"
  expect "{coming_day(midnight)}" == "2028-01-02"
}

test "the coming day hasn't begun, and begins within a day" (seconds: u32) {
  now = Moment.from_seconds(seconds)
  expect now < start_of(coming_day(now)) <= now + 24h
}
