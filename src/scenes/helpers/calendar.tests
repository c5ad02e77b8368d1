// A scene's dates and its clock. Each scene begins just after 10:00 in Lagos on 1 March 2027, and D
// is the day that's then coming. None of this uses lagos.stet, which the scenes check.
import time { Date }
import server/scenarios { checkpoint, day, move_clock, wait }

// The date that's this many days after D.
pub fn d(offset: Int) -> Text {
  date = Date { year: 2027, month: 3, day: 2 }.plus_days(offset) else panic("a date near D")
  "{date}"
}

// The path of a household's day, this many days after D.
pub fn day_path(home: Str, offset: Int) -> Text { "{home}/days/{d(offset)}" }

// How long it is until the next midnight in Lagos, which is an hour ahead of UTC. This reads the
// server's clock, since each request so far has taken a little simulated time.
pub fn until_midnight() -> Duration {
  day - Duration.from_ms((checkpoint().at + 1h.ms()) % day.ms())
}

// Moves the clock to the next midnight, and gives the server time to play the day that it begins.
pub fn pass_midnight() {
  move_clock(until_midnight())
  wait(5s)
}

pub fn pass_midnights(count: Int) {
  for _ in 0..count { pass_midnight() }
}
