// The game's calendar. Lagos is an hour ahead of UTC all year.
import time { Date }

const ahead_of_utc = 1h

pub fn start_of(date: Date) -> Moment { date.start_of_day() - ahead_of_utc }

// The day that players can leave priorities for.
pub fn coming_day(now: Moment) -> Date { time.date(now + ahead_of_utc + 24h) }
