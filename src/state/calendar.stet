// Questions about a household's days and seasons.
part of state

pub fn Season.dates(self) -> List<Date> {
  claim every date: Date { result.has(date) == (@first_day <= date <= @last_day) }
  claim every at in 1..result.size { result[at - 1] < result[at] }

  @first_day.through(@last_day)
}

// A round that has closed stays closed, even if the clock is set back.
pub fn State.has_begun(self, id: Str, date: Date, now: Moment) -> Bool {
  date < lagos.coming_day(now) or (@rounds.get((id, date)) else :open) is not :open
}

// Whether this is a day of one of the household's seasons.
pub fn State.has_season_on(self, id: Str, date: Date) -> Bool {
  claim result == @is_season_day(id, date)

  @seasons.all().under(id).values().any(season => season.first_day <= date <= season.last_day)
}

pub spec fn State.is_season_day(self, id: Str, date: Date) -> Bool {
  any key: SeasonKey {
    key.0 == id
      and @seasons.row(key) is some(season)
      and season.first_day <= date <= season.last_day
  }
}

// What replies call a season's `missed_day_cost`: the host's figure, or else the penalties of all
// the household's chores.
pub fn State.figure_or_penalties(self, id: Str, season: Season) -> Int {
  if season.missed_day_cost is some(figure) { return figure }
  plan.idle_cost(@kept_listing(id).household)
}
