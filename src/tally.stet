// Adding up a season. No total is stored, so none can disagree with the results that it comes from.
import time { Date }
import ./plan
import ./state { Season, State }

pub data CountedDay { date: Date, hindsight_cost: Int }

// `cost` includes the charge for each counted day that the player missed.
pub data Total { days_played: Int, cost: Int }

// `totals` is by player's id.
pub data Tally { days: List<CountedDay>, missed_day_cost: Int, totals: Map<Text, Total> }

pub fn Tally.new(state: State, id: Str, season: Season) -> Tally {
  days = counted_days(state, id, season)
  missed_day_cost = plan.missed_day_cost(state.listing_of_round(id).household)
  totals = add_up(state, id, days, missed_day_cost)
  Tally { days, missed_day_cost, totals }
}

// A day counts once it's played, while anyone has a result in it.
fn counted_days(state: State, id: Str, season: Season) -> List<CountedDay> {
  season.dates().filter_map(date => {
    :played(outcome) = try state.rounds.get((id, date)) else return none
    if state.results.count_under((id, date)) == 0 { return none }
    some(CountedDay { date, hindsight_cost: outcome.score.cost })
  })
}

// A player starts as if they had missed every day, and each result takes the place of one charge.
fn add_up(state: State, id: Str, days: [CountedDay], missed_day_cost: Int) -> Map<Text, Total> {
  absent = Total { days_played: 0, cost: days.size * missed_day_cost }
  var totals = Map<Text, Total>()
  for day in days {
    for row in state.results.all().under((id, day.date)) {
      (_, _, player) = row.key()
      edit total = totals.get_or_insert(player, absent)
      total.days_played += 1
      total.cost += row.read(scored => scored.score.cost) - missed_day_cost
    }
  }

  totals
}

pub fn Tally.hindsight_cost(self) -> Int { @days.sum(day => day.hindsight_cost) }

// Players with the same cost share a rank.
pub fn Tally.rank_of(self, total: Total) -> Int {
  1 + @totals.count((_, other) => other.cost < total.cost)
}
