// Adding up a season. No total is stored, so none can disagree with the results that it comes from.
import time { Date }
import ./plan
import ./state { PlayerKey, Season, State }

// `charge` is what the day costs each player who missed it.
pub data CountedDay { date: Date, hindsight_cost: Int, charge: Int }

// `cost` includes the charge for each counted day that the player missed.
pub data Total { days_played: Int, cost: Int }

// `totals` is by player's id.
pub data Tally { days: List<CountedDay>, totals: Map<Text, Total> }

// A day counts once it's played, while anyone has a result in it.
spec fn counts(state: State, id: Str, date: Date) -> Bool {
  state.rounds.row((id, date)) is some(:played(_)) and any key: PlayerKey {
    key.0 == id and key.1 == date and state.results.row(key) is not none
  }
}

// These are the season's days that count, once each and in order, with their published hindsight.
spec fn are_counted_days(state: State, id: Str, season: Season, days: [CountedDay]) -> Bool {
  days.map(day => day.date) == season.dates().filter(date => counts(state, id, date))
    and days.all(day => is_published(state, id, day))
}

spec fn is_published(state: State, id: Str, day: CountedDay) -> Bool {
  state.rounds.row((id, day.date)) is some(:played(outcome))
    and day.hindsight_cost == outcome.score.cost
}

// Missing the day costs the host's figure, or else the penalties, unless that would beat the day's
// hindsight plan.
spec fn is_charged(state: State, id: Str, season: Season, day: CountedDay) -> Bool {
  match season.missed_day_cost {
    some(figure) => day.charge == max(figure, day.hindsight_cost)
    none => state.listings.row(id) is some(listing)
      and day.charge == max(plan.all_penalties(listing.household), day.hindsight_cost)
  }
}

// A player's published cost for a day, or else the charge for missing it.
pub spec fn cost_on(state: State, id: Str, day: CountedDay, player: Str) -> Int {
  state.results.row((id, day.date, player))?.score.cost else day.charge
}

spec fn days_played(state: State, id: Str, days: [CountedDay], player: Str) -> Int {
  days.count(day => state.results.row((id, day.date, player)) is not none)
}

// Just those who played one of these days have a total, and it has each of the days exactly once.
spec fn are_totals(state: State, id: Str, days: [CountedDay], totals: Map<Text, Total>) -> Bool {
  every player: Text {
    spec played = days_played(state, id, days, player)
    match totals.get(player) {
      none => played == 0
      some(total) => played > 0
        and total.days_played == played
        and total.cost == days.sum(day => cost_on(state, id, day, player))
    }
  }
}

pub fn Tally.new(state: State, id: Str, season: Season) -> Tally {
  claim are_counted_days(state, id, season, result.days)
  claim result.days.all(day => is_charged(state, id, season, day))
  claim are_totals(state, id, result.days, result.totals)

  days = counted_days(state, id, season)
  totals = add_up(state, id, days)
  Tally { days, totals }
}

fn counted_days(state: State, id: Str, season: Season) -> List<CountedDay> {
  claim are_counted_days(state, id, season, result)
  claim result.all(day => is_charged(state, id, season, day))

  dates = season.dates()
  least_charge = state.figure_or_penalties(id, season)
  var days = List<CountedDay>()
  for at, date in dates {
    invariant days.map(day => day.date) == dates[..at].filter(earlier => counts(state, id, earlier))

    if counted_day(state, id, date, least_charge) is some(day) { days.push(day) }
  }

  days
}

fn counted_day(state: State, id: Str, date: Date, least_charge: Int) -> CountedDay? {
  claim (result is not none) == counts(state, id, date)
  claim if result is some(day) { day.date == date and is_published(state, id, day) }

  :played(outcome) = try state.rounds.get((id, date)) else return none
  if state.results.count_under((id, date)) == 0 { return none }

  // A host's figure may be as low as 0, but nobody may beat hindsight by staying away.
  hindsight_cost = outcome.score.cost
  CountedDay { date, hindsight_cost, charge: max(least_charge, hindsight_cost) }
}

// A player starts as if they had missed every day, and each result takes the place of one charge.
fn add_up(state: State, id: Str, days: [CountedDay]) -> Map<Text, Total> {
  claim are_totals(state, id, days, result)

  absent = Total { days_played: 0, cost: days.sum(day => day.charge) }
  var totals = Map<Text, Total>()
  for at, day in days {
    invariant every player: Text {
      is_running_total(state, id, days, at, player, totals.get(player))
    }

    for row in state.results.all().under((id, day.date)) {
      invariant every player: Text {
        spec done = if _rest.rows_left().get((id, day.date, player)) is none { at + 1 } else { at }
        is_running_total(state, id, days, done, player, totals.get(player))
      }

      (_, _, player) = row.key()
      edit total = totals.get_or_insert(player, absent)
      total.days_played += 1
      total.cost += row.read(scored => scored.score.cost) - day.charge
    }
  }

  totals
}

// It has the player's results on the first `done` days, and charges them for all the rest.
spec fn is_running_total(
  state: State,
  id: Str,
  days: [CountedDay],
  done: Int,
  player: Str,
  found: Total?,
) -> Bool {
  require 0 <= done <= days.size

  played = days_played(state, id, days[..done], player)
  cost = days.sum(day => day.charge)
    + days[..done].sum(day => cost_on(state, id, day, player) - day.charge)
  match found {
    none => played == 0 and cost == days.sum(day => day.charge)
    some(total) => played > 0 and total.days_played == played and total.cost == cost
  }
}

pub fn Tally.hindsight_cost(self) -> Int { @days.sum(day => day.hindsight_cost) }

// No missed day beats its hindsight plan, whatever the host's figure. Nor does a result, which
// `State.rules` checks as each is saved. So nobody's total is below the season's.
pub proof fn nobody_beats_hindsight(state: State, id: Str, season: Season, player: Str) {
  claim if Tally(state, id, season) returns added {
    spec no_result_beats_it = added.days.all(day => {
      if state.results.row((id, day.date, player)) is some(scored) {
        scored.score.cost >= day.hindsight_cost
      } else {
        true
      }
    })

    added.days.all(day => day.charge >= day.hindsight_cost)
      and if no_result_beats_it and added.totals.get(player) is some(total) {
        total.cost >= added.hindsight_cost()
      }
  }
}

// Players with the same cost share a rank.
pub fn Tally.rank_of(self, total: Total) -> Int {
  1 + @totals.count((_, other) => other.cost < total.cost)
}
