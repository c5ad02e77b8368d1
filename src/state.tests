// The sample states and edits that the tests in state/ share.
import ./day
import ./samples { careful, flat }

const date = Date { year: 2027, month: 3, day: 2 }

// Ann hosts the household "flat".
fn listed() -> State {
  var state = State {}
  add_listing(edit state, "flat", "ann")
  state
}

fn add_listing(edit state: State, id: Str, host: Str) {
  state.listings.put(id, Listing { host, household: flat() })
}

fn add_entry(edit state: State, id: Str, player: Str) {
  state.rounds.put((id, date), :open)
  state.entries.put((id, date, player), Private(player, careful()))
}

// Bo has entered Ann's household.
fn entered() -> State {
  var state = listed()
  add_entry(edit state, "flat", "bo")
  state
}

fn close(edit state: State) { state.rounds.put(("flat", date), :closed) }

fn closed() -> State {
  var state = entered()
  close(edit state)
  state
}

fn costing(cost: Int) -> Score {
  Score { fuel_spent: cost, chores_missed: 0, penalties: 0, cost }
}

fn idle() -> Plan { List.filled(24, day.Move {}) }

// What it costs to miss all of the flat's chores.
const idle_cost = 15_200

// Its hindsight plan runs nothing, which the rules allow, since they don't search for a better one.
fn outcome_for(seed: u32) -> Outcome {
  Outcome {
    seed,
    outages: outages.draw(flat().outage_patterns, seed),
    hindsight: idle(),
    score: Score { fuel_spent: 0, chores_missed: 13, penalties: idle_cost, cost: idle_cost },
  }
}

fn add_outcome(edit state: State, seed: u32 = 1) {
  state.rounds.put(("flat", date), :played(outcome_for(seed)))
}

fn add_result(edit state: State, key: PlayerKey, cost: Int) {
  state.results.put(key, Result { priorities: careful(), plan: idle(), score: costing(cost) })
}

fn play(edit state: State, bos_cost: Int) {
  add_outcome(edit state)
  state.entries.clear()
  add_result(edit state, ("flat", date, "bo"), bos_cost)
}

fn played() -> State {
  var state = closed()
  play(edit state, idle_cost + 100)
  state
}

// A season that runs between these days of March.
fn add_season(edit state: State, key: SeasonKey, first: time.Day = 2, last: time.Day = 4) {
  first_day = Date { ..date, day: first }
  state.seasons.put(key, Season { name: "March", first_day, last_day: Date { ..date, day: last } })
}

fn with_season(take state: State) -> State {
  add_season(edit state, ("flat", "first"))
  state
}

fn add_season_entry(edit state: State, player: Str, season_id: Str = "first") {
  state.season_entries.put(("flat", season_id, player), Private(player, careful()))
}

// Bo has left priorities for Ann's season.
fn entered_season() -> State {
  var state = with_season(listed())
  add_season_entry(edit state, "bo")
  state
}
