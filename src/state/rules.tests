// These tests break each rule in `State.rules` on purpose. The routes never do, so nothing else
// would notice if a rule were weakened or removed.
import /src/samples { careful, flat }

const midnight = lagos.start_of(date)
const max_households = 300

with settings.Given = settings.give(Limits { max_households })

// Returns whether the rules let `user_id` make this edit.
fn is_allowed(
  before: State,
  user_id: Str,
  make_edit: fn(edit State),
  now: Moment = midnight - 1ms,
) -> Bool {
  var after = copy before, tx = saved_state.fake_tx(user_id, now)
  make_edit(edit after)
  saved_state.run_rules(before, after, edit tx)
  tx.broken_rule is none
}

fn retire(edit state: State) {
  _ = state.listings.update("flat", listing => { listing.is_retired = true })
}

fn retired(take state: State) -> State {
  retire(edit state)
  state
}

fn remove(edit state: State) {
  state.listings.remove("flat")
  state.rounds.clear()
}

test "only its host can list or retire a household" {
  expect is_allowed(entered(), "ann", retire)
  expect not is_allowed(entered(), "bo", retire)
  expect not is_allowed(listed(), "bo", state => add_listing(edit state, "other", "ann"))
}

test "a household never changes, except to be retired or removed" {
  expect not is_allowed(listed(), "bo", state => add_listing(edit state, "flat", "bo"))
  expect not is_allowed(listed(), "ann", state => {
    _ = state.listings.update("flat", listing => { listing.household.generator.fuel_per_hour = 1 })
  })
}

test "a household stays while it's in play, or anyone has something in it" {
  expect is_allowed(listed(), "ann", remove)
  expect not is_allowed(listed(), each("bo", ""), remove)
  expect is_allowed(retired(listed()), "", remove)
  expect not is_allowed(retired(each(entered(), played())), each("ann", "bo", ""), remove)
}

test "a retired household goes once nobody has anything in it" {
  expect not is_allowed(listed(), "ann", retire)
  expect not is_allowed(retired(entered()), "bo", state => state.entries.clear())
  expect not is_allowed(retired(played()), "bo", state => state.results.clear())
}

test "a retired household stays just while it has a season's entry" {
  before = retired(entered_season())
  expect not is_allowed(before, "bo", state => state.season_entries.clear())
  expect not is_allowed(before, "ann", state => {
    remove(edit state)
    state.seasons.clear()
  })
}

test "a household's rounds are removed with it" {
  for removes_rounds in [true, false] {
    expect removes_rounds == is_allowed(retired(played()), "bo", state => {
      state.results.clear()
      state.listings.remove("flat")
      if removes_rounds { state.rounds.clear() }
    })
  }
}

test "no listing takes the server beyond its limit of households" {
  for (kept, has_room) in [(max_households - 1, true), (max_households, false), (400, false)] {
    var before = entered()
    for number in 1..kept { add_listing(edit before, "{number}", "host {number}") }
    expect has_room == is_allowed(before, "cy", state => add_listing(edit state, "new", "cy"))
    expect is_allowed(before, "ann", retire)
  }
}

test "only its player can change an entry" {
  expect is_allowed(listed(), "bo", state => add_entry(edit state, "flat", "bo"))
  expect not is_allowed(listed(), "ann", state => add_entry(edit state, "flat", "bo"))
  expect not is_allowed(entered(), each("ann", ""), state => state.entries.clear())
  expect not is_allowed(entered(), "bo", state => {
    state.entries.put(("flat", date, "bo"), Private("ann", careful()))
  })
}

test "only its player can change a season's entry" {
  expect is_allowed(entered_season(), "cy", state => add_season_entry(edit state, "cy"))
  expect not is_allowed(entered_season(), "ann", state => add_season_entry(edit state, "cy"))
  expect is_allowed(entered_season(), "bo", state => state.season_entries.clear())
  expect not is_allowed(entered_season(), each("ann", ""), state => state.season_entries.clear())
  expect not is_allowed(entered_season(), "bo", state => {
    state.season_entries.put(("flat", "first", "bo"), Private("ann", careful()))
  })
}

test "a result comes from an entry, never changes, and is its player's to remove" {
  expect not is_allowed(
    played(),
    "bo",
    state => add_result(edit state, ("flat", date, "bo"), idle_cost + 50),
  )
  expect not is_allowed(
    played(),
    "cy",
    state => add_result(edit state, ("flat", date, "cy"), idle_cost + 50),
  )
  expect not is_allowed(played(), "ann", state => state.results.clear())
  expect is_allowed(played(), "bo", state => state.results.clear())
}

test "a result has the priorities that its player left" {
  expect not is_allowed(closed(), "", state => {
    play(edit state, idle_cost)
    _ = state.results.update(("flat", date, "bo"), scored => scored.priorities.reverse())
  })
}

test "only its host can open a season, in a household that's in play" {
  (user_id, id, is_retired) = (each("ann", "bo", ""), each("flat", "none"), each(false, true))
  before = if is_retired { retired(entered()) } else { entered() }
  expect is_allowed(before, user_id, state => add_season(edit state, (id, "first")))
    == (user_id == "ann" and id == "flat" and not is_retired)
}

test "a season never changes, and goes just when its household does" {
  before = with_season(listed())
  expect not is_allowed(before, "ann", state => add_season(edit state, ("flat", "first"), last: 5))
  expect not is_allowed(before, "ann", state => state.seasons.clear())
  expect not is_allowed(before, "ann", remove)
  expect is_allowed(before, "ann", state => state.retire("flat"))
}

test "not even its host can give an open season a figure for a missed day" {
  expect not is_allowed(with_season(listed()), "ann", state => {
    _ = state.seasons.update(("flat", "first"), season => { season.missed_day_cost = 600 })
  })
}

test "no day is in two of a household's seasons" {
  for (first, last, fits) in [(1, 2, false), (1, 9, false), (4, 5, false), (5, 6, true)] {
    expect fits == is_allowed(with_season(listed()), "ann", state => {
      add_season(edit state, ("flat", "second"), first, last)
    })
  }
}

test "a host has at most 200 households" {
  for (more, fits) in [(199, true), (200, false)] {
    expect fits == is_allowed(listed(), "ann", state => {
      for number in 0..more { add_listing(edit state, "{number}", "ann") }
    })
  }
}

test "a player enters at most 50 households a day" {
  for (more, fits) in [(49, true), (50, false)] {
    expect fits == is_allowed(entered(), "bo", state => {
      for number in 0..more { add_entry(edit state, "{number}", "bo") }
    })
  }
}

test "a household has at most 2,000 players a day" {
  for (others, fits) in [(1999, true), (2000, false)] {
    var before = listed()
    for number in 0..others { add_entry(edit before, "flat", "{number}") }
    expect fits == is_allowed(before, "bo", state => add_entry(edit state, "flat", "bo"))
  }
}

test "priorities are left in an open round, before its day begins" {
  expect not is_allowed(closed(), "ann", state => {
    state.entries.put(("flat", date, "ann"), Private("ann", careful()))
  })

  expect not is_allowed(listed(), "bo", state => add_entry(edit state, "flat", "bo"), now: midnight)
}

test "a round closes when its day begins, and is then played once" {
  expect is_allowed(entered(), "", close, now: midnight)
  expect not is_allowed(entered(), "", close)
  expect not is_allowed(entered(), "", state => play(edit state, idle_cost))
  expect not is_allowed(closed(), "", state => state.rounds.put(("flat", date), :open))
  expect not is_allowed(played(), "", state => add_outcome(edit state, seed: 2))
  expect not is_allowed(played(), "ann", state => state.rounds.clear())
}

test "a played round leaves no entry unplayed" {
  expect not is_allowed(closed(), "", state => add_outcome(edit state))
  expect not is_allowed(closed(), "", state => {
    add_outcome(edit state)
    state.entries.clear()
  })
}

test "a round has its seed's outages, and its hindsight plan's score" {
  fair = outcome_for(1)
  other_outages = Outcome { ..fair, outages: [false; 24] }
  other_seed = Outcome { ..fair, seed: 2 }
  understated = Outcome { ..fair, score: costing(0) }
  for outcome in [fair, other_outages, other_seed, understated] {
    expect (outcome == fair) == is_allowed(closed(), "", state => {
      play(edit state, idle_cost)
      state.rounds.put(("flat", date), :played(outcome))
    })
  }
}

test "no hindsight plan costs more than running nothing" {
  var wasteful = outcome_for(1)
  wasteful.hindsight[15].runs_generator = true
  wasteful.score = plan.score(Day(flat(), wasteful.outages), wasteful.hindsight)
  for outcome in [outcome_for(1), wasteful] {
    expect (outcome != wasteful) == is_allowed(closed(), "", state => {
      play(edit state, wasteful.score.cost)
      state.rounds.put(("flat", date), :played(outcome))
    })
  }
}

test "no result beats its round's hindsight plan" {
  expect is_allowed(closed(), "", state => play(edit state, idle_cost))
  expect not is_allowed(closed(), "", state => play(edit state, idle_cost - 1))
}
