// These tests break each rule in `State.rules` on purpose. The routes never do, so nothing else
// would notice if a rule were weakened or removed.
import ./samples { careful, flat }

const date = Date { year: 2027, month: 3, day: 2 }
const midnight = lagos.start_of(date)

// Ann hosts the household "flat".
fn listed() -> State {
  var state = State {}
  add_listing(edit state, "flat", "ann")
  state
}

// Returns whether the rules let `user_id` make this edit.
fn is_allowed(
  before: State,
  user_id: Str,
  make_edit: fn(edit State),
  now: Moment = midnight - 1ms,
) -> Bool {
  var after = copy before, tx = saved_state.fake_tx(user_id, now)
  make_edit(edit after)
  saved_state.run_rules(before, after, edit tx)
  tx.broken_rule is none
}

fn add_listing(edit state: State, id: Str, host: Str) {
  state.listings.put(id, Listing { host, household: flat() })
}

fn add_entry(edit state: State, id: Str, player: Str) {
  state.entries.put((id, date, player), Private(player, careful()))
}

// Bo has entered Ann's household.
fn entered() -> State {
  var state = listed()
  add_entry(edit state, "flat", "bo")
  state
}

fn retire(edit state: State) {
  _ = state.listings.update("flat", listing => { listing.is_retired = true })
}

test "only its host can list or retire a household" {
  expect is_allowed(listed(), "ann", retire)
  expect not is_allowed(listed(), "bo", retire)
  expect not is_allowed(listed(), "bo", state => add_listing(edit state, "other", "ann"))
}

test "a household never changes, except to be retired" {
  expect not is_allowed(listed(), "ann", state => state.listings.remove("flat"))
  expect not is_allowed(listed(), "bo", state => add_listing(edit state, "flat", "bo"))
  expect not is_allowed(listed(), "ann", state => {
    _ = state.listings.update("flat", listing => { listing.household.generator.fuel_per_hour = 1 })
  })
}

test "a host has at most 200 households" {
  for (more, fits) in [(199, true), (200, false)] {
    expect fits == is_allowed(listed(), "ann", state => {
      for number in 0..more { add_listing(edit state, "{number}", "ann") }
    })
  }
}

test "a removed member's households are retired, and nobody else's are" {
  var state = listed(), tx = saved_state.fake_tx("ann", Moment.epoch())
  add_listing(edit state, "other", "bo")
  _ = state.remove_member(edit tx, "ann")
  expect state.listings.all().values().map(listing => listing.is_retired) == [true, false]
}

test "only its player can change an entry" {
  expect is_allowed(listed(), "bo", state => add_entry(edit state, "flat", "bo"))
  expect not is_allowed(listed(), "ann", state => add_entry(edit state, "flat", "bo"))
  expect not is_allowed(entered(), each("ann", ""), state => state.entries.clear())
  expect not is_allowed(listed(), "bo", state => {
    state.entries.put(("flat", date, "bo"), Private("ann", careful()))
  })
}

test "priorities are left before their day begins" {
  expect not is_allowed(listed(), "bo", state => add_entry(edit state, "flat", "bo"), now: midnight)
}

test "a player enters at most 50 households a day" {
  for (more, fits) in [(49, true), (50, false)] {
    expect fits == is_allowed(entered(), "bo", state => {
      for number in 0..more { add_entry(edit state, "{number}", "bo") }
    })
  }
}

test "a household has at most 2,000 players a day" {
  for (others, fits) in [(1999, true), (2000, false)] {
    var before = listed()
    for number in 0..others { add_entry(edit before, "flat", "{number}") }
    expect fits == is_allowed(before, "bo", state => add_entry(edit state, "flat", "bo"))
  }
}

test "a removed member's entries are deleted, and nobody else's are" {
  var state = entered(), tx = saved_state.fake_tx("ann", Moment.epoch())
  add_entry(edit state, "flat", "ann")
  _ = state.remove_member(edit tx, "ann")
  expect state.entries.all().keys() == [("flat", date, "bo")]
}
