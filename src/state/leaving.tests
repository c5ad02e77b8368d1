import /src/samples { careful, flat }

test "a removed member's households are retired, and nobody else's are" {
  var state = entered(), tx = saved_state.fake_tx("ann", Moment.epoch())
  add_listing(edit state, "other", "bo")
  _ = state.remove_member(edit tx, "ann")
  expect state.listings.all().values().map(listing => listing.is_retired) == [true, false]
}

// When memory is full, a task may use under 2 MB, and a household's row takes up to 10 KB.
test "one batch of a removed member's clean-up retires at most 50 households, and none is missed" {
  var state = State {}, tx = saved_state.fake_tx("ann", Moment.epoch())
  hosted = each(0, 1, 50, 51, max_households_per_host)
  for number in 0..hosted {
    add_listing(edit state, "{number}", "ann")
    add_entry(edit state, "{number}", "bo")
  }

  var retired_so_far = 0, has_more = true
  while has_more {
    has_more = state.remove_member(edit tx, "ann")
    retired_now = state.listings.count_by(it => it.is_retired, true)
    expect retired_now - retired_so_far <= 50
    retired_so_far = retired_now
  }

  expect retired_so_far == hosted
}

test "the households that a removed member abandons go in batches, however many rounds they have" {
  var state = State {}, tx = saved_state.fake_tx("ann", Moment.epoch())
  for number in 0..9 {
    // Ann hosts three of them, has an entry in three, and has a result in three.
    id = "{number}"
    state.listings.put(id, Listing { host: "bo", household: flat(), is_retired: true })
    if number < 3 { add_listing(edit state, id, "ann") }
    if 3 <= number < 6 { add_entry(edit state, id, "ann") }
    if number >= 6 { add_result(edit state, (id, date, "ann"), 900) }
    for year in 0..batch_size { state.rounds.put((id, Date { ..date, year }), :closed) }
  }

  for left in reverse 0..9 {
    expect state.remove_member(edit tx, "ann") and state.listings.size() == left
  }

  expect not state.remove_member(edit tx, "ann") and state.rounds.size() == 0
}

test "a removed member's households go in batches, however many seasons they have" {
  var state = State {}, tx = saved_state.fake_tx("ann", Moment.epoch())
  for id in ["a", "b", "c"] {
    add_listing(edit state, id, "ann")
    for number in 0..batch_size { add_season(edit state, (id, "{number}")) }
  }

  for left in reverse 0..3 {
    expect state.remove_member(edit tx, "ann") and state.seasons.size() == left * batch_size
  }
}

test "a removed member's entries are deleted, and nobody else's are" {
  var state = entered(), tx = saved_state.fake_tx("ann", Moment.epoch())
  add_entry(edit state, "flat", "ann")
  _ = state.remove_member(edit tx, "ann")
  expect state.entries.all().keys() == [("flat", date, "bo")]
}

test "a removed member's entries for many days are deleted in batches" {
  var state = entered(), tx = saved_state.fake_tx("cy", Moment.epoch())
  for year in 0..batch_size + 500 {
    state.entries.put(("flat", Date { ..date, year }, "cy"), Private("cy", careful()))
  }

  expect state.remove_member(edit tx, "cy") and state.entries.size() == 501
  while state.remove_member(edit tx, "cy") {}
  expect state.entries.all().keys() == [("flat", date, "bo")]
}

test "a removed member's season entries are deleted in batches, and nobody else's are" {
  var state = entered_season(), tx = saved_state.fake_tx("cy", Moment.epoch())
  for number in 0..1500 { add_season_entry(edit state, "cy", "{number}") }
  while state.remove_member(edit tx, "cy") {}
  expect state.season_entries.all().keys() == [("flat", "first", "bo")]
}

test "a removed member's results are deleted in batches, and nobody else's are" {
  var state = played(), tx = saved_state.fake_tx("ann", Moment.epoch())
  for number in 0..1500 { add_result(edit state, ("{number}", date, "ann"), 900) }
  while state.remove_member(edit tx, "ann") {}
  expect state.results.all().keys() == [("flat", date, "bo")]
}
