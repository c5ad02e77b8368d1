import server/private_rows { Private }
import ./samples { careful, flat }
import ./state { Listing, max_players }

const date = Date { year: 2027, month: 3, day: 2 }

test "publishing a full round turns each of its entries into a result, and leaves other days' alone" {
  var state = State {}, tx = saved_state.fake_tx("", Moment.epoch())
  state.listings.put("flat", Listing { host: "ann", household: flat() })
  state.rounds.put(("flat", date), :closed)
  for number in 0..max_players {
    state.entries.put(("flat", date, "{number}"), Private("{number}", careful()))
  }

  next_day = Date { ..date, day: 3 }
  state.entries.put(("flat", next_day, "0"), Private("0", careful()))

  outcome = search_outcome(flat(), 1)
  publish(edit state, edit tx, Wanted { household: "flat", date }, outcome)
  expected = result_of(Day(flat(), outcome.outages), careful())
  expect state.results.size() == max_players
  expect state.results.all().values().all(each => each == expected)
  expect state.entries.all().keys() == [("flat", next_day, "0")]
  expect state.rounds.get(("flat", date)) == :played(outcome)
}

test "nothing is published for a household that was removed before or during its search" {
  var state = State {}, tx = saved_state.fake_tx("", Moment.epoch())
  drawn = each(none, some(search_outcome(flat(), 1)))
  publish(edit state, edit tx, Wanted { household: "flat", date }, drawn)
  expect state.rounds.size() == 0
}
