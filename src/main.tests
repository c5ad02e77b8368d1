// These tests run the real server on a simulated network, disk and clock.
import server/access_test { Customer }
import server/request_search
import server/scenarios { day, move_clock, run_command, stored_rows, wait }
import ./samples { careful_json }
import ./scenes/helpers/calendar { d, day_path, pass_midnight }
import ./scenes/helpers/clients {
  delete_account, enter, host_flat, log_in, open_season, practice, season_path, sign_up,
}
import ./scenes/helpers/removal { expect_removed }
import ./scenes/helpers/servers { with_saved_data, with_server }

with scenarios

// Creates one member, with a working request for each route that the next tests can't guess.
fn set_up_customer(name: Str) -> Customer {
  delete_account(sign_up(name), name)  // This frees the name, and shows the tests its password.
  (owner, spare) = (sign_up(name), log_in(name))
  flat = host_flat(owner)
  _ = practice(owner, flat, 1, careful_json)

  // One round is played, and the next is left open. The clock ends where it began, so that
  // setting up a second member doesn't close the first one's round.
  move_clock(-day)
  first_day = owner.get(flat).text_at("coming_day")
  season = season_path(flat, open_season(owner, flat, first_day, 3, name))
  _ = enter(owner, season, careful_json)
  played = "{flat}/days/{first_day}"
  _ = enter(owner, played, careful_json)
  move_clock(day)
  wait(5s)
  for path in [played, season] { _ = owner.get("{path}/players/{name}") }
  _ = enter(owner, "{flat}/days/{owner.get(flat).text_at("coming_day")}", careful_json)
  Customer { people: [owner], leavers: [(spare, spare.new_request("POST", "/logout", ""))] }
}

test "each route keeps members apart" {
  set_time_limit(5m)
  access_test.run(with_server, set_up_customer, [
    // Every member may see every household.
    :shared_reply("GET /households"),
    :shared_input("GET /households/:id", "id"),
    :shared_input("POST /households/:id/practice", "id"),
    :shared_input("PUT /households/:id/days/:date/priorities", "id"),

    // And every round's results.
    :shared("GET /households/:id/days"),
    :shared("GET /households/:id/days/:date"),
    :shared("GET /households/:id/days/:date/players/:name"),

    // And every season.
    :shared("GET /households/:id/seasons"),
    :shared("GET /households/:id/seasons/:season"),
    :shared("GET /households/:id/seasons/:season/players/:name"),
    :shared_input("PUT /households/:id/seasons/:season/priorities", "id"),
    :shared_input("PUT /households/:id/seasons/:season/priorities", "season"),
  ])
}

// This sends thousands of generated requests, and fails if one breaks a rule in state.stet, causes
// a panic or gets a 500.
test "no sequence of requests breaks a rule" (seed: request_search.Seed) {
  set_time_limit(5m)
  request_search.run(with_server, seed, set_up_customer)
}

// The release before households were removed wrote this, in a scene. Ann listed five households,
// and retired all but the first. Bo has a result in the second and an entry in the third. Nobody
// entered the fourth, and the fifth has two days, whose only player has left.
const old_data = embed "../test/old_data/"

const old_ids: List<Text> = [
  "0668a13e096f488ceb196a66be2c0da7",
  "0668a13e099270d144c9bb0eaab62e7a",
  "0668a13e09adc8eae96b26232284459c",
  "0668a13e09c9205029d77d9a318de4a7",
  "0668a13e09e4786dcdc1944477c6f98d",
]

test "of an earlier release's households, just the abandoned ones go after the start" {
  with_saved_data(old_data, () => {
    wait(5s)
    bo = log_in("bo")
    flats = old_ids.map(id => "/households/{id}")
    for flat in flats[..3] { expect bo.get(flat).status() == 200 }
    for flat in flats[3..] { expect_removed(bo, flat) }
    expect stored_rows("listings").size == 3 and stored_rows("rounds").size == 2

    pass_midnight()
    for round in [day_path(flats[1], -1), day_path(flats[2], 0)] {
      expect bo.get("{round}/players/bo").status() == 200
    }
  })
}

test "a household from an earlier release can have a season" {
  with_saved_data(old_data, () => {
    (ann, flat) = (log_in("ann"), "/households/{old_ids[0]}")
    season = "{flat}/seasons/{open_season(ann, flat, d(0), 2).text_at("id")}"
    expect enter(ann, season, careful_json).status() == 200
    pass_midnight()
    expect ann.get("{season}/players/ann").int_at("days_played") == 1
  })
}

test "the server doesn't start unless its limit is a whole number, 1 or more" {
  setting = "MAX_HOUSEHOLDS={each("0", "-1", "2.5", "many", " ")}"
  scenarios.run(main, autostart: false, settings: [setting], () => {
    ended = run_command("")
    expect ended.exit_code == 2 and ended.stderr.contains("MAX_HOUSEHOLDS")
  })
}
