// Tests of the server as a whole: its settings, and all of its routes at once. src/scenes/ has a
// file for each feature.
import server/access_test { Customer }
import server/request_search
import server/scenarios { day, move_clock, run_command, wait }
import ./samples { careful_json }
import ./scenes/helpers/clients {
  delete_account, enter, host_flat, log_in, open_season, practice, season_path, sign_up,
}
import ./scenes/helpers/servers { with_server }

with scenarios

// Creates one member, with a working request for each route that the next tests can't guess.
fn set_up_customer(name: Str) -> Customer {
  delete_account(sign_up(name), name)  // This frees the name, and shows the tests its password.
  (owner, spare) = (sign_up(name), log_in(name))
  flat = host_flat(owner)
  _ = practice(owner, flat, 1, careful_json)

  // One round is played, and the next is left open. The clock ends where it began, so that
  // setting up a second member doesn't close the first one's round.
  move_clock(-day)
  first_day = owner.get(flat).text_at("coming_day")
  season = season_path(flat, open_season(owner, flat, first_day, 3, name))
  _ = enter(owner, season, careful_json)
  played = "{flat}/days/{first_day}"
  _ = enter(owner, played, careful_json)
  move_clock(day)
  wait(5s)
  for path in [played, season] { _ = owner.get("{path}/players/{name}") }
  _ = enter(owner, "{flat}/days/{owner.get(flat).text_at("coming_day")}", careful_json)
  Customer { people: [owner], leavers: [(spare, spare.new_request("POST", "/logout", ""))] }
}

test "each route keeps members apart" {
  set_time_limit(5m)
  access_test.run(with_server, set_up_customer, [
    // Every member may see every household.
    :shared_reply("GET /households"),
    :shared_input("GET /households/:id", "id"),
    :shared_input("POST /households/:id/practice", "id"),
    :shared_input("PUT /households/:id/days/:date/priorities", "id"),

    // And every round's results.
    :shared("GET /households/:id/days"),
    :shared("GET /households/:id/days/:date"),
    :shared("GET /households/:id/days/:date/players/:name"),

    // And every season.
    :shared("GET /households/:id/seasons"),
    :shared("GET /households/:id/seasons/:season"),
    :shared("GET /households/:id/seasons/:season/players/:name"),
    :shared_input("PUT /households/:id/seasons/:season/priorities", "id"),
    :shared_input("PUT /households/:id/seasons/:season/priorities", "season"),
  ])
}

// This sends thousands of generated requests, and fails if one breaks a rule on the data, causes a
// panic or gets a 500.
test "no sequence of requests breaks a rule" (seed: request_search.Seed) {
  set_time_limit(5m)
  request_search.run(with_server, seed, set_up_customer)
}

test "the server doesn't start unless its limit is a whole number, 1 or more" {
  setting = "MAX_HOUSEHOLDS={each("0", "-1", "2.5", "many", " ")}"
  scenarios.run(main, autostart: false, settings: [setting], () => {
    ended = run_command("")
    expect ended.exit_code == 2 and ended.stderr.contains("MAX_HOUSEHOLDS")
  })
}
