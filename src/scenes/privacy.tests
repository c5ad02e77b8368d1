// Nobody else can learn a player's priorities while they wait for their day.
import server/scenarios { Reply, TestClient, anonymous }
import server/two_worlds
import /src/samples { careful_json, frugal_json }
import ./helpers/calendar { d, day_path }
import ./helpers/clients {
  enter, host_flat, host_household, open_season, practice, season_path, sign_up,
}
import ./helpers/servers { with_server }

with scenarios

// `two_worlds` tries every combination of the words and numbers in its replies on every route, so
// this has few of them. With just one appliance, it would guess a practice day and learn 24 more.
const bare_json = """
  \{"name": "ann", "public_units_per_hour": 1, "outage_patterns": [],
   "battery": \{"capacity": 1, "starting_charge": 1},
   "generator": \{"units_per_hour": 1, "fuel_per_hour": 1},
   "appliances": [\{"name": "ann", "units_per_hour": 1, "penalty": 1, "needs": []},
     \{"name": "bo", "units_per_hour": 1, "penalty": 1, "needs": []}]}
  """

// Bo leaves priorities for the coming day, or for a season after it, and Ann does the other.
fn expect_hidden(is_for_season: Bool) {
  two_worlds.run(with_server, worlds => {
    (ann, bo) = (sign_up("ann"), sign_up("bo"))
    home = host_household(ann, bare_json)
    round = day_path(home, 0)
    season = season_path(home, open_season(ann, home, d(1), 2, "ann"))
    (bos, anns) = if is_for_season { (season, round) } else { (round, season) }
    _ = enter(ann, anns, `[{"appliance": "ann"}, {"appliance": "bo"}]`)
    _ = worlds.secretly_either(
      owner: bo,
      outsiders: [ann, anonymous()],
      () => enter(bo, bos, `[{"appliance": "ann"}, {"appliance": "bo"}]`),
      () => enter(bo, bos, `[{"appliance": "bo"}, {"appliance": "ann"}]`),
    )

    worlds.also_get([round, "{round}/priorities"])
  })
}

// Everything that a player can ask about a round, with practice days and entries that would confirm
// a guess at someone else's priorities.
fn probe(player: TestClient, flat: Str) -> List<(Int, Text)> {
  round = day_path(flat, 0)
  var replies = List<Reply>()
  for guess in [careful_json, frugal_json] {
    practiced = practice(player, flat, 1, guess)
    entered = enter(player, round, guess)
    expect practiced.status() == 200 and entered.status() == 200
    replies += [practiced, entered]
    for path in [
      "/households",
      flat,
      "{flat}/days",
      round,
      "{round}/priorities",
      "{round}/players/bo",
    ] {
      replies.push(player.get(path))
    }
  }

  replies.map(reply => (reply.status(), reply.body))
}

test "before midnight, not even the host can tell which priorities Bo left" {
  set_time_limit(5m)
  expect_hidden(is_for_season: false)
}

test "nor can she tell which he left for a season" {
  set_time_limit(5m)
  expect_hidden(is_for_season: true)
}

test "before midnight, practice days and guesses don't show which priorities Bo left" {
  with_server(() => {
    (ann, bo) = (sign_up("ann"), sign_up("bo"))
    flat = host_flat(ann)
    expect enter(bo, day_path(flat, 0), careful_json).status() == 200
    seen = probe(ann, flat)
    for secret in [frugal_json, careful_json.replace(`"min_charge": 1`, `"min_charge": 2`)] {
      expect enter(bo, day_path(flat, 0), secret).status() == 200
      expect probe(ann, flat) == seen
    }
  })
}
