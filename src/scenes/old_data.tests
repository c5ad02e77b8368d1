// Data that earlier releases saved still opens, and plays on.
import server/scenarios { day, stored_rows, wait }
import /src/samples { careful_json, fueled }
import ./helpers/calendar { d, day_path, pass_midnight, pass_midnights }
import ./helpers/clients { enter, log_in, open_season, sign_up }
import ./helpers/pages { expect_pages_of_ada_and_bob }
import ./helpers/removal { expect_removed }
import ./helpers/replies { names_on, rows }
import ./helpers/servers { with_saved_data }

with scenarios

// The release before households were removed wrote this, in a scene. Ann listed five households,
// and retired all but the first. Bo has a result in the second and an entry in the third. Nobody
// entered the fourth, and the fifth has two days, whose only player has left.
const old_data = embed "../../test/old_data/"

const old_ids: List<Text> = [
  "0668a13e096f488ceb196a66be2c0da7",
  "0668a13e099270d144c9bb0eaab62e7a",
  "0668a13e09adc8eae96b26232284459c",
  "0668a13e09c9205029d77d9a318de4a7",
  "0668a13e09e4786dcdc1944477c6f98d",
]

// The release before `missed_day_cost` wrote this, in a scene. Ann opened the kiosk's season, and
// left `fueled` for it. Then D was played.
const old_season = embed "../../test/old_season/"

// The release in which an address found no pages wrote this, in a scene. ada@example.com, ada@home
// and Bob left `fueled` for the kiosk's season. Then D was played.
const old_names = embed "../../test/old_names/"

// The paths of the kiosk and its season, in both `old_season` and `old_names`.
const kiosk = "/households/0668a13e0934b0bc17d22e1ad8ff7166"
const kiosk_season = "{kiosk}/seasons/0668a13e0953f03c6bf9b680ab88074a"

test "of an earlier release's households, just the abandoned ones go after the start" {
  with_saved_data(old_data, () => {
    wait(5s)
    bo = log_in("bo")
    flats = old_ids.map(id => "/households/{id}")
    for flat in flats[..3] { expect bo.get(flat).status() == 200 }
    for flat in flats[3..] { expect_removed(bo, flat) }
    expect stored_rows("listings").size == 3 and stored_rows("rounds").size == 2

    pass_midnight()
    for round in [day_path(flats[1], -1), day_path(flats[2], 0)] {
      expect bo.get("{round}/players/bo").status() == 200
    }
  })
}

test "a household from an earlier release can have a season" {
  with_saved_data(old_data, () => {
    (ann, flat) = (log_in("ann"), "/households/{old_ids[0]}")
    season = "{flat}/seasons/{open_season(ann, flat, d(0), 2).text_at("id")}"
    expect enter(ann, season, careful_json).status() == 200
    pass_midnight()
    expect ann.get("{season}/players/ann").int_at("days_played") == 1
  })
}

test "an earlier release's season shows the penalties, and goes on charging them" {
  with_saved_data(old_season, later: day + 1h, () => {
    cal = sign_up("cal")
    expect cal.get("{kiosk}/seasons").int_at("seasons.0.missed_day_cost") == 1000
    expect cal.get(kiosk_season).int_at("missed_day_cost") == 1000

    _ = enter(cal, day_path(kiosk, 1), fueled)
    pass_midnights(2)
    expect rows(cal.get(kiosk_season)) == ["1 ann 3 900 0", "2 cal 1 2300 1400"]
  })
}

test "an earlier release's player who's named by an email address has their pages" {
  with_saved_data(old_names, later: day + 1h, () => {
    expect_pages_of_ada_and_bob(log_in("ada@home"), kiosk, kiosk_season)
  })
}

test "a table's `next` is written and read as it has been since `table_changed` was added" {
  with_saved_data(old_names, later: day + 1h, () => {
    bob = log_in("bob")
    next = "1_300.m0668a13e096ffe901b625eaa77b147d4"
    expect bob.get("{kiosk_season}?limit=1").text_at("next") == next
    expect names_on(bob.get("{kiosk_season}?from={next}")) == ["ada@home", "bob"]
  })
}
