// A season's `missed_day_cost`, and what a player is charged for a day that they missed.
import server/scenarios { TestClient, kill, start, wait }
import /src/samples { fueled, kiosk_json, unfueled }
import ./helpers/calendar { d, day_path, pass_midnight, pass_midnights }
import ./helpers/clients {
  delete_account, enter, host_household, host_kiosk, host_season, open_season, season_path, sign_up,
}
import ./helpers/replies { bad_field, by_day, names_on, refusal, row_at, rows }
import ./helpers/servers { with_kiosk, with_season, with_server }

with scenarios

// Ann leaves `fueled` for the season, Bob leaves `unfueled`, and Cal leaves `fueled` for D+1 alone.
// Returns Bob and Cal, once the season is over.
fn play_with_cal_on_one_day(ann: TestClient, kiosk: Str, season: Str) -> (TestClient, TestClient) {
  (bob, cal) = (sign_up("bob"), sign_up("cal"))
  _ = enter(ann, season, fueled)
  _ = enter(bob, season, unfueled)
  pass_midnight()
  _ = enter(cal, day_path(kiosk, 1), fueled)
  pass_midnights(2)
  (bob, cal)
}

test "a season shows its host's figure for a missed day from the start, or else the penalties" {
  with_server(() => {
    ann = sign_up("ann")
    for (sent, figure) in [("600", 600), ("null", 1000), ("0", 0), ("1000000", 1_000_000)] {
      kiosk = host_kiosk(ann)
      opened = open_season(ann, kiosk, d(0), 3, figure: sent)
      expect opened.status() == 201 and opened.int_at("missed_day_cost") == figure
      expect ann.get("{kiosk}/seasons").int_at("seasons.0.missed_day_cost") == figure
      expect ann.get(season_path(kiosk, opened)).int_at("missed_day_cost") == figure
    }
  })
}

test "a figure has to be whole naira from 0 to 1,000,000, and come from the host" {
  with_kiosk((ann, kiosk) => {
    for sent in ["-1", "1000001", "600.5", `"600"`, "true", "[600]", "99999999999999999999"] {
      refused = open_season(ann, kiosk, d(0), 3, figure: sent)
      expect bad_field(refused) == "missed_day_cost"
    }

    expect refusal(open_season(sign_up("bob"), kiosk, d(0), 3, figure: "600")) == "403 not_host"
    expect ann.get("{kiosk}/seasons").body == `{"seasons":[]}`
  })
}

test "a player who enters a single day has a row, and is charged for the days that they missed" {
  with_season((ann, kiosk, season) => {
    (bob, cal) = (sign_up("bob"), sign_up("cal"))
    _ = enter(ann, season, fueled)
    _ = enter(bob, season, unfueled)
    pass_midnight()
    _ = enter(cal, day_path(kiosk, 1), fueled)
    expect rows(cal.get(season)).size == 2 and cal.get(season).json_at("me") == "null"
    for name in ["cal", "nobody"] { expect cal.get("{season}/players/{name}").status() == 404 }

    pass_midnights(2)
    cals = bob.get("{season}/players/cal")
    expect row_at(cals, "") == "3 cal 1 2300 1400"
    expect by_day(cals, "date") == `"2027-03-02" "2027-03-03" "2027-03-04"`
    expect by_day(cals, "cost") == "1000 300 1000" and by_day(cals, "regret") == "700 0 700"
    expect by_day(cals, "rank") == "null 1 null"
    expect by_day(bob.get("{season}/players/bob"), "rank") == "2 3 2"

    first = cal.get("{season}?limit=1")
    expect rows(first) == ["1 ann 3 900 0"] and row_at(first, "me.") == "3 cal 1 2300 1400"
  })
}

test "the table, `me` and a player's page charge the host's figure, and a day's page doesn't" {
  with_season(figure: "600", (ann, kiosk, season) => {
    (_, cal) = play_with_cal_on_one_day(ann, kiosk, season)
    board = cal.get(season)
    expect rows(board) == ["1 ann 3 900 0", "2 bob 3 1500 600", "2 cal 1 1500 600"]
    expect row_at(board, "me.") == "2 cal 1 1500 600"

    cals = ann.get("{season}/players/cal")
    expect row_at(cals, "") == "2 cal 1 1500 600" and by_day(cals, "rank") == "null 1 null"
    expect by_day(cals, "cost") == "600 300 600" and by_day(cals, "regret") == "300 0 300"

    expect names_on(ann.get(day_path(kiosk, 0))) == ["ann", "bob"]
  })
}

test "ranks follow the figure, whether it's less or more than the penalties" {
  (figure, second, third) = each(
    ("400", "2 cal 1 1100 200", "3 bob 3 1500 600"),
    ("5000", "2 bob 3 1500 600", "3 cal 1 10300 9400"),
    ("null", "2 bob 3 1500 600", "3 cal 1 2300 1400"),
  )

  with_season(figure: figure, (ann, kiosk, season) => {
    _ = play_with_cal_on_one_day(ann, kiosk, season)
    expect rows(ann.get(season)) == ["1 ann 3 900 0", second, third]
  })
}

test "a figure below a day's hindsight cost doesn't let anyone beat hindsight by staying away" {
  figure = each(0, 299, 300)
  with_season(figure: "{figure}", (ann, kiosk, season) => {
    _ = play_with_cal_on_one_day(ann, kiosk, season)
    board = ann.get(season)
    expect board.int_at("missed_day_cost") == figure and board.int_at("hindsight_cost") == 900
    expect rows(board) == ["1 ann 3 900 0", "1 cal 1 900 0", "3 bob 3 1500 600"]

    cals = ann.get("{season}/players/cal")
    expect by_day(cals, "cost") == "300 300 300" and by_day(cals, "regret") == "0 0 0"
  })
}

test "a low figure is raised only on the days whose hindsight costs more, for all who missed them" {
  with_server(() => {
    (ann, bob, cal) = (sign_up("ann"), sign_up("bob"), sign_up("cal"))

    // Hindsight costs 300 on a day with the outage, and nothing on a day without.
    unsteady = kiosk_json.replace(`"percent": 100`, `"percent": 50`)
    kiosk = host_household(ann, unsteady)
    season = host_season(ann, kiosk, days: 12, figure: "200")
    _ = enter(ann, season, fueled)
    _ = enter(bob, day_path(kiosk, 0), fueled)
    _ = enter(cal, day_path(kiosk, 0), unfueled)
    pass_midnights(12)

    charges = List.filled_by(11, at => {
      has_outage = ann.get(day_path(kiosk, at + 1)).int_at("hindsight.score.cost") == 300
      if has_outage { 300 } else { 200 }
    })

    expect charges.has(200) and charges.has(300)
    for name in ["bob", "cal"] {
      page = ann.get("{season}/players/{name}")
      expect List.filled_by(11, at => page.int_at("days.{at + 1}.cost")) == charges
      expect page.int_at("cost") == page.int_at("days.0.cost") + charges.sum()
    }
  })
}

test "with no figure, the penalties are charged even if they're more than a host could ask" {
  with_server(() => {
    ann = sign_up("ann")
    dear = kiosk_json.replace(`"penalty": 500`, `"penalty": 1000000`)
    kiosk = host_household(ann, dear)
    season = host_season(ann, kiosk)
    _ = play_with_cal_on_one_day(ann, kiosk, season)
    expect ann.get(season).int_at("missed_day_cost") == 2_000_000
    expect by_day(ann.get("{season}/players/cal"), "cost") == "2000000 300 2000000"
  })
}

test "each season keeps its own figure, after a restart too" {
  with_season(figure: "600", (ann, kiosk, first) => {
    (bob, _) = play_with_cal_on_one_day(ann, kiosk, first)
    second = host_season(ann, kiosk, first: 3, days: 2, figure: "700")
    _ = enter(ann, second, fueled)
    _ = enter(bob, day_path(kiosk, 3), unfueled)
    pass_midnights(2)
    for _ in 0..2 {
      expect ann.get(second).int_at("missed_day_cost") == 700
      expect rows(ann.get(second)) == ["1 ann 2 600 0", "2 bob 1 1200 600"]
      expect ann.get(first).int_at("missed_day_cost") == 600
      expect ann.get("{first}/players/cal").int_at("cost") == 1500
      kill()
      start([])
    }
  })
}

test "the figure is charged only for the days that count" {
  with_season(figure: "600", (ann, kiosk, season) => {
    (bob, dee) = (sign_up("bob"), sign_up("dee"))
    pass_midnight()
    _ = enter(bob, season, unfueled)
    pass_midnight()
    _ = enter(dee, day_path(kiosk, 2), fueled)
    pass_midnight()
    expect ann.get(season).int_at("days_counted") == 2
    expect rows(ann.get(season)) == ["1 dee 1 900 300", "2 bob 2 1000 400"]

    delete_account(bob, "bob")
    wait(5s)
    expect rows(ann.get(season)) == ["1 dee 1 300 0"]
  })
}
