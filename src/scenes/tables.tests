// A season's table, and reading it page by page.
import server/scenarios { TestClient, kill, start, stored_rows, wait }
import /src/samples { fueled, unfueled }
import ./helpers/calendar { day_path, pass_midnight, pass_midnights }
import ./helpers/clients { delete_account, enter, send_login, sign_up }
import ./helpers/replies { names_on, refusal, row_at, rows }
import ./helpers/servers { with_season }

with scenarios

fn page_after(reader: TestClient, season: Str, page: scenarios.Reply) -> scenarios.Reply {
  reader.get("{season}?from={page.text_at("next")}")
}

test "a new season's table is empty" {
  with_season((ann, kiosk, season) => {
    fields = ann.get("{kiosk}/seasons").json_at("seasons.0").trim_suffix("}")
    expect ann.get(season).body
      == fields + `,"days_counted":0,"hindsight_cost":0,"standings":[],"me":null}`
    expect ann.get("{kiosk}/seasons/none").status() == 404
  })
}

test "a season's table adds up its days, and is finished after the last" {
  with_season((ann, kiosk, season) => {
    bob = sign_up("bob")
    _ = enter(ann, season, fueled)
    _ = enter(bob, season, unfueled)
    for played in 1..=3 {
      pass_midnight()
      board = bob.get(season)
      expect board.json_at("is_finished") == "{played == 3}"
      expect board.int_at("days_counted") == played
      expect board.int_at("hindsight_cost") == 300 * played
    }

    // The day after isn't the season's.
    _ = enter(bob, day_path(kiosk, 3), fueled)
    pass_midnight()
    expect rows(bob.get(season)) == ["1 ann 3 900 0", "2 bob 3 1500 600"]
    expect row_at(bob.get(season), "me.") == "2 bob 3 1500 600"
  })
}

test "players who tie are listed in the order that they joined, on a day and in the table" {
  with_season((ann, kiosk, season) => {
    (zed, mia, bob) = (sign_up("zed"), sign_up("mia"), sign_up("bob"))
    for player in [mia, bob, zed] { _ = enter(player, season, fueled) }
    pass_midnight()
    for board in [ann.get(day_path(kiosk, 0)), ann.get(season)] {
      expect names_on(board) == ["zed", "mia", "bob"]
      expect [0, 1, 2].map(at => board.int_at("standings.{at}.rank")) == [1, 1, 1]
    }
  })
}

test "only the days that someone has a result in count, and ranks close up as players leave" {
  with_season((ann, kiosk, season) => {
    (bob, cal, dee) = (sign_up("bob"), sign_up("cal"), sign_up("dee"))
    pass_midnight()
    for player in [bob, cal] { _ = enter(player, season, unfueled) }
    pass_midnight()
    _ = enter(dee, day_path(kiosk, 2), fueled)
    pass_midnight()
    board = ann.get(season)
    expect board.int_at("days_counted") == 2 and board.int_at("hindsight_cost") == 600
    expect rows(board) == ["1 bob 2 1000 400", "1 cal 2 1000 400", "3 dee 1 1300 700"]

    delete_account(bob, "bob")
    wait(5s)
    expect rows(ann.get(season)) == ["1 cal 2 1000 400", "2 dee 1 1300 700"]
    delete_account(cal, "cal")
    wait(5s)
    last = ann.get(season)
    expect last.int_at("days_counted") == 1 and rows(last) == ["1 dee 1 300 0"]
    expect stored_rows("season_entries").is_empty()

    kill()
    start([])
    expect ann.get(season).body == last.body
  })
}

test "pages of a table skip nobody, though players tie, or leave in between" {
  with_season((ann, _, season) => {
    players = ["bob", "cal", "dee"].map(name => sign_up(name))
    for player in players { _ = enter(player, season, fueled) }
    _ = enter(ann, season, unfueled)
    pass_midnight()
    first = ann.get("{season}?limit=2")
    expect rows(first) == ["1 bob 1 300 0", "1 cal 1 300 0"]
    expect row_at(first, "me.") == "4 ann 1 500 200"

    // As in other lists, a cursor that can't be read gets the first page.
    for from in ["x", "300", "x.y", "99999999999999999999.a", "0.x", "-1.x", "1.2.3", "100_x"] {
      expect ann.get("{season}?limit=2&from={from}").body == first.body
    }

    delete_account(players[1], "cal")
    wait(5s)
    rest = ann.get("{season}?limit=2&from={first.text_at("next")}")
    expect rows(rest) == ["1 dee 1 300 0", "3 ann 1 500 200"] and not rest.contains(`"next"`)
    expect row_at(rest, "me.") == "3 ann 1 500 200"
  })
}

test "a table's reader is told to start again once a day no longer counts" {
  with_season((ann, kiosk, season) => {
    (bob, cal, dee, eve) = (sign_up("bob"), sign_up("cal"), sign_up("dee"), sign_up("eve"))
    for player in [ann, bob] { _ = enter(player, day_path(kiosk, 0), fueled) }
    for player in [cal, dee] { _ = enter(player, day_path(kiosk, 0), unfueled) }
    _ = enter(eve, season, fueled)
    pass_midnights(3)
    first = ann.get("{season}?limit=3")
    expect rows(first) == ["1 eve 3 900 0", "2 ann 1 2300 1400", "2 bob 1 2300 1400"]

    delete_account(eve, "eve")
    wait(5s)
    expect refusal(page_after(ann, season, first)) == "409 table_changed"
    expect rows(ann.get(season))
      == ["1 ann 1 300 0", "1 bob 1 300 0", "3 cal 1 500 200", "3 dee 1 500 200"]
  })
}

test "a table's `next` outlasts a restart and a player who leaves, but not another counted day" {
  with_season((ann, _, season) => {
    (bob, cal, dee) = (sign_up("bob"), sign_up("cal"), sign_up("dee"))
    for player in [ann, bob] { _ = enter(player, season, fueled) }
    for player in [cal, dee] { _ = enter(player, season, unfueled) }
    pass_midnight()
    first = ann.get("{season}?limit=2")
    expect rows(first) == ["1 ann 1 300 0", "1 bob 1 300 0"]
    for _ in 0..2 {
      expect rows(page_after(ann, season, first)) == ["3 cal 1 500 200", "3 dee 1 500 200"]
      kill()
      start([])
    }

    delete_account(bob, "bob")
    wait(5s)
    expect rows(page_after(ann, season, first)) == ["2 cal 1 500 200", "2 dee 1 500 200"]
    pass_midnight()
    expect refusal(page_after(ann, season, first)) == "409 table_changed"
  })
}

test "a table has changed if other days count, even as many as before" {
  with_season((ann, kiosk, season) => {
    (bob, eve) = (sign_up("bob"), sign_up("eve"))
    _ = enter(eve, day_path(kiosk, 0), fueled)
    pass_midnight()
    _ = enter(ann, season, fueled)
    _ = enter(bob, season, unfueled)
    pass_midnight()
    first = ann.get("{season}?limit=1")
    expect first.int_at("days_counted") == 2

    delete_account(eve, "eve")
    pass_midnight()
    expect ann.get(season).int_at("days_counted") == 2
    expect refusal(page_after(ann, season, first)) == "409 table_changed"
  })
}

test "an earlier release's `next` doesn't say which days counted, so its reader starts again" {
  with_season((ann, _, season) => {
    for player in [ann, sign_up("bob")] { _ = enter(player, season, fueled) }
    pass_midnight()
    anns_id = send_login("ann").text_at("id")
    expect refusal(ann.get("{season}?from=300.{anns_id}")) == "409 table_changed"
  })
}
