// These tests run seasons on the real server, with a simulated network, disk and clock.
import json
import tasks
import server/scenarios { TestClient, kill, start, stored_rows, wait }
import ./samples { fueled, unfueled }
import ./scenes/helpers/calendar { d, day_path, pass_midnight, pass_midnights }
import ./scenes/helpers/clients {
  delete_account, enter, host_kiosk, host_season, open_season, send_login, sign_up,
}
import ./scenes/helpers/crowd { Action, Actions, Crowd, Game, Player }
import ./scenes/helpers/replies { by_day, names_on, refusal, row_at, rows }
import ./scenes/helpers/servers { with_kiosk, with_season }

with scenarios

test "only its host can open a household's season, and one at a time" {
  with_kiosk((ann, kiosk) => {
    opened = open_season(ann, kiosk, d(0), 3)
    expect opened.status() == 201 and opened.text_at("name") == "Harmattan"
    expect opened.text_at("first_day") == d(0) and opened.text_at("last_day") == d(2)
    expect opened.json_at("is_finished") == "false" and opened.int_at("missed_day_cost") == 1000

    expect refusal(open_season(sign_up("bob"), kiosk, d(0), 3)) == "403 not_host"
    expect refusal(open_season(ann, kiosk, d(10), 3)) == "409 season_open"
    expect open_season(ann, "/households/none", d(0), 3).status() == 404
    expect ann.get("{kiosk}/seasons").body == "\{\"seasons\":[{opened.body}]}"
  })
}

test "a season beyond the limits is refused, with the field at fault" {
  with_kiosk((ann, kiosk) => {
    for (field, reply) in [
      ("days", open_season(ann, kiosk, d(0), 1)),
      ("days", open_season(ann, kiosk, d(0), 32)),
      ("first_day", open_season(ann, kiosk, d(-1), 3)),
      ("first_day", open_season(ann, kiosk, d(31), 3)),
      ("first_day", open_season(ann, kiosk, "9999-12-31", 3)),
      ("first_day", open_season(ann, kiosk, "2027-02-30", 3)),
      ("name", open_season(ann, kiosk, d(0), 3, "")),
      ("name", open_season(ann, kiosk, d(0), 3, "ọ".repeat(61))),
    ] {
      expect reply.status() == 400 and reply.text_at("field") == field
    }

    expect open_season(ann, kiosk, d(30), 31, "ọ".repeat(60)).text_at("last_day") == d(60)
    expect open_season(ann, host_kiosk(ann), d(0), 2, "x").text_at("last_day") == d(1)
  })
}

test "the next season can be opened once the last day has begun, and the latest is listed first" {
  with_season((ann, kiosk, _) => {
    pass_midnights(2)
    expect refusal(open_season(ann, kiosk, d(3), 3)) == "409 season_open"
    expect ann.get("{kiosk}/seasons").json_at("seasons.0.is_finished") == "false"
    pass_midnight()
    expect open_season(ann, kiosk, d(3), 3).status() == 201

    latest = ann.get("{kiosk}/seasons?limit=1")
    expect latest.int_at("seasons.size") == 1 and latest.text_at("seasons.0.first_day") == d(3)
    rest = ann.get("{kiosk}/seasons?from={latest.text_at("next")}")
    expect rest.int_at("seasons.size") == 1 and rest.json_at("seasons.0.is_finished") == "true"
  })
}

test "of seasons that are opened at once, just one is taken" {
  with_kiosk((ann, kiosk) => {
    replies = simulate(only: [], () => {
      tasks.map_index(3, at => open_season(ann, kiosk, d(at * 5), 3))
    })

    expect replies.map(reply => reply.status()).sorted() == [201, 409, 409]
    expect stored_rows("seasons").size == 1
  })
}

test "a new season's table is empty" {
  with_season((ann, kiosk, season) => {
    fields = ann.get("{kiosk}/seasons").json_at("seasons.0").trim_suffix("}")
    expect ann.get(season).body
      == fields + `,"days_counted":0,"hindsight_cost":0,"standings":[],"me":null}`
    expect ann.get("{kiosk}/seasons/none").status() == 404
  })
}

test "a season's table adds up its days, and is finished after the last" {
  with_season((ann, kiosk, season) => {
    bob = sign_up("bob")
    _ = enter(ann, season, fueled)
    _ = enter(bob, season, unfueled)
    for played in 1..=3 {
      pass_midnight()
      board = bob.get(season)
      expect board.json_at("is_finished") == "{played == 3}"
      expect board.int_at("days_counted") == played
      expect board.int_at("hindsight_cost") == 300 * played
    }

    // The day after isn't the season's.
    _ = enter(bob, day_path(kiosk, 3), fueled)
    pass_midnight()
    expect rows(bob.get(season)) == ["1 ann 3 900 0", "2 bob 3 1500 600"]
    expect row_at(bob.get(season), "me.") == "2 bob 3 1500 600"
  })
}

test "only the days that someone has a result in count, and ranks close up as players leave" {
  with_season((ann, kiosk, season) => {
    (bob, cal, dee) = (sign_up("bob"), sign_up("cal"), sign_up("dee"))
    pass_midnight()
    for player in [bob, cal] { _ = enter(player, season, unfueled) }
    pass_midnight()
    _ = enter(dee, day_path(kiosk, 2), fueled)
    pass_midnight()
    board = ann.get(season)
    expect board.int_at("days_counted") == 2 and board.int_at("hindsight_cost") == 600
    expect rows(board) == ["1 bob 2 1000 400", "1 cal 2 1000 400", "3 dee 1 1300 700"]

    delete_account(bob, "bob")
    wait(5s)
    expect rows(ann.get(season)) == ["1 cal 2 1000 400", "2 dee 1 1300 700"]
    delete_account(cal, "cal")
    wait(5s)
    last = ann.get(season)
    expect last.int_at("days_counted") == 1 and rows(last) == ["1 dee 1 300 0"]
    expect stored_rows("season_entries").is_empty()

    kill()
    start([])
    expect ann.get(season).body == last.body
  })
}

test "pages of a table skip nobody, though players tie, or leave in between" {
  with_season((ann, _, season) => {
    players = ["bob", "cal", "dee"].map(name => sign_up(name))
    for player in players { _ = enter(player, season, fueled) }
    _ = enter(ann, season, unfueled)
    pass_midnight()
    first = ann.get("{season}?limit=2")
    expect rows(first) == ["1 bob 1 300 0", "1 cal 1 300 0"]
    expect row_at(first, "me.") == "4 ann 1 500 200"

    // As in other lists, a cursor that can't be read gets the first page.
    for from in ["x", "300", "x.y", "99999999999999999999.a", "0.x", "-1.x", "1.2.3", "100_x"] {
      expect ann.get("{season}?limit=2&from={from}").body == first.body
    }

    delete_account(players[1], "cal")
    wait(5s)
    rest = ann.get("{season}?limit=2&from={first.text_at("next")}")
    expect rows(rest) == ["1 dee 1 300 0", "3 ann 1 500 200"] and not rest.contains(`"next"`)
    expect row_at(rest, "me.") == "3 ann 1 500 200"
  })
}

fn page_after(reader: TestClient, season: Str, page: scenarios.Reply) -> scenarios.Reply {
  reader.get("{season}?from={page.text_at("next")}")
}

test "a table's reader is told to start again once a day no longer counts" {
  with_season((ann, kiosk, season) => {
    (bob, cal, dee, eve) = (sign_up("bob"), sign_up("cal"), sign_up("dee"), sign_up("eve"))
    for player in [ann, bob] { _ = enter(player, day_path(kiosk, 0), fueled) }
    for player in [cal, dee] { _ = enter(player, day_path(kiosk, 0), unfueled) }
    _ = enter(eve, season, fueled)
    pass_midnights(3)
    first = ann.get("{season}?limit=3")
    expect rows(first) == ["1 eve 3 900 0", "2 ann 1 2300 1400", "2 bob 1 2300 1400"]

    delete_account(eve, "eve")
    wait(5s)
    expect refusal(page_after(ann, season, first)) == "409 table_changed"
    expect rows(ann.get(season))
      == ["1 ann 1 300 0", "1 bob 1 300 0", "3 cal 1 500 200", "3 dee 1 500 200"]
  })
}

test "a table's `next` outlasts a restart and a player who leaves, but not another counted day" {
  with_season((ann, _, season) => {
    (bob, cal, dee) = (sign_up("bob"), sign_up("cal"), sign_up("dee"))
    for player in [ann, bob] { _ = enter(player, season, fueled) }
    for player in [cal, dee] { _ = enter(player, season, unfueled) }
    pass_midnight()
    first = ann.get("{season}?limit=2")
    expect rows(first) == ["1 ann 1 300 0", "1 bob 1 300 0"]
    for _ in 0..2 {
      expect rows(page_after(ann, season, first)) == ["3 cal 1 500 200", "3 dee 1 500 200"]
      kill()
      start([])
    }

    delete_account(bob, "bob")
    wait(5s)
    expect rows(page_after(ann, season, first)) == ["2 cal 1 500 200", "2 dee 1 500 200"]
    pass_midnight()
    expect refusal(page_after(ann, season, first)) == "409 table_changed"
  })
}

test "a table has changed if other days count, even as many as before" {
  with_season((ann, kiosk, season) => {
    (bob, eve) = (sign_up("bob"), sign_up("eve"))
    _ = enter(eve, day_path(kiosk, 0), fueled)
    pass_midnight()
    _ = enter(ann, season, fueled)
    _ = enter(bob, season, unfueled)
    pass_midnight()
    first = ann.get("{season}?limit=1")
    expect first.int_at("days_counted") == 2

    delete_account(eve, "eve")
    pass_midnight()
    expect ann.get(season).int_at("days_counted") == 2
    expect refusal(page_after(ann, season, first)) == "409 table_changed"
  })
}

test "an earlier release's `next` doesn't say which days counted, so its reader starts again" {
  with_season((ann, _, season) => {
    for player in [ann, sign_up("bob")] { _ = enter(player, season, fueled) }
    pass_midnight()
    anns_id = send_login("ann").text_at("id")
    expect refusal(ann.get("{season}?from=300.{anns_id}")) == "409 table_changed"
  })
}

// A host's figure for a missed day. Beyond the penalties, one is much like another.
type Figure = Int where 0 <= it <= 1200

// What each player's priorities cost on each day, by its distance from D.
type Left = Map<(Player, Int), Int>

// Notes an action in the model. Returns the days that it leaves priorities for.
fn record(edit left: Left, action: Action, coming: Int) -> List<Int> {
  match action {
    :enters(who, route, is_fueled) => {
      covered: List<Int> = match route {
        :for_day => [coming]
        :for_season => [1, 2, 3].filter(at => at >= coming)
      }

      for at in covered {
        left[(who, at)] = if is_fueled { 300 } else { 500 }
      }

      return covered
    }
    :leaves(who) => left.retain(((player, _), _) => player != who)
    :midnight | :down_at_midnight => {}
  }

  []
}

// A plain model of the table, from the tickets' words. It's for a season from D+1 to D+3.
fn counted_days(left: Left, coming: Int) -> List<Int> {
  [1, 2, 3].filter(at => at < coming and Player.all.any(who => left.has((who, at))))
}

fn expect_table(reader: TestClient, season: Str, figure: Figure?, left: Left, coming: Int) {
  asked = figure else 1000
  charge = if asked < 300 { 300 } else { asked }  // Nobody beats hindsight.
  counted = counted_days(left, coming)
  ranked = Player.all.filter(who => counted.any(at => left.has((who, at))))
  costs = ranked.map(who => counted.map(at => left.get((who, at)) else charge))
  board = reader.get(season)
  expect board.int_at("missed_day_cost") == asked
  expect board.int_at("days_counted") == counted.size and rows(board).size == ranked.size
  expect board.json_at("is_finished") == "{coming > 3}"
  expect List.filled_by(ranked.size, at => board.int_at("standings.{at}.cost")).is_sorted()

  for place, who in ranked {
    cost = costs[place].sum()
    rank = 1 + costs.count(other => other.sum() < cost)
    days_played = counted.count(at => left.has((who, at)))
    row = "{rank} {who.name} {days_played} {cost} {cost - 300 * counted.size}"
    page = reader.get("{season}/players/{who.name}")
    expect rows(board).has(row) and row_at(page, "") == row
    expect by_day(page, "cost") == costs[place].map(each => "{each}").join(" ")
  }
}

test "whatever players do, the table is that of the last priorities for each day" (
  actions: Actions,
  figure: Figure?,
) {
  set_time_limit(5m)
  with_kiosk((ann, kiosk) => {
    season = host_season(ann, kiosk, first: 1, figure: json.encode(figure))
    var players = Crowd([Game { kiosk, season }]), left: Left = Map()
    for action in actions + List.filled(4, Action.midnight) {
      covered = record(edit left, action, players.coming)
      for reply in players.act(action) {
        expect reply.status() == if covered.is_empty() { 409 } else { 200 }
      }

      expect_table(ann, season, figure, left, players.coming)
    }
  })
}

// A reader who has stopped partway through the table. `seen` leaves out those who have since left.
data Bookmark { seen: List<Text>, next: Text, counted: List<Int> }

// Adds a bookmark wherever a page can end now, and reads on from every bookmark so far.
fn read_on(reader: TestClient, season: Str, edit bookmarks: List<Bookmark>, counted: [Int]) {
  everyone = names_on(reader.get(season))
  for limit in 1..everyone.size {
    page = reader.get("{season}?limit={limit}")
    bookmarks.push(Bookmark { seen: names_on(page), next: page.text_at("next"), counted })
  }

  for mark in bookmarks {
    rest = reader.get("{season}?from={mark.next}")
    if mark.counted == counted {
      expect mark.seen + names_on(rest) == everyone
    } else {
      expect rest.status() == 409 and rest.text_at("error") == "table_changed"
    }
  }
}

type Choice = with_fuel | without_fuel | stays_away

// What each player does about a day, and who deletes their account after it's played.
data Turn { choices: [Choice; 3], leaver: Player? }

// The day's entries, then its midnight, and then its leaver.
fn Turn.actions(self) -> List<Action> {
  entering = Player.all.filter(who => @choices[Int(who)] is not :stays_away)
  var actions = entering.map(who => Action.enters(who, :for_day, @choices[Int(who)] is :with_fuel))
  actions.push(:midnight)
  if @leaver is some(who) { actions.push(:leaves(who)) }
  actions
}

test "reading on through a table shows everyone just once, unless other days count by then" (
  turns: [Turn; 3],
) {
  set_time_limit(5m)
  with_kiosk((ann, kiosk) => {
    season = host_season(ann, kiosk, first: 1)
    var players = Crowd([Game { kiosk, season }]), left: Left = Map()
    var bookmarks = List<Bookmark>()
    _ = players.act(:midnight)
    for turn in turns {
      for action in turn.actions() {
        _ = record(edit left, action, players.coming)
        _ = players.act(action)
        if action is :leaves(gone) {
          for edit mark in bookmarks { mark.seen.retain(name => name != gone.name) }
        }

        if action is :midnight | :leaves(_) {
          read_on(ann, season, edit bookmarks, counted_days(left, players.coming))
        }
      }
    }
  })
}
