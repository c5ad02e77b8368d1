// Generated seasons, beside a plain model of their table. Each runs from D+1 to D+3.
import json
import server/scenarios { TestClient }
import ./helpers/clients { host_season }
import ./helpers/crowd { Action, Actions, Crowd, Game, Player }
import ./helpers/replies { by_day, names_on, row_at, rows }
import ./helpers/servers { with_kiosk }

with scenarios

// A host's figure for a missed day. Beyond the penalties, one is much like another.
type Figure = Int where 0 <= it <= 1200

// What each player's priorities cost on each day, by its distance from D.
type Left = Map<(Player, Int), Int>

// Notes an action in the model. Returns the days that it leaves priorities for.
fn record(edit left: Left, action: Action, coming: Int) -> List<Int> {
  match action {
    :enters(who, route, is_fueled) => {
      covered: List<Int> = match route {
        :for_day => [coming]
        :for_season => [1, 2, 3].filter(at => at >= coming)
      }

      for at in covered {
        left[(who, at)] = if is_fueled { 300 } else { 500 }
      }

      return covered
    }
    :leaves(who) => left.retain(((player, _), _) => player != who)
    :midnight | :down_at_midnight => {}
  }

  []
}

fn counted_days(left: Left, coming: Int) -> List<Int> {
  [1, 2, 3].filter(at => at < coming and Player.all.any(who => left.has((who, at))))
}

// Works the table out from the rules in words, and expects the server's to be the same.
fn expect_table(reader: TestClient, season: Str, figure: Figure?, left: Left, coming: Int) {
  asked = figure else 1000
  charge = if asked < 300 { 300 } else { asked }  // Nobody beats hindsight.
  counted = counted_days(left, coming)
  ranked = Player.all.filter(who => counted.any(at => left.has((who, at))))
  costs = ranked.map(who => counted.map(at => left.get((who, at)) else charge))
  board = reader.get(season)
  expect board.int_at("missed_day_cost") == asked
  expect board.int_at("days_counted") == counted.size and rows(board).size == ranked.size
  expect board.json_at("is_finished") == "{coming > 3}"
  expect List.filled_by(ranked.size, at => board.int_at("standings.{at}.cost")).is_sorted()

  for place, who in ranked {
    cost = costs[place].sum()
    rank = 1 + costs.count(other => other.sum() < cost)
    days_played = counted.count(at => left.has((who, at)))
    row = "{rank} {who.name} {days_played} {cost} {cost - 300 * counted.size}"
    page = reader.get("{season}/players/{who.name}")
    expect rows(board).has(row) and row_at(page, "") == row
    expect by_day(page, "cost") == costs[place].map(each => "{each}").join(" ")
  }
}

// A reader who has stopped partway through the table. `seen` leaves out those who have since left.
data Bookmark { seen: List<Text>, next: Text, counted: List<Int> }

// Adds a bookmark wherever a page can end now, and reads on from every bookmark so far.
fn read_on(reader: TestClient, season: Str, edit bookmarks: List<Bookmark>, counted: [Int]) {
  everyone = names_on(reader.get(season))
  for limit in 1..everyone.size {
    page = reader.get("{season}?limit={limit}")
    bookmarks.push(Bookmark { seen: names_on(page), next: page.text_at("next"), counted })
  }

  for mark in bookmarks {
    rest = reader.get("{season}?from={mark.next}")
    if mark.counted == counted {
      expect mark.seen + names_on(rest) == everyone
    } else {
      expect rest.status() == 409 and rest.text_at("error") == "table_changed"
    }
  }
}

type Choice = with_fuel | without_fuel | stays_away

// What each player does about a day, and who deletes their account after it's played.
data Turn { choices: [Choice; 3], leaver: Player? }

// The day's entries, then its midnight, and then its leaver.
fn Turn.actions(self) -> List<Action> {
  entering = Player.all.filter(who => @choices[Int(who)] is not :stays_away)
  var actions = entering.map(who => Action.enters(who, :for_day, @choices[Int(who)] is :with_fuel))
  actions.push(:midnight)
  if @leaver is some(who) { actions.push(:leaves(who)) }
  actions
}

test "whatever players do, the table is that of the last priorities for each day" (
  actions: Actions,
  figure: Figure?,
) {
  set_time_limit(5m)
  with_kiosk((ann, kiosk) => {
    season = host_season(ann, kiosk, first: 1, figure: json.encode(figure))
    var players = Crowd([Game { kiosk, season }]), left: Left = Map()
    for action in actions + List.filled(4, Action.midnight) {
      covered = record(edit left, action, players.coming)
      for reply in players.act(action) {
        expect reply.status() == if covered.is_empty() { 409 } else { 200 }
      }

      expect_table(ann, season, figure, left, players.coming)
    }
  })
}

test "reading on through a table shows everyone just once, unless other days count by then" (
  turns: [Turn; 3],
) {
  set_time_limit(5m)
  with_kiosk((ann, kiosk) => {
    season = host_season(ann, kiosk, first: 1)
    var players = Crowd([Game { kiosk, season }]), left: Left = Map()
    var bookmarks = List<Bookmark>()
    _ = players.act(:midnight)
    for turn in turns {
      for action in turn.actions() {
        _ = record(edit left, action, players.coming)
        _ = players.act(action)
        if action is :leaves(gone) {
          for edit mark in bookmarks { mark.seen.retain(name => name != gone.name) }
        }

        if action is :midnight | :leaves(_) {
          read_on(ann, season, edit bookmarks, counted_days(left, players.coming))
        }
      }
    }
  })
}
