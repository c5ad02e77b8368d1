// Playing a day at its midnight: its results, its seed, and what happens when things go wrong.
import json
import tasks
import server/scenarios {
  Reply, TestClient, becomes_true, day, kill, main_host, move_clock, power_loss, start, stored_rows,
  wait,
}
import /src/priorities { Priorities }
import /src/samples { careful_json, frugal_json, fueled }
import ./helpers/calendar { d, day_path, pass_midnight, until_midnight }
import ./helpers/clients { enter, host_dark_flat, host_flat, practice, sign_up }
import ./helpers/replies { refusal }
import ./helpers/servers { with_season, with_server }

with scenarios

type Player = ann | bo
type Flat = first | second
type Style = careful | frugal | misnamed
type Action = leave_priorities(Player, Flat, Style) | next_day | power_cut
type Actions = List<Action> where it.size <= 12

fn Style.json(self) -> Text {
  match self {
    :careful => careful_json
    :frugal => frugal_json
    :misnamed => careful_json.replace("pump", "kettle")
  }
}

// Expects that each player whose entry was acknowledged has a result, and that no entry is left.
fn expect_played(reader: TestClient, round: Str, names: [Str], replies: [Reply]) {
  expect stored_rows("entries").is_empty()
  for at, reply in replies {
    if reply.end is :status(200) {
      expect reader.get("{round}/players/{names[at]}").status() == 200
    }
  }
}

test "a round is played at midnight, and setting the clock back doesn't reopen it" {
  with_server(() => {
    ann = sign_up("ann")
    round = day_path(host_flat(ann), 0)
    expect enter(ann, round, careful_json).status() == 200
    pass_midnight()
    expect stored_rows("results").size == 1 and stored_rows("entries").is_empty()

    move_clock(-2h)
    expect enter(ann, round, frugal_json).text_at("error") == "not_open"
  })
}

test "a played day ranks its players by cost, beside the hindsight plan" {
  with_server(() => {
    (ann, bo, cy) = (sign_up("ann"), sign_up("bo"), sign_up("cy"))
    flat = host_dark_flat(ann)
    round = day_path(flat, 0)
    expect ann.get(round).status() == 404
    _ = enter(ann, round, frugal_json)
    _ = enter(bo, round, frugal_json)
    _ = enter(bo, round, careful_json)
    _ = enter(cy, round, careful_json)
    expect ann.get(round).text_at("error") == "not_played"
    expect ann.get("{round}/players/bo").text_at("error") == "not_played"
    expect ann.get("{flat}/days").json_at("days") == `[{"date":"2027-03-02","players":3}]`

    pass_midnight()
    board = ann.get(round)
    expect board.int_at("hindsight.score.cost") == 3600
    expect [0, 1, 2].map(at => board.int_at("standings.{at}.rank")) == [1, 1, 3]
    expect board.text_at("standings.2.name") == "ann"
    expect board.int_at("standings.2.regret") == 15_200 - 3600
    expect ann.get("{flat}/days").int_at("days.0.hindsight.cost") == 3600

    last = ann.get("{round}?from={ann.get("{round}?limit=2").text_at("next")}")
    expect last.int_at("standings.size") == 1 and last.int_at("standings.0.rank") == 3

    anns = bo.get("{round}/players/ann")
    expect anns.json_at("player.score")
      == `{"fuel_spent":0,"chores_missed":13,"penalties":15200,"cost":15200}`
    expect anns.int_at("rank") == 3 and anns.int_at("regret") == 15_200 - 3600
    expect anns.json_at("priorities") == ann.get("{round}/priorities").json_at("priorities")
  })
}

test "the list of days ends with the coming day, and its pages go on across a midnight" {
  with_season((ann, kiosk, season) => {
    _ = enter(ann, season, fueled)
    pass_midnight()
    first = ann.get("{kiosk}/days?limit=1")
    expect first.text_at("days.0.date") == d(1)
    pass_midnight()
    rest = ann.get("{kiosk}/days?from={first.text_at("next")}")
    expect rest.int_at("days.size") == 1 and rest.text_at("days.0.date") == d(0)
  })
}

test "a later day that's been entered answers `not_played`, though the list leaves it out" {
  with_season((ann, kiosk, season) => {
    expect ann.get(day_path(kiosk, 2)).status() == 404
    for name in ["zed", "mia", "bob"] { _ = enter(sign_up(name), season, fueled) }
    expect refusal(ann.get(day_path(kiosk, 2))) == "409 not_played"
    expect ann.get(day_path(kiosk, 3)).status() == 404
    expect ann.get("{kiosk}/days").body == `{"days":[{"date":"2027-03-02","players":3}]}`
  })
}

test "everyone's day is what the published seed gives for their priorities" {
  with_server(() => {
    (ann, bo) = (sign_up("ann"), sign_up("bo"))
    flat = host_flat(ann)
    round = day_path(flat, 0)
    _ = enter(ann, round, careful_json)
    _ = enter(bo, round, frugal_json)
    pass_midnight()

    seed = ann.get(round).int_at("seed")
    for (name, chosen) in [("ann", careful_json), ("bo", frugal_json)] {
      real = ann.get("{round}/players/{name}")
      replayed = practice(ann, flat, seed, chosen)
      for part in ["outage_hours", "player", "hindsight"] {
        expect real.json_at(part) == replayed.json_at(part)
      }
    }
  })
}

test "on every day, just the last priorities that each player left are played" (actions: Actions) {
  set_time_limit(5m)
  with_server(() => {
    players = Player.all.map(player => sign_up(player.name))
    flats = Flat.all.map(_ => host_flat(players[0]))

    // By the distance from D, the household and the player.
    var left = Map<(Int, Flat, Player), Style>(), coming = 0
    for action in actions + [Action.next_day] {
      match action {
        :leave_priorities(player, flat, style) => {
          round = day_path(flats[Int(flat)], coming)
          reply = enter(players[Int(player)], round, style.json())
          expect reply.status() == if style is :misnamed { 400 } else { 200 }
          if style is not :misnamed { left[(coming, flat, player)] = style }
        }
        :next_day => {
          pass_midnight()
          coming += 1
        }
        :power_cut => {
          power_loss()
          start([])
        }
      }
    }

    expect stored_rows("entries").is_empty() and stored_rows("results").size == left.size
    for (at, flat, player), style in left {
      round = day_path(flats[Int(flat)], at)
      seed = players[0].get(round).int_at("seed")
      real = players[0].get("{round}/players/{player.name}")
      replayed = practice(players[0], flats[Int(flat)], seed, style.json())
      expect real.json_at("priorities") == json.encode(json.decode<Priorities>(style.json()))
      expect real.json_at("player") == replayed.json_at("player")
    }
  })
}

test "no two rounds share a seed, on the same day or in the same household" {
  with_server(() => {
    ann = sign_up("ann")
    flats = [host_flat(ann), host_flat(ann)]
    var seeds = Set<Int>()
    for at in 0..3 {
      for flat in flats { _ = enter(ann, day_path(flat, at), careful_json) }
      pass_midnight()
      for flat in flats { seeds.add(ann.get(day_path(flat, at)).int_at("seed")) }
    }

    expect seeds.size == 6
  })
}

test "even a copy of all the server's data doesn't foretell a round's seed" {
  with_server(() => {
    ann = sign_up("ann")
    round = day_path(host_flat(ann), 0)
    _ = enter(ann, round, careful_json)
    kill()
    backup = main_host().edit_disk(disk => copy disk.files)

    var seeds = Set<Int>()
    for _ in 0..2 {
      main_host().edit_disk(disk => { disk.files = backup })
      start([])
      expect ann.get(round).text_at("error") == "not_played"
      pass_midnight()
      seeds.add(ann.get(round).int_at("seed"))
      kill()
      move_clock(-14h)
    }

    expect seeds.size == 2
  })
}

test "a round whose midnight the server slept through is played when it starts" {
  with_server(() => {
    ann = sign_up("ann")
    round = day_path(host_flat(ann), 0)
    reply = enter(ann, round, careful_json)
    power_loss()
    wait(day * 3)
    start([])
    wait(5s)
    expect reply.status() == 200
    expect_played(ann, round, ["ann"], [reply])
  })
}

test "of players who enter on the stroke of midnight, just those who were accepted are scored" {
  with_server(() => {
    names: List<Str> = ["ann", "bo", "cy", "di"]
    players = names.map(name => sign_up(name))
    round = day_path(host_flat(players[0]), 0)
    move_clock(until_midnight() - 3s)
    replies = simulate(only: [], () => tasks.map_index(4, at => {
      wait([0s, 2999ms, 3s, 3001ms][at])
      enter(players[at], round, careful_json)
    }))

    wait(10s)
    expect replies[0].status() == 200 and replies[3].status() == 409
    expect_played(players[0], round, names, replies)
    expect stored_rows("results").size == replies.count(reply => reply.status() == 200)
  })
}

// This runs many times, each with a different fault inside `simulate`: a crash, a power loss, a
// full disk or a failed sync, at each write and sync in turn.
test "whatever fails, accepted priorities are played, and a result that was seen stays" {
  set_time_limit(5m)
  with_server(() => {
    names: List<Str> = ["ann", "bo"]
    players = names.map(name => sign_up(name))
    round = day_path(host_flat(players[0]), 0)
    (replies, seen) = simulate(() => {
      entered = tasks.map_index(2, at => enter(players[at], round, careful_json))
      pass_midnight()
      (entered, players[0].get(round))
    })

    expect becomes_true(15m, () => players[0].get(round).status() != 409)
    expect_played(players[0], round, names, replies)
    if seen.end is :status(200) { expect players[0].get(round).body == seen.body }
  })
}
