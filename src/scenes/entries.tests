// Leaving priorities, for the coming day and for a season.
import tasks
import server/scenarios { becomes_true, day, kill, move_clock, start, stored_rows, wait }
import /src/samples { careful_json, frugal_json, fueled, unfueled }
import ./helpers/calendar { d, day_path, pass_midnight, pass_midnights, until_midnight }
import ./helpers/clients {
  daily_costs, enter, host_flat, host_kiosk, host_season, open_season, shown, sign_up,
}
import ./helpers/replies { by_day, refusal, rows }
import ./helpers/servers { with_season, with_server }

with scenarios

test "a player can change their priorities until midnight in Lagos" {
  with_server(() => {
    bo = sign_up("bo")
    flat = host_flat(sign_up("ann"))
    round = day_path(flat, 0)
    expect bo.get(flat).text_at("coming_day") == "2027-03-02"
    expect bo.get("{round}/priorities").status() == 404
    expect enter(bo, round, careful_json).status() == 200

    move_clock(13h + 58m)
    expect enter(bo, round, frugal_json).status() == 200
    expect bo.get("{round}/priorities").text_at("priorities.0.appliance") == "lights"
    move_clock(2m)
    expect enter(bo, round, careful_json).text_at("error") == "not_open"
    expect bo.get(flat).text_at("coming_day") == "2027-03-03"
  })
}

test "priorities are refused for any other day, and for a retired household" {
  with_server(() => {
    ann = sign_up("ann")
    flat = host_flat(ann)
    for date in ["0000-01-01", "2027-03-01", "2027-03-03", "9999-12-31"] {
      expect enter(ann, "{flat}/days/{date}", careful_json).text_at("error") == "not_open"
    }

    expect enter(ann, day_path("/households/none", 0), careful_json).status() == 404
    expect enter(ann, day_path(flat, 0), frugal_json).status() == 200
    expect ann.delete(flat).status() == 204
    expect enter(ann, day_path(flat, 0), careful_json).text_at("error") == "retired"
  })
}

test "priorities for a season are played on each of its days, and on no other" {
  with_season((ann, kiosk, season) => {
    (bob, cal) = (sign_up("bob"), sign_up("cal"))
    expect enter(ann, season, fueled).json_at("priorities") == fueled
    expect enter(bob, season, unfueled).status() == 200
    expect cal.get("{kiosk}/days").body == `{"days":[{"date":"2027-03-02","players":2}]}`
    for path in [season, day_path(kiosk, 2)] {
      expect shown(bob, path) == unfueled and shown(cal, path) is none
    }

    expect refusal(enter(bob, day_path(kiosk, 2), fueled)) == "409 not_open"
    pass_midnights(3)
    expect daily_costs(cal, kiosk, "ann") == [300, 300, 300]
    expect daily_costs(cal, kiosk, "bob") == [500, 500, 500]
    expect Set.of([0, 1, 2].map(at => cal.get(day_path(kiosk, at)).int_at("seed"))).size == 3
    expect refusal(enter(bob, season, fueled)) == "409 not_open" and shown(bob, season) == unfueled

    expect open_season(ann, kiosk, d(3), 3).status() == 201
    pass_midnight()
    expect cal.get(day_path(kiosk, 3)).status() == 404
  })
}

test "each day plays the last priorities that were left for it, by either route" {
  with_season((ann, kiosk, season) => {
    (bob, cal, dee) = (sign_up("bob"), sign_up("cal"), sign_up("dee"))
    first_day = day_path(kiosk, 0)
    _ = enter(bob, season, unfueled)
    _ = enter(bob, first_day, fueled)
    expect shown(bob, season) == unfueled and shown(bob, first_day) == fueled
    _ = enter(cal, first_day, fueled)
    _ = enter(cal, season, unfueled)
    _ = enter(dee, season, unfueled)
    pass_midnight()
    _ = enter(dee, season, fueled)
    expect shown(dee, season) == fueled and shown(dee, first_day) == unfueled

    pass_midnights(2)
    costs = ["bob", "cal", "dee"].map(name => by_day(ann.get("{season}/players/{name}"), "cost"))
    expect costs == ["300 500 500", "500 500 500", "500 300 300"]
    expect rows(ann.get(season)) == ["1 dee 3 1100 200", "2 bob 3 1300 400", "3 cal 3 1500 600"]
  })
}

test "season priorities are refused unless they fit the household, and the season is its own" {
  with_season((ann, kiosk, season) => {
    expect enter(ann, season, fueled.replace("fridge", "fan")).text_at("field") == "priorities"
    expect enter(ann, "{kiosk}/seasons/none", fueled).status() == 404
    expect enter(ann, season.replace(kiosk, host_kiosk(ann)), fueled).status() == 404
    expect stored_rows("entries").is_empty() and stored_rows("season_entries").is_empty()
  })
}

test "if the coming day is over a player's limit, nothing is saved for any day of the season" {
  with_season((ann, kiosk, season) => {
    bob = sign_up("bob")
    for _ in 0..50 {
      expect enter(bob, day_path(host_kiosk(ann), 0), fueled).status() == 200
    }

    refused = enter(bob, season, unfueled)
    expect refused.status() == 409
    expect refused.body == enter(bob, day_path(kiosk, 0), unfueled).body
    days = [0, 1, 2].map(at => day_path(kiosk, at))
    expect shown(bob, season) is none and days.all(path => shown(bob, path) is none)

    pass_midnight()
    expect enter(bob, season, unfueled).status() == 200
    expect days.map(path => shown(bob, path) == unfueled) == [false, true, true]
  })
}

test "if only the last day is over a player's limit, nothing is saved either" {
  with_season((ann, kiosk, season) => {
    for _ in 0..50 {
      expect enter(ann, host_season(ann, host_kiosk(ann), first: 2), fueled).status() == 200
    }

    expect enter(ann, season, fueled).status() == 409
    expect shown(ann, season) is none and shown(ann, day_path(kiosk, 0)) is none
  })
}

test "season priorities don't reach a day that began while the server was down" {
  with_season((_, kiosk, season) => {
    bob = sign_up("bob")
    _ = enter(bob, season, unfueled)
    kill()
    move_clock(day * 2)

    // This tries many orders of Bob's change and the days that are overdue.
    changed = simulate(only: [], () => {
      start([])
      enter(bob, season, fueled)
    })

    expect changed.status() == 200
    pass_midnight()
    expect daily_costs(bob, kiosk, "bob") == [500, 500, 300]
  })
}

test "setting the clock back doesn't let season priorities reach a day that was played" {
  with_season((ann, kiosk, season) => {
    _ = enter(ann, season, unfueled)
    pass_midnight()
    move_clock(-day)
    expect enter(ann, season, fueled).status() == 200
    pass_midnights(3)
    expect daily_costs(ann, kiosk, "ann") == [500, 300, 300]
  })
}

test "season priorities sent on the stroke of midnight reach the day or don't, as they're shown" {
  with_season((ann, kiosk, season) => {
    names: List<Str> = ["bob", "cal", "dee", "eve"]
    players = names.map(name => sign_up(name))
    for player in players { _ = enter(player, season, unfueled) }
    move_clock(until_midnight() - 3s)
    seen = simulate(only: [], () => tasks.map_index(4, at => {
      wait([0s, 2999ms, 3s, 3001ms][at])
      expect enter(players[at], season, fueled).status() == 200
      shown(players[at], day_path(kiosk, 0))
    }))

    expect seen[0] == fueled and seen[3] == unfueled
    pass_midnights(2)
    for at, name in names {
      first_cost = if seen[at] == fueled { 300 } else { 500 }
      expect daily_costs(ann, kiosk, name) == [first_cost, 300, 300]
    }
  })
}

// This runs many times, each with a different crash or fault of the disk inside `simulate`.
test "whatever fails, season priorities are saved for all of their days or for none" {
  set_time_limit(5m)
  with_season((ann, _, season) => {
    _ = enter(ann, season, unfueled)
    changed = simulate(() => {
      reply = enter(ann, season, fueled)
      pass_midnight()
      reply
    })

    pass_midnights(2)
    expect becomes_true(15m, () => ann.get(season).contains(`"is_finished":true`))
    is_saved = shown(ann, season) == fueled
    expect is_saved or changed.end is not :status(200)
    expect rows(ann.get(season)) == [if is_saved { "1 ann 3 900 0" } else { "1 ann 3 1500 600" }]
  })
}
