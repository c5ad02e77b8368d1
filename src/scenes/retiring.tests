// Retiring a household: what it still takes, then when it's removed, and last the races with both.
import tasks
import server/scenarios {
  becomes_true, kill, move_clock, power_loss, set_disk_fault, start, stored_rows, wait,
}
import /src/samples { careful_json, flat_json, fueled, unfueled }
import ./helpers/calendar { d, day_path, pass_midnight, pass_midnights, until_midnight }
import ./helpers/clients {
  daily_costs, delete_account, enter, host_flat, host_kiosk, host_season, list_household,
  open_season, sign_up,
}
import ./helpers/crowd { Actions, Crowd, Game }
import ./helpers/removal { expect_removed }
import ./helpers/replies { refusal, rows }
import ./helpers/servers { with_season, with_server }

with scenarios

// Ann hosts the first household, and Bo the second.
type Member = ann | bo
type Flat = first | second

type Event = enters(Member, Flat) | is_retired(Flat) | leaves(Member) | day_passes | power_fails
type Events = List<Event> where it.size <= 12

// How many actions come before a household is retired.
type Step = Int where 0 <= it <= 3

test "only its host can retire a household, which then leaves the list" {
  with_server(() => {
    (ann, bo) = (sign_up("ann"), sign_up("bo"))
    flat = host_flat(ann)
    _ = enter(bo, day_path(flat, 0), careful_json)
    expect bo.delete(flat).status() == 403
    expect bo.get("/households").int_at("households.size") == 1
    expect ann.delete(flat).status() == 204
    expect bo.get("/households").int_at("households.size") == 0
    expect bo.get(flat).json_at("is_retired") == "true"
  })
}

test "a retired household that's kept takes no new season" {
  with_season((ann, kiosk, _) => {
    expect enter(ann, day_path(kiosk, 0), fueled).status() == 200
    expect ann.delete(kiosk).status() == 204
    for _ in 0..2 {
      expect refusal(open_season(ann, kiosk, d(5), 3)) == "409 retired"
      pass_midnights(3)
    }
  })
}

test "a retired household answers as one in play for its season's days, and for no other" {
  with_server(() => {
    (ann, bob, cal) = (sign_up("ann"), sign_up("bob"), sign_up("cal"))
    (kiosk, unentered) = (host_kiosk(ann), host_kiosk(ann))
    season = host_season(ann, kiosk, first: 2)
    _ = enter(bob, season, unfueled)
    expect ann.delete(kiosk).status() == 204

    // Another household's season, from D to D+2, opens none of this one's days.
    _ = host_season(ann, unentered)
    for at in -1..=5 {
      why = if 2 <= at <= 4 { "not_open" } else { "retired" }
      expect refusal(enter(cal, day_path(kiosk, at), fueled)) == "409 {why}"
    }

    misnamed = fueled.replace("fridge", "fan")
    expect enter(cal, season, misnamed).text_at("field") == "priorities"
    expect enter(cal, season, fueled).status() == 200 and enter(bob, season, fueled).status() == 200
    expect ann.delete(unentered).status() == 204 and cal.get(unentered).status() == 404
    expect cal.get("/households").int_at("households.size") == 0

    pass_midnights(3)
    expect refusal(enter(cal, day_path(kiosk, 2), fueled)) == "409 not_open"
    expect enter(cal, day_path(kiosk, 3), misnamed).text_at("field") == "priorities"
  })
}

test "a host can't win a season by retiring the household" {
  with_server(() => {
    (ann, bob, cal) = (sign_up("ann"), sign_up("bob"), sign_up("cal"))
    kiosk = host_kiosk(ann)
    season = host_season(ann, kiosk, days: 5, figure: "600")
    _ = enter(ann, season, fueled)
    _ = enter(bob, day_path(kiosk, 0), fueled)
    pass_midnight()
    expect ann.delete(kiosk).status() == 204
    expect enter(cal, season, unfueled).status() == 200
    for at in 1..5 {
      expect enter(bob, day_path(kiosk, at), fueled).status() == 200
      pass_midnight()
    }

    expect rows(ann.get(season)) == ["1 ann 5 1500 0", "1 bob 5 1500 0", "3 cal 4 2600 1100"]
    expect refusal(enter(bob, day_path(kiosk, 5), fueled)) == "409 retired"
    expect refusal(open_season(ann, kiosk, d(5), 3)) == "409 retired"
  })
}

test "a season stays open when its host deletes her account" {
  with_season((ann, kiosk, season) => {
    (bob, cal, dee) = (sign_up("bob"), sign_up("cal"), sign_up("dee"))
    _ = enter(dee, season, fueled)
    _ = enter(bob, day_path(kiosk, 0), fueled)
    pass_midnight()
    delete_account(ann, "ann")
    wait(5s)
    expect bob.get(kiosk).json_at("is_retired") == "true"
    expect enter(bob, season, fueled).status() == 200

    pass_midnights(2)
    expect rows(bob.get(season)) == ["1 bob 3 900 0", "1 dee 3 900 0"]
    expect refusal(enter(bob, season, fueled)) == "409 not_open"
    delete_account(bob, "bob")
    delete_account(dee, "dee")
    wait(5s)
    expect cal.get(kiosk).status() == 404
  })
}

// Ann's kiosk stays in play, and Fay's doesn't. Everything else happens to both. Eve's entry for D
// keeps Fay's from being removed.
test "whatever players do, a season goes the same way if its household is retired" (
  actions: Actions,
  retired_at: Step,
  host_leaves: Bool,
) {
  set_time_limit(5m)
  with_season((_, anns_kiosk, anns_season) => {
    (fay, eve) = (sign_up("fay"), sign_up("eve"))
    kiosk = host_kiosk(fay)
    season = host_season(fay, kiosk)
    for home in [anns_kiosk, kiosk] { _ = enter(eve, day_path(home, 0), fueled) }

    var players = Crowd([Game { kiosk: anns_kiosk, season: anns_season }, Game { kiosk, season }])
    for step, action in actions {
      if step == retired_at {
        if host_leaves { delete_account(fay, "fay") } else { _ = fay.delete(kiosk) }
        expect becomes_true(5s, () => eve.get(kiosk).json_at("is_retired") == "true")
      }

      replies = players.act(action)
      :enters(_, route, _) = action else continue
      (in_play, reply) = (replies[0], replies[1])
      if step >= retired_at and route is :for_day and players.coming > 2 {
        expect refusal(reply) == "409 retired"  // The season is over.
      } else {
        expect reply.status() == in_play.status() and reply.body == in_play.body
      }
    }

    pass_midnights(3)
    expect rows(eve.get(season)) == rows(eve.get(anns_season))
  })
}

test "a household that nobody entered is removed as it's retired" {
  with_server(() => {
    ann = sign_up("ann")
    flat = host_flat(ann)
    expect ann.delete(flat).status() == 204
    expect_removed(ann, flat)
    kill()
    start([])
    expect_removed(ann, flat)
  })
}

test "a season that nobody entered goes as soon as its household is retired" {
  with_season((ann, kiosk, season) => {
    expect ann.delete(kiosk).status() == 204
    for path in [kiosk, "{kiosk}/seasons", season] { expect ann.get(path).status() == 404 }
    expect stored_rows("seasons").is_empty()
  })
}

test "a retired household is kept until the last player who has a result in it leaves" {
  with_server(() => {
    (ann, bo, cy) = (sign_up("ann"), sign_up("bo"), sign_up("cy"))
    flat = host_flat(ann)
    _ = enter(bo, day_path(flat, 0), careful_json)
    expect ann.delete(flat).status() == 204
    expect bo.get(flat).json_at("is_retired") == "true"

    pass_midnight()
    bos_day = bo.get("{day_path(flat, 0)}/players/bo")
    expect bos_day.status() == 200
    delete_account(ann, "ann")
    wait(5s)
    expect bo.get("{day_path(flat, 0)}/players/bo").body == bos_day.body

    delete_account(bo, "bo")
    wait(5s)
    expect_removed(cy, flat)
    expect stored_rows("listings").is_empty() and stored_rows("rounds").is_empty()
  })
}

test "a retired household plays the season priorities it has, and goes when their player does" {
  with_server(() => {
    (ann, bob) = (sign_up("ann"), sign_up("bob"))
    kiosk = host_kiosk(ann)
    season = host_season(ann, kiosk, first: 5)
    expect enter(bob, season, unfueled).status() == 200
    expect ann.delete(kiosk).status() == 204 and ann.get(kiosk).status() == 200

    pass_midnights(8)
    expect daily_costs(ann, kiosk, "bob", first: 5) == [500, 500, 500]
    expect ann.get("{season}/players/bob").int_at("cost") == 1500
    delete_account(bob, "bob")
    wait(5s)
    expect ann.get(kiosk).status() == 404 and ann.get(season).status() == 404
    for name in ["rounds", "seasons", "season_entries"] { expect stored_rows(name).is_empty() }
  })
}

test "a day that was due for a removed household isn't played, and holds up no other" {
  with_server(() => {
    (ann, bo, cy) = (sign_up("ann"), sign_up("bo"), sign_up("cy"))
    (first, second) = (host_flat(ann), host_flat(ann))
    _ = enter(bo, day_path(first, 0), careful_json)
    _ = enter(cy, day_path(second, 0), careful_json)
    expect ann.delete(first).status() == 204
    delete_account(bo, "bo")
    wait(5s)
    expect_removed(cy, first)

    pass_midnight()
    expect cy.get("{day_path(second, 0)}/players/cy").status() == 200
    expect stored_rows("rounds").size == 1 and stored_rows("kit_jobs").is_empty()
  })
}

test "a removed household no longer counts toward its host's 200" {
  with_server(() => {
    ann = sign_up("ann")
    flats = List.filled_by(200, _ => host_flat(ann))
    refusal = list_household(ann, flat_json)
    expect refusal.status() == 409 and refusal.contains("You have listed too many households.")
    expect ann.delete(flats[0]).status() == 204
    expect list_household(ann, flat_json).status() == 201
  })
}

test "a household is there just while it's in play, or someone has something in it" (
  events: Events,
) {
  set_time_limit(5m)
  with_server(() => {
    // Whoever leaves joins again as a newcomer.
    var players = Member.all.map(player => sign_up(player.name))
    flats = players.map(host_flat)
    var in_play = Set.of(Flat.all), entered = Set<(Member, Flat)>(), coming = 0
    for event in events {
      match event {
        :enters(player, flat) => {
          round = day_path(flats[Int(flat)], coming)
          is_taken = enter(players[Int(player)], round, careful_json).status() == 200
          expect is_taken == in_play.has(flat)
          if is_taken { entered.add((player, flat)) }
        }
        :is_retired(flat) => {
          _ = players[Int(flat)].delete(flats[Int(flat)])
          in_play.swap_remove(flat)
        }
        :leaves(player) => {
          delete_account(players[Int(player)], player.name)
          players[Int(player)] = sign_up(player.name)
          wait(5s)
          in_play.swap_remove(Flat.all[Int(player)])
          entered.retain(((who, _)) => who != player)
        }
        :day_passes => {
          pass_midnight()
          coming += 1
        }
        :power_fails => {
          power_loss()
          start([])
        }
      }

      for flat in Flat.all {
        is_kept = in_play.has(flat) or entered.any(((_, where_in)) => where_in == flat)
        expect players[0].get(flats[Int(flat)]).status() == if is_kept { 200 } else { 404 }
      }
    }

    expect stored_rows("kit_jobs").is_empty()
  })
}

// On a slow disk, the household goes before its round closes, while its job waits, or after it's
// published. A scene's searches take no time, so midnight.tests has a removal during one.
test "a household that's removed around midnight leaves no round and no job" {
  leaves_at = Duration.from_ms(500 * each(0..20))
  with_server(() => {
    (ann, bo, cy) = (sign_up("ann"), sign_up("bo"), sign_up("cy"))
    (first, second) = (host_flat(ann), host_flat(ann))
    _ = enter(bo, day_path(first, 0), careful_json)
    _ = enter(cy, day_path(second, 0), careful_json)
    expect ann.delete(first).status() == 204

    move_clock(until_midnight() - 6s)
    set_disk_fault(:slow(1s))
    wait(leaves_at)
    delete_account(bo, "bo")
    wait(30s)
    expect_removed(cy, first)
    expect cy.get("{day_path(second, 0)}/players/cy").status() == 200
    expect stored_rows("rounds").size == 1 and stored_rows("kit_jobs").is_empty()
  })
}

test "an entry that races with retiring is either kept with its household, or refused" {
  with_server(() => {
    (ann, bo) = (sign_up("ann"), sign_up("bo"))
    flat = host_flat(ann)
    (retired, entered) = simulate(only: [], () => {
      tasks.all(() => ann.delete(flat), () => enter(bo, day_path(flat, 0), careful_json))
    })

    expect retired.status() == 204
    if entered.status() == 200 {
      pass_midnight()
      expect bo.get("{day_path(flat, 0)}/players/bo").status() == 200
    } else {
      expect entered.status() == 404
      expect_removed(bo, flat)
    }
  })
}

test "season priorities that race with retiring are either kept with the household, or get 404" {
  with_season((ann, kiosk, season) => {
    bob = sign_up("bob")
    (retired, entered) = simulate(only: [], () => {
      tasks.all(() => ann.delete(kiosk), () => enter(bob, season, fueled))
    })

    expect retired.status() == 204 and entered.status() is 200 | 404
    expect enter(ann, season, fueled).status() == entered.status()
  })
}
