// The rules that every change to the stored data has to pass.
part of state

const max_households_per_host = 200
const max_entries_per_day = 50

// A day's players are all scored in one change, which other writers wait for.
pub const max_players = 2_000

pub State is saved_state.Stored {
  keeps_members = true
  keeps_jobs = true

  // This runs after every change, whichever route or job made it. If a rule is broken, nothing is
  // saved.
  fn rules(before: State, after: State, edit tx: Tx) {
    // A new table won't compile until it's listed here.
    State { listings: _, rounds: _, entries: _, results: _, seasons: _, season_entries: _ } = after

    kept_only_host = tx.keeps_rule(
      "only its host can list or retire a household",
      only_host_lists(before, after, tx.user_id),
    )
    proved require kept_only_host

    kept_fixed = tx.keeps_rule(
      "a household never changes, except to be retired or removed",
      households_are_fixed(before, after),
    )
    proved require kept_fixed

    kept_while_used = tx.keeps_rule(
      "a household stays while it's in play, or anyone has something in it",
      used_households_stay(before, after, tx.user_id),
    )
    proved require kept_while_used

    kept_none_abandoned = tx.keeps_rule(
      "a retired household goes once nobody has anything in it",
      leaves_none_abandoned(before, after),
    )
    proved require kept_none_abandoned

    kept_in_limit = tx.keeps_rule(
      "no listing takes the server beyond its limit of households",
      listings_fit(before, after),
    )
    proved require kept_in_limit

    kept_only_own = tx.keeps_rule(
      "only its player can change an entry",
      only_player_enters(before, after, tx.user_id),
    )
    proved require kept_only_own

    kept_own_for_season = tx.keeps_rule(
      "only its player can change a season's entry",
      only_player_enters_season(before, after, tx.user_id),
    )
    proved require kept_own_for_season

    kept_final = tx.keeps_rule(
      "a result comes from an entry, never changes, and is its player's to remove",
      results_are_final(before, after, tx.user_id),
    )
    proved require kept_final

    kept_as_entered = tx.keeps_rule(
      "a result has the priorities that its player left",
      results_are_as_entered(before, after),
    )
    proved require kept_as_entered

    kept_host_opens = tx.keeps_rule(
      "only its host can open a season, in a household that's in play",
      only_host_opens_seasons(before, after, tx.user_id),
    )
    proved require kept_host_opens

    kept_seasons = tx.keeps_rule(
      "a season never changes, and stays as long as its household",
      seasons_are_fixed(before, after),
    )
    proved require kept_seasons

    tx.guard_rule("no day is in two of a household's seasons", seasons_are_apart(before, after))
    guard_quotas(before, after, edit tx)
    guard_midnight(before, after, edit tx)
    guard_scores(before, after, edit tx)
    tx.guard_rule(
      "a household's rounds and seasons are removed with it",
      leaves_no_calendar(before, after),
    )

    // These are proved and never run, so that nothing here reads a player's private entry, and
    // other writers don't wait while a round is scored twice.
    if not tx.skips_proof {
      // An entry fits its household, so its player can be scored.
      proved require every key: PlayerKey {
        if after.entries.row(key) is some(entry) and before.entries.row(key) != entry {
          (id, _, player) = key
          after.listings.row(id) is some(listing) and any chosen: Priorities {
            entry == Private(player, chosen)
              and priorities.names_each_once(listing.household.appliances, chosen)
          }
        }
      }

      // A result is what its priorities give against its round's outages.
      proved require every key: PlayerKey {
        if after.results.row(key) is some(scored) and before.results.row(key) != scored {
          (id, date, _) = key
          after.listings.row(id) is some(listing)
            and after.rounds.row((id, date)) is some(:played(outcome))
            and scored.is_played_out(Day(listing.household, outcome.outages))
        }
      }
    }
  }
}

fn only_host_lists(before: State, after: State, user_id: Str) -> Bool {
  after.listings.all_changes(before.listings, (_, _, now) => now is none or now?.host == user_id)
}

fn households_are_fixed(before: State, after: State) -> Bool {
  after.listings.all_changes(before.listings, (_, was, now) => {
    listing = was else return true
    now is none or now == Listing { ..listing, is_retired: true }
  })
}

// Its host may retire and remove it in one change.
fn used_households_stay(before: State, after: State, user_id: Str) -> Bool {
  after.listings.all_changes(before.listings, (id, was, now) => {
    now is not none
      or ((was?.is_retired == true or was?.host == user_id) and not after.has_players(id))
  })
}

fn leaves_no_calendar(before: State, after: State) -> Bool {
  after.listings.all_changes(before.listings, (id, _, now) => {
    now is not none or (after.rounds.count_under(id) == 0 and after.seasons.count_under(id) == 0)
  })
}

fn leaves_none_abandoned(before: State, after: State) -> Bool {
  after.listings.all_changes(before.listings, (id, _, _) => not after.is_abandoned(id))
    and after.entries.all_changes(before.entries, (key, _, now) => {
      (id, _, _) = key
      now is not none or after.results.has(key) or not after.is_abandoned(id)
    })
    and after.season_entries.all_changes(before.season_entries, ((id, _, _), _, now) => {
      now is not none or not after.is_abandoned(id)
    })
    and after.results.all_changes(before.results, ((id, _, _), _, now) => {
      now is not none or not after.is_abandoned(id)
    })
}

// Data that's already beyond the limit may stay so.
fn listings_fit(before: State, after: State) -> Bool {
  after.listings.size() <= settings.Given<Limits>.get().max_households
    or after.listings.all_changes(before.listings, (_, was, _) => was is not none)
}

fn only_player_enters(before: State, after: State, user_id: Str) -> Bool {
  after.entries.all_changes(before.entries, ((id, date, player), _, now) => {
    if now is none and after.results.has((id, date, player)) { return true }  // It was played.
    player == user_id and (now is none or now?.owner == player)
  })
}

fn only_player_enters_season(before: State, after: State, user_id: Str) -> Bool {
  after.season_entries.all_changes(before.season_entries, ((_, _, player), _, now) => {
    player == user_id and (now is none or now?.owner == player)
  })
}

fn results_are_final(before: State, after: State, user_id: Str) -> Bool {
  after.results.all_changes(before.results, (key, was, now) => {
    (_, _, player) = key
    if now is none { player == user_id } else { was is none and before.entries.has(key) }
  })
}

fn results_are_as_entered(before: State, after: State) -> Bool {
  after.results.all_changes(before.results, (key, _, now) => {
    scored = now else return true
    (_, _, player) = key
    before.entries.get(key) == Private(player, scored.priorities)
  })
}

fn only_host_opens_seasons(before: State, after: State, user_id: Str) -> Bool {
  after.seasons.all_changes(before.seasons, ((id, _), _, now) => {
    now is none
      or (after.listings.get(id) is some(listing)
        and listing.host == user_id
        and not listing.is_retired)
  })
}

fn seasons_are_fixed(before: State, after: State) -> Bool {
  after.seasons.all_changes(before.seasons, ((id, _), was, now) => {
    was is none or (now is none and not after.listings.has(id))
  })
}

fn seasons_are_apart(before: State, after: State) -> Bool {
  after.seasons.all_changes(before.seasons, ((id, _), _, now) => {
    season = now else return true
    overlapping = after.seasons.all().under(id).values().count(other => {
      other.first_day <= season.last_day and season.first_day <= other.last_day
    })

    overlapping == 1  // It overlaps itself.
  })
}

// The routes leave these refusals to the rules.
fn guard_quotas(before: State, after: State, edit tx: Tx) {
  tx.guard_rule(
    "a host has at most 200 households",
    after.listings.count_by(it => it.host, tx.user_id) <= max_households_per_host,
    message: "You have listed too many households.",
  )

  player_has_room = after.entries.all_changes(before.entries, ((_, date, player), was, _) => {
    was is not none
      or after.entries.count_by(it => it.player, (player, date)) <= max_entries_per_day
  })

  tx.guard_rule(
    "a player enters at most 50 households a day",
    player_has_room,
    message: "You have entered too many households for that day.",
  )

  day_has_room = after.entries.all_changes(before.entries, ((id, date, _), was, _) => {
    was is not none or after.entries.count_under((id, date)) <= max_players
  })

  tx.guard_rule(
    "a household has at most 2,000 players a day",
    day_has_room,
    message: "This household has too many players for that day.",
  )
}

// These are checked on every write, but not proved. Most depend on the time, which a proof can't
// follow.
fn guard_midnight(before: State, after: State, edit tx: Tx) {
  tx.guard_rule(
    "priorities are left in an open round, before its day begins",
    entries_are_in_time(before, after, tx.now),
  )

  tx.guard_rule(
    "a round closes when its day begins, and is then played once",
    rounds_go_in_order(before, after, tx.now),
  )

  tx.guard_rule("a played round leaves no entry unplayed", leaves_no_entry_unplayed(before, after))
}

fn entries_are_in_time(before: State, after: State, changed_at: Moment) -> Bool {
  after.entries.all_changes(before.entries, ((id, date, _), _, now) => {
    now is none
      or (changed_at < lagos.start_of(date) and after.rounds.get((id, date)) is some(:open))
  })
}

fn rounds_go_in_order(before: State, after: State, changed_at: Moment) -> Bool {
  after.rounds.all_changes(before.rounds, ((id, date), was, now) => match (was, now) {
    (none, some(:open)) | (some(:closed), some(:played(_))) => true
    (some(:open), some(:closed)) => changed_at >= lagos.start_of(date)
    (some(_), none) => not after.listings.has(id)
    else => was == now
  })
}

fn leaves_no_entry_unplayed(before: State, after: State) -> Bool {
  after.rounds.all_changes(before.rounds, (key, _, now) => {
    now is not some(:played(_)) or after.entries.count_under(key) == 0
  })
}

// These are checked on every write, but not proved. They depend on the outcome that a job saves,
// which a proof can't follow.
fn guard_scores(before: State, after: State, edit tx: Tx) {
  tx.guard_rule(
    "a round has its seed's outages, and its hindsight plan's score",
    outcomes_match_seed_and_plan(before, after),
  )

  tx.guard_rule(
    "no hindsight plan costs more than running nothing",
    idling_never_beats_hindsight(before, after),
  )

  tx.guard_rule(
    "no result beats its round's hindsight plan",
    no_result_beats_hindsight(before, after),
  )
}

fn outcomes_match_seed_and_plan(before: State, after: State) -> Bool {
  after.rounds.all_changes(before.rounds, ((id, _), _, now) => {
    some(:played(outcome)) = now else return true
    home = after.kept_listing(id).household
    outcome.outages == outages.draw(home.outage_patterns, outcome.seed)
      and outcome.score == plan.score(Day(home, outcome.outages), outcome.hindsight)
  })
}

fn idling_never_beats_hindsight(before: State, after: State) -> Bool {
  after.rounds.all_changes(before.rounds, ((id, _), _, now) => {
    some(:played(outcome)) = now else return true
    outcome.score.cost <= plan.idle_cost(after.kept_listing(id).household)
  })
}

fn no_result_beats_hindsight(before: State, after: State) -> Bool {
  after.results.all_changes(before.results, ((id, date, _), _, now) => {
    scored = now else return true
    after.rounds.get((id, date)) is some(:played(outcome))
      and scored.score.cost >= outcome.score.cost
  })
}
