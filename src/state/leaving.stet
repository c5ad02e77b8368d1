// Cleaning up after a member who has deleted their account.
part of state

// About how many rows of one table a background change removes, since other writers wait for it.
const batch_size = 1_000

// Retires a removed member's households, deletes their entries and results, and removes the
// households that this abandons. The library calls it as that member, for one batch at a time,
// until it returns false.
pub fn State.remove_member(edit self, edit tx: Tx, _member_id: Str) -> Bool {
  claim @is_tidy_since(old self, tx.user_id)
  claim @has_lost_only_rows_of(tx.user_id, old self)

  // A new table won't compile until it's listed here.
  State { listings: _, rounds: _, entries: _, results: _, seasons: _, season_entries: _ } = self

  // Each household may take years of rounds and seasons with it, so those end a batch too.
  size_before = @calendar_size()
  hosted = @listings.all_with_key(it => it.host, tx.user_id).keys()
  in_play = hosted.filter(id => @listings.get(id)?.is_retired == false)
  for id in in_play.first_items(households_per_batch) {
    invariant @is_tidy_since(old self, tx.user_id)
    invariant @has_lost_only_rows_of(tx.user_id, old self)

    @retire(id)
    if size_before - @calendar_size() >= batch_size { return true }
  }

  // A proof can follow these loops, but not `remove_range_by`.
  for_seasons = @season_entries.all_with_key(it => it.player, tx.user_id).limit(batch_size).keys()
  for key in for_seasons {
    invariant @is_tidy_since(old self, tx.user_id)
    invariant @has_lost_only_rows_of(tx.user_id, old self)

    @season_entries.remove(key)
    @remove_if_abandoned(key.0)
    if size_before - @calendar_size() >= batch_size { return true }
  }

  for_days = @entries.all_by(it => it.player).under(tx.user_id).limit(batch_size).keys()
  for key in for_days {
    invariant @is_tidy_since(old self, tx.user_id)
    invariant @has_lost_only_rows_of(tx.user_id, old self)

    prove key.2 == tx.user_id
    @entries.remove(key)
    @remove_if_abandoned(key.0)
    if size_before - @calendar_size() >= batch_size { return true }
  }

  played = @results.all_with_key(it => it.player, tx.user_id).limit(batch_size).keys()
  for key in played {
    invariant @is_tidy_since(old self, tx.user_id)
    invariant @has_lost_only_rows_of(tx.user_id, old self)

    @results.remove(key)
    @remove_if_abandoned(key.0)
    if size_before - @calendar_size() >= batch_size { return true }
  }

  in_play.size > households_per_batch or for_seasons.size + for_days.size + played.size > 0
}

// How many rows there are of the kinds that go with their household.
fn State.calendar_size(self) -> Int { @rounds.size() + @seasons.size() }

// Since `before`, no entry or result has changed, except that some of this player's have gone.
spec fn State.has_lost_only_rows_of(self, player: Str, before: State) -> Bool {
  (every key: PlayerKey {
    (@entries.row(key) == before.entries.row(key)
        or (key.2 == player and @entries.row(key) is none))
      and (@results.row(key) == before.results.row(key)
        or (key.2 == player and @results.row(key) is none))
  })
    and every key: SeasonPlayerKey {
      @season_entries.row(key) == before.season_entries.row(key)
        or (key.2 == player and @season_entries.row(key) is none)
    }
}
