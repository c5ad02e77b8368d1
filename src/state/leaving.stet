// Cleaning up after a member who has deleted their account.
part of state

// About how many rows of one table a background change removes, since other writers wait for it.
const batch_size = 1_000

// Something that a removed member has left: a household that's still in play, or one of their rows.
type Leftover =
  | household(Text)
  | season_entry(SeasonPlayerKey)
  | entry(PlayerKey)
  | result(PlayerKey)

// Retires a removed member's households, deletes their entries and results, and removes the
// households that this abandons. The library calls it as that member, for one batch at a time,
// until it returns false.
pub fn State.remove_member(edit self, edit tx: Tx, _member_id: Str) -> Bool {
  claim @is_tidy_since(old self, tx.user_id)
  claim @has_lost_only_rows_of(tx.user_id, old self)

  // A new table won't compile until it's listed here.
  State { listings: _, rounds: _, entries: _, results: _, seasons: _, season_entries: _ } = self

  batch = @next_batch(tx.user_id)
  if batch.is_empty() { return false }

  // `take` frees each key once it's used, since there's little room to work in when memory is full.
  size_before = @calendar_size()
  for leftover in take batch {
    invariant @is_tidy_since(old self, tx.user_id)
    invariant @has_lost_only_rows_of(tx.user_id, old self)

    @clear_away(leftover)

    // Each household may take years of rounds and seasons with it, so those end a batch too.
    if size_before - @calendar_size() >= batch_size { break }
  }

  true
}

// Some of the member's leftovers of each kind. It's empty only if they have none.
fn State.next_batch(self, member: Str) -> List<Leftover> {
  claim every leftover in result { @is_left_by(member, leftover) }

  hosted = @listings.all_with_key(it => it.host, member).keys()
  in_play = hosted.filter(id => @listings.get(id)?.is_retired == false)
  for_seasons = @season_entries.all_with_key(it => it.player, member).limit(batch_size).keys()
  for_days = @entries.all_by(it => it.player).under(member).limit(batch_size).keys()
  prove every key in for_days { key.2 == member }
  played = @results.all_with_key(it => it.player, member).limit(batch_size).keys()
  in_play.first_items(households_per_batch).map(id => Leftover.household(id))
    + for_seasons.map(key => Leftover.season_entry(key))
    + for_days.map(key => Leftover.entry(key))
    + played.map(key => Leftover.result(key))
}

spec fn State.is_left_by(self, member: Str, leftover: Leftover) -> Bool {
  match leftover {
    :household(id) => @listings.row(id)?.host == member
    :season_entry(key) => key.2 == member
    :entry(key) | :result(key) => key.2 == member
  }
}

// Rows go one at a time, since a proof can't follow `remove_range_by`.
fn State.clear_away(edit self, leftover: Leftover) {
  match leftover {
    :household(id) => @retire(id)
    :season_entry(key) => {
      @season_entries.remove(key)
      @remove_if_abandoned(key.0)
    }
    :entry(key) => {
      @entries.remove(key)
      @remove_if_abandoned(key.0)
    }
    :result(key) => {
      @results.remove(key)
      @remove_if_abandoned(key.0)
    }
  }
}

// How many rows there are of the kinds that go with their household.
fn State.calendar_size(self) -> Int { @rounds.size() + @seasons.size() }

// Since `before`, no entry or result has changed, except that some of this player's have gone.
spec fn State.has_lost_only_rows_of(self, player: Str, before: State) -> Bool {
  (every key: PlayerKey {
    (@entries.row(key) == before.entries.row(key)
        or (key.2 == player and @entries.row(key) is none))
      and (@results.row(key) == before.results.row(key)
        or (key.2 == player and @results.row(key) is none))
  })
    and every key: SeasonPlayerKey {
      @season_entries.row(key) == before.season_entries.row(key)
        or (key.2 == player and @season_entries.row(key) is none)
    }
}
