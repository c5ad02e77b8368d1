// Retiring a household, and removing it once nobody has anything in it.
part of state

// Households are large, and a background change has under 2 MB to work in when memory is full.
pub const households_per_batch = 50

pub fn Listing.require_in_play(self) {
  if @is_retired {
    fail error.conflict("This household is retired.", code: "retired")
  }
}

pub fn State.retire(edit self, id: Str) {
  _ = @listings.update(id, listing => { listing.is_retired = true })
  @remove_if_abandoned(id)
}

pub fn State.remove_if_abandoned(edit self, id: Str) {
  spec was = (old @listings).row(id)
  claim @listings.row(id)
    == if was?.is_retired == true and (old self).is_unused(id) { none } else { was }
  claim @listings.differs_only_at(old @listings, id)
  claim identical(@entries, old @entries) and identical(@results, old @results)
  claim identical(@season_entries, old @season_entries)
  claim @keeps_seasons_of(old self)

  if not @is_abandoned(id) { return }

  for key in @rounds.all().under(id).keys() { @rounds.remove(key) }
  _ = @seasons.remove_range(:under(id))
  @listings.remove(id)
}

pub fn State.abandoned_ids(self) -> List<Text> {
  @listings.all_with_key(it => it.is_retired, true).keys().filter(id => @is_abandoned(id))
}

// A household is abandoned if it's retired, and nobody has waiting priorities or a result in it.
fn State.is_abandoned(self, id: Str) -> Bool {
  not @has_players(id) and @listings.get(id)?.is_retired == true
}

fn State.has_players(self, id: Str) -> Bool {
  claim result == not @is_unused(id)

  @entries.count_under(id) > 0
    or @season_entries.count_under(id) > 0
    or @results.count_under(id) > 0
}

// Nobody has waiting priorities or a result in this household.
spec fn State.is_unused(self, id: Str) -> Bool {
  (every key: PlayerKey {
    if key.0 == id { @entries.row(key) is none and @results.row(key) is none }
  })
    and every key: SeasonPlayerKey {
      if key.0 == id { @season_entries.row(key) is none }
    }
}

// Since `before`, no season has changed, except to go with its household.
spec fn State.keeps_seasons_of(self, before: State) -> Bool {
  every key: SeasonKey {
    @seasons.row(key) == before.seasons.row(key)
      or (@seasons.row(key) is none and @listings.row(key.0) is none)
  }
}

// Since `before`, no household has gone that's in play or in use, and none has been left abandoned.
pub spec fn State.is_tidy_since(self, before: State, user_id: Str) -> Bool {
  @keeps_seasons_of(before) and every id: Text {
    match (before.listings.row(id), @listings.row(id)) {
      (none, now) => now is none
      (some(was), none) => (was.is_retired or was.host == user_id) and @is_unused(id)
      (some(was), some(now)) => (now == was
          or (was.host == user_id and now == Listing { ..was, is_retired: true }))
        and if now.is_retired and @is_unused(id) { was.is_retired and before.is_unused(id) }
    }
  }
}
