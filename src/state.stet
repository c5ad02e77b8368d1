// The stored data, and the rules that it follows. Rows are kept in memory, and each change is
// synced to a log on disk before its response is sent.
import time { Date }
import server/private_rows { Private }
import server/saved_state { Tx }
import server/store
import ./household { Household }
import ./lagos
import ./priorities { Priorities }

const max_households_per_host = 200
const max_entries_per_day = 50

// A day's players are all scored in one change, which other writers wait for.
pub const max_players = 2_000

// A household that a host has put up for play. Once it's retired it takes no more entries, but it's
// kept, because other players' results depend on it.
pub data Listing { host: Text, household: Household, is_retired: Bool = false }

pub data ListingIndexes { host: store.Index<Text>, is_retired: store.Index<Bool> }

pub ListingIndexes is store.Indexes<Text, Listing> {
  fn add_keys(edit self, _id: Text, listing: Listing) {
    @host.add(listing.host)
    @is_retired.add(listing.is_retired)
  }
}

// A household's id, a date and a player's id.
pub type PlayerKey = (Text, Date, Text)

pub data EntryIndexes { player: store.Index<(Text, Date)> }

pub EntryIndexes is store.Indexes<PlayerKey, Private<Priorities>> {
  fn add_keys(edit self, key: PlayerKey, _entry: Private<Priorities>) {
    (_, date, player) = key
    @player.add((player, date))
  }
}

pub type State {
  pub listings: store.Table<Text, Listing, store.InMemory, ListingIndexes> = store.Table(),
  pub entries: store.Table<PlayerKey, Private<Priorities>, store.InMemory, EntryIndexes> =
    store.Table(),
}

pub State is store.Tables

pub const database = saved_state.Database<State>.new()

// Retires a removed member's households, and deletes their entries. The library calls it as that
// member.
pub fn State.remove_member(edit self, edit tx: Tx, _member_id: Str) {
  State { listings: _, entries: _ } = self  // A new table won't compile until it's listed here.
  for id in @listings.all_with_key(it => it.host, tx.user_id).keys() {
    _ = @listings.update(id, listing => { listing.is_retired = true })
  }

  _ = @entries.remove_range_by(it => it.player, :under(tx.user_id))
}

pub State is saved_state.Stored {
  keeps_members = true

  // This runs after every change, whichever route or job made it. If a rule is broken, nothing is
  // saved.
  fn rules(before: State, after: State, edit tx: Tx) {
    State { listings: _, entries: _ } = after  // A new table won't compile until it's listed here.
    guard_listings(before, after, edit tx)
    guard_entries(before, after, edit tx)
  }
}

fn guard_listings(before: State, after: State, edit tx: Tx) {
  only_host = after.listings.all_changes(before.listings, (_, _, now) => now?.host == tx.user_id)
  tx.guard_rule("only its host can list or retire a household", only_host)

  is_fixed = after.listings.all_changes(before.listings, (_, was, now) => {
    listing = was else return true
    now == Listing { ..listing, is_retired: true }
  })

  tx.guard_rule("a household never changes, except to be retired", is_fixed)

  tx.guard_rule(
    "a host has at most 200 households",
    after.listings.count_by(it => it.host, tx.user_id) <= max_households_per_host,
    message: "You have listed too many households.",
  )
}

fn guard_entries(before: State, after: State, edit tx: Tx) {
  only_own = after.entries.all_changes(before.entries, ((_, _, player), _, now) => {
    player == tx.user_id and (now is none or now?.owner == player)
  })

  tx.guard_rule("only its player can change an entry", only_own)

  in_time = after.entries.all_changes(before.entries, ((_, date, _), _, now) => {
    now is none or tx.now < lagos.start_of(date)
  })

  tx.guard_rule("priorities are left before their day begins", in_time)

  player_has_room = after.entries.all_changes(before.entries, ((_, date, player), was, _) => {
    was is not none
      or after.entries.count_by(it => it.player, (player, date)) <= max_entries_per_day
  })

  tx.guard_rule(
    "a player enters at most 50 households a day",
    player_has_room,
    message: "You have entered too many households for that day.",
  )

  day_has_room = after.entries.all_changes(before.entries, ((id, date, _), was, _) => {
    was is not none or after.entries.count_under((id, date)) <= max_players
  })

  tx.guard_rule(
    "a household has at most 2,000 players a day",
    day_has_room,
    message: "This household has too many players for that day.",
  )
}
