// The stored data, and the rules that it follows. Rows are kept in memory, and each change is
// synced to a log on disk before its response is sent.
import server/saved_state { Tx }
import server/store
import ./household { Household }

const max_households_per_host = 200

// A household that a host has put up for play. Once it's retired it takes no more entries, but it's
// kept, because other players' results depend on it.
pub data Listing { host: Text, household: Household, is_retired: Bool = false }

pub data ListingIndexes { host: store.Index<Text>, is_retired: store.Index<Bool> }

pub ListingIndexes is store.Indexes<Text, Listing> {
  fn add_keys(edit self, _id: Text, listing: Listing) {
    @host.add(listing.host)
    @is_retired.add(listing.is_retired)
  }
}

pub type State {
  pub listings: store.Table<Text, Listing, store.InMemory, ListingIndexes> = store.Table(),
}

pub State is store.Tables

pub const database = saved_state.Database<State>.new()

// Retires a removed member's households. The library calls it as that member.
pub fn State.remove_member(edit self, edit tx: Tx, _member_id: Str) {
  State { listings: _ } = self  // A new table won't compile until it's listed here.
  for id in @listings.all_with_key(it => it.host, tx.user_id).keys() {
    _ = @listings.update(id, listing => { listing.is_retired = true })
  }
}

pub State is saved_state.Stored {
  keeps_members = true

  // This runs after every change, whichever route or job made it. If a rule is broken, nothing is
  // saved.
  fn rules(before: State, after: State, edit tx: Tx) {
    State { listings: _ } = after  // A new table won't compile until it's listed here.
    guard_listings(before, after, edit tx)
  }
}

fn guard_listings(before: State, after: State, edit tx: Tx) {
  only_host = after.listings.all_changes(before.listings, (_, _, now) => now?.host == tx.user_id)
  tx.guard_rule("only its host can list or retire a household", only_host)

  is_fixed = after.listings.all_changes(before.listings, (_, was, now) => {
    listing = was else return true
    now == Listing { ..listing, is_retired: true }
  })

  tx.guard_rule("a household never changes, except to be retired", is_fixed)

  tx.guard_rule(
    "a host has at most 200 households",
    after.listings.count_by(it => it.host, tx.user_id) <= max_households_per_host,
    message: "You have listed too many households.",
  )
}
