// Who may do what. Handlers don't test the caller themselves.
import error
import time { Date }
import server/http { SignedIn }
import server/private_rows { Private }
import server/saved_state { Tx }
import ./priorities { Priorities }
import ./state { Listing, State }

pub fn require_host(tx: Tx, listing: Listing, refusal: error.Sentence) {
  if listing.host != tx.user_id { fail error.forbidden(refusal, code: "not_host") }
}

// The priorities that the caller has left for a day which hasn't been played yet.
pub fn own_entry(state: State, caller: SignedIn<Text>, id: Str, date: Date) -> Priorities? {
  claim before private_rows.read_as(owner) { owner == caller.id }

  stored = try state.entries.get((id, date, caller.id))
  stored.read(private_rows.read_as(caller.id))
}

// The priorities that the caller last left for a whole season.
pub fn own_season_entry(
  state: State,
  caller: SignedIn<Text>,
  id: Str,
  season_id: Str,
) -> Priorities? {
  claim before private_rows.read_as(owner) { owner == caller.id }

  stored = try state.season_entries.get((id, season_id, caller.id))
  stored.read(private_rows.read_as(caller.id))
}

// Each player's id and priorities, for scoring a round that has closed.
pub fn closed_entries(state: State, id: Str, date: Date) -> List<(Text, Priorities)> {
  require state.rounds.get((id, date)) is some(:closed)
  claim every (player, chosen) in result {
    state.entries.row((id, date, player)) == Private(player, chosen)
  }

  var entries = List<(Text, Priorities)>()
  for row in state.entries.all().under((id, date)) {
    (_, _, player) = row.key()
    prove row.key() == (id, date, player)
    chosen = row.value().read(private_rows.read_as(player))
      else panic("an entry is stored under its owner's id")
    prove row.value() == Private<Priorities>(player, chosen)
    entries.push((player, chosen))
  }

  entries
}
