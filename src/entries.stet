// The routes by which a player leaves priorities for the coming day.
import error
import json { Json }
import time { Date }
import server/http { Request, Response, SignedIn }
import server/private_rows { Private }
import server/verbs { Verbs }
import ./access
import ./lagos
import ./priorities { Priorities }
import ./state { database }

pub fn add_routes(edit router: http.Router<Text>) {
  // allow(mass-assignment): every field of a Priority is the player's to set.
  router.write("PUT /households/:id/days/:date/priorities", enter)
  router.read("GET /households/:id/days/:date/priorities", show)
}

data Entry is Json { priorities: Priorities }

// The path names the date, so that a request which arrives after midnight is refused, and isn't
// taken for the day after.
fn enter(caller: SignedIn<Text>, request: Request, id: Str, date: Date, entry: Entry) -> Response {
  database.write(request, caller, (state, tx) => {
    listing = error.found(state.listings.get(id))
    if listing.is_retired {
      fail error.conflict("This household is retired.", code: "retired")
    }

    // A round that has closed stays closed, even if the clock is set back.
    round = state.rounds.get((id, date)) else :open
    if date != lagos.coming_day(tx.now) or round is not :open {
      fail error.conflict(
        "Priorities are only taken for the coming day in Lagos.",
        code: "not_open",
      )
    }

    _ = priorities.rank_or_refuse(listing.household.appliances, entry.priorities)
    state.rounds.put((id, date), :open)
    state.entries.put((id, date, tx.user_id), Private(tx.user_id, entry.priorities))
    http.json_of(200, entry)
  })
}

fn show(caller: SignedIn<Text>, request: Request, id: Str, date: Date) -> Entry {
  database.read(request, state => {
    played = state.results.get((id, date, caller.id))?.priorities
    Entry { priorities: error.found(access.own_entry(state, caller, id, date) else played) }
  })
}
