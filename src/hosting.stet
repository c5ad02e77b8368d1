// The routes that put households up for play, show them and retire them.
import error
import json { Json }
import settings
import time { Date }
import server/http { Created, Reply, Request, Response, SignedIn }
import server/rules
import server/verbs { Verbs }
import ./access
import ./household { Household }
import ./lagos
import ./paging { Page }
import ./state { database, households_per_batch, Limits, Listing }

pub fn add_routes(edit router: http.Router<Text>) {
  router.write("POST /households", create)
  router.read("GET /households", list)
  router.read("GET /households/:id", show)
  router.write("DELETE /households/:id", retire)
  router.background(remove_abandoned)
}

data ListingReply is Json { id: Text, is_retired: Bool, coming_day: Date, household: Household }

fn reply_for(id: Str, listing: Listing, now: Moment) -> ListingReply {
  ListingReply {
    id,
    is_retired: listing.is_retired,
    coming_day: lagos.coming_day(now),
    household: listing.household,
  }
}

fn create(caller: SignedIn<Text>, request: Request, described: Household) -> Response {
  database.write(request, caller, (state, tx) => {
    if state.listings.size() >= settings.Given<Limits>.get().max_households {
      fail error.conflict("This server has no room for another household.", code: "server_full")
    }

    id = tx.new_id()
    listing = Listing { host: tx.user_id, household: described }
    state.listings.insert(id, listing)
    Created(reply_for(id, listing, tx.now)).respond()
  })
}

data Summary { id: Text, name: Text }
data ListReply is Json { households: List<Summary>, next: Text? }

// Lists the households that are in play.
fn list(_: SignedIn<Text>, request: Request, wanted: Page) -> ListReply {
  database.read(request, state => {
    playable = state.listings.all_with_key(it => it.is_retired, false)
    page = playable.page(wanted.from, wanted.limit, (id, listing) => {
      some(Summary { id, name: listing.household.name })
    })

    ListReply { households: page.items, next: page.next }
  })
}

fn show(_: SignedIn<Text>, id: Str) -> ListingReply {
  reply_for(id, error.found(database.state().listings.get(id)), Clock.now())
}

fn retire(caller: SignedIn<Text>, request: Request, id: Str) -> Response {
  database.write(request, caller, (state, tx) => {
    listing = error.found(state.listings.get(id))
    access.require_host(tx, listing, "Only its host can retire a household.")
    state.retire(id)
    http.empty(204)
  })
}

// No change leaves an abandoned household, but data from an earlier release may have some. This
// runs at each start, and again if it fails.
fn remove_abandoned() {
  for batch in database.state().abandoned_ids().chunks(households_per_batch) {
    database.change(rules.no_caller(), (state, tx) => {
      tx.allow_when_full()
      spec before = state
      for id in batch {
        invariant state.is_tidy_since(before, tx.user_id)

        state.remove_if_abandoned(id)
      }
    })
  }
}
