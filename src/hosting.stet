// The routes that list households for play.
import json { Json }
import server/http { Created, Reply, Request, Response, SignedIn }
import server/verbs { Verbs }
import ./household { Household }
import ./state { database, Listing }

pub fn add_routes(edit router: http.Router<Text>) { router.write("POST /households", create) }

data ListingReply is Json { id: Text, is_retired: Bool, household: Household }

fn reply_for(id: Str, listing: Listing) -> ListingReply {
  ListingReply { id, is_retired: listing.is_retired, household: listing.household }
}

fn create(caller: SignedIn<Text>, request: Request, described: Household) -> Response {
  database.write(request, caller, (state, tx) => {
    id = tx.new_id()
    listing = Listing { host: tx.user_id, household: described }
    state.listings.insert(id, listing)
    Created(reply_for(id, listing)).respond()
  })
}
