// Who may do what. Handlers don't test the caller themselves.
import error
import server/saved_state { Tx }
import ./state { Listing }

pub fn require_host(tx: Tx, listing: Listing) {
  if listing.host != tx.user_id {
    fail error.forbidden("Only its host can retire a household.", code: "not_host")
  }
}
