// The routes by which a player leaves priorities for the coming day, or for the rest of a season.
import error
import json { Json }
import time { Date }
import server/http { Request, Response, SignedIn }
import server/private_rows { Private }
import server/saved_state { Tx }
import server/verbs { Verbs }
import ./access
import ./lagos
import ./priorities { Priorities }
import ./state { PlayerKey, State, database }

pub fn add_routes(edit router: http.Router<Text>) {
  // allow(mass-assignment): every field of a Priority is the player's to set.
  router.write("PUT /households/:id/days/:date/priorities", enter)
  router.read("GET /households/:id/days/:date/priorities", show)

  // allow(mass-assignment): as above.
  router.write("PUT /households/:id/seasons/:season/priorities", enter_season)
  router.read("GET /households/:id/seasons/:season/priorities", show_for_season)
}

pub data Entry is Json { priorities: Priorities }

// The path names the date, so that a request which arrives after midnight is refused, and isn't
// taken for the day after.
fn enter(caller: SignedIn<Text>, request: Request, id: Str, date: Date, entry: Entry) -> Response {
  database.write(request, caller, (state, tx) => {
    leave_priorities(edit state, tx, id, date, entry.priorities)
    http.json_of(200, entry)
  })
}

fn leave_priorities(edit state: State, tx: Tx, id: Str, date: Date, chosen: Priorities) {
  // Priorities that fit are always taken for the coming day, if the household is in play or the day
  // is a season's. No others are.
  claim succeeds
    == ((old state).listings.row(id) is some(listing)
      and (not listing.is_retired or (old state).is_season_day(id, date))
      and priorities.names_each_once(listing.household.appliances, chosen)
      and date == lagos.coming_day(tx.now)
      and ((old state).rounds.row((id, date)) else :open) is :open)

  // They replace any that the player left before, and no other entry changes.
  claim if succeeds {
    state.entries.row((id, date, tx.user_id)) == Private(tx.user_id, chosen)
  }

  claim state.entries.differs_only_at((old state).entries, (id, date, tx.user_id))

  listing = error.found(state.listings.get(id))
  if not state.has_season_on(id, date) { listing.require_in_play() }
  if date != lagos.coming_day(tx.now) or state.has_begun(id, date, tx.now) {
    fail error.conflict("Priorities are only taken for the coming day in Lagos.", code: "not_open")
  }

  _ = priorities.rank_or_refuse(listing.household.appliances, chosen)
  state.rounds.put((id, date), :open)
  state.entries.put((id, date, tx.user_id), Private(tx.user_id, chosen))
}

fn show(caller: SignedIn<Text>, request: Request, id: Str, date: Date) -> Entry {
  database.read(request, state => entry_reply(state, caller, id, date))
}

pub fn entry_reply(state: State, caller: SignedIn<Text>, id: Str, date: Date) -> Entry {
  played = state.results.get((id, date, caller.id))?.priorities
  Entry { priorities: error.found(access.own_entry(state, caller, id, date) else played) }
}

fn enter_season(
  caller: SignedIn<Text>,
  request: Request,
  id: Str,
  season: Str,
  entry: Entry,
) -> Response {
  database.write(request, caller, (state, tx) => {
    leave_for_season(edit state, tx, id, season, entry.priorities)
    http.json_of(200, entry)
  })
}

// Each day gets an entry of its own, so its quotas and its midnight treat that like any other.
fn leave_for_season(edit state: State, tx: Tx, id: Str, season_id: Str, chosen: Priorities) {
  spec was = old state
  spec own = Private<Priorities>(tx.user_id, chosen)

  // Priorities that fit are always taken while the season has a day to come, even if the household
  // is retired. No others are.
  claim succeeds
    == (was.listings.row(id) is some(listing)
      and priorities.names_each_once(listing.household.appliances, chosen)
      and any date: Date { is_to_come(was, id, season_id, date, tx.now) })

  // They replace the player's own on just those days, and no other entry changes.
  claim if succeeds {
    every key: PlayerKey {
      spec is_covered =
        key == (id, key.1, tx.user_id) and is_to_come(was, id, season_id, key.1, tx.now)
      state.entries.row(key) == if is_covered { some(own) } else { was.entries.row(key) }
    }
  }

  claim if succeeds { state.season_entries.row((id, season_id, tx.user_id)) == own }
  claim state.season_entries.differs_only_at(was.season_entries, (id, season_id, tx.user_id))

  listing = error.found(state.listings.get(id))
  season = error.found(state.seasons.get((id, season_id)))
  covered = season.dates().filter(date => not state.has_begun(id, date, tx.now))
  if covered.is_empty() {
    fail error.conflict("Every day of this season has begun.", code: "not_open")
  }

  _ = priorities.rank_or_refuse(listing.household.appliances, chosen)
  state.season_entries.put((id, season_id, tx.user_id), Private(tx.user_id, chosen))
  prove every date: Date {
    covered.has(date) == is_to_come(was, id, season_id, date, tx.now)
  }

  for done, date in covered {
    invariant every key: PlayerKey {
      spec is_done = key == (id, key.1, tx.user_id) and covered[..done].has(key.1)
      state.entries.row(key) == if is_done { some(own) } else { was.entries.row(key) }
    }

    state.rounds.put((id, date), :open)
    state.entries.put((id, date, tx.user_id), Private(tx.user_id, chosen))
  }
}

// Whether this is one of the season's days, and hasn't begun.
spec fn is_to_come(state: State, id: Str, season_id: Str, date: Date, now: Moment) -> Bool {
  state.seasons.row((id, season_id)) is some(season)
    and season.first_day <= date <= season.last_day
    and date >= lagos.coming_day(now)
    and (state.rounds.row((id, date)) else :open) is :open
}

fn show_for_season(caller: SignedIn<Text>, request: Request, id: Str, season: Str) -> Entry {
  database.read(request, state => season_entry_reply(state, caller, id, season))
}

pub fn season_entry_reply(state: State, caller: SignedIn<Text>, id: Str, season_id: Str) -> Entry {
  Entry { priorities: error.found(access.own_season_entry(state, caller, id, season_id)) }
}
