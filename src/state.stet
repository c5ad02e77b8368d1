// The stored data's types and tables. Rows are kept in memory, and each change is synced to a log
// on disk before its response is sent.
part state/calendar, state/leaving, state/retiring, state/rules

import error
import settings
import time { Date }
import server/private_rows { Private }
import server/saved_state { Tx }
import server/store
import ./day { Day }
import ./household { Household, Naira, Name }
import ./lagos
import ./outages { Outages }
import ./plan { Plan, Score }
import ./priorities { Priorities }

// What the operator allows, which main reads from its settings.
pub data Limits { max_households: Int }

// A household that a host has put up for play. Once it's retired it takes entries only for the
// seasons that it has, and it's kept for as long as anyone's entry or result depends on it.
pub data Listing { host: Text, household: Household, is_retired: Bool = false }

pub data ListingIndexes { host: store.Index<Text>, is_retired: store.Index<Bool> }

pub ListingIndexes is store.Indexes<Text, Listing> {
  fn add_keys(edit self, _id: Text, listing: Listing) {
    @host.add(listing.host)
    @is_retired.add(listing.is_retired)
  }
}

// A round is one household's game on one day. Its first entry opens it.
pub type Round = open | closed | played(Outcome)

// `score` is the hindsight plan's.
pub data Outcome { seed: u32, outages: Outages, hindsight: Plan, score: Score }

// A household's id and a date.
pub type RoundKey = (Text, Date)

pub data RoundIndexes { closes: store.Due }

pub RoundIndexes is store.Indexes<RoundKey, Round> {
  fn add_keys(edit self, key: RoundKey, round: Round) {
    (_, date) = key
    if round is :open { @closes.add(lagos.start_of(date)) }
  }
}

// A household's id, a date and a player's id.
pub type PlayerKey = (Text, Date, Text)

pub data EntryIndexes { player: store.Index<(Text, Date)> }

pub EntryIndexes is store.Indexes<PlayerKey, Private<Priorities>> {
  fn add_keys(edit self, key: PlayerKey, _entry: Private<Priorities>) {
    (_, date, player) = key
    @player.add((player, date))
  }
}

// What an entry becomes when its round is played. Any member may see it.
pub data Result { priorities: Priorities, plan: Plan, score: Score }

// It has the plan and the score that its priorities give on this day.
pub spec fn Result.is_played_out(self, day: Day) -> Bool {
  opaque

  ranking = priorities.rank(day.household.appliances, @priorities) else return false
  @plan == priorities.follow(day, ranking) and plan.is_score_of(day.household, @plan, @score)
}

pub data ResultIndexes { player: store.Index<Text>, cost: store.Index<(Text, Date, Int)> }

pub ResultIndexes is store.Indexes<PlayerKey, Result> {
  fn add_keys(edit self, key: PlayerKey, scored: Result) {
    (id, date, player) = key
    @player.add(player)
    @cost.add((id, date, scored.score.cost))
  }
}

// A run of one household's days, whose results are added up. `missed_day_cost` is the host's
// figure, if they gave one, under the name that requests and saved data use. What a missed day
// really costs is its `CountedDay.charge`.
pub data Season { name: Name, first_day: Date, last_day: Date, missed_day_cost: Naira? = none }

// A household's id and a season's. A later season has a later id.
pub type SeasonKey = (Text, Text)

// A household's id, a season's id and a player's id.
pub type SeasonPlayerKey = (Text, Text, Text)

pub data SeasonEntryIndexes { player: store.Index<Text> }

pub SeasonEntryIndexes is store.Indexes<SeasonPlayerKey, Private<Priorities>> {
  fn add_keys(edit self, key: SeasonPlayerKey, _entry: Private<Priorities>) {
    (_, _, player) = key
    @player.add(player)
  }
}

pub type State {
  pub listings: store.Table<Text, Listing, store.InMemory, ListingIndexes> = store.Table(),
  pub rounds: store.Table<RoundKey, Round, store.InMemory, RoundIndexes> = store.Table(),
  pub entries: store.Table<PlayerKey, Private<Priorities>, store.InMemory, EntryIndexes> =
    store.Table(),
  pub results: store.Table<PlayerKey, Result, store.InMemory, ResultIndexes> = store.Table(),
  pub seasons: store.Table<SeasonKey, Season> = store.Table(),

  // What each player last left for a whole season. This is only shown to them. What's played is the
  // copy that went into `entries` for each day.
  pub season_entries: store.Table<SeasonPlayerKey, Private<Priorities>, store.InMemory, SeasonEntryIndexes> =
    store.Table(),
}

pub State is store.Tables

pub const database = saved_state.Database<State>.new()

// The listing of a household that has a round or a season, and so must still be there.
pub fn State.kept_listing(self, id: Str) -> Listing {
  @listings.get(id) else panic("a household's rounds and seasons are removed with it")
}
