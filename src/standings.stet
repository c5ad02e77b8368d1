// The routes that show how a season stands. Any member may read them.
import error
import format { Flat }
import json { Json }
import time { Date }
import server/http { Request, SignedIn }
import server/members { Members }
import server/store
import server/verbs { Verbs }
import ./paging { Page }
import ./results
import ./seasons { SeasonReply }
import ./state { Season, State, database }
import ./table_cursor { DaySet, Place }
import ./tally { CountedDay, Tally }

pub fn add_routes(edit router: http.Router<Text>) {
  router.read("GET /households/:id/seasons/:season", show_table)
  router.read("GET /households/:id/seasons/:season/players/:name", show_player)
}

// `regret` is how much more the player's counted days cost than their hindsight plans.
pub data Row is Json { rank: Int, name: Text, days_played: Int, cost: Int, regret: Int }

// Returns none if the player has no result on a counted day.
fn row_of(added: Tally, people: Members, player: Str) -> Row? {
  total = try added.totals.get(player)
  member = try people.get(player)  // They've just left, and their results are about to go.
  Row {
    rank: added.rank_of(total),
    name: member.name,
    days_played: total.days_played,
    cost: total.cost,
    regret: total.cost - added.hindsight_cost(),
  }
}

// `me` is a double optional so that it's sent as null, while `next` is left out as in other lists.
pub data TableReply is Json {
  season: Flat<SeasonReply>,
  days_counted: Int,
  hindsight_cost: Int,
  standings: List<Row>,
  me: Row??,
  next: Text?,
}

fn show_table(
  caller: SignedIn<Text>,
  request: Request,
  id: Str,
  season: Str,
  wanted: Page,
) -> TableReply {
  (people, now) = (database.members(), Clock.now())
  database.read(request, state => table_reply(state, people, caller, id, season, wanted, now))
}

pub fn table_reply(
  state: State,
  people: Members,
  caller: SignedIn<Text>,
  id: Str,
  season_id: Str,
  wanted: Page,
  now: Moment,
) -> TableReply {
  season = error.found(state.seasons.get((id, season_id)))
  added = Tally(state, id, season)
  page = page_of_players(season, added, wanted)
  TableReply {
    season: Flat(seasons.reply_for(state, id, season_id, season, now)),
    days_counted: added.days.size,
    hindsight_cost: added.hindsight_cost(),
    standings: page.items.filter_map(player => row_of(added, people, player)),
    me: some(row_of(added, people, caller.id)),
    next: page.next,
  }
}

// One page of players' ids, cheapest first.
fn page_of_players(season: Season, added: Tally, wanted: Page) -> store.Page<Text> {
  counted_days = DaySet(season.first_day, added.days.map(day => day.date))
  var places: List<Place> = added.totals.map((player, total) => (total.cost, player))
  match table_cursor.start_from(wanted.from, counted_days) {
    :top => {}
    :after(last_seen) => places.retain(place => place > last_seen)
    :stale => {
      fail error.conflict("Other days count now. Start from the first page.", code: "table_changed")
    }
  }

  places.sort()
  items = places.first_items(wanted.limit).map(((_, player)) => copy player)
  if places.size <= wanted.limit { return store.Page { items } }
  store.Page { items, next: table_cursor.write(counted_days, places[wanted.limit - 1]) }
}

// `rank` is that day's own, and is null if the player missed it.
pub data DayRow { date: Date, cost: Int, regret: Int, rank: Int? }
pub DayRow is Json { writes_null = true }

pub data PlayerSeasonReply is Json { row: Flat<Row>, days: List<DayRow> }

fn show_player(
  _: SignedIn<Text>,
  request: Request,
  id: Str,
  season: Str,
  name: Str,
) -> PlayerSeasonReply {
  people = database.members()
  database.read(request, state => player_reply(state, people, id, season, name))
}

pub fn player_reply(
  state: State,
  people: Members,
  id: Str,
  season_id: Str,
  name: Str,
) -> PlayerSeasonReply {
  // A player who adds up their days by hand gets the cost in their row.
  claim if succeeds { result.row.value.cost == result.days.sum(day => day.cost) }

  season = error.found(state.seasons.get((id, season_id)))
  player = error.found(people.any_by_name(name)).id
  added = Tally(state, id, season)
  row = error.found(row_of(added, people, player))
  days = added.days.map(day => day_row(state, id, day, player))
  prove row.cost == added.days.sum(day => tally.cost_on(state, id, day, player))
  PlayerSeasonReply { row: Flat(row), days }
}

fn day_row(state: State, id: Str, day: CountedDay, player: Str) -> DayRow {
  claim result.cost == tally.cost_on(state, id, day, player)

  scored = state.results.get((id, day.date, player))
  cost = scored?.score.cost else day.charge
  rank = scored.map(it => results.rank_of(state, id, day.date, it))
  DayRow { date: day.date, cost, regret: cost - day.hindsight_cost, rank }
}
