// The routes that open a household's seasons and list them.
import error
import json { Json }
import time { Date }
import server/http { Created, Reply, Request, Response, SignedIn }
import server/verbs { Verbs }
import ./access
import ./household { Naira, Name }
import ./lagos
import ./paging { Page }
import ./state { Season, State, database }

// How many days after the coming day a season may begin.
const max_days_ahead = 30

pub fn add_routes(edit router: http.Router<Text>) {
  router.write("POST /households/:id/seasons", open)
  router.read("GET /households/:id/seasons", list)
}

type DayCount = Int where 2 <= it <= 31
data NewSeason is Json { name: Name, first_day: Date, days: DayCount, missed_day_cost: Naira? }

pub data SeasonReply is Json {
  id: Text,
  name: Text,
  first_day: Date,
  last_day: Date,
  missed_day_cost: Int,
  is_finished: Bool,
}

pub fn reply_for(
  state: State,
  id: Str,
  season_id: Str,
  season: Season,
  now: Moment,
) -> SeasonReply {
  Season { name, first_day, last_day, .. } = season
  missed_day_cost = state.figure_or_penalties(id, season)
  is_finished = state.has_begun(id, last_day, now)
    and season.dates().all(date => state.rounds.get((id, date)) is none | some(:played(_)))
  SeasonReply { id: season_id, name, first_day, last_day, missed_day_cost, is_finished }
}

fn open(caller: SignedIn<Text>, request: Request, id: Str, wanted: NewSeason) -> Response {
  database.write(request, caller, (state, tx) => {
    listing = error.found(state.listings.get(id))
    access.require_host(tx, listing, "Only its host can open a household's season.")
    coming_day = lagos.coming_day(tx.now)
    season = error.check_field(
      "first_day",
      season_for(wanted, coming_day),
      "must be from the coming day to 30 days after it",
    )

    listing.require_in_play()
    if state.seasons.all().under(id).values().any(other => other.last_day >= coming_day) {
      fail error.conflict("Another season has days that haven't begun.", code: "season_open")
    }

    season_id = tx.new_id()
    state.seasons.insert((id, season_id), season)
    Created(reply_for(state, id, season_id, season, tx.now)).respond()
  })
}

// Returns none if it would begin too soon or too late.
fn season_for(wanted: NewSeason, coming_day: Date) -> Season? {
  NewSeason { name, first_day, days, missed_day_cost } = wanted
  days_ahead = first_day.day_number() - coming_day.day_number()
  if days_ahead < 0 or days_ahead > max_days_ahead { return none }
  Season { name, first_day, last_day: try first_day.plus_days(days - 1), missed_day_cost }
}

pub data SeasonsReply is Json { seasons: List<SeasonReply>, next: Text? }

// Lists a household's seasons, from the latest back.
fn list(_: SignedIn<Text>, request: Request, id: Str, wanted: Page) -> SeasonsReply {
  now = Clock.now()
  database.read(request, state => seasons_reply(state, id, wanted, now))
}

pub fn seasons_reply(state: State, id: Str, wanted: Page, now: Moment) -> SeasonsReply {
  if not state.listings.has(id) { fail error.not_found() }

  latest_first = state.seasons.all().under(id).reversed()
  page = latest_first.page(wanted.from, wanted.limit, ((_, season_id), season) => {
    some(reply_for(state, id, season_id, season, now))
  })

  SeasonsReply { seasons: page.items, next: page.next }
}
