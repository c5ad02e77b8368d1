// The routes that show how rounds went. Any member may read them.
import error
import json { Json }
import time { Date }
import server/http { Request, SignedIn }
import server/members { Members }
import server/verbs { Verbs }
import ./day { Day }
import ./lagos
import ./outages
import ./paging { Page }
import ./plan { Report, Score }
import ./priorities { Priorities }
import ./state { Outcome, Result, State, database }

pub fn add_routes(edit router: http.Router<Text>) {
  router.read("GET /households/:id/days", list_days)
  router.read("GET /households/:id/days/:date", show_day)
  router.read("GET /households/:id/days/:date/players/:name", show_player)
}

// `hindsight` is there once the day has been played.
pub data DaySummary { date: Date, players: Int, hindsight: Score? }
pub data DaysReply is Json { days: List<DaySummary>, next: Text? }

// Lists the days that anyone has entered, from the coming day back.
fn list_days(_: SignedIn<Text>, request: Request, id: Str, wanted: Page) -> DaysReply {
  now = Clock.now()
  database.read(request, state => days_reply(state, id, wanted, now))
}

pub fn days_reply(state: State, id: Str, wanted: Page, now: Moment) -> DaysReply {
  if not state.listings.has(id) { fail error.not_found() }

  rounds = state.rounds.all().under(id).through((id, lagos.coming_day(now))).reversed()
  page = rounds.page(wanted.from, wanted.limit, ((_, date), round) => {
    some((date, if round is :played(outcome) { some(outcome.score) } else { none }))
  })

  // The proof in privacy.stet couldn't follow a count of entries inside `page`.
  days = page.items.map(((date, hindsight)) => {
    players = state.entries.count_under((id, date)) + state.results.count_under((id, date))
    DaySummary { date, players, hindsight }
  })

  DaysReply { days, next: page.next }
}

// `regret` is how much more the player's day cost than the hindsight plan.
pub data Standing { rank: Int, name: Text, score: Score, regret: Int }

pub data DayReply is Json {
  seed: u32,
  outage_hours: List<Int>,
  hindsight: Report,
  standings: List<Standing>,
  next: Text?,
}

fn show_day(_: SignedIn<Text>, request: Request, id: Str, date: Date, wanted: Page) -> DayReply {
  people = database.members()
  database.read(request, state => day_reply(state, people, id, date, wanted))
}

pub fn day_reply(state: State, people: Members, id: Str, date: Date, wanted: Page) -> DayReply {
  outcome = outcome_or_refuse(state, id, date)
  day = Day(state.kept_listing(id).household, outcome.outages)
  cheapest_first = state.results.all_by(it => it.cost).under((id, date))
  page = cheapest_first.page(wanted.from, wanted.limit, ((_, _, player), scored) => {
    member = try people.get(player)  // They've just left, and their rows are about to go.
    some(Standing {
      rank: rank_of(state, id, date, scored),
      name: member.name,
      score: scored.score,
      regret: scored.score.cost - outcome.score.cost,
    })
  })

  DayReply {
    seed: outcome.seed,
    outage_hours: outages.hours_off(outcome.outages),
    hindsight: plan.report(day, outcome.hindsight),
    standings: page.items,
    next: page.next,
  }
}

pub data PlayerReply is Json {
  rank: Int,
  regret: Int,
  priorities: Priorities,
  outage_hours: List<Int>,
  player: Report,
  hindsight: Report,
}

fn show_player(_: SignedIn<Text>, request: Request, id: Str, date: Date, name: Str) -> PlayerReply {
  people = database.members()
  database.read(request, state => player_reply(state, people, id, date, name))
}

pub fn player_reply(state: State, people: Members, id: Str, date: Date, name: Str) -> PlayerReply {
  outcome = outcome_or_refuse(state, id, date)
  member = error.found(people.any_by_name(name))
  scored = error.found(state.results.get((id, date, member.id)))
  day = Day(state.kept_listing(id).household, outcome.outages)
  PlayerReply {
    rank: rank_of(state, id, date, scored),
    regret: scored.score.cost - outcome.score.cost,
    priorities: scored.priorities,
    outage_hours: outages.hours_off(outcome.outages),
    player: plan.report(day, scored.plan),
    hindsight: plan.report(day, outcome.hindsight),
  }
}

fn outcome_or_refuse(state: State, id: Str, date: Date) -> Outcome {
  :played(outcome) = error.found(state.rounds.get((id, date)))
    else fail error.conflict("That day hasn't been played yet.", code: "not_played")
  outcome
}

// Players with the same cost share a rank.
pub fn rank_of(state: State, id: Str, date: Date, scored: Result) -> Int {
  round = state.results.all_by(it => it.cost).under((id, date))
  1 + round.before((id, date, scored.score.cost)).count()
}
