// A day played at once, with a seed that the player chooses. Nothing is saved.
import error
import json { Json }
import server/http { Request, SignedIn }
import server/slots
import server/verbs { Verbs }
import ./day { Day }
import ./hindsight
import ./household { Household }
import ./outages
import ./plan { Report }
import ./priorities { Priorities, Ranked }
import ./state { State, database }

// Each search holds up to 5 MB, so only a few run at once. Members take turns.
const max_searches = 4
const max_wait = 25s

pub fn add_routes(edit router: http.Router<Text>) {
  // A time limit makes these long calls, so those that wait don't take the places that entries
  // need.
  router.with(http.Options { time_limit: max_wait + 5s }, group => {
    // allow(mass-assignment): nothing is saved.
    group.read("POST /households/:id/practice", practice)
  })
}

data Trial is Json { seed: u32, priorities: Priorities }
data TrialReply is Json { outage_hours: List<Int>, player: Report, hindsight: Report }

fn practice(_: SignedIn<Text>, request: Request, id: Str, trial: Trial) -> TrialReply {
  (home, ranking) = set_up(database.state(), id, trial.priorities)
  slots.run_when_free("practice", () => max_searches, max_wait, () => {
    request.compute(() => play(home, ranking, trial.seed))
  }) else fail error.unavailable("too many practice days are waiting", code: "busy")
}

fn play(home: Household, ranking: [Ranked], seed: u32) -> TrialReply {
  claim result.player.score.cost >= result.hindsight.score.cost

  day = Day(home, outages.draw(home.outage_patterns, seed))
  TrialReply {
    outage_hours: outages.hours_off(day.outages),
    player: plan.report(day, priorities.follow(day, ranking)),
    hindsight: plan.report(day, hindsight.cheapest_plan(day)),
  }
}

// All that a practice day takes from the stored data.
pub fn set_up(state: State, id: Str, chosen: Priorities) -> (Household, List<Ranked>) {
  home = error.found(state.listings.get(id)).household
  ranking = priorities.rank_or_refuse(home.appliances, chosen)
  (home, ranking)
}
