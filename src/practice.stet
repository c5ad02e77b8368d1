// A day played at once, with a seed that the player chooses. Nothing is saved.
import error
import json { Json }
import server/http { Request, SignedIn }
import server/verbs { Verbs }
import ./day { Day }
import ./hindsight
import ./household { Household }
import ./outages
import ./plan { Report }
import ./priorities { Priorities, Ranked }
import ./state { State, database }

pub fn add_routes(edit router: http.Router<Text>) {
  // allow(mass-assignment): nothing is saved.
  router.read("POST /households/:id/practice", practice)
}

data Trial is Json { seed: u32, priorities: Priorities }
data TrialReply is Json { outage_hours: List<Int>, player: Report, hindsight: Report }

fn practice(_: SignedIn<Text>, request: Request, id: Str, trial: Trial) -> TrialReply {
  (home, ranking) = set_up(database.state(), id, trial.priorities)
  request.compute(() => {
    day = Day(home, outages.draw(home.outage_patterns, trial.seed))
    TrialReply {
      outage_hours: outages.hours_off(day.outages),
      player: plan.report(day, priorities.follow(day, ranking)),
      hindsight: plan.report(day, hindsight.cheapest_plan(day)),
    }
  })
}

// All that a practice day takes from the stored data.
pub fn set_up(state: State, id: Str, chosen: Priorities) -> (Household, List<Ranked>) {
  home = error.found(state.listings.get(id)).household
  ranking = priorities.rank_or_refuse(home.appliances, chosen)
  (home, ranking)
}
