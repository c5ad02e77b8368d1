// Playing a round, which happens in the background at the midnight that begins its day.
//
// One change closes the round. A job then draws the seed, so that there's nothing to leak while
// priorities can still change, and finds the hindsight plan, which is too slow to do while other
// writers wait. A last change scores every player and publishes the outcome. If the household is
// removed at any point in between, the job ends without playing it.
import cores
import error
import json { Json }
import time { Date }
import server/http
import server/jobs
import server/private_rows { Private }
import server/saved_state { Tx }
import ./access
import ./day { Day }
import ./hindsight
import ./household { Household }
import ./outages
import ./plan
import ./priorities { Priorities }
import ./state { Outcome, PlayerKey, Result, RoundKey, State, database }

data Wanted { household: Text, date: Date }
Wanted is Json { is_saved = true }

data Rounds {}

Rounds is jobs.Queue {
  name = "rounds"
  Value = Wanted
}

pub fn add_jobs(edit router: http.Router<Text>) {
  router.background(() => jobs.when_due(database, s => s.rounds.times(it => it.closes), close))

  options = jobs.Options { give_up: :not_ever, max_concurrent: 2 }
  router.background(() => Rounds {}.run(database, :peer_per_owner, draw, publish, options))
}

// Hosts take turns, so one with many large households doesn't hold up the rest.
fn close(edit state: State, edit tx: Tx, key: RoundKey) {
  (id, date) = key
  state.rounds.put(key, :closed)
  Rounds {}.add(edit tx, state.kept_listing(id).host, Wanted { household: id, date })
}

// A try that's cut short has published nothing, so the next is free to draw another seed.
fn draw(job: jobs.Job<Wanted>) -> Outcome? {
  // The seed is a fresh draw from all 2^32, so nothing that's known beforehand says what it is.
  claim before search_outcome(_, used) {
    last Random.below(count) returned drawn and count == 1 << 32 and used == drawn
  }

  claim if succeeds and result is not none { search_outcome called }

  home = try database.state().listings.get(job.value.household)?.household
  seed = u32(Random.below(1 << 32))
  outcome = cores.compute(() => search_outcome(home, seed))
    else fail error.unavailable("the search was stopped")
  some(outcome)
}

fn search_outcome(home: Household, seed: u32) -> Outcome {
  // A round that got no outcome would never be published.
  claim never panics
  claim terminates
  claim result.seed == seed and result.outages == outages.draw(home.outage_patterns, seed)
  claim plan.is_score_of(home, result.hindsight, result.score)
  claim every other: plan.Plan {
    spec that_day = Day(home, result.outages)
    if plan.is_possible(that_day, other) { result.score.cost <= plan.cost_of(that_day, other) }
  }

  day = Day(home, outages.draw(home.outage_patterns, seed))
  best = hindsight.cheapest_plan(day)
  Outcome { seed, outages: day.outages, hindsight: best, score: plan.score(day, best) }
}

fn publish(edit state: State, edit _tx: Tx, wanted: Wanted, drawn: Outcome?) {
  Wanted { household: id, date } = wanted
  listing = state.listings.get(id) else return
  outcome = drawn else panic("a household that was removed never comes back")
  day = Day(listing.household, outcome.outages)
  for (player, chosen) in access.closed_entries(state, id, date) {
    invariant every key: PlayerKey {
      state.results.row(key) == (old state).results.row(key)
        or (state.results.row(key) is some(scored)
          and key == (id, date, key.2)
          and (old state).entries.row(key) == Private(key.2, scored.priorities)
          and scored.is_played_out(day))
    }

    invariant every key: PlayerKey {
      state.entries.row(key) == (old state).entries.row(key)
        or (key.0 == id and state.results.count_under(id) > 0)
    }

    state.entries.remove((id, date, player))
    state.results.insert((id, date, player), result_of(day, chosen))
  }

  state.rounds.put((id, date), :played(outcome))
}

fn result_of(day: Day, chosen: Priorities) -> Result {
  // A player who couldn't be scored would hold up everyone's round. That can only happen here, if
  // their priorities don't fit the household.
  claim never panics except [result_of]
  claim terminates
  claim result.priorities == chosen and result.is_played_out(day)

  ranking = priorities.rank(day.household.appliances, chosen)
    else panic("an entry fitted its household, which never changes")
  played = priorities.follow(day, ranking)
  Result { priorities: chosen, plan: played, score: plan.score(day, played) }
}

// Whatever the household, the seed and the priorities, the cost that's published for a player is at
// least the one that's published for the hindsight plan.
pub proof fn nobody_beats_hindsight(home: Household, seed: u32, chosen: Priorities) {
  claim if search_outcome(home, seed) returns outcome {
    if result_of(Day(home, outcome.outages), chosen) returns scored {
      scored.score.cost >= outcome.score.cost
    }
  }
}

// Nor are the penalties of all the chores ever less than the hindsight plan's cost.
pub proof fn idling_never_beats_hindsight(home: Household, seed: u32) {
  claim if search_outcome(home, seed) returns outcome {
    outcome.score.cost <= plan.all_penalties(home)
  }

  plan.idling_is_possible(Day(home, outages.draw(home.outage_patterns, seed)))
}
