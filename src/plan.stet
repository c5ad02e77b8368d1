// A move for each hour of a day, and what they come to.
part proofs/plan

import json { Json }
import ./appliance_set { ApplianceSet, Place }
import ./day { Day, Move, Position, Step, penalties_for, units_used }
import ./household { Appliances, Hour, Household, Need, Needs, hours_per_day, max_appliances }
import ./stretches

pub type Plan = List<Move> where it.size == hours_per_day

// `cost` is `fuel_spent` plus `penalties`, and all three are in naira.
pub data Score { fuel_spent: Int, chores_missed: Int, penalties: Int, cost: Int }
pub Score is Json

pub type Source = public | generator | battery

// `charge` is what's in the battery when the hour ends.
pub data HourReport { hour: Int, source: Source, ran: List<Text>, missed: List<Text>, charge: Int }

pub data Report { score: Score, hours: List<HourReport> }
pub Report is Json

// Where these moves lead from the start of the day, or none if one of them can't be made.
pub spec fn position_after(day: Day, moves: [Move]) -> Position? {
  last = moves.last() else return day.start()
  hour = moves.size - 1
  if hour >= hours_per_day { return none }
  day.step(hour, try position_after(day, moves[..hour]), last)?.next
}

pub spec fn is_possible(day: Day, moves: [Move]) -> Bool { position_after(day, moves) is not none }

// What these moves cost, if they're possible.
pub spec fn cost_of(day: Day, moves: [Move]) -> Int {
  last = moves.last() else return 0
  hour = moves.size - 1
  if hour >= hours_per_day { return 0 }
  position = position_after(day, moves[..hour]) else return 0
  cost_of(day, moves[..hour]) + (day.step(hour, position, last)?.cost else 0)
}

// Whether the appliance at `place` has a chore that could be done in this hour, and hasn't run
// since that chore's stretch began.
pub spec fn is_waiting(home: Household, place: Place, moves: [Move], hour: Hour) -> Bool {
  home.appliances.get(place) is some(appliance) and any need in appliance.needs {
    stretches.covers(need, hour)
      and not ran_in(place, moves, stretches.first_hour(need, hour), hour)
  }
}

spec fn ran_in(place: Place, moves: [Move], from: Int, until: Int) -> Bool {
  any hour in from..until { 0 <= hour < moves.size and moves[hour].running.has(place) }
}

// Whether the appliance at `place` has a chore that ends with this hour, and ran in none of that
// chore's hours.
pub spec fn misses(home: Household, place: Place, moves: [Move], hour: Hour) -> Bool {
  home.appliances.get(place) is some(appliance) and any need in appliance.needs {
    stretches.covers(need, hour)
      and stretches.last_hour(need, hour) == hour
      and not ran_in(place, moves, stretches.first_hour(need, hour), hour + 1)
  }
}

// What "possible" means. After any possible hours, a move can be made just when every appliance in
// it has a chore waiting, the energy is there, and the generator runs only in an outage. So no fair
// plan is left out of those that the hindsight plan is compared with.
pub proof fn possible_moves(day: Day, moves: [Move], hour: Hour, position: Position) {
  require hour < moves.size, position_after(day, moves[..hour]) == position

  spec home = day.household
  spec move = moves[hour]
  spec from_wires = if day.outages[hour] { 0 } else { home.public_units_per_hour }
  spec from_generator = if move.runs_generator { home.generator.units_per_hour } else { 0 }
  claim is_possible(day, moves[..hour + 1])
    == ((day.outages[hour] or not move.runs_generator)
      and units_used(home.appliances, move.running) <= position.charge + from_wires + from_generator
      and every place: Place {
        is_waiting(home, place, moves, hour) or not move.running.has(place)
      })

  prove every place: Place {
    day.pending(hour, position).has(place) == is_waiting(home, place, moves, hour)
  } by {
    pending_is_waiting(day, moves, hour, place)
  }
}

spec fn misses_in(home: Household, plan: Plan, hour: Hour) -> Int {
  range_list(0, home.appliances.size).count(place => misses(home, place, plan, hour))
}

spec fn penalties_in(home: Household, plan: Plan, hour: Hour) -> Int {
  range_list(0, home.appliances.size)
    .sum(place => if misses(home, place, plan, hour) { home.appliances[place].penalty } else { 0 })
}

spec fn fuel_for(home: Household, move: Move) -> Int {
  if move.runs_generator { home.generator.fuel_per_hour } else { 0 }
}

// A plan's score by the rules in words, from the host's own figures. It uses nothing from `Day`.
pub spec fn is_score_of(home: Household, plan: Plan, scored: Score) -> Bool {
  hours = range_list(0, hours_per_day)
  scored.fuel_spent == plan.sum(move => fuel_for(home, move))
    and scored.chores_missed == hours.sum(hour => misses_in(home, plan, hour))
    and scored.penalties == hours.sum(hour => penalties_in(home, plan, hour))
    and scored.cost == scored.fuel_spent + scored.penalties
}

// Returns none if one of the moves can't be made.
fn steps_of(day: Day, plan: Plan) -> List<Step>? {
  claim never panics
  claim (result is not none) == is_possible(day, plan)
  claim if result is some(steps) {
    steps.size == hours_per_day
      and steps.sum(step => step.cost) == cost_of(day, plan)
      and every hour: Hour {
        step_at(day, plan, hour) == steps[hour] and steps[hour].cost <= 1 << 33
      }
  }

  var steps = List<Step>(), position = day.start()
  for hour, move in plan {
    invariant position_after(day, plan[..hour]) == position
    invariant steps.size == hour and steps.sum(step => step.cost) == cost_of(day, plan[..hour])
    invariant every past in 0..hour {
      step_at(day, plan, past) == steps[past] and steps[past].cost <= 1 << 33
    }

    proof beginning_is_possible(day, plan, hour + 1)
    step = try day.step(hour, position, move)
    steps.push(step)
    position = step.next
  }

  steps
}

fn wrong_day() -> never { panic("a plan is made for the day that it's run on") }

pub fn score(day: Day, plan: Plan) -> Score {
  claim never panics except [wrong_day]
  claim result.cost == cost_of(day, plan)
  claim is_score_of(day.household, plan, result)

  steps = steps_of(day, plan) else wrong_day()
  proof steps_add_up(day, plan, steps, hours_per_day)
  Score {
    fuel_spent: plan.count(move => move.runs_generator) * day.household.generator.fuel_per_hour,
    chores_missed: steps.sum(step => step.missed.size()),
    penalties: steps.sum(step => day.penalty(step.missed)),
    cost: steps.sum(step => step.cost),
  }
}

// The plan that runs nothing, and so misses every chore.
fn idle() -> Plan { List.filled(hours_per_day, Move {}) }

// The penalties of all the household's chores.
pub spec fn all_penalties(home: Household) -> Int {
  range_list(0, hours_per_day).sum(hour => penalties_in(home, idle(), hour))
}

// What it costs to run nothing all day, which is the penalties of all the chores.
pub fn idle_cost(home: Household) -> Int {
  claim result == all_penalties(home)

  score(Day(home, [false; hours_per_day]), idle()).cost
}

// Whatever the outages, running nothing is a possible plan, which costs all the penalties.
pub proof fn idling_is_possible(day: Day) {
  claim is_possible(day, idle()) and cost_of(day, idle()) == all_penalties(day.household)

  idle_hours_add_up(day, hours_per_day)
}

pub fn report(day: Day, plan: Plan) -> Report {
  claim result.score.cost == cost_of(day, plan)
  claim is_score_of(day.household, plan, result.score)
  claim result.hours.size == hours_per_day
  claim every hour: Hour { is_report_of(day, plan, hour, result.hours[hour]) }

  Report { score: score(day, plan), hours: report_hours(day, plan) }
}

spec fn is_report_of(day: Day, plan: Plan, hour: Hour, reported: HourReport) -> Bool {
  home = day.household
  reported.hour == hour
    and (reported.source is :public) == not day.outages[hour]
    and (reported.source is :generator) == plan[hour].runs_generator
    and position_after(day, plan[..hour + 1])?.charge == reported.charge
    and reported.ran
      == range_list(0, home.appliances.size)
        .filter(place => plan[hour].running.has(place))
        .map(place => home.appliances[place].name)
    and reported.missed
      == range_list(0, home.appliances.size)
        .filter(place => misses(home, place, plan, hour))
        .map(place => home.appliances[place].name)
}

pub fn report_hours(day: Day, plan: Plan) -> List<HourReport> {
  claim result.size == hours_per_day
  claim every hour: Hour { is_report_of(day, plan, hour, result[hour]) }

  steps = steps_of(day, plan) else wrong_day()
  prove every hour: Hour {
    every place: Place {
      steps[hour].missed.has(place) == misses(day.household, place, plan, hour)
    }
  } by {
    missed_by_the_rules(day, plan, hour, place)
  }

  List.filled_by(hours_per_day, hour => HourReport {
    hour,
    source: source_of(day.outages[hour], plan[hour].runs_generator),
    ran: names_in(day.household.appliances, plan[hour].running),
    missed: names_in(day.household.appliances, steps[hour].missed),
    charge: steps[hour].next.charge,
  })
}

table source_of(is_outage: Bool, runs_generator: Bool) -> Source {
  false | _     => :public
  true  | true  => :generator
  true  | false => :battery
}

fn names_in(appliances: Appliances, set: ApplianceSet) -> List<Text> {
  claim result == range_list(0, appliances.size)
    .filter(place => set.has(place))
    .map(place => appliances[place].name)

  var names = List<Text>()
  for place, appliance in appliances {
    if set.has(place) { names.push(appliance.name) }
  }

  names
}
