// A move for each hour of a day, and what they come to.
import json { Json }
import ./appliance_set { ApplianceSet }
import ./day { Day, Move, Position, Step }
import ./household { Appliances, hours_per_day }

pub type Plan = List<Move> where it.size == hours_per_day

// `cost` is `fuel_spent` plus `penalties`, and all three are in naira.
pub data Score { fuel_spent: Int, chores_missed: Int, penalties: Int, cost: Int }
pub Score is Json

pub type Source = public | generator | battery

// `charge` is what's in the battery when the hour ends.
pub data HourReport { hour: Int, source: Source, ran: List<Text>, missed: List<Text>, charge: Int }

pub data Report { score: Score, hours: List<HourReport> }
pub Report is Json

// Where these moves lead from the start of the day, or none if one of them can't be made.
pub spec fn position_after(day: Day, moves: [Move]) -> Position? {
  last = moves.last() else return day.start()
  hour = moves.size - 1
  if hour >= hours_per_day { return none }
  day.step(hour, try position_after(day, moves[..hour]), last)?.next
}

pub spec fn is_possible(day: Day, moves: [Move]) -> Bool { position_after(day, moves) is not none }

// What these moves cost, if they're possible.
pub spec fn cost_of(day: Day, moves: [Move]) -> Int {
  last = moves.last() else return 0
  hour = moves.size - 1
  if hour >= hours_per_day { return 0 }
  position = position_after(day, moves[..hour]) else return 0
  cost_of(day, moves[..hour]) + (day.step(hour, position, last)?.cost else 0)
}

fn steps_of(day: Day, plan: Plan) -> List<Step> {
  claim result.size == hours_per_day and result.sum(step => step.cost) == cost_of(day, plan)

  var steps = List<Step>(), position = day.start()
  for hour, move in plan {
    invariant position_after(day, plan[..hour]) == position
    invariant steps.size == hour and steps.sum(step => step.cost) == cost_of(day, plan[..hour])

    step = day.step(hour, position, move) else panic("a plan is made for the day that it's run on")
    steps.push(step)
    position = step.next
  }

  steps
}

pub fn score(day: Day, plan: Plan) -> Score {
  claim result.cost == cost_of(day, plan)

  steps = steps_of(day, plan)
  Score {
    fuel_spent: plan.count(move => move.runs_generator) * day.household.generator.fuel_per_hour,
    chores_missed: steps.sum(step => step.missed.size()),
    penalties: steps.sum(step => day.penalty(step.missed)),
    cost: steps.sum(step => step.cost),
  }
}

pub fn report(day: Day, plan: Plan) -> Report {
  Report { score: score(day, plan), hours: report_hours(day, plan) }
}

pub fn report_hours(day: Day, plan: Plan) -> List<HourReport> {
  steps = steps_of(day, plan)
  List.filled_by(hours_per_day, hour => HourReport {
    hour,
    source: source_of(day.outages[hour], plan[hour].runs_generator),
    ran: names_in(day.household.appliances, plan[hour].running),
    missed: names_in(day.household.appliances, steps[hour].missed),
    charge: steps[hour].next.charge,
  })
}

table source_of(is_outage: Bool, runs_generator: Bool) -> Source {
  false | _     => :public
  true  | true  => :generator
  true  | false => :battery
}

fn names_in(appliances: Appliances, set: ApplianceSet) -> List<Text> {
  var names = List<Text>()
  for place, appliance in appliances {
    if set.has(place) { names.push(appliance.name) }
  }

  names
}
