// A move for each hour of a day, and what they come to.
import json { Json }
import ./appliance_set { ApplianceSet }
import ./day { Day, Move, Step }
import ./household { Appliances, hours_per_day }

pub type Plan = List<Move> where it.size == hours_per_day

// `cost` is `fuel_spent` plus `penalties`, and all three are in naira.
pub data Score { fuel_spent: Int, chores_missed: Int, penalties: Int, cost: Int }
pub Score is Json

pub type Source = public | generator | battery

// `charge` is what's in the battery when the hour ends.
pub data HourReport { hour: Int, source: Source, ran: List<Text>, missed: List<Text>, charge: Int }

pub data Report { score: Score, hours: List<HourReport> }
pub Report is Json

fn steps_of(day: Day, plan: Plan) -> List<Step> {
  var steps = List<Step>(), position = day.start()
  for hour, move in plan {
    step = day.step(hour, position, move) else panic("a plan is made for the day that it's run on")
    steps.push(step)
    position = step.next
  }

  steps
}

pub fn score(day: Day, plan: Plan) -> Score {
  steps = steps_of(day, plan)
  Score {
    fuel_spent: plan.count(move => move.runs_generator) * day.household.generator.fuel_per_hour,
    chores_missed: steps.sum(step => step.missed.size()),
    penalties: steps.sum(step => day.penalty(step.missed)),
    cost: steps.sum(step => step.cost),
  }
}

pub fn report(day: Day, plan: Plan) -> Report {
  Report { score: score(day, plan), hours: report_hours(day, plan) }
}

pub fn report_hours(day: Day, plan: Plan) -> List<HourReport> {
  steps = steps_of(day, plan)
  List.filled_by(hours_per_day, hour => HourReport {
    hour,
    source: source_of(day.outages[hour], plan[hour].runs_generator),
    ran: names_in(day.household.appliances, plan[hour].running),
    missed: names_in(day.household.appliances, steps[hour].missed),
    charge: steps[hour].next.charge,
  })
}

table source_of(is_outage: Bool, runs_generator: Bool) -> Source {
  false | _     => :public
  true  | true  => :generator
  true  | false => :battery
}

fn names_in(appliances: Appliances, set: ApplianceSet) -> List<Text> {
  var names = List<Text>()
  for place, appliance in appliances {
    if set.has(place) { names.push(appliance.name) }
  }

  names
}
