// Why a score follows the rules in words. A position's `done` set has just the appliances that have
// run in their current stretch, so each step misses just the chores that the rules say it does.
part of plan

proof fn needs_are_apart(needs: Needs) {
  claim every later in 0..needs.size {
    every earlier in 0..later { needs[earlier].until <= needs[later].from }
  }
}

proof fn stretch_goes_on(need: Need, hour: Hour) {
  require stretches.covers(need, hour)

  claim need.from
    <= stretches.first_hour(need, hour)
    <= hour
    <= stretches.last_hour(need, hour)
    < need.until
  claim if stretches.last_hour(need, hour) > hour {
    stretches.first_hour(need, hour + 1) == stretches.first_hour(need, hour)
  } else if hour + 1 < need.until {
    stretches.first_hour(need, hour + 1) == hour + 1
  }
}

spec fn is_done(home: Household, place: Place, moves: [Move], hour: Int) -> Bool {
  home.appliances.get(place) is some(appliance) and any need in appliance.needs {
    stretches.covers(need, hour) and ran_in(place, moves, stretches.first_hour(need, hour), hour)
  }
}

proof fn done_has_what_ran(day: Day, moves: [Move], hour: Int, place: Place) {
  require 0 <= hour <= moves.size, hour < hours_per_day
  decreases hour

  claim if position_after(day, moves[..hour]) is some(position) {
    position.done.has(place) == is_done(day.household, place, moves, hour)
  }

  if day.household.appliances.get(place) is some(appliance) {
    needs_are_apart(appliance.needs)
    if hour > 0 {
      if appliance.needs.first_where(need => stretches.covers(need, hour - 1)) is some(need) {
        stretch_goes_on(need, hour - 1)
      }
    }

    if appliance.needs.first_where(need => stretches.covers(need, hour)) is some(need) {
      stretch_goes_on(need, hour)
    }
  }

  if hour > 0 { done_has_what_ran(day, moves, hour - 1, place) }
}

pub proof fn pending_is_waiting(day: Day, moves: [Move], hour: Hour, place: Place) {
  require hour <= moves.size

  claim if position_after(day, moves[..hour]) is some(position) {
    day.pending(hour, position).has(place) == is_waiting(day.household, place, moves, hour)
  }

  done_has_what_ran(day, moves, hour, place)
  if day.household.appliances.get(place) is some(appliance) { needs_are_apart(appliance.needs) }
}

spec fn step_at(day: Day, plan: Plan, hour: Hour) -> Step? {
  day.step(hour, try position_after(day, plan[..hour]), plan[hour])
}

proof fn missed_by_the_rules(day: Day, plan: Plan, hour: Hour, place: Place) {
  claim if step_at(day, plan, hour) is some(step) {
    step.missed.has(place) == misses(day.household, place, plan, hour)
  }

  pending_is_waiting(day, plan, hour, place)
  if day.household.appliances.get(place) is some(appliance) { needs_are_apart(appliance.needs) }
}

proof fn misses_add_up(home: Household, plan: Plan, hour: Hour, missed: ApplianceSet, count: Int) {
  require 0 <= count <= home.appliances.size
  require every place: Place { missed.has(place) == misses(home, place, plan, hour) }
  decreases count

  claim penalties_for(home.appliances[..count], missed)
    == range_list(0, count).sum(place => if misses(home, place, plan, hour) {
      home.appliances[place].penalty
    } else {
      0
    })

  claim range_list(0, count).count(place => missed.has(place))
    == range_list(0, count).count(place => misses(home, place, plan, hour))

  if count > 0 { misses_add_up(home, plan, hour, missed, count - 1) }
}

proof fn size_counts_places(set: ApplianceSet, count: Int) {
  require 0 <= count <= max_appliances
  decreases count

  claim first_places(set, count).size() == range_list(0, count).count(place => set.has(place))

  if count > 0 {
    size_counts_places(set, count - 1)
    prove first_places(set, count).size()
      == first_places(set, count - 1).size() + (if set.has(count - 1) { 1 } else { 0 }) by bits
  }
}

spec fn first_places(set: ApplianceSet, count: Int) -> ApplianceSet {
  require 0 <= count <= max_appliances

  ApplianceSet { bits: set.bits & u8((1 << count) - 1) }
}

proof fn step_follows_the_rules(day: Day, plan: Plan, hour: Hour, step: Step) {
  require step_at(day, plan, hour) == step

  claim step.missed.size() == misses_in(day.household, plan, hour)
  claim day.penalty(step.missed) == penalties_in(day.household, plan, hour)
  claim step.cost == fuel_for(day.household, plan[hour]) + day.penalty(step.missed)

  prove every place: Place {
    step.missed.has(place) == misses(day.household, place, plan, hour)
  } by {
    missed_by_the_rules(day, plan, hour, place)
  }

  misses_add_up(day.household, plan, hour, step.missed, day.household.appliances.size)
  size_counts_places(step.missed, day.household.appliances.size)
}

proof fn steps_add_up(day: Day, plan: Plan, steps: [Step], count: Int) {
  require steps.size == hours_per_day, 0 <= count <= hours_per_day
  require every hour: Hour { step_at(day, plan, hour) == steps[hour] }
  decreases count

  spec hours = range_list(0, count)
  claim steps[..count].sum(step => step.missed.size())
    == hours.sum(hour => misses_in(day.household, plan, hour))
  claim steps[..count].sum(step => day.penalty(step.missed))
    == hours.sum(hour => penalties_in(day.household, plan, hour))
  claim steps[..count].sum(step => step.cost)
    == plan[..count].sum(move => fuel_for(day.household, move))
      + steps[..count].sum(step => day.penalty(step.missed))
  claim plan[..count].sum(move => fuel_for(day.household, move))
    == plan[..count].count(move => move.runs_generator) * day.household.generator.fuel_per_hour

  if count > 0 {
    steps_add_up(day, plan, steps, count - 1)
    step_follows_the_rules(day, plan, count - 1, steps[count - 1])
  }
}

proof fn beginning_is_possible(day: Day, moves: [Move], count: Int) {
  require 0 <= count <= moves.size

  claim if is_possible(day, moves) { is_possible(day, moves[..count]) }

  if count < moves.size { beginning_is_possible(day, moves[..moves.size - 1], count) }
}

proof fn idle_hours_add_up(day: Day, count: Int) {
  require 0 <= count <= hours_per_day
  decreases count

  claim is_possible(day, idle()[..count])
  claim cost_of(day, idle()[..count])
    == range_list(0, count).sum(hour => penalties_in(day.household, idle(), hour))

  if count > 0 {
    idle_hours_add_up(day, count - 1)
    if step_at(day, idle(), count - 1) is some(step) {
      step_follows_the_rules(day, idle(), count - 1, step)
    }
  }
}
