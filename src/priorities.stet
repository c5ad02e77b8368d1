// A player's instructions, and the plan that comes of following them. Each hour's move depends only
// on that hour, so a player never gains from knowing when the power will return.
part proofs/priorities

import error
import json { Json }
import ./appliance_set { ApplianceSet, Place }
import ./day { Day, Move, Position, units_used }
import ./household { Appliance, Appliances, Hour, Name, Units, hours_per_day, max_appliances }
import ./plan { Plan }
import ./stretches

// What to do about a chore while public power is off: do it at once, wait for the power until the
// chore's last hour, or leave it.
pub type InOutage = run | wait | off

// In an outage, the appliance also stays off while the battery has less than `min_charge`.
pub data Priority {
  appliance: Name,
  in_outage: InOutage = :run,
  min_charge: Units = 0,
  may_start_generator: Bool = false,
}

pub Priority is Json

// The most important comes first, so appliances are dropped from the end.
pub type Priorities = List<Priority> where it.size <= max_appliances

// A priority whose appliance has been found in the household.
pub data Ranked { place: Place, priority: Priority }

// The priorities name each of the appliances exactly once, and name nothing else.
pub spec fn names_each_once(appliances: [Appliance], priorities: [Priority]) -> Bool {
  priorities.all_distinct(priority => priority.appliance)
    and (every appliance in appliances {
      any priority in priorities { priority.appliance == appliance.name }
    })
    and every priority in priorities {
      any appliance in appliances { appliance.name == priority.appliance }
    }
}

// Returns none unless the priorities name each of the appliances exactly once.
pub fn rank(appliances: Appliances, priorities: Priorities) -> List<Ranked>? {
  claim never panics
  claim terminates
  claim (result is not none) == names_each_once(appliances, priorities)
  claim if result is some(ranking) {
    ranking.size == priorities.size and every at, ranked in ranking {
      ranked.priority == priorities[at]
        and appliances.get(ranked.place)?.name == ranked.priority.appliance
    }
  }

  proof same_names_same_size(appliances, priorities)
  if priorities.size != appliances.size { return none }

  var ranking = List<Ranked>()
  for priority in priorities {
    place = try appliances.find_where(appliance => appliance.name == priority.appliance)
    if ranking.any(earlier => earlier.place == place) { return none }
    ranking.push(Ranked { place, priority })
  }

  ranking
}

// The same for priorities from a request, which gets 400 if they don't fit the household.
pub fn rank_or_refuse(appliances: Appliances, priorities: Priorities) -> List<Ranked> {
  claim succeeds == names_each_once(appliances, priorities)
  claim if succeeds { rank(appliances, priorities) == result }

  error.check_field(
    "priorities",
    rank(appliances, priorities),
    "must name each of the household's appliances exactly once",
  )
}

// Whether an appliance asks for power, by the rules in words. `plan.pending_is_waiting` proves that
// `pending` has just the appliances with a chore waiting.
spec fn asks(day: Day, hour: Hour, position: Position, ranked: Ranked) -> Bool {
  appliance = day.household.appliances.get(ranked.place) else return false
  is_held_back = position.charge < ranked.priority.min_charge
    or ranked.priority.in_outage is :off
    or (ranked.priority.in_outage is :wait and not stretches.is_due(appliance.needs, hour))
  day.pending(hour, position).has(ranked.place) and not (day.outages[hour] and is_held_back)
}

// The generator runs just when there's an outage, and an appliance that may start it would be
// dropped on the battery alone, but not with the generator's help.
spec fn starts_generator_to_save(
  day: Day,
  hour: Hour,
  position: Position,
  ranking: [Ranked],
  move: Move,
) -> Bool {
  asking = ranking.filter(ranked => asks(day, hour, position, ranked))
  move.runs_generator
    == (day.outages[hour] and any at in 0..asking.size {
      spec needed = units_used(day.household.appliances, set_of(asking[..at + 1]))
      asking[at].priority.may_start_generator
        and position.charge < needed <= position.charge + day.household.generator.units_per_hour
    })
}

// The appliances that run are the first few of those that ask for power, in the player's order.
// They fit in the supply, and wouldn't if any fewer had been dropped.
spec fn drops_in_order(
  day: Day,
  hour: Hour,
  position: Position,
  ranking: [Ranked],
  move: Move,
) -> Bool {
  asking = ranking.filter(ranked => asks(day, hour, position, ranked))
  supply = day.supply(hour, position, move.runs_generator)
  any kept in 0..=asking.size {
    move.running == set_of(asking[..kept])
      and day.load(move.running) <= supply
      and every more in kept + 1..=asking.size { day.load(set_of(asking[..more])) > supply }
  }
}

spec fn runs_one_allowed_fuel(ranking: [Ranked], move: Move) -> Bool {
  any ranked in ranking {
    ranked.priority.may_start_generator and move.running.has(ranked.place)
  }
}

pub fn follow(day: Day, ranking: [Ranked]) -> Plan {
  claim never panics
  claim terminates
  claim plan.is_possible(day, result)
  claim every hour: Hour {
    plan.position_after(day, result[..hour]) is some(position)
      and drops_in_order(day, hour, position, ranking, result[hour])
      and starts_generator_to_save(day, hour, position, ranking, result[hour])
  }

  // A player never pays for fuel unless it ran an appliance that they allowed it for.
  claim every hour: Hour {
    if result[hour].runs_generator { runs_one_allowed_fuel(ranking, result[hour]) }
  }

  var moves = List<Move>(), position = day.start()
  for hour in 0..hours_per_day {
    invariant moves.size == hour and plan.position_after(day, moves) == position
    invariant every past in 0..hour {
      plan.position_after(day, moves[..past]) is some(then)
        and drops_in_order(day, past, then, ranking, moves[past])
        and starts_generator_to_save(day, past, then, ranking, moves[past])
    }

    move = choose_move(day, hour, position, ranking)
    step = day.step(hour, position, move) else panic("a chosen move can always be made")
    moves.push(move)
    position = step.next
  }

  moves
}

// The generator starts only if that saves an appliance which may start it.
fn choose_move(day: Day, hour: Hour, position: Position, ranking: [Ranked]) -> Move {
  claim day.step(hour, position, result) is not none
  claim drops_in_order(day, hour, position, ranking, result)
  claim starts_generator_to_save(day, hour, position, ranking, result)
  claim if result.runs_generator { runs_one_allowed_fuel(ranking, result) }

  asking = ranking.filter(ranked => asks_for_power(day, hour, position, ranked))
  kept = count_kept(day, asking, day.supply(hour, position, false))
  kept_by_generator = count_kept(day, asking, day.supply(hour, position, true))
  if asking[kept..kept_by_generator].any(ranked => ranked.priority.may_start_generator) {
    Move { runs_generator: true, running: set_of(asking[..kept_by_generator]) }
  } else {
    Move { running: set_of(asking[..kept]) }
  }
}

fn asks_for_power(day: Day, hour: Hour, position: Position, ranked: Ranked) -> Bool {
  claim result == asks(day, hour, position, ranked)

  // While there's public power, no chore is held back.
  claim if not day.outages[hour] { result == day.pending(hour, position).has(ranked.place) }

  if not day.pending(hour, position).has(ranked.place) { return false }
  if not day.outages[hour] { return true }
  if position.charge < ranked.priority.min_charge { return false }

  match ranked.priority.in_outage {
    :run => true
    :wait => day.chores[hour].due.has(ranked.place)
    :off => false
  }
}

// Drops appliances from the end until the rest fit in the supply, and returns how many are left.
fn count_kept(day: Day, asking: [Ranked], supply: Size) -> Int {
  claim 0 <= result <= asking.size and day.load(set_of(asking[..result])) <= supply
  claim every more in result + 1..=asking.size { day.load(set_of(asking[..more])) > supply }
  claim every fewer in 0..=result { day.load(set_of(asking[..fewer])) <= supply }

  var kept = asking.size
  while kept > 0 and day.load(set_of(asking[..kept])) > supply { kept -= 1 }
  prove every fewer in 0..=kept { day.load(set_of(asking[..fewer])) <= supply } by {
    fewer_use_less(day.household.appliances, set_of(asking[..fewer]), set_of(asking[..kept]))
  }

  kept
}

fn set_of(ranking: [Ranked]) -> ApplianceSet {
  claim every place: Place {
    result.has(place) == any ranked in ranking { ranked.place == place }
  }

  var set = ApplianceSet {}
  for ranked in ranking { set = set.plus(ranked.place) }

  set
}
