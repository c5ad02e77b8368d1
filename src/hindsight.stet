// The cheapest plan for a day whose outages are known, found by dynamic programming.
//
// What the rest of a day costs depends only on the hour and the position, which is a battery level
// and the chores that are already done. So this works back from midnight to find the least cost
// from every position, and then walks forward along the cheapest moves.
part proofs/hindsight

import ./appliance_set { ApplianceSet, set_count }
import ./day { Day, Move, Position }
import ./household { Hour, hours_per_day, max_units }
import ./plan { Plan }

// For one hour, the least that the rest of the day can cost, by the chores done and then by charge.
// A set of chores that can't be done by then has an empty row.
type Costs { rows: List<List<Int>> }

fn Costs.at(self, position: Position) -> Int { @rows[position.done.bits][position.charge] }

// A move, the position that it leads to, and the least cost of the rest of the day if it's made.
data Choice { move: Move, next: Position, cost: Int }

pub fn cheapest_plan(day: Day) -> Plan {
  claim never panics
  claim terminates
  claim plan.is_possible(day, result)
  claim every other: Plan {
    if plan.is_possible(day, other) { plan.cost_of(day, result) <= plan.cost_of(day, other) }
  }

  costs = costs_by_hour(day)
  prove every other: Plan {
    if plan.is_possible(day, other) { costs[0].value(day.start()) <= plan.cost_of(day, other) }
  } by {
    nothing_is_cheaper(day, costs, other)
  }

  var moves = List<Move>(), position = day.start()
  for hour in 0..hours_per_day {
    invariant moves.size == hour and plan.position_after(day, moves) == position
    invariant can_reach(day, hour, position)
    invariant plan.cost_of(day, moves) + costs[hour].value(position) <= costs[0].value(day.start())

    choice = cheapest_choice(day, hour, position, costs[hour + 1])
    moves.push(choice.move)
    position = choice.next
  }

  moves
}

// Returns the costs from each hour, and last of all from midnight, when nothing more can be spent.
fn costs_by_hour(day: Day) -> List<Costs> {
  claim never panics
  claim are_exact_from(day, result, 0)
  claim every hour in 0..=hours_per_day { is_filled(day, hour, result[hour]) }

  var costs = List.filled(hours_per_day, Costs { rows: [] })
  costs.push(Costs { rows: List.filled(set_count, List.filled(max_units + 1, 0)) })
  for hour in reverse 0..hours_per_day {
    // Every later hour's table is already exact.
    invariant are_exact_from(day, costs, hour)
    invariant every later in hour..=hours_per_day { is_filled(day, later, costs[later]) }

    costs[hour] = costs_from(day, hour, costs[hour + 1])
  }

  costs
}

// The chores that can have been done when `hour` begins. Hour 24 is midnight.
fn may_be_done(day: Day, hour: Int) -> ApplianceSet {
  if 1 <= hour <= hours_per_day { day.continuing(hour - 1) } else { ApplianceSet {} }
}

fn costs_from(day: Day, hour: Hour, later: Costs) -> Costs {
  proved require is_filled(day, hour + 1, later)
  claim never panics
  claim is_exact(day, hour, result, later)
  claim is_filled(day, hour, result)

  var rows = List<List<Int>>()
  for bits in 0..set_count {
    invariant rows.size == bits
    invariant every past in 0..bits {
      spec done = ApplianceSet { bits: u8(past) }
      if done.is_subset_of(may_be_done(day, hour)) {
        is_exact_row(day, hour, done, rows[past], later) and are_bounded(hour, rows[past])
      }
    }

    done = ApplianceSet { bits: u8(bits) }
    is_reachable = done.is_subset_of(may_be_done(day, hour))
    rows.push(if is_reachable { costs_by_charge(day, hour, done, later) } else { [] })
  }

  Costs { rows }
}

fn costs_by_charge(day: Day, hour: Hour, done: ApplianceSet, later: Costs) -> List<Int> {
  proved require is_filled(day, hour + 1, later)
  claim never panics
  claim is_exact_row(day, hour, done, result, later)
  claim are_bounded(hour, result)

  var row = List<Int>()
  for charge in 0..day.household.battery.capacity + 1 {
    row.push(cheapest_choice(day, hour, Position { charge, done }, later).cost)
  }

  row
}

// Of moves that cost the same, this prefers leaving the generator off, and then doing chores early.
fn cheapest_choice(day: Day, hour: Hour, position: Position, later: Costs) -> Choice {
  proved require is_filled(day, hour + 1, later)
  claim never panics
  claim 0 <= result.cost <= most_from(hour)
  claim is_priced(day, hour, position, later, result)
  claim is_least(day, hour, position, later, result.cost)

  unfueled = cheapest_with(day, hour, position, later, runs_generator: false)
    else panic("running nothing is always possible")
  if not day.outages[hour] { return unfueled }

  fueled = cheapest_with(day, hour, position, later, runs_generator: true) else return unfueled
  if fueled.cost < unfueled.cost { fueled } else { unfueled }
}

// Tries every subset of the pending chores.
fn cheapest_with(
  day: Day,
  hour: Hour,
  position: Position,
  later: Costs,
  runs_generator: Bool,
) -> Choice? {
  proved require is_filled(day, hour + 1, later)
  claim never panics
  claim terminates
  claim if not runs_generator { result is not none }
  claim if result is some(choice) { 0 <= choice.cost <= most_from(hour) }
  claim if result is some(choice) { is_priced(day, hour, position, later, choice) }
  claim every set: ApplianceSet {
    if cost_via(day, hour, position, later, Move { runs_generator, running: set }) is some(cost) {
      result is some(choice) and choice.cost <= cost
    }
  }

  pending = day.pending(hour, position)
  var best: Choice? = none, running = pending
  loop {
    decreases running.bits
    invariant every tried: ApplianceSet {
      if tried.bits > running.bits
          and cost_via(day, hour, position, later, Move { runs_generator, running: tried })
            is some(cost) {
        best is some(choice) and choice.cost <= cost
      }
    }

    move = Move { runs_generator, running }
    if day.step(hour, position, move) is some(step) {
      cost = step.cost + later.at(step.next)
      if best is none or best is some(choice) and cost < choice.cost {
        best = Choice { move, next: step.next, cost }
      }
    }

    running = running.previous_subset_of(pending) else return best
  }
}
