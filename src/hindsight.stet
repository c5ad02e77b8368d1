// The cheapest plan for a day whose outages are known, found by dynamic programming.
//
// What the rest of a day costs depends only on the hour and the position, which is a battery level
// and the chores that are already done. So this works back from midnight to find the least cost
// from every position, and then walks forward along the cheapest moves.
import ./appliance_set { ApplianceSet, set_count }
import ./day { Day, Move, Position }
import ./household { Hour, hours_per_day }
import ./plan { Plan }

// For one hour, the least that the rest of the day can cost, by the chores done and then by charge.
// A set of chores that can't be done by then has an empty row.
type Costs { rows: List<List<Int>> }

fn Costs.at(self, position: Position) -> Int { @rows[position.done.bits][position.charge] }

// A move, the position that it leads to, and the least cost of the rest of the day if it's made.
data Choice { move: Move, next: Position, cost: Int }

pub fn cheapest_plan(day: Day) -> Plan {
  costs = costs_by_hour(day)
  var moves = List<Move>(), position = day.start()
  for hour in 0..hours_per_day {
    choice = cheapest_choice(day, hour, position, costs[hour + 1])
    moves.push(choice.move)
    position = choice.next
  }

  moves
}

// Returns the costs from each hour, and last of all from midnight, when nothing more can be spent.
fn costs_by_hour(day: Day) -> List<Costs> {
  var costs = List.filled(hours_per_day + 1, Costs { rows: [] })
  costs[hours_per_day] = tabulate(day, day.continuing(hours_per_day - 1), _ => 0)
  for hour in reverse 0..hours_per_day {
    may_be_done = if hour == 0 { ApplianceSet {} } else { day.continuing(hour - 1) }
    costs[hour] = tabulate(day, may_be_done, position => {
      cheapest_choice(day, hour, position, costs[hour + 1]).cost
    })
  }

  costs
}

fn tabulate(day: Day, may_be_done: ApplianceSet, cost_from: fn(Position) -> Int) -> Costs {
  var rows = List<List<Int>>()
  for bits in 0..set_count {
    done = ApplianceSet { bits: u8(bits) }
    var row = List<Int>()
    if done.is_subset_of(may_be_done) {
      for charge in 0..=day.household.battery.capacity {
        row.push(cost_from(Position { charge, done }))
      }
    }

    rows.push(row)
  }

  Costs { rows }
}

// Of moves that cost the same, this prefers leaving the generator off, and then doing chores early.
fn cheapest_choice(day: Day, hour: Hour, position: Position, later: Costs) -> Choice {
  unfueled = cheapest_with(day, hour, position, later, runs_generator: false)
    else panic("running nothing is always possible")
  if not day.outages[hour] { return unfueled }

  fueled = cheapest_with(day, hour, position, later, runs_generator: true) else return unfueled
  if fueled.cost < unfueled.cost { fueled } else { unfueled }
}

// Tries every subset of the pending chores.
fn cheapest_with(
  day: Day,
  hour: Hour,
  position: Position,
  later: Costs,
  runs_generator: Bool,
) -> Choice? {
  pending = day.pending(hour, position)
  var best: Choice? = none, running = pending
  loop {
    move = Move { runs_generator, running }
    if day.step(hour, position, move) is some(step) {
      cost = step.cost + later.at(step.next)
      if best is none or best is some(choice) and cost < choice.cost {
        best = Choice { move, next: step.next, cost }
      }
    }

    running = running.previous_subset_of(pending) else return best
  }
}
