// Why no plan costs less than `cheapest_plan`'s. The tables obey Bellman's equation, so what a plan
// has spent, plus the table's figure for where it stands, never falls from one hour to the next.
part of hindsight

spec fn can_reach(day: Day, hour: Int, position: Position) -> Bool {
  position.charge <= day.household.battery.capacity
    and position.done.is_subset_of(may_be_done(day, hour))
}

// `Costs.at`, for any position at all.
spec fn Costs.value(self, position: Position) -> Int {
  row = @rows.get(position.done.bits) else return 0
  row.get(position.charge) else 0
}

// What the rest of the day costs with this move, or none if it can't be made.
spec fn cost_via(day: Day, hour: Hour, position: Position, later: Costs, move: Move) -> Int? {
  step = try day.step(hour, position, move)
  step.cost + later.value(step.next)
}

spec fn is_priced(day: Day, hour: Hour, position: Position, later: Costs, choice: Choice) -> Bool {
  day.step(hour, position, choice.move)?.next == choice.next
    and cost_via(day, hour, position, later, choice.move) == choice.cost
}

// Some move costs this much, and none costs less.
spec fn is_least(day: Day, hour: Hour, position: Position, later: Costs, least: Int) -> Bool {
  (any move: Move { cost_via(day, hour, position, later, move) == least }) and every move: Move {
    if cost_via(day, hour, position, later, move) is some(cost) { least <= cost }
  }
}

spec fn is_exact_row(day: Day, hour: Hour, done: ApplianceSet, row: [Int], later: Costs) -> Bool {
  row.size == day.household.battery.capacity + 1 and every charge in 0..row.size {
    is_least(day, hour, Position { charge, done }, later, row[charge])
  }
}

spec fn is_exact(day: Day, hour: Hour, now: Costs, later: Costs) -> Bool {
  every position: Position {
    if can_reach(day, hour, position) { is_least(day, hour, position, later, now.value(position)) }
  }
}

spec fn are_exact_from(day: Day, costs: [Costs], first: Int) -> Bool {
  costs.size == hours_per_day + 1
    and (every position: Position {
      if can_reach(day, hours_per_day, position) { costs[hours_per_day].value(position) == 0 }
    })
    and every hour: Hour {
      if hour >= first { is_exact(day, hour, costs[hour], costs[hour + 1]) }
    }
}

proof fn nothing_is_cheaper(day: Day, costs: [Costs], moves: [Move]) {
  require are_exact_from(day, costs, 0), moves.size <= hours_per_day

  claim if plan.position_after(day, moves) is some(position) {
    can_reach(day, moves.size, position)
      and costs[0].value(day.start())
        <= plan.cost_of(day, moves) + costs[moves.size].value(position)
  }

  if moves.size > 0 { nothing_is_cheaper(day, costs, moves[..moves.size - 1]) }
}

// The search can't panic, because each table has a figure for every position that a step can lead
// to, and the figures are too small to overflow. An hour's fuel and penalties each fit in 32 bits.
spec fn most_from(hour: Int) -> Int { (hours_per_day - hour) * (1 << 33) }

spec fn are_bounded(hour: Int, row: [Int]) -> Bool {
  every cost in row { 0 <= cost <= most_from(hour) }
}

spec fn is_filled(day: Day, hour: Int, costs: Costs) -> Bool {
  costs.rows.size == set_count and every bits: u8 {
    if ApplianceSet { bits }.is_subset_of(may_be_done(day, hour)) {
      costs.rows[bits].size > day.household.battery.capacity and are_bounded(hour, costs.rows[bits])
    }
  }
}
