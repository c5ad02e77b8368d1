import ./plan
import ./samples { flat, flat_with_outage }

fn least_cost(day: Day) -> Int { plan.score(day, cheapest_plan(day)).cost }

test "with public power all day, nothing is spent or missed" {
  expect least_cost(flat_with_outage(0, 0)) == 0
}

test "the pump waits for power that returns before dawn" {
  day = flat_with_outage(0, 5)
  hours = plan.report_hours(day, cheapest_plan(day))
  expect least_cost(day) == 0 and hours[5].ran.has("pump")
}

// The chores take 45 units. The battery has 8, and each 10 more cost 900. Three hours of fuel leave
// it 7 short, which costs more in penalties than a fourth hour does.
test "with no public power, it buys just enough fuel" {
  day = flat_with_outage(0, 24)
  expect plan.score(day, cheapest_plan(day))
    == plan.Score { fuel_spent: 3600, chores_missed: 0, penalties: 0, cost: 3600 }
}

test "a chore is missed if that's cheaper than its fuel" {
  var dear = flat()
  dear.generator.fuel_per_hour = 50_000
  day = Day(dear, [true; hours_per_day])

  // The battery's 8 units are best spent on the freezer, twice.
  expect plan.score(day, cheapest_plan(day))
    == plan.Score { fuel_spent: 0, chores_missed: 11, penalties: 12_200, cost: 12_200 }
}
