import ./samples { flat_with_outage, freezer, pump }

test "doing nothing misses every chore" {
  penalties = 8 * 1500 + 2000 + 4 * 300
  expect score(flat_with_outage(0, 0), idle())
    == Score { fuel_spent: 0, chores_missed: 13, penalties, cost: penalties }
}

test "a score and its hours show the fuel, the chores and the battery" {
  day = flat_with_outage(0, 4)
  var plan = idle()
  plan[1] = Move { runs_generator: true, running: freezer.union(pump) }
  expect score(day, plan)
    == Score { fuel_spent: 900, chores_missed: 11, penalties: 11_700, cost: 12_600 }

  hours = report_hours(day, plan)
  expect hours[..6].map(hour => hour.charge) == [8, 5, 5, 5, 17, 20]
  expect hours[0].source is :battery and hours[1].source is :generator
  expect hours[1].ran == ["freezer", "pump"]
  expect hours[5]
    == HourReport { hour: 5, source: :public, ran: [], missed: ["freezer"], charge: 20 }
}
