import ./samples { flat, flat_with_outage, freezer, lights, pump }

fn due_hours(day: Day, appliance: ApplianceSet) -> List<Int> {
  List
    .filled_by(hours_per_day, hour => hour)
    .filter(hour => appliance.is_subset_of(day.chores[hour].due))
}

test "a need is cut into stretches, of which the last may be short" {
  day = flat_with_outage(0, 0)
  expect due_hours(day, freezer) == [2, 5, 8, 11, 14, 17, 20, 23]
  expect due_hours(day, pump) == [5]
  expect due_hours(day, lights) == [19, 20, 21, 22]

  var uneven = flat()
  uneven.appliances[0].needs = [household.Need { from: 1, until: 9, once_every: 3 }]
  expect due_hours(Day(uneven, day.outages), freezer) == [3, 6, 8]
}

test "spare public power charges the battery, until it's full" {
  day = flat_with_outage(0, 0)
  expect day.step(0, Position { charge: 3 }, Move { running: freezer })?.next.charge == 11
  expect day.step(0, Position { charge: 19 }, Move { running: freezer })?.next.charge == 20
}

test "the battery can be emptied, but not overdrawn" {
  day = flat_with_outage(0, 24)
  expect day.step(0, Position { charge: 9 }, Move { running: pump })?.next.charge == 0
  expect day.step(0, Position { charge: 8 }, Move { running: pump }) is none
}

test "the generator costs its fuel, and runs only in an outage" {
  day = flat_with_outage(0, 1)
  move = Move { runs_generator: true, running: pump }
  expect day.step(0, Position { charge: 0 }, move)
    == Step { next: Position { charge: 1, done: pump }, missed: ApplianceSet {}, cost: 900 }
  expect day.step(1, Position { charge: 0 }, move) is none
}

test "a chore is missed in its last hour, unless it's been done" {
  day = flat_with_outage(0, 0)
  expect day.step(4, day.start(), Move {})?.cost == 0
  expect day.step(5, day.start(), Move {})?.cost == 3500
  expect day.step(5, Position { charge: 0, done: pump }, Move {})?.missed == freezer
  expect day.step(5, day.start(), Move { running: freezer.union(pump) })?.cost == 0
}

test "an appliance runs only for a chore that's waiting" {
  day = flat_with_outage(0, 0)
  expect day.step(0, day.start(), Move { running: lights }) is none
  expect day.step(1, Position { charge: 8, done: pump }, Move { running: pump }) is none
}
