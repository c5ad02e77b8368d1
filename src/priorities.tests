import ./plan
import ./samples { flat, flat_with_outage, freezer, lights, pump }

fn in_order(names: [Str]) -> Priorities { names.map(name => Priority { appliance: name }) }

fn ranked(priorities: Priorities) -> List<Ranked> {
  rank(flat().appliances, priorities) else panic("the test names each appliance")
}

// The move in an outage, when the freezer needs 4 units and the pump 9.
fn move_at(hour: Hour, charge: Units, priorities: Priorities) -> Move {
  choose_move(flat_with_outage(0, 24), hour, Position { charge }, ranked(priorities))
}

test "priorities name each appliance exactly once" {
  expect ranked(in_order(["lights", "freezer", "pump"])).map(each => each.place) == [2, 0, 1]
  expect rank(flat().appliances, in_order(["freezer", "pump"])) is none
  expect rank(flat().appliances, in_order(["freezer", "pump", "pump"])) is none
  expect rank(flat().appliances, in_order(["freezer", "pump", "kettle"])) is none
}

test "appliances are dropped from the end, until the rest fit" {
  freezer_first = in_order(["freezer", "pump", "lights"])
  expect move_at(0, 13, freezer_first).running == freezer.union(pump)
  expect move_at(0, 12, freezer_first).running == freezer
  expect move_at(0, 3, freezer_first).running.is_empty()
  expect move_at(0, 12, in_order(["pump", "freezer", "lights"])).running == pump
}

test "a small appliance doesn't run ahead of a large one that was dropped" {
  expect move_at(0, 8, in_order(["pump", "freezer", "lights"])).running.is_empty()
}

test "the generator starts only if it saves an appliance that may start it" {
  var priorities = in_order(["freezer", "pump", "lights"])
  priorities[1].may_start_generator = true
  expect move_at(0, 13, priorities) == Move { running: freezer.union(pump) }
  expect move_at(0, 3, priorities) == Move { runs_generator: true, running: freezer.union(pump) }
  expect move_at(0, 2, priorities) == Move {}
}

test "in an outage, a chore can wait for its last hour, stay off or spare the battery" {
  priorities: Priorities = [
    Priority { appliance: "pump", in_outage: :wait },
    Priority { appliance: "freezer", in_outage: :off },
    Priority { appliance: "lights", min_charge: 5 },
  ]

  expect move_at(4, 20, priorities).running.is_empty()
  expect move_at(5, 20, priorities).running == pump
  expect move_at(19, 4, priorities).running.is_empty()
  expect move_at(19, 5, priorities).running == lights

  // None of those holds anything back while there's public power.
  day = flat_with_outage(0, 0)
  expect plan.score(day, follow(day, ranked(priorities))).cost == 0
}

test "waiting for the power to return saves fuel" {
  day = flat_with_outage(0, 4)
  var priorities = in_order(["freezer", "pump", "lights"])
  priorities[1].may_start_generator = true
  expect plan.score(day, follow(day, ranked(priorities))).cost == 900
  priorities[1].in_outage = :wait
  expect plan.score(day, follow(day, ranked(priorities))).cost == 0
}
