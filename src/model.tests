// A slow, plain model of the game, written from its rules in words. It lists each chore, and calls
// none of the code that it checks.
import random { Rng }
import ./day { Day }
import ./hindsight
import ./household { Appliance, Battery, Generator, Household, Need }
import ./outages { Outages }
import ./plan { HourReport }
import ./priorities { InOutage, Priorities, Priority }

data Chore { appliance: Appliance, first_hour: Int, last_hour: Int }

fn chores_of(home: Household) -> List<Chore> {
  var chores = List<Chore>()
  for appliance in home.appliances {
    for need in appliance.needs {
      var first_hour: Int = need.from
      while first_hour < need.until {
        end = min(first_hour + (need.once_every else 24), need.until)
        chores.push(Chore { appliance, first_hour, last_hour: end - 1 })
        first_hour = end
      }
    }
  }

  chores
}

// `undone` has the chores that are neither done nor missed yet.
data Situation { hour: Int, charge: Int, undone: List<Chore> }

fn start_of(home: Household) -> Situation {
  Situation { hour: 0, charge: home.battery.starting_charge, undone: chores_of(home) }
}

// Runs the named appliances for an hour. Returns what that costs, or none if it can't be done.
fn live_hour(home: Household, off: Outages, edit now: Situation, fuel: Bool, ran: [Text]) -> Int? {
  hour = now.hour
  if fuel and not off[hour] { return none }

  var energy = now.charge, cost = 0
  if not off[hour] { energy += home.public_units_per_hour }
  if fuel {
    energy += home.generator.units_per_hour
    cost += home.generator.fuel_per_hour
  }

  for name in ran {
    at = try now.undone.find_where(
      chore => chore.appliance.name == name and chore.first_hour <= hour
    )
    energy -= now.undone.remove(at).appliance.units_per_hour
  }

  if energy < 0 { return none }

  cost += now.undone.filter(chore => chore.last_hour == hour).sum(chore => chore.appliance.penalty)
  now.undone.retain(chore => chore.last_hour > hour)
  now.charge = min(energy, home.battery.capacity)
  now.hour += 1
  cost
}

// Tries everything that could be switched on in each hour.
fn least_cost(home: Household, off: Outages) -> Int {
  var choices: List<List<Text>> = [[]]
  for appliance in home.appliances { choices += choices.map(names => names + [appliance.name]) }

  var reached = Map.of_pairs([(start_of(home), 0)])
  for _ in 0..24 {
    var next = Map<Situation, Int>()
    for situation, spent in reached {
      for names in choices {
        for fuel in [false, true] {
          var after = copy situation
          cost = spent + (live_hour(home, off, edit after, fuel, names) else continue)
          next[after] = min(cost, next.get(after) else cost)
        }
      }
    }

    reached = next
  }

  reached.values().min() else panic("running nothing is always possible")
}

// Lives through the hours that were reported, and returns their score.
fn audit(home: Household, off: Outages, hours: [HourReport]) -> plan.Score {
  var now = start_of(home), cost = 0, fuel_spent = 0, chores_missed = chores_of(home).size
  for report in hours {
    expect (report.source is :public) == not off[report.hour]
    expect report.missed
      == now.undone
        .filter(chore => chore.last_hour == now.hour and not report.ran.has(chore.appliance.name))
        .map(chore => chore.appliance.name)

    fuel = report.source is :generator
    cost += live_hour(home, off, edit now, fuel, report.ran) else panic("an impossible hour")
    if fuel { fuel_spent += home.generator.fuel_per_hour }
    chores_missed -= report.ran.size
    expect report.charge == now.charge
  }

  expect now.hour == 24
  plan.Score { fuel_spent, chores_missed, penalties: cost - fuel_spent, cost }
}

// Drops appliances from the end of the list until the rest fit.
fn after_dropping(home: Household, asking: [Priority], supply: Int) -> List<Text> {
  var names = asking.map(priority => priority.appliance)
  while home.appliances.filter(each => names.has(each.name)).sum(each => each.units_per_hour)
      > supply {
    _ = names.pop()
  }

  names
}

// Whether the generator ran in an hour, and the appliances that did, in the host's order.
data Switched { fuel: Bool, ran: List<Text> }

// The day that a player's priorities should give.
fn expected_hours(home: Household, off: Outages, chosen: Priorities) -> List<Switched> {
  var now = start_of(home), hours = List<Switched>()
  for hour in 0..24 {
    asking = chosen.filter(priority => {
      chore = now.undone.first_where(
        each => each.appliance.name == priority.appliance and each.first_hour <= hour
      ) else return false
      if not off[hour] { return true }
      now.charge >= priority.min_charge
        and (priority.in_outage is :run
          or (priority.in_outage is :wait and chore.last_hour == hour))
    })

    from_wires = if off[hour] { 0 } else { home.public_units_per_hour }
    unfueled = after_dropping(home, asking, now.charge + from_wires)
    fueled = after_dropping(home, asking, now.charge + home.generator.units_per_hour)
    fuel = off[hour]
      and asking.any(
        each => each.may_start_generator
          and fueled.has(each.appliance)
          and not unfueled.has(each.appliance)
      )

    kept = if fuel { fueled } else { unfueled }
    ran = home.appliances.map(each => each.name).filter(name => kept.has(name))
    _ = live_hour(home, off, edit now, fuel, ran) else panic("an impossible hour")
    hours.push(Switched { fuel, ran })
  }

  hours
}

// The most that a drawn household has of each thing.
data Scale { appliances: Int, load: Int, units: Int, naira: Int, stretch: Int, min_charge: Int }

// These numbers are small and close together, so that supply often falls short and costs often tie.
const small = Scale { appliances: 3, load: 6, units: 8, naira: 8, stretch: 5, min_charge: 2 }

// These are the game's limits. With light loads, all eight appliances can run at once.
const heavy = Scale {
  appliances: 8,
  load: 100,
  units: 100,
  naira: 1_000_000,
  stretch: 24,
  min_charge: 100,
}

const light = Scale { ..heavy, load: 20, stretch: 5, min_charge: 20 }

fn some_household(edit rng: Rng, scale: Scale = small) -> Household {
  var appliances = List<Appliance>()
  for number in 0..rng.between(1, scale.appliances) {
    var needs = List<Need>(), from = rng.below(12)
    while from < 24 and rng.below(8) > 0 {
      until = rng.between(from + 1, 24)
      once_every = household.HourCount.of(rng.between(0, scale.stretch))
      needs.push(Need { from, until, once_every })
      from = until + rng.below(4)
    }

    appliances.push(Appliance {
      name: "{number}",
      units_per_hour: rng.between(0, scale.load),
      penalty: rng.between(0, scale.naira),
      needs,
    })
  }

  capacity = rng.between(0, scale.units)
  Household {
    name: "home",
    public_units_per_hour: rng.between(0, scale.units),
    battery: Battery { capacity, starting_charge: rng.below(capacity + 1) },
    generator: Generator {
      units_per_hour: rng.between(0, scale.units),
      fuel_per_hour: rng.between(0, scale.naira),
    },
    appliances,
    outage_patterns: [],
  }
}

fn some_outages(edit rng: Rng) -> Outages {
  var off = [false; 24]
  percent = rng.below(120)
  for hour in 0..24 { off[hour] = rng.below(100) < percent }
  off
}

fn some_priorities(edit rng: Rng, home: Household, scale: Scale = small) -> Priorities {
  var chosen = List<Priority>()
  for appliance in rng.sample(home.appliances, home.appliances.size) {
    chosen.push(Priority {
      appliance: appliance.name,
      in_outage: InOutage.all[rng.below(3)],
      min_charge: rng.between(0, scale.min_charge),
      may_start_generator: rng.below(2) == 0,
    })
  }

  chosen
}

test "the hindsight plan can be lived through, and costs the least that anything does" (seed: u32) {
  var rng = random.new(seed)
  (home, off) = (some_household(edit rng), some_outages(edit rng))
  day = Day(home, off)
  best = hindsight.cheapest_plan(day)
  expect plan.score(day, best) == audit(home, off, plan.report_hours(day, best))
  expect plan.score(day, best).cost == least_cost(home, off)
}

test "running nothing costs the penalties of all the household's chores" (seed: u32) {
  var rng = random.new(seed)
  home = some_household(edit rng, heavy)
  expect plan.idle_cost(home) == chores_of(home).sum(chore => chore.appliance.penalty)
}

test "a player's day can be lived through, and never beats hindsight" (seed: u32) {
  var rng = random.new(seed)
  (home, off) = (some_household(edit rng), some_outages(edit rng))
  day = Day(home, off)
  ranking = priorities.rank(home.appliances, some_priorities(edit rng, home)) else panic("ranked")
  played = priorities.follow(day, ranking)
  expect plan.score(day, played) == audit(home, off, plan.report_hours(day, played))
  expect plan.score(day, played).cost >= plan.score(day, hindsight.cheapest_plan(day)).cost
}

fn expect_day_as_modeled(home: Household, off: Outages, chosen: Priorities) {
  day = Day(home, off)
  ranking = priorities.rank(home.appliances, chosen) else panic("ranked")
  report = plan.report(day, priorities.follow(day, ranking))
  expect report.hours.map(hour => Switched { fuel: hour.source is :generator, ran: hour.ran })
    == expected_hours(home, off, chosen)
  expect report.score == audit(home, off, report.hours)
}

test "a player's day is the one that their priorities should give, at any size" (seed: u32) {
  var rng = random.new(seed)
  for scale in [small, light, heavy] {
    (home, off) = (some_household(edit rng, scale), some_outages(edit rng))
    expect_day_as_modeled(home, off, some_priorities(edit rng, home, scale))
  }
}

// The model's search is too slow at this size, so that nothing is cheaper is left to the proof.
test "with 8 appliances and a battery of 100, both days can be lived through" (seed: u32) {
  set_time_limit(120s)
  var rng = random.new(seed)
  scale = if rng.below(2) == 0 { light } else { heavy }
  var home = some_household(edit rng, scale)
  while home.appliances.size < 8 { home = some_household(edit rng, scale) }
  home.battery.capacity = 100

  (off, chosen) = (some_outages(edit rng), some_priorities(edit rng, home, scale))
  expect_day_as_modeled(home, off, chosen)

  day = Day(home, off)
  best = plan.report(day, hindsight.cheapest_plan(day))
  expect best.score == audit(home, off, best.hours)

  ranking = priorities.rank(home.appliances, chosen) else panic("ranked")
  expect plan.score(day, priorities.follow(day, ranking)).cost >= best.score.cost
}

test "a player's moves don't depend on outages that are still to come" (seed: u32) {
  var rng = random.new(seed)
  (home, off) = (some_household(edit rng), some_outages(edit rng))
  ranking = priorities.rank(home.appliances, some_priorities(edit rng, home)) else panic("ranked")
  fork = rng.below(24)
  var other = some_outages(edit rng)
  for hour in 0..fork { other[hour] = off[hour] }
  expect priorities.follow(Day(home, off), ranking)[..fork]
    == priorities.follow(Day(home, other), ranking)[..fork]
}
