// One household on one day, and what a move does to it in an hour. Players' plans and the hindsight
// plan all go through `Day.step`, so they meet the same outages under the same rules.
import ./appliance_set { ApplianceSet, Place, set_count }
import ./household { Appliance, Hour, Household, Need, Units, hours_per_day, max_appliances }
import ./outages { Outages }
import ./stretches

// What's switched on for an hour.
pub data Move { runs_generator: Bool = false, running: ApplianceSet = ApplianceSet {} }

// All that one hour passes on to the next. `done` has the appliances that have already run in a
// stretch that isn't over yet.
pub data Position { charge: Units, done: ApplianceSet = ApplianceSet {} }

// What came of a move. `missed` has the appliances whose chores ran out of time in that hour.
pub data Step { next: Position, missed: ApplianceSet, cost: Size }

// The appliances that are in one of their stretches in an hour, and those whose stretch ends with
// it.
pub data Chores { open: ApplianceSet = ApplianceSet {}, due: ApplianceSet = ApplianceSet {} }

// What a set of appliances uses in an hour, and what it costs to miss one chore of each.
pub data Totals { load: u32 = 0, penalty: u32 = 0 }

pub type Day {
  pub readonly household: Household,
  pub readonly outages: Outages,
  pub readonly chores: [Chores; hours_per_day],
  pub readonly totals: [Totals; set_count],
}
  claim every bits: u8 {
    @totals[bits].load == units_used(@household.appliances, ApplianceSet { bits })
  }
  claim every bits: u8 {
    @totals[bits].penalty == penalties_for(@household.appliances, ApplianceSet { bits })
  }
  claim is_timetable(@household.appliances, @chores)

// What the appliances in `set` use in an hour, by the host's own figures.
pub spec fn units_used(appliances: [Appliance], set: ApplianceSet) -> Int {
  claim result >= 0 and (result == 0 or not set.is_empty())

  last = appliances.last() else return 0
  place = appliances.size - 1
  is_on = place < max_appliances and set.has(place)
  units_used(appliances[..place], set) + if is_on { last.units_per_hour } else { 0 }
}

// What it costs to miss one chore of each appliance in `set`, by the host's own figures.
pub spec fn penalties_for(appliances: [Appliance], set: ApplianceSet) -> Int {
  last = appliances.last() else return 0
  place = appliances.size - 1
  is_missed = place < max_appliances and set.has(place)
  penalties_for(appliances[..place], set) + if is_missed { last.penalty } else { 0 }
}

// Each hour has just the chores that the host's needs give.
pub spec fn is_timetable(appliances: [Appliance], by_hour: [Chores; hours_per_day]) -> Bool {
  every hour: Hour {
    every place: Place {
      by_hour[hour].open.has(place)
          == (place < appliances.size and stretches.is_open(appliances[place].needs, hour))
        and by_hour[hour].due.has(place)
          == (place < appliances.size and stretches.is_due(appliances[place].needs, hour))
    }
  }
}

pub fn Day.new(take household: Household, outages: Outages) -> Day {
  claim never panics
  claim terminates
  claim result.household == household and result.outages == outages

  var totals = [Totals {}; set_count]
  for bits in 0..set_count {
    totals[bits] = totals_of(household.appliances, ApplianceSet { bits: u8(bits) })
  }

  chores = chores_by_hour(household.appliances)
  Day { household, outages, chores, totals }
}

fn totals_of(appliances: household.Appliances, set: ApplianceSet) -> Totals {
  claim result.load == units_used(appliances, set)
  claim result.penalty == penalties_for(appliances, set)

  var totals = Totals {}
  for place, appliance in appliances {
    if set.has(place) {
      totals.load += u32(appliance.units_per_hour)
      totals.penalty += u32(appliance.penalty)
    }
  }

  totals
}

fn chores_by_hour(appliances: household.Appliances) -> [Chores; hours_per_day] {
  claim is_timetable(appliances, result)

  var by_hour = [Chores {}; hours_per_day]
  for place, appliance in appliances {
    invariant is_timetable(appliances[..place], by_hour)

    for at, need in appliance.needs {
      invariant every hour: Hour {
        every other: Place {
          spec needs = if other < place {
            appliances[other].needs[..]
          } else if other == place {
            appliance.needs[..at]
          } else {
            []
          }

          by_hour[hour].open.has(other) == stretches.is_open(needs, hour)
            and by_hour[hour].due.has(other) == stretches.is_due(needs, hour)
        }
      }

      add_chores(edit by_hour, place, need)
    }
  }

  by_hour
}

fn add_chores(edit by_hour: [Chores; hours_per_day], place: Place, need: Need) {
  claim every hour: Hour {
    spec was = (old by_hour)[hour]
    spec is_open = stretches.covers(need, hour)
    spec is_due = is_open and stretches.last_hour(need, hour) == hour
    by_hour[hour].open == (if is_open { was.open.plus(place) } else { was.open })
      and by_hour[hour].due == (if is_due { was.due.plus(place) } else { was.due })
  }

  stretch = need.once_every else hours_per_day
  for hour in need.from..need.until {
    edit chores = by_hour[hour]
    chores.open = chores.open.plus(place)
    if hour + 1 == need.until or (hour + 1 - need.from) % stretch == 0 {
      chores.due = chores.due.plus(place)
    }
  }
}

pub fn Day.start(self) -> Position { Position { charge: @household.battery.starting_charge } }

pub fn Day.load(self, set: ApplianceSet) -> Int { @totals[set.bits].load }

pub fn Day.penalty(self, missed: ApplianceSet) -> Int { @totals[missed.bits].penalty }

// The appliances that have a chore which could be done in this hour.
pub fn Day.pending(self, hour: Hour, position: Position) -> ApplianceSet {
  @chores[hour].open.without(position.done)
}

// The appliances whose stretch goes on after this hour.
pub fn Day.continuing(self, hour: Hour) -> ApplianceSet {
  @chores[hour].open.without(@chores[hour].due)
}

// All the energy that an hour can use: the battery's, and what the wires or the generator bring.
pub fn Day.supply(self, hour: Hour, position: Position, runs_generator: Bool) -> Int {
  if not @outages[hour] { return position.charge + @household.public_units_per_hour }
  position.charge + if runs_generator { @household.generator.units_per_hour } else { 0 }
}

// Returns none if the move can't be made. The house is on public power or on the generator, and
// never on both. What's left of the supply stays in the battery, as far as there's room.
pub inline fn Day.step(self, hour: Hour, position: Position, move: Move) -> Step? {
  pending = @pending(hour, position)
  left = @supply(hour, position, move.runs_generator) - @load(move.running)
  if left < 0 or not move.running.is_subset_of(pending) { return none }
  if move.runs_generator and not @outages[hour] { return none }

  next = Position {
    charge: min(left, @household.battery.capacity),
    done: position.done.union(move.running).intersection(@continuing(hour)),
  }

  missed = pending.without(move.running).intersection(@chores[hour].due)
  fuel = if move.runs_generator { @household.generator.fuel_per_hour } else { 0 }
  Step { next, missed, cost: fuel + @penalty(missed) }
}

// The battery begins with the host's starting charge, and stays between empty and full. It gains
// just what came in and wasn't used, unless that would overfill it, and nothing comes over the
// wires in an outage.
pub proof fn energy_is_accounted_for(day: Day, hour: Hour, position: Position, move: Move) {
  spec home = day.household
  spec from_wires = if day.outages[hour] { 0 } else { home.public_units_per_hour }
  spec from_generator = if move.runs_generator { home.generator.units_per_hour } else { 0 }
  spec left =
    position.charge + from_wires + from_generator - units_used(home.appliances, move.running)

  claim day.start().charge == home.battery.starting_charge
  claim 0 <= day.start().charge <= home.battery.capacity
  claim if day.step(hour, position, move) is some(step) {
    0 <= step.next.charge <= home.battery.capacity
      and step.next.charge == min(left, home.battery.capacity)
  }
}
