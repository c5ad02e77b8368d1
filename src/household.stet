// A household as its host describes it. These types check every limit as they're read, so the rest
// of the program only meets households that can be played.
import json { Json }

pub const hours_per_day = 24

// These two bound the search for the hindsight plan, which tries every battery level with every set
// of appliances.
pub const max_appliances = 8
pub const max_units = 100

// An hour of the day is named by when it begins, so hour 5 is from 05:00 to 06:00.
pub type Hour = Int where 0 <= it < hours_per_day
pub type HourCount = Int where 1 <= it <= hours_per_day

// Energy, which is always counted in whole units.
pub type Units = Int where 0 <= it <= max_units
pub type Naira = Int where 0 <= it <= 1_000_000
pub type Percent = Int where 0 <= it <= 100
pub type Name = Text where 1 <= it.char_count() <= 60

// Every day begins with `starting_charge` in the battery.
pub data Battery { capacity: Units, starting_charge: Units }
  where starting_charge <= capacity, "can't start with more than its capacity"

// A running generator burns the same fuel however little of its output is used.
pub data Generator { units_per_hour: Units, fuel_per_hour: Naira }

// The hours from `from` up to, but not including, `until`. They're cut into stretches of
// `once_every` hours, or else are one stretch. Each stretch is a chore, which is done by running
// the appliance for any one of its hours.
pub data Need { from: Hour, until: HourCount, once_every: HourCount? = none }
  where from < until, "`from` has to be before `until`"

pub type Needs = List<Need> where are_in_order(it), "must be in order of time, and not overlap"

fn are_in_order(needs: [Need]) -> Bool {
  for at in 1..needs.size {
    if needs[at].from < needs[at - 1].until { return false }
  }

  true
}

// `penalty` is what each missed chore costs.
pub data Appliance { name: Name, units_per_hour: Units, penalty: Naira, needs: Needs }

pub type Appliances = List<Appliance>
  where 1 <= it.size <= max_appliances and have_distinct_names(it),
    "must be 1 to 8 appliances, each with a name of its own"

fn have_distinct_names(appliances: [Appliance]) -> Bool {
  Set.of(appliances.map(appliance => appliance.name)).size == appliances.size
}

// With a chance of `percent`, public power fails at an hour from `earliest` to `latest`, and stays
// off for `shortest` to `longest` hours.
pub data OutagePattern {
  percent: Percent,
  earliest: Hour,
  latest: Hour,
  shortest: HourCount,
  longest: HourCount,
}
  where earliest <= latest and shortest <= longest,
    "`earliest` can't be after `latest`, nor `shortest` more than `longest`"

pub type OutagePatterns = List<OutagePattern> where it.size <= 48, "must be at most 48 patterns"

pub data Household {
  name: Name,
  public_units_per_hour: Units,
  battery: Battery,
  generator: Generator,
  appliances: Appliances,
  outage_patterns: OutagePatterns,
}

pub Household is Json
