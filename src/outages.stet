// Turns a host's outage patterns and a seed into the hours that have no public power.
import random
import ./household { hours_per_day, OutagePattern }

// For each hour, whether public power is off.
pub type Outages = [Bool; hours_per_day]

// Outages that overlap run together, and one that would pass midnight ends there.
pub fn draw(patterns: [OutagePattern], seed: u32) -> Outages {
  var outages: Outages = [false; hours_per_day], rng = random.new(seed)
  for pattern in patterns {
    // This uses only `below`, whose numbers stay the same from one release to the next, so that a
    // seed that was published goes on giving the same day.
    happens = rng.below(100) < pattern.percent
    start = pattern.earliest + rng.below(pattern.latest - pattern.earliest + 1)
    length = pattern.shortest + rng.below(pattern.longest - pattern.shortest + 1)
    if happens {
      for hour in start..min(start + length, hours_per_day) { outages[hour] = true }
    }
  }

  outages
}

pub fn hours_off(outages: Outages) -> List<Int> {
  List.filled_by(hours_per_day, hour => hour).filter(hour => outages[hour])
}
