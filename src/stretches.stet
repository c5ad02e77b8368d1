// What a host's needs mean, for claims to use. None of this is built into the program, and it
// shares no code with the timetable that a `Day` works out.
import ./household { Need, hours_per_day }

pub spec fn covers(need: Need, hour: Int) -> Bool { need.from <= hour < need.until }

spec fn stretch_length(need: Need) -> Int { need.once_every else need.until - need.from }

// A need is cut into stretches from its start, and the last of them may be short. These are the
// first and last hours of the one that `hour` is in.
pub spec fn first_hour(need: Need, hour: Int) -> Int {
  hour - (hour - need.from) % stretch_length(need)
}

pub spec fn last_hour(need: Need, hour: Int) -> Int {
  min(first_hour(need, hour) + stretch_length(need), need.until) - 1
}

pub spec fn is_open(needs: [Need], hour: Int) -> Bool {
  any need in needs { covers(need, hour) }
}

pub spec fn is_due(needs: [Need], hour: Int) -> Bool {
  any need in needs { covers(need, hour) and last_hour(need, hour) == hour }
}
