// Sample values that several modules' tests share.
import json
import ./appliance_set { ApplianceSet }
import ./day { Day }
import ./household { Household, hours_per_day }
import ./priorities { Priorities }

pub const flat_json = """
  \{
    "name": "A flat in Surulere",
    "public_units_per_hour": 12,
    "battery": \{"capacity": 20, "starting_charge": 8},
    "generator": \{"units_per_hour": 10, "fuel_per_hour": 900},
    "appliances": [
      \{"name": "freezer", "units_per_hour": 4, "penalty": 1500,
        "needs": [\{"from": 0, "until": 24, "once_every": 3}]},
      \{"name": "pump", "units_per_hour": 9, "penalty": 2000, "needs": [\{"from": 0, "until": 6}]},
      \{"name": "lights", "units_per_hour": 1, "penalty": 300,
        "needs": [\{"from": 19, "until": 23, "once_every": 1}]}
    ],
    "outage_patterns": [
      \{"percent": 70, "earliest": 0, "latest": 2, "shortest": 3, "longest": 8},
      \{"percent": 90, "earliest": 9, "latest": 18, "shortest": 6, "longest": 14}
    ]
  }
  """

// Priorities that wait for the power, and buy fuel only when a chore would be missed.
pub const careful_json = """
  [
    \{"appliance": "pump", "in_outage": "wait", "may_start_generator": true},
    \{"appliance": "freezer", "in_outage": "wait", "may_start_generator": true},
    \{"appliance": "lights", "min_charge": 1}
  ]
  """

// Priorities that leave everything off in an outage.
pub const frugal_json = """
  [
    \{"appliance": "lights", "in_outage": "off"},
    \{"appliance": "freezer", "in_outage": "off"},
    \{"appliance": "pump", "in_outage": "off"}
  ]
  """

pub fn careful() -> Priorities { json.decode<Priorities>(careful_json) }

pub fn flat() -> Household { json.decode<Household>(flat_json) }

// The sample household, on a day when public power is off from `from` until `until`.
pub fn flat_with_outage(from: Int, until: Int) -> Day {
  var outages = [false; hours_per_day]
  for hour in from..until { outages[hour] = true }
  Day(flat(), outages)
}

pub const freezer = ApplianceSet { bits: 1 }
pub const pump = ApplianceSet { bits: 2 }
pub const lights = ApplianceSet { bits: 4 }

// The power is always off in hour 0 alone. Hindsight buys fuel for 300, and a day with both of the
// fridge's chores missed costs 1,000.
pub const kiosk_json = """
  \{"name": "A kiosk", "public_units_per_hour": 10,
   "battery": \{"capacity": 0, "starting_charge": 0},
   "generator": \{"units_per_hour": 10, "fuel_per_hour": 300},
   "appliances": [\{"name": "fridge", "units_per_hour": 5, "penalty": 500,
     "needs": [\{"from": 0, "until": 2, "once_every": 1}]}],
   "outage_patterns": [\{"percent": 100, "earliest": 0, "latest": 0, "shortest": 1, "longest": 1}]}
  """

// Priorities for the kiosk, which cost 300 and 500 a day. They're written as the server writes
// them.
pub const fueled =
  `[{"appliance":"fridge","in_outage":"run","min_charge":0,"may_start_generator":true}]`

pub const unfueled =
  `[{"appliance":"fridge","in_outage":"run","min_charge":0,"may_start_generator":false}]`
