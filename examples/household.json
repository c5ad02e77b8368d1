{
  "name": "A flat in Surulere",
  "public_units_per_hour": 14,
  "battery": {"capacity": 30, "starting_charge": 10},
  "generator": {"units_per_hour": 14, "fuel_per_hour": 1200},
  "appliances": [
    {"name": "freezer", "units_per_hour": 5, "penalty": 1500,
     "needs": [{"from": 0, "until": 24, "once_every": 3}]},
    {"name": "pump", "units_per_hour": 10, "penalty": 2500,
     "needs": [{"from": 0, "until": 6}]},
    {"name": "lights", "units_per_hour": 1, "penalty": 400,
     "needs": [{"from": 5, "until": 7, "once_every": 1}, {"from": 19, "until": 23, "once_every": 1}]},
    {"name": "fan", "units_per_hour": 2, "penalty": 150,
     "needs": [{"from": 0, "until": 5, "once_every": 1}, {"from": 13, "until": 17, "once_every": 1}]},
    {"name": "iron", "units_per_hour": 9, "penalty": 600,
     "needs": [{"from": 6, "until": 20}]},
    {"name": "television", "units_per_hour": 3, "penalty": 200,
     "needs": [{"from": 19, "until": 22, "once_every": 1}]}
  ],
  "outage_patterns": [
    {"percent": 75, "earliest": 0, "latest": 1, "shortest": 3, "longest": 9},
    {"percent": 80, "earliest": 6, "latest": 12, "shortest": 4, "longest": 10},
    {"percent": 90, "earliest": 15, "latest": 19, "shortest": 3, "longest": 9}
  ]
}
