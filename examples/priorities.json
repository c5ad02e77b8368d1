{
  "priorities": [
    {"appliance": "lights", "may_start_generator": true},
    {"appliance": "freezer", "in_outage": "wait", "may_start_generator": true},
    {"appliance": "pump", "in_outage": "wait", "may_start_generator": true},
    {"appliance": "television", "min_charge": 10},
    {"appliance": "fan", "min_charge": 16},
    {"appliance": "iron", "in_outage": "off"}
  ]
}
