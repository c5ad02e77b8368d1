import ./samples { flat, flat_json }

// Returns the path of the field that's refused, once the sample has had this edit.
fn refused_field(original: Str, replacement: Str) -> Text? {
  _ = json.decode<Household>(flat_json.replace(original, replacement)) catch e { return e.path }
  none
}

test "a household reads back as it was written" {
  expect json.decode<Household>(json.encode(flat())) == flat()
}

test "energy is in whole units, within the limit" {
  for units in ["4.5", "-1", "101"] {
    expect refused_field(`"units_per_hour": 4`, "\"units_per_hour\": {units}")
      == "appliances[0].units_per_hour"
  }
}

test "a battery can start full, but no fuller" {
  expect refused_field(`"starting_charge": 8`, `"starting_charge": 20`) is none
  expect refused_field(`"starting_charge": 8`, `"starting_charge": 21`) == "battery"
}

test "an appliance's needs are in order, and may touch but not overlap" {
  expect refused_field(`"until": 6}`, `"until": 6}, {"from": 6, "until": 7}`) is none
  expect refused_field(`"until": 6}`, `"until": 6}, {"from": 5, "until": 7}`)
    == "appliances[1].needs"
  expect refused_field(`"from": 19`, `"from": 23`) == "appliances[2].needs[0]"
}

test "a household has 1 to 8 appliances, whose names differ" (count: u8) {
  listed = List.filled_by(count % 11, at => Appliance { ..flat().appliances[0], name: "{at}" })
  expect (Appliances.of(listed) is not none) == (1 <= count % 11 <= 8)
  expect refused_field(`"pump"`, `"freezer"`) == "appliances"
}

test "an outage pattern's ranges aren't empty" {
  expect refused_field(`"earliest": 9`, `"earliest": 19`) == "outage_patterns[1]"
  expect refused_field(`"shortest": 3`, `"shortest": 9`) == "outage_patterns[0]"
}
