import ./household { Hour, HourCount }
import ./samples { flat }

fn certain(start: Hour, length: HourCount) -> OutagePattern {
  OutagePattern { percent: 100, earliest: start, latest: start, shortest: length, longest: length }
}

test "outages run together, and end at midnight" (seed: u32) {
  patterns = [certain(22, 9), certain(3, 2), certain(4, 2)]
  expect hours_off(draw(patterns, seed)) == [3, 4, 5, 22, 23]
}

test "with no chance of an outage, the power stays on" (seed: u32) {
  expect hours_off(draw([OutagePattern { ..certain(0, 24), percent: 0 }], seed)) == []
  expect hours_off(draw([], seed)) == []
}

test "a pattern happens as often as it says, with every start and length that it allows" {
  pattern = OutagePattern { percent: 30, earliest: 4, latest: 6, shortest: 2, longest: 3 }
  var seen = Set<(Int, Int)>(), count = 0
  for seed in 0..2000 {
    hours = hours_off(draw([pattern], u32(seed)))
    seen.add((hours.first() else continue, hours.size))
    count += 1
  }

  expect 540 < count < 660
  expect seen.keys().sorted() == [(4, 2), (4, 3), (5, 2), (5, 3), (6, 2), (6, 3)]
}

test "a published seed goes on giving the same day" {
  expect hours_off(draw(flat().outage_patterns, 1)) == [15, 16, 17, 18, 19, 20, 21]
}
