const player = "m0668a13e096ffe901b625eaa77b147d4"
const first_day = Date { year: 2027, month: 3, day: 2 }
const first_and_third = DaySet(first_day, [first_day, Date { ..first_day, day: 4 }])

test "a cursor is written as its days, its cost and its player" {
  expect write(first_and_third, (600, player)) == "5_600.{player}"
}

test "a cursor leads to its place just while the same days count" (
  written: DaySet,
  other: DaySet,
  place: Place,
) {
  expect start_from(write(written, place), written) == :after(place)
  expect other == written or start_from(write(written, place), other) is :stale
}

test "a cursor with no days is stale, unless no release could have written it" {
  expect start_from("600.{player}", first_and_third) is :stale
  expect start_from("600.x", first_and_third) == :after((600, "x"))
}

test "a cursor that can't be read starts from the top" {
  expect start_from(each("", "x", "600", "5_600", "x_600.y", "5_x.y"), first_and_third) is :top
}
