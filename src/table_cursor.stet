// The cursor of a season's table, which one page gives as `next` and the following one takes as
// `from`. Clients may hold either of two forms:
//
//     DAYS_COST.PLAYER   what's written now, as in 5_600.m0668a13e096ffe901b625eaa77b147d4
//     COST.PLAYER        what releases before `table_changed` wrote
//
// COST and PLAYER are the `Place` of the page's last row. That's a place and not a count of rows,
// so that nobody is skipped when a player leaves. DAYS is the `DaySet` that counted then, as a
// decimal number. No place moves while the same days count.
import time { Date }

// A cost and a player's id, which settles the order of a tie.
pub type Place = (Int, Text)

// Some of a season's days, with a bit for each. The lowest bit is its first day.
pub data DaySet { bits: Int }

// Where a page begins. After a `stale` cursor, its reader has to start again.
pub type Start = top | after(Place) | stale

type Cursor = with_days(DaySet, Place) | without_days(Place)

// server/members makes each id from an "m" and 32 hex digits.
const member_id_size = 1 + 32

// No date may be given twice.
pub fn DaySet.new(first_day: Date, dates: [Date]) -> DaySet {
  DaySet { bits: dates.sum(date => 1 << (date.day_number() - first_day.day_number())) }
}

pub fn write(counted_days: DaySet, last: Place) -> Text {
  (cost, player) = last
  "{counted_days.bits}_{cost}.{player}"
}

fn parse(text: Str) -> Cursor? {
  (numbers, player) = text.cut('.')
  match numbers.cut('_') {
    (days, some(cost)) => {
      :with_days(DaySet { bits: try days.to_int() }, (try cost.to_int(), try player))
    }
    (cost, none) => :without_days((try cost.to_int(), try player))
  }
}

pub fn start_from(text: Str, counted_days: DaySet) -> Start {
  cursor = parse(text) else return :top  // as in other lists
  match cursor {
    :with_days(days, place) => if days == counted_days { :after(place) } else { :stale }

    // One that a release really wrote has a whole id, and can't say whether the same days count.
    // Any other is garbled, and is just taken as a place.
    :without_days((_, player)) if player.size == member_id_size => :stale
    :without_days(place) => :after(place)
  }
}
