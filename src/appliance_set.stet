// A set of a household's appliances, each of which is known by its place in the host's list.
import ./household { max_appliances }

pub type Place = Int where 0 <= it < max_appliances

// How many different sets there are. A set's `bits` can index a table of this size.
pub const set_count = 256

pub data ApplianceSet { bits: u8 = 0 }

pub fn ApplianceSet.has(self, place: Place) -> Bool { ((@bits >> place) & 1) == 1 }

pub fn ApplianceSet.size(self) -> Int { @bits.count_ones() }

pub fn ApplianceSet.is_empty(self) -> Bool { @bits == 0 }

pub fn ApplianceSet.is_subset_of(self, other: ApplianceSet) -> Bool { (@bits & ~other.bits) == 0 }

pub fn ApplianceSet.plus(self, place: Place) -> ApplianceSet {
  ApplianceSet { bits: @bits | (u8(1) << place) }
}

pub fn ApplianceSet.union(self, other: ApplianceSet) -> ApplianceSet {
  ApplianceSet { bits: @bits | other.bits }
}

pub fn ApplianceSet.intersection(self, other: ApplianceSet) -> ApplianceSet {
  ApplianceSet { bits: @bits & other.bits }
}

pub fn ApplianceSet.without(self, other: ApplianceSet) -> ApplianceSet {
  ApplianceSet { bits: @bits & ~other.bits }
}

// Steps through every subset of `whole`, in descending order of their bits, from `whole` itself
// down to the empty set.
pub fn ApplianceSet.previous_subset_of(self, whole: ApplianceSet) -> ApplianceSet? {
  require @is_subset_of(whole)

  // None is skipped.
  claim every other: ApplianceSet {
    if other.is_subset_of(whole) and other.bits < @bits {
      result is some(previous) and other.bits <= previous.bits
    }
  }

  if @bits == 0 { none } else { ApplianceSet { bits: (@bits - 1) & whole.bits } }
}
