// Lemmas for the claims about priorities.
part of priorities

proof fn fewer_use_less(appliances: [Appliance], fewer: ApplianceSet, more: ApplianceSet) {
  require every place: Place { more.has(place) or not fewer.has(place) }

  claim units_used(appliances, fewer) <= units_used(appliances, more)
}
