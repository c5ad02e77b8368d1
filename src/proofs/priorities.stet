// Lemmas for the claims about priorities.
part of priorities

proof fn fewer_use_less(appliances: [Appliance], fewer: ApplianceSet, more: ApplianceSet) {
  require every place: Place { more.has(place) or not fewer.has(place) }

  claim units_used(appliances, fewer) <= units_used(appliances, more)
}

proof fn same_names_same_size(appliances: Appliances, priorities: [Priority]) {
  spec are_known = every priority in priorities {
    any appliance in appliances { appliance.name == priority.appliance }
  }

  claim names_each_once(appliances, priorities)
    == (priorities.size == appliances.size
      and priorities.all_distinct(priority => priority.appliance)
      and are_known)

  if priorities.all_distinct(priority => priority.appliance) and are_known {
    pigeonhole(
      priorities,
      priority => priority.appliance,
      appliances.map(appliance => appliance.name),
    )
  }

  if names_each_once(appliances, priorities) {
    pigeonhole(
      appliances,
      appliance => appliance.name,
      priorities.map(priority => priority.appliance),
    )
  }
}
