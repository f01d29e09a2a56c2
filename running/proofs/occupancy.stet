// The terms and lemmas that only the proofs in occupancy.stet need.

part of occupancy

spec fn awaited_count(resource: ResourceId, roster: Roster, presences: [Presence]) -> Int {
  range_list(0, presences.size).count(
    id => presences.get(id) is some(:expected | :inside) and is_awaited(id, resource, roster)
  )
}

spec fn is_awaited(id: Int, resource: ResourceId, roster: Roster) -> Bool {
  roster.is_case_on(id, resource) and roster.access(id, resource) is not some(:last)
}

// How the counts change when one user's presence does.
proof fn counts_follow(id: Int, roster: Roster, before: [Presence], after: [Presence]) {
  require 0 <= id < before.size, after.size == before.size
  require every other in 0..before.size { other == id or after[other] == before[other] }
  claim every resource in 0..roster.resources.size {
    0 <= user_count(resource, roster, after) <= after.size
      and user_count(resource, roster, after)
        == user_count(resource, roster, before)
          + if roster.access(id, resource) is none {
            0
          } else {
            Int(after[id] is :inside) - Int(before[id] is :inside)
          }
  } by {
    count_differs_at(
      range_list(0, before.size),
      id,
      user => before.get(user) is some(:inside) and roster.access(user, resource) is not none,
      user => after.get(user) is some(:inside) and roster.access(user, resource) is not none,
    )
  }

  claim every resource in 0..roster.resources.size {
    0 <= awaited_count(resource, roster, after)
      and awaited_count(resource, roster, after)
        == awaited_count(resource, roster, before)
          + if is_awaited(id, resource, roster) {
            Int(before[id] is :gone) - Int(after[id] is :gone)
          } else {
            0
          }
  } by {
    count_differs_at(
      range_list(0, before.size),
      id,
      user => before.get(user) is some(:expected | :inside) and is_awaited(user, resource, roster),
      user => after.get(user) is some(:expected | :inside) and is_awaited(user, resource, roster),
    )
  }
}
