import ../planning/roster { Resource, User }

// Each case wants one resource, in this way.
fn wanting(accesses: [Access], limit: Int? = none) -> Occupancy {
  var roster = Roster { resources: [Resource { limit, last_case: accesses.size - 1 }] }
  for id, access in accesses {
    roster.demands.push(Map.of_pairs([(ResourceId(0), access)]))
    roster.users.push(User { first: id, last: id, case: id, demand: id + 1 })
    roster.by_step[id] = id
  }

  expect roster.is_sound()
  Occupancy.new(roster)
}

fn Occupancy.may_enter(self, id: UserId) -> Bool { @obstacle(@roster.users[id].demand) is none }

test "a resource takes users up to its limit" {
  var occupancy = wanting([:together, :together, :together], limit: 2)
  occupancy.enter(0)
  expect occupancy.may_enter(1)
  occupancy.enter(1)
  expect not occupancy.may_enter(2)
  occupancy.leave(0)
  expect occupancy.may_enter(2)
}

test "a user that wants a resource alone keeps others out, and is kept out by them" {
  var occupancy = wanting([:alone, :together, :together])
  (first, second) = each((UserId(0), UserId(1)), (1, 0))
  occupancy.enter(first)
  occupancy.leave(2)  // This one never came in, so it frees nothing.
  expect not occupancy.may_enter(second)
  occupancy.leave(first)
  expect occupancy.may_enter(second)
}

test "the last user waits for every other case, and leaving twice counts once" {
  var occupancy = wanting([:together, :alone, :last])
  occupancy.enter(0)
  for _ in 0..2 { occupancy.leave(0) }
  expect not occupancy.may_enter(2)
  occupancy.leave(1)
  expect occupancy.may_enter(2)
}
