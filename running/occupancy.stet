// Counts each resource's users, and says who may join them.

part proofs/occupancy

import ../planning/roster { Access, Demand, DemandId, ResourceId, Roster, UserId }

// A user that's left out goes straight from `expected` to `gone`.
pub type Presence = expected | inside | gone

// One way into a resource. It's open or shut for everyone who wants that access.
pub data Door { resource: ResourceId, access: Access }

type Load {
  users: Size = 0,
  is_taken: Bool = false,  // Whether its one user has it alone.
  awaited: Size = 0,       // The cases that aren't over yet, apart from one that spoils it.
}

// There's a presence for each user, and a load for each resource.
pub type Occupancy {
  pub readonly roster: Roster,
  pub readonly presences: List<Presence>,
  loads: List<Load>,
}
  claim @roster.is_sound()
  claim @presences.size == @roster.users.size and @loads.size == @roster.resources.size
  claim every resource in 0..@loads.size {
    @loads[resource].users == user_count(resource, @roster, @presences)
  }

  claim every resource in 0..@loads.size {
    @loads[resource].awaited == awaited_count(resource, @roster, @presences)
  }

  // No resource has more users than its limit.
  claim every resource in 0..@loads.size {
    if @roster.resources[resource].limit is some(limit) { @loads[resource].users <= limit }
  }

  // One that a user has alone has no other.
  claim every resource in 0..@loads.size {
    if @loads[resource].is_taken { @loads[resource].users == 1 }
  }

  claim every resource in 0..@loads.size {
    every id in 0..@presences.size {
      if @presences[id] is :inside and @roster.access(id, resource) is some(:alone | :last) {
        @loads[resource].is_taken
      }
    }
  }

  claim every method { identical(@roster, old @roster) }

pub fn Occupancy.new(take roster: Roster) -> Occupancy {
  proved require roster.is_sound()
  claim identical(result.roster, old roster)
  claim every presence in result.presences { presence is :expected }

  // With everyone gone, all the counts are 0.
  var occupancy = Occupancy {
    presences: List.filled(roster.users.size, Presence.gone),
    loads: List.filled(roster.resources.size, Load {}),
    roster,
  }

  for id in 0..occupancy.presences.size {
    invariant every other, presence in occupancy.presences {
      presence == if other < id { :expected } else { :gone }
    }

    occupancy.await_user(id)
  }

  occupancy
}

fn Occupancy.await_user(edit self, id: UserId) {
  proved require id < @presences.size and @presences[id] is :gone
  claim @presences == (old @presences).with_item_at(id, :expected)

  user = @roster.users[id]
  demand = @roster.demands[user.demand]
  for resource, access in demand {
    invariant @loads.size == old @loads.size and every other in 0..@loads.size {
      @loads[other].users == old @loads[other].users
        and @loads[other].is_taken == old @loads[other].is_taken
        and @loads[other].awaited
          == old @loads[other].awaited
            + Int(is_awaited(id, other, @roster) and not _rest.has(other))
    }

    if user.case is not none and access is not :last { @loads[resource].awaited += 1 }
  }

  @presences[id] = :expected
  proof counts_follow(id, @roster, old @presences, @presences)
}

pub fn Occupancy.is_shut(self, door: Door) -> Bool {
  @loads.get(door.resource) is some(load) and match door.access {
    :together => load.is_taken or @roster.resources[door.resource].limit == load.users
    :alone => load.users > 0
    :last => load.users > 0 or load.awaited > 0
  }
}

// Returns a shut door that's in a demand's way, if there is one.
pub fn Occupancy.obstacle(self, demand: DemandId) -> Door? {
  require demand < @roster.demands.size
  claim (result is none) == @has_room(demand)
  claim if result is some(door) {
    @roster.demands[demand].get(door.resource) == door.access and @is_shut(door)
  }

  for resource, access in @roster.demands[demand] {
    door = Door { resource, access }
    if @is_shut(door) { return door }
  }

  none
}

pub fn Occupancy.enter(edit self, id: UserId) {
  proved require id < @presences.size and @presences[id] is :expected
  proved require @has_room(@roster.users[id].demand)
  claim never panics
  claim @presences == (old @presences).with_item_at(id, :inside)
  claim every door: Door {
    if (old self).is_shut(door) { @is_shut(door) }
  }

  // A case that spoils a setup only begins once the others on it are over.
  claim every resource in 0..@roster.resources.size {
    every other in 0..@presences.size {
      if @roster.access(id, resource) is some(:last) and @roster.is_case_on(other, resource) {
        other == id or @presences[other] is :gone
      }
    }
  }

  proof counts_follow(id, @roster, @presences, @presences.with_item_at(id, :inside))
  demand = @roster.demands[@roster.users[id].demand]
  for resource, access in demand {
    invariant @loads.size == old @loads.size and every other in 0..@loads.size {
      if @roster.access(id, other) is some(wanted) and not _rest.has(other) {
        @loads[other].users == old @loads[other].users + 1
          and @loads[other].is_taken == (wanted is not :together)
          and @loads[other].awaited == old @loads[other].awaited
      } else {
        @loads[other] == old @loads[other]
      }
    }

    @loads[resource].users += 1
    @loads[resource].is_taken = access is not :together
  }

  @presences[id] = :inside
}

// Ends a user's turn, or gives up one that it never had.
pub fn Occupancy.leave(edit self, id: UserId) {
  proved require id < @presences.size
  claim never panics
  claim @presences == (old @presences).with_item_at(id, :gone)
  claim every door: Door {
    if @roster.access(id, door.resource) is none { @is_shut(door) == (old self).is_shut(door) }
  }

  presence = @presences[id]
  if presence is :gone { return }

  user = @roster.users[id]
  proof counts_follow(id, @roster, @presences, @presences.with_item_at(id, :gone))
  demand = @roster.demands[user.demand]
  for resource, access in demand {
    invariant @loads.size == old @loads.size and every other in 0..@loads.size {
      if @roster.access(id, other) is not none and not _rest.has(other) {
        @loads[other].users == old @loads[other].users - Int(presence is :inside)
          and @loads[other].is_taken == (old @loads[other].is_taken and presence is not :inside)
          and @loads[other].awaited
            == old @loads[other].awaited - Int(is_awaited(id, other, @roster))
      } else {
        @loads[other] == old @loads[other]
      }
    }

    edit load = @loads[resource]
    if user.case is not none and access is not :last { load.awaited -= 1 }
    if presence is :inside {
      load.users -= 1
      load.is_taken = false
    }
  }

  @presences[id] = :gone
}

spec fn user_count(resource: ResourceId, roster: Roster, presences: [Presence]) -> Int {
  range_list(0, presences.size)
    .count(id => presences.get(id) is some(:inside) and roster.access(id, resource) is not none)
}

pub spec fn Occupancy.has_room(self, demand: DemandId) -> Bool {
  demand < @roster.demands.size and every resource, access in @roster.demands[demand] {
    not @is_shut(Door { resource, access })
  }
}

// With nobody inside, a user can only be kept out by an earlier one that's still expected.
pub proof fn earliest_has_room(occupancy: Occupancy, id: UserId) {
  spec users = occupancy.roster.users

  require id < users.size
  require every other, presence in occupancy.presences {
    presence is :gone or (presence is :expected and users[other].first >= users[id].first)
  }

  claim occupancy.has_room(users[id].demand)

  prove every resource in 0..occupancy.loads.size { occupancy.loads[resource].users == 0 }
  prove every resource in 0..occupancy.loads.size {
    if occupancy.roster.access(id, resource) is some(:last) {
      occupancy.loads[resource].awaited == 0
    }
  }
}
