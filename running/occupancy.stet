// Counts each resource's users, and says who may join them.

import ../planning/roster { Access, Demand, DemandId, ResourceId, Roster, UserId }

// A user that's left out goes straight from `expected` to `gone`.
pub type Presence = expected | inside | gone

// One way into a resource. It's open or shut for everyone who wants that access.
pub data Door { resource: ResourceId, access: Access }

type Load {
  users: Size = 0,
  is_taken: Bool = false,  // Whether its one user has it alone.
  awaited: Size = 0,       // The cases that aren't over yet, apart from one that spoils it.
}

// There's a presence for each user, and a load for each resource.
pub type Occupancy {
  pub readonly roster: Roster,
  pub readonly presences: List<Presence>,
  loads: List<Load>,
}

pub fn Occupancy.new(take roster: Roster) -> Occupancy {
  var loads = List.filled(roster.resources.size, Load {})
  for user in roster.users {
    if user.case is none { continue }
    for resource, access in roster.demands[user.demand] {
      if access is not :last { loads[resource].awaited += 1 }
    }
  }

  Occupancy { presences: List.filled(roster.users.size, Presence.expected), loads, roster }
}

pub fn Occupancy.is_open(self, door: Door) -> Bool {
  load = @loads[door.resource]
  match door.access {
    :together => not load.is_taken and @roster.resources[door.resource].limit != load.users
    :alone => load.users == 0
    :last => load.users == 0 and load.awaited == 0
  }
}

// Returns a shut door that's in a demand's way, if there is one.
pub fn Occupancy.obstacle(self, demand: DemandId) -> Door? {
  for resource, access in @roster.demands[demand] {
    door = Door { resource, access }
    if not @is_open(door) { return door }
  }

  none
}

pub fn Occupancy.enter(edit self, id: UserId) {
  for resource, access in @roster.demands[@roster.users[id].demand] {
    @loads[resource].users += 1
    @loads[resource].is_taken = access is not :together
  }

  @presences[id] = :inside
}

// Ends a user's turn, or gives up one that it never had.
pub fn Occupancy.leave(edit self, id: UserId) {
  presence = @presences[id]
  if presence is :gone { return }

  user = @roster.users[id]
  for resource, access in @roster.demands[user.demand] {
    edit load = @loads[resource]
    if user.case is not none and access is not :last { load.awaited -= 1 }
    if presence is :inside {
      load.users -= 1
      load.is_taken = false
    }
  }

  @presences[id] = :gone
}
