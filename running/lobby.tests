import random
import ../planning/roster { Demand, Resource, User }

// Each user is a case of one step, with one of a few demands on three resources. A random
// part of that is common.
fn random_roster(edit rng: random.Rng, user_count: Size) -> Roster {
  var roster = Roster { resources: List.filled_by(3, _ => Resource { limit: 1 + rng.below(3) }) }
  for _ in 0..6 {
    var demand = Demand()
    for _ in 0..2 {
      demand[rng.below(3)] = if rng.below(4) == 0 { :alone } else { :together }
    }

    roster.demands.push(demand)
  }

  for id in 0..user_count {
    demand = rng.below(roster.demands.size)
    common = rng.choice(parts_of(demand, roster)) else panic("a demand is a part of itself")
    roster.users.push(User { first: id, last: id, case: id, demand, common })
    roster.by_step[id] = id
    for resource, _ in roster.demands[demand] { roster.resources[resource].last_case = id }
  }

  expect roster.is_sound()
  roster
}

fn parts_of(whole: DemandId, roster: Roster) -> List<DemandId> {
  List.filled_by(roster.demands.size, id => DemandId(id)).filter(id => {
    roster.demands[id].all((resource, access) => roster.demands[whole].get(resource) == access)
  })
}

test "the step that's admitted is always the earliest that may go" (seed: u64) {
  var rng = random.new(seed)
  roster = random_roster(edit rng, 30)
  var lobby = Lobby.new(roster)
  for _ in 0..300 {
    id = UserId(rng.below(30))
    if rng.below(3) == 0 {
      earliest = lobby.waiting.keys()
        .filter(step => lobby.occupancy.obstacle(roster.users[step].demand) is none)
        .min()
      expect lobby.admit() == earliest
    } else if lobby.waiting.has(id) {
      if rng.below(4) == 0 { lobby.withdraw(id) }
    } else if lobby.occupancy.presences[id] is :expected and rng.below(10) > 0 {
      lobby.add(id)
    } else {
      lobby.leave(id)
    }
  }
}
