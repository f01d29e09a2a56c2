// Decides which teardowns are put off until the tests are over.

import ./catalog { Catalog }
import ./lifetimes { Lifetime, LifetimeId }

// Says, for each lifetime, whether its teardown moves to the end. A late fixture's does if it can,
// and takes along those of the fixtures under it, since it needs them.
pub fn moved_teardowns(catalog: Catalog, lifetimes: [Lifetime]) -> List<Bool> {
  can_stay = can_stay_up(catalog, lifetimes)
  var is_moved = List.filled(lifetimes.size, false)
  for id, lifetime in reverse lifetimes {
    if can_stay[id] and catalog.fixtures[lifetime.fixture].late { is_moved[id] = true }
    if not is_moved[id] { continue }
    for needed in lifetime.needs { is_moved[needed] = true }
  }

  is_moved
}

// One setup of a fixture is up at a time. So a lifetime can only last to the end if neither its
// fixture nor any under it is set up again.
fn can_stay_up(catalog: Catalog, lifetimes: [Lifetime]) -> List<Bool> {
  var lasts = List.filled(catalog.fixtures.size, LifetimeId(0))
  for id, lifetime in lifetimes { lasts[lifetime.fixture] = id }

  var can_stay = List<Bool>()
  for id, lifetime in lifetimes {
    can_stay.push(lasts[lifetime.fixture] == id and lifetime.needs.all(needed => can_stay[needed]))
  }

  can_stay
}
