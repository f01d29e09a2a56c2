// Decides which teardowns are put off until the tests are over.

import ./cases { Case }
import ./catalog { Catalog }
import ./lifetimes { Lifetime, LifetimeId }

// Says, for each lifetime, whether its teardown moves to the end. A late fixture's does if it can,
// and takes along those of the fixtures under it, since it needs them. It never moves past a case
// that spoils one of those.
pub fn moved_teardowns(catalog: Catalog, cases: [Case], lifetimes: [Lifetime]) -> List<Bool> {
  can_stay = can_stay_up(catalog, lifetimes)
  spoils = last_spoils(catalog, cases)
  var is_moved = List.filled(lifetimes.size, false)
  for id, lifetime in reverse lifetimes {
    passes_spoil = spoils[lifetime.fixture] is some(position) and position > lifetime.last_case
    if catalog.fixtures[lifetime.fixture].late and can_stay[id] and not passes_spoil {
      is_moved[id] = true
    }

    if not is_moved[id] { continue }
    for needed in lifetime.needs { is_moved[needed] = true }
  }

  is_moved
}

// One setup of a fixture is up at a time. So a lifetime can only last to the end if neither its
// fixture nor any under it is set up again.
fn can_stay_up(catalog: Catalog, lifetimes: [Lifetime]) -> List<Bool> {
  var lasts = List.filled(catalog.fixtures.size, LifetimeId(0))
  for id, lifetime in lifetimes { lasts[lifetime.fixture] = id }

  var can_stay = List<Bool>()
  for id, lifetime in lifetimes {
    can_stay.push(lasts[lifetime.fixture] == id and lifetime.needs.all(needed => can_stay[needed]))
  }

  can_stay
}

// For each fixture, the position of the last case that spoils it or one under it.
fn last_spoils(catalog: Catalog, cases: [Case]) -> List<Size?> {
  var lasts = List<Size?>.filled(catalog.fixtures.size, none)
  for position, case in cases {
    for id in catalog.tests[case.test_index].spoils { lasts[id] = position }
  }

  for id, fixture in catalog.fixtures {
    lasts[id] = (fixture.needs + [id]).filter_map(other => lasts[other]).max()
  }

  lasts
}
