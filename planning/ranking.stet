// Ranks the fixtures for grouping, by what it costs to switch or spoil each. The numbered rules are
// those that README.md gives for fixtures that cost the same.

import ./catalog { Catalog, FixtureId }
import ./dependencies { Dependencies }

// A higher rank is switched or spoiled later, and so less often. No two tie, and a fixture outranks
// those that depend on it.
pub type Rank = Size

// Why a shared fixture gets replaced, and the first test that it's replaced for.
data Cause {
  is_switched: Bool,  // Whether it has several variants. If not, it's only spoiled.
  first_test: Size,   // The first that depends on it if it's switched, or else to spoil it.
}

data Replacement { cost: i128, cause: Cause, fixture: FixtureId }

// Gives each rank in turn to the fixture that goes first, of those that have no unranked one above
// them. That's rule 1. It only holds back a free fixture, since any other costs more than those.
pub fn rank_fixtures(catalog: Catalog) -> List<Rank> {
  replacements = find_replacements(catalog)
  var unranked_users = List.filled(catalog.fixtures.size, 0)
  for fixture in catalog.fixtures {
    for needed in fixture.needs { unranked_users[needed] += 1 }
  }

  var ready = Ready { replacements }
  for id, count in unranked_users {
    if count == 0 { ready.add(id) }
  }

  var ranks = List.filled(catalog.fixtures.size, Rank(0))
  for rank in 0..ranks.size {
    id = ready.take_first() else panic("a catalog has no cycle")
    ranks[id] = rank
    for needed in catalog.fixtures[id].needs {
      unranked_users[needed] -= 1
      if unranked_users[needed] == 0 { ready.add(needed) }
    }
  }

  ranks
}

fn goes_first(a: Replacement, b: Replacement) -> Bool {
  if a.cost != b.cost { return a.cost < b.cost }

  // Rule 2: one that's only spoiled goes before one with several variants.
  if a.cause.is_switched != b.cause.is_switched { return b.cause.is_switched }

  // Rules 3 and 4: the one whose first test is declared earlier goes first.
  if a.cause.first_test != b.cause.first_test { return a.cause.first_test < b.cause.first_test }

  // Rule 5: that test sets its fixtures up in the catalog's order, and the later one goes first.
  a.fixture > b.fixture
}

// The fixtures that have no unranked one above them.
type Ready {
  replacements: [Replacement?],
  never_replaced: List<FixtureId> = [],
  replaced: Heap<Replacement> = Heap(),
}

fn Ready.add(edit self, id: FixtureId) {
  match @replacements[id] {
    some(replacement) => @replaced.push(replacement, goes_first)
    none => @never_replaced.push(id)
  }
}

// Those that are never replaced come first, in any order, so that they hold back none under them.
fn Ready.take_first(edit self) -> FixtureId? {
  @never_replaced.pop() else @replaced.pop(goes_first)?.fixture
}

// Has an item for each fixture, which is none if it's never switched or spoiled. Replacing one also
// replaces the shared fixtures above it, so it costs as much as all of those that some test uses.
fn find_replacements(catalog: Catalog) -> List<Replacement?> {
  causes = find_causes(catalog)
  dependents = shared_dependents(catalog)
  var is_marked = List.filled(catalog.fixtures.size, false)
  List.filled_by(catalog.fixtures.size, id => {
    cause = try causes[id]
    replaced = dependents.reachable([id], edit is_marked)
    Replacement {
      cost: replaced.sum(other => i128(catalog.fixtures[other].cost)),
      cause,
      fixture: id,
    }
  })
}

fn find_causes(catalog: Catalog) -> List<Cause?> {
  var causes = List<Cause?>.filled(catalog.fixtures.size, none)
  for first_test, entry in catalog.tests {
    for id in entry.uses {
      fixture = catalog.fixtures[id]
      if causes[id] is none and fixture.scope is :shared and fixture.variant_count > 1 {
        causes[id] = Cause { is_switched: true, first_test }
      }
    }

    for id in entry.spoils {
      if causes[id] is none { causes[id] = Cause { is_switched: false, first_test } }
    }
  }

  causes
}

// Leads from each fixture to the shared ones that need it, of those that some test uses.
fn shared_dependents(catalog: Catalog) -> Dependencies {
  var is_used = List.filled(catalog.fixtures.size, false)
  for entry in catalog.tests {
    for id in entry.uses { is_used[id] = true }
  }

  var users = List.filled(catalog.fixtures.size, List<FixtureId>())
  for id, fixture in catalog.fixtures {
    if not is_used[id] or fixture.scope is :per_test { continue }
    for needed in fixture.needs { users[needed].push(id) }
  }

  Dependencies.new(users)
}
