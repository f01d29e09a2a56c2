// Decides, for cases in a given order, which of them can share a setup.

import ./cases { Case, Pick, are_in_range, case_picks_once, is_case, is_consistent, is_subset }
import ./catalog { Catalog, FixtureId }

pub type LifetimeId = Size

// One stretch during which a fixture is up, from a setup to its teardown.
pub data Lifetime {
  fixture: FixtureId,
  picks: List<Pick>,  // The variants of all the fixtures that it depends on, and last its own.
  needs: List<LifetimeId>,
  last_case: Size,
}

// The lifetimes that a case needs directly, and all that it uses, in the catalog's order.
pub data Usage { needs: List<LifetimeId>, uses: List<LifetimeId> }

// The lifetimes are in the order that they begin, and there's a usage for each case.
pub data Sharing { lifetimes: List<Lifetime> = [], usages: List<Usage> = [] }

// A case reuses a shared fixture's latest lifetime if that has the right variants and isn't
// spoiled, and the fixtures under it haven't been replaced since. Earlier lifetimes are never
// reused, so none overlap.
pub fn share_fixtures(catalog: Catalog, cases: [Case]) -> Sharing {
  proved require every case in cases { is_case(case, catalog) }
  claim are_right(result.lifetimes, catalog) and result.usages.size == cases.size
  claim every at, usage in result.usages {
    is_usage_of(usage, cases[at], result.lifetimes, catalog)
  }

  var sharing = Sharing {}, latest = Map<FixtureId, LifetimeId>()
  for position, case in cases {
    invariant are_right(sharing.lifetimes, catalog) and sharing.usages.size == position

    sharing.usages.push(serve(case, position, catalog, edit sharing.lifetimes, edit latest))
    for spoiled in catalog.tests[case.test_index].spoils { _ = latest.swap_remove(spoiled) }
  }

  sharing
}

// Finds or begins a lifetime for each fixture that a case uses.
fn serve(
  case: Case,
  position: Size,
  catalog: Catalog,
  edit lifetimes: List<Lifetime>,
  edit latest: Map<FixtureId, LifetimeId>,
) -> Usage {
  proved require is_case(case, catalog), are_right(lifetimes, catalog), is_index(latest, lifetimes)
  claim are_right(lifetimes, catalog) and is_index(latest, lifetimes)
  claim extends(lifetimes, old lifetimes)
  claim is_usage_of(result, case, lifetimes, catalog)

  entry = catalog.tests[case.test_index]
  proof case_picks_once(case, catalog)
  picks_by_fixture = Map.of(case.picks, pick => (pick.fixture, pick))
  for done, fixture in entry.uses {
    invariant are_right(lifetimes, catalog) and is_index(latest, lifetimes)
    invariant every at in 0..done {
      latest.get(entry.uses[at]) is some(id) and is_subset(lifetimes[id].picks, case.picks)
    }

    needs = catalog.fixtures[fixture].needs.map(needed => latest[needed])
    own = picks_by_fixture.get(fixture)
    prove every id in needs { is_subset(lifetimes[id].picks, case.picks) }
    if catalog.fixtures[fixture].scope is :shared and latest.get(fixture) is some(id) {
      edit lifetime = lifetimes[id]

      // The same needs bring the same picks, so only its own can differ.
      if lifetime.needs == needs and (own is none or lifetime.picks.last() == own) {
        lifetime.last_case = position
        continue
      }
    }

    picks = all_picks(own, needs, lifetimes)
    prove is_subset(picks, case.picks)
    latest[fixture] = lifetimes.size
    lifetimes.push(Lifetime { fixture, picks, needs, last_case: position })
  }

  Usage {
    needs: entry.needs.map(fixture => latest[fixture]),
    uses: entry.uses.map(fixture => latest[fixture]),
  }
}

// Returns a fixture's own pick and those of its needs, once each and in the catalog's order.
fn all_picks(own: Pick?, needs: [LifetimeId], lifetimes: [Lifetime]) -> List<Pick> {
  claim every id in needs {
    id < lifetimes.size and is_subset(lifetimes[id].picks, result)
  }

  claim every pick in result {
    own == pick or any id in needs { lifetimes[id].picks.has(pick) }
  }

  claim if own is some(pick) { result.has(pick) }

  var picks = List<Pick>()
  for done, needed in needs {
    invariant every id in needs[..done] {
      id < lifetimes.size and is_subset(lifetimes[id].picks, picks)
    }

    invariant every pick in picks {
      any id in needs[..done] { lifetimes[id].picks.has(pick) }
    }

    picks.extend(lifetimes[needed].picks)
  }

  if own is some(pick) { picks.push(pick) }
  picks.sort_by(pick => pick.fixture)
  picks.dedup()
  picks
}

pub spec fn are_right(lifetimes: [Lifetime], catalog: Catalog) -> Bool {
  every id in 0..lifetimes.size { is_right(id, lifetimes, catalog) }
}

// Whether a lifetime stands on those of its fixture's needs, with their variants and its own.
pub spec fn is_right(id: Int, lifetimes: [Lifetime], catalog: Catalog) -> Bool {
  lifetime = lifetimes.get(id) else return false
  entry = catalog.fixtures.get(lifetime.fixture) else return false
  are_of(lifetime.needs, entry.needs, lifetimes)
    and are_in_range(lifetime.picks, catalog)
    and is_consistent(lifetime.picks)
    and (entry.variant_count == 0 or lifetime.picks.any(pick => pick.fixture == lifetime.fixture))
    and (every needed in lifetime.needs { is_subset(lifetimes[needed].picks, lifetime.picks) })
    and every pick in lifetime.picks {
      pick.fixture == lifetime.fixture
        or any needed in lifetime.needs { lifetimes[needed].picks.has(pick) }
    }
}

// Whether a usage has a lifetime for each of the test's fixtures, in the case's variants.
pub spec fn is_usage_of(usage: Usage, case: Case, lifetimes: [Lifetime], catalog: Catalog) -> Bool {
  entry = catalog.tests.get(case.test_index) else return false
  are_of(usage.needs, entry.needs, lifetimes)
    and are_of(usage.uses, entry.uses, lifetimes)
    and (every id in usage.needs { usage.uses.has(id) })
    and every id in usage.uses { is_subset(lifetimes[id].picks, case.picks) }
}

// Whether these are lifetimes of these fixtures, one for one.
pub spec fn are_of(ids: [LifetimeId], fixtures: [FixtureId], lifetimes: [Lifetime]) -> Bool {
  ids.size == fixtures.size and every at in 0..ids.size {
    ids[at] < lifetimes.size and lifetimes[ids[at]].fixture == fixtures[at]
  }
}

spec fn is_index(latest: Map<FixtureId, LifetimeId>, lifetimes: [Lifetime]) -> Bool {
  every fixture, id in latest { id < lifetimes.size and lifetimes[id].fixture == fixture }
}

// Whether the earlier lifetimes are all still there, though some may now last longer.
spec fn extends(lifetimes: [Lifetime], earlier: [Lifetime]) -> Bool {
  earlier.size <= lifetimes.size and every id in 0..earlier.size {
    lifetimes[id].fixture == earlier[id].fixture
      and lifetimes[id].picks == earlier[id].picks
      and lifetimes[id].needs == earlier[id].needs
  }
}
