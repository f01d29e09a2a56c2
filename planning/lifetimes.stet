// Decides, for cases in a given order, which of them can share a setup.

import ./cases { Case, Pick }
import ./catalog { Catalog, FixtureId }

pub type LifetimeId = Size

// One stretch during which a fixture is up, from a setup to its teardown.
pub data Lifetime {
  fixture: FixtureId,
  picks: List<Pick>,  // Its own variant, and those of all the fixtures that it depends on.
  needs: List<LifetimeId>,
  last_case: Size,
}

// The lifetimes that a case needs directly, and all that it uses, in the catalog's order.
pub data Usage { needs: List<LifetimeId>, uses: List<LifetimeId> }

// The lifetimes are in the order that they begin, and there's a usage for each case.
pub data Sharing { lifetimes: List<Lifetime> = [], usages: List<Usage> = [] }

// A case reuses a shared fixture's latest lifetime if that has the right variants, and the fixtures
// under it haven't been replaced since. Earlier lifetimes are never reused, so none overlap.
pub fn share_fixtures(catalog: Catalog, cases: [Case]) -> Sharing {
  var sharing = Sharing {}, latest = Map<FixtureId, LifetimeId>()
  for position, case in cases {
    entry = catalog.tests[case.test_index]
    for fixture in entry.uses {
      needs = catalog.fixtures[fixture].needs.map(needed => latest[needed])
      picks = picks_under(fixture, case, needs, sharing.lifetimes)
      if catalog.fixtures[fixture].scope is :shared and latest.get(fixture) is some(id) {
        edit lifetime = sharing.lifetimes[id]
        if lifetime.picks == picks and lifetime.needs == needs {
          lifetime.last_case = position
          continue
        }
      }

      latest[fixture] = sharing.lifetimes.size
      sharing.lifetimes.push(Lifetime { fixture, picks, needs, last_case: position })
    }

    sharing.usages.push(Usage {
      needs: entry.needs.map(fixture => latest[fixture]),
      uses: entry.uses.map(fixture => latest[fixture]),
    })
  }

  sharing
}

// Returns those of the case's picks that affect this fixture.
fn picks_under(
  fixture: FixtureId,
  case: Case,
  needs: [LifetimeId],
  lifetimes: [Lifetime],
) -> List<Pick> {
  var picks = List<Pick>()
  for needed in needs { picks.extend(lifetimes[needed].picks) }
  if case.picks.first_where(pick => pick.fixture == fixture) is some(own) { picks.push(own) }
  picks.sort_by(pick => pick.fixture)
  picks.dedup()
  picks
}
