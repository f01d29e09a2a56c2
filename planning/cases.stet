// Expands each test into a case for every combination of its fixtures' variants.

part proofs/cases

import ./catalog { Catalog, FixtureId, TestEntry }
import ./refusal { Overflow, Refusal }

// One of a fixture's variants, by its position in the declaration.
pub data Pick { fixture: FixtureId, variant: Size }

// There's one pick for each fixture with variants that the test uses, in the catalog's order. So a
// fixture that's needed by way of two others has the same variant for both.
pub data Case { test_index: Size, picks: List<Pick> }

// Returns the cases in the order of their tests. They're counted first, so that a refusal doesn't
// have to wait for memory to fill.
pub fn expand(catalog: Catalog, max_cases: Size) -> List<Case> {
  // Each combination is there once, and nothing else is.
  claim if succeeds {
    every case: Case { result.count_of(case) == Int(is_case(case, catalog)) }
  }

  claim if fails refusal { refusal is :too_many_cases(_) }

  var total = 0
  for entry in catalog.tests {
    if case_count(catalog, entry) is some(count) and count <= max_cases - total {
      total += count
    } else {
      fail Refusal.too_many_cases(Overflow { test_name: entry.name, max_cases })
    }
  }

  var cases = List<Case>()
  for test_index, entry in catalog.tests {
    invariant every case: Case {
      cases.count_of(case) == Int(is_case(case, catalog) and case.test_index < test_index)
    }

    var picks = entry.uses
      .filter(fixture => catalog.fixtures[fixture].variant_count > 0)
      .map(fixture => Pick { fixture, variant: 0 })
    loop {
      invariant is_combination(picks, entry, catalog)
      invariant every case: Case {
        cases.count_of(case) == Int(
          is_case(case, catalog)
            and (case.test_index < test_index
              or (case.test_index == test_index and precedes(case.picks, picks)))
        )
      }

      cases.push(Case { test_index, picks })
      if not advance(catalog, edit picks) { break }
    }
  }

  cases
}

// Returns none if the count doesn't fit in an Int.
fn case_count(catalog: Catalog, entry: TestEntry) -> Int? {
  var count = 1
  for fixture in entry.uses {
    variant_count = catalog.fixtures[fixture].variant_count
    if variant_count > 0 { count = try count.checked_mul(variant_count) }
  }

  count
}

// Moves on to the next combination, as an odometer does. Returns false if that was the last.
fn advance(catalog: Catalog, edit picks: [Pick]) -> Bool {
  proved require are_in_range(picks, catalog)
  claim are_in_range(picks, catalog) and has_same_fixtures(picks, old picks)
  claim every other: List<Pick> {
    if are_in_range(other, catalog) and has_same_fixtures(other, old picks) {
      (not result or precedes(other, picks)) == (other == old picks or precedes(other, old picks))
    }
  }

  for at in reverse 0..picks.size {
    invariant picks.size == old picks.size and every i in 0..at { picks[i] == old picks[i] }
    invariant every i in at..picks.size {
      picks[i].fixture == old picks[i].fixture
        and picks[i].variant == 0
        and old picks[i].variant + 1 == catalog.fixtures[picks[i].fixture].variant_count
    }

    edit pick = picks[at]
    if pick.variant + 1 < catalog.fixtures[pick.fixture].variant_count {
      pick.variant += 1
      return true
    }

    pick.variant = 0
  }

  false
}

pub spec fn is_case(case: Case, catalog: Catalog) -> Bool {
  case.test_index < catalog.tests.size
    and is_combination(case.picks, catalog.tests[case.test_index], catalog)
}

// Whether the picks choose a variant of each fixture that the test uses and that has any.
pub spec fn is_combination(picks: [Pick], entry: TestEntry, catalog: Catalog) -> Bool {
  are_in_range(picks, catalog)
    and picks.map(pick => pick.fixture) == entry.uses.filter(id => has_variants(id, catalog))
}

pub spec fn has_variants(id: FixtureId, catalog: Catalog) -> Bool {
  id < catalog.fixtures.size and catalog.fixtures[id].variant_count > 0
}

pub spec fn are_in_range(picks: [Pick], catalog: Catalog) -> Bool {
  every pick in picks {
    pick.fixture < catalog.fixtures.size
      and pick.variant < catalog.fixtures[pick.fixture].variant_count
  }
}

// Whether no fixture is given two different variants.
pub spec fn is_consistent(picks: [Pick]) -> Bool {
  every a in picks {
    every b in picks { a.fixture != b.fixture or a == b }
  }
}

pub spec fn is_subset(picks: [Pick], others: [Pick]) -> Bool {
  every pick in picks { others.has(pick) }
}

pub proof fn case_picks_once(case: Case, catalog: Catalog) {
  require is_case(case, catalog)
  claim is_consistent(case.picks)
  claim every id in catalog.tests[case.test_index].uses {
    has_variants(id, catalog) == case.picks.any(pick => pick.fixture == id)
  }
}
