// Expands each test into a case for every combination of its fixtures' variants.

import ./catalog { Catalog, FixtureId, Overflow, Refusal, TestEntry }

// One of a fixture's variants, by its position in the declaration.
pub data Pick { fixture: FixtureId, variant: Size }

// There's one pick for each fixture with variants that the test uses, in the catalog's order. So a
// fixture that's needed by way of two others has the same variant for both.
pub data Case { test_index: Size, picks: List<Pick> }

// Returns the cases in the order of their tests. They're counted first, so that a refusal doesn't
// have to wait for memory to fill.
pub fn expand(catalog: Catalog, max_cases: Size) -> List<Case> {
  var total = 0
  for entry in catalog.tests {
    if case_count(catalog, entry) is some(count) and count <= max_cases - total {
      total += count
    } else {
      fail Refusal.too_many_cases(Overflow { test_name: entry.name, max_cases })
    }
  }

  var cases = List<Case>()
  for test_index, entry in catalog.tests {
    var picks = entry.uses
      .filter(fixture => catalog.fixtures[fixture].variant_count > 0)
      .map(fixture => Pick { fixture, variant: 0 })
    loop {
      cases.push(Case { test_index, picks })
      if not advance(catalog, edit picks) { break }
    }
  }

  cases
}

// Returns none if the count doesn't fit in an Int.
fn case_count(catalog: Catalog, entry: TestEntry) -> Int? {
  var count = 1
  for fixture in entry.uses {
    variant_count = catalog.fixtures[fixture].variant_count
    if variant_count > 0 { count = try count.checked_mul(variant_count) }
  }

  count
}

// Moves on to the next combination, as an odometer does. Returns false if that was the last.
fn advance(catalog: Catalog, edit picks: [Pick]) -> Bool {
  for at in reverse 0..picks.size {
    edit pick = picks[at]
    if pick.variant + 1 < catalog.fixtures[pick.fixture].variant_count {
      pick.variant += 1
      return true
    }

    pick.variant = 0
  }

  false
}
