import random

// Each fixture needs a few earlier ones. The shared ones come first, so the scopes always fit.
fn random_fixtures(edit rng: random.Rng) -> List<Fixture<Int>> {
  count = 1 + rng.below(200)
  shared_count = rng.below(count + 1)
  most_needs = rng.below(4)
  List.filled_by(count, n => Fixture<Int> {
    name: "{n}",
    needs: List.filled_by(min(n, rng.below(most_needs + 1)), _ => "{rng.below(n)}"),
    scope: if n < shared_count { :shared } else { :per_test },
  })
}

// Counts the fixtures that a test depends on, and their needs.
fn size_of(declared: Test, fixtures: [Fixture<Int>]) -> Int {
  var used = Set.of(declared.needs), size = 0
  for fixture in reverse fixtures {
    if not used.has(fixture.name) { continue }
    used.extend(fixture.needs)
    size += 1 + fixture.needs.size
  }

  size
}

test "a plan's links grow no faster than the fixtures and needs of its tests" (seed: u64) {
  var rng = random.new(seed)
  fixtures = random_fixtures(edit rng)
  tests = List.filled_by(1 + rng.below(3), n => Test {
    name: "{n}",
    needs: List.filled_by(rng.below(2 * fixtures.size), _ => "{rng.below(fixtures.size)}"),
  })

  layout = layout_of(Plan<Int>.new(fixtures, tests))
  links = (layout.uses + layout.users + layout.waits_for).sum(steps => steps.size)

  // A need links a setup and a teardown to another setup, each in all three tables, and that
  // one's teardown waits for both. A fixture's own links are fewer.
  expect links <= 8 * tests.sum(declared => size_of(declared, fixtures))
}
