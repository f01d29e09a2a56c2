// What the user declares, and the checks that turn it into a catalog with no names left to resolve.

import ./dependencies { Dependencies }

// A per-test fixture is set up afresh for each test. A shared one is reused while it can be.
pub type Scope = per_test | shared

// Roughly what one setup and its teardown cost, in any unit that all the fixtures have in common.
pub type Cost = Int where it >= 0

pub data Fixture<Param: Copy + Owned> {
  name: Text,
  needs: List<Text> = [],
  variants: List<Param> = [],  // With none, the fixture takes no parameter.
  cost: Cost = 1,
  scope: Scope = :per_test,
}

pub data Test { name: Text, needs: List<Text> = [] }

// In a cycle, each fixture needs the next, and the last needs the first.
pub type Refusal =
  | duplicate_fixture(Text)
  | duplicate_test(Text)
  | missing_fixture(Need)
  | cycle(List<Text>)
  | shared_needs_per_test(Need)
  | too_many_cases(Overflow)

// `user` is the test or the fixture that needs `fixture`.
pub data Need { user: Text, fixture: Text }

// Expanding this test's variants would take the plan past `max_cases`.
pub data Overflow { test_name: Text, max_cases: Size }

Refusal is Shown {
  fn text(self) -> Text {
    match self {
      :duplicate_fixture(name) => "two fixtures are named {name}"
      :duplicate_test(name) => "two tests are named {name}"
      :missing_fixture(need) => "{need.user} needs {need.fixture}, but no fixture has that name"
      :cycle(names) => "fixtures need each other: {(names + names.first_items(1)).join(" -> ")}"
      :shared_needs_per_test(need) => "{need.user} is shared, but needs per-test {need.fixture}"
      :too_many_cases(over) => "{over.test_name} takes the plan past max_cases, {over.max_cases}"
    }
  }
}

// A fixture is known by its position in a catalog.
pub type FixtureId = Size

pub data FixtureEntry {
  name: Text,
  needs: List<FixtureId>,
  variant_count: Size,
  cost: Cost,
  scope: Scope,
}

// `uses` has the fixtures that the test needs, directly or through others, in the catalog's order.
pub data TestEntry { name: Text, needs: List<FixtureId>, uses: List<FixtureId> }

// The fixtures are in an order that they can be set up in, with the shared ones first.
pub type Catalog { pub readonly fixtures: List<FixtureEntry>, pub readonly tests: List<TestEntry> }

// Checks every declaration, including the fixtures that no test needs.
pub fn Catalog.new<Param: Copy + Owned>(fixtures: [Fixture<Param>], tests: [Test]) -> Catalog {
  ordered = setup_order(fixtures).map(position => fixtures[position])
  ids = positions_by_name(ordered)

  var entries = List<FixtureEntry>()
  for fixture in ordered {
    entries.push(FixtureEntry {
      name: fixture.name,
      needs: resolve(fixture.name, fixture.needs, ids),
      variant_count: fixture.variants.size,
      cost: fixture.cost,
      scope: fixture.scope,
    })
  }

  Catalog { tests: test_entries(tests, entries, ids), fixtures: entries }
}

// Returns the fixtures' positions, each after those of the fixtures that it needs.
fn setup_order<Param: Copy + Owned>(fixtures: [Fixture<Param>]) -> List<Size> {
  positions = positions_by_name(fixtures)
  var needs = List<List<Size>>()
  for fixture in fixtures {
    needed = resolve(fixture.name, fixture.needs, positions)
    if fixture.scope is :shared
        and needed.first_where(position => fixtures[position].scope is :per_test)
          is some(position) {
      need = Need { user: fixture.name, fixture: fixtures[position].name }
      fail Refusal.shared_needs_per_test(need)
    }

    needs.push(needed)
  }

  order = Dependencies.new(needs).order() catch cycle {
    fail Refusal.cycle(cycle.nodes.map(position => fixtures[position].name))
  }

  // The sort is stable and no shared fixture needs a per-test one, so dependencies stay first.
  order.sorted_by(position => fixtures[position].scope is :per_test)
}

fn positions_by_name<Param: Copy + Owned>(fixtures: [Fixture<Param>]) -> Map<Text, Size> {
  var positions = Map<Text, Size>()
  for position, fixture in fixtures {
    if positions.has(fixture.name) { fail Refusal.duplicate_fixture(fixture.name) }
    positions[fixture.name] = position
  }

  positions
}

// A name that's listed twice counts once.
fn resolve(user: Str, needs: [Text], positions: Map<Text, Size>) -> List<Size> {
  var found = Set<Size>()
  for name in needs {
    found.add(positions.get(name) else fail Refusal.missing_fixture(Need { user, fixture: name }))
  }

  found.keys()
}

fn test_entries(tests: [Test], fixtures: [FixtureEntry], ids: Map<Text, Size>) -> List<TestEntry> {
  dependencies = Dependencies.new(fixtures.map(fixture => fixture.needs))
  var entries = List<TestEntry>(), names = Set<Text>()
  var is_marked = List.filled(fixtures.size, false)
  for declared in tests {
    if not names.add(declared.name) { fail Refusal.duplicate_test(declared.name) }
    needs = resolve(declared.name, declared.needs, ids)
    uses = dependencies.reachable(needs, edit is_marked).sorted()
    entries.push(TestEntry { name: declared.name, needs, uses })
  }

  entries
}
