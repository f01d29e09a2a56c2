// The checks that turn declarations into a catalog with no names left to resolve.

part proofs/catalog

import ./declarations { Cost, Fixture, Scope, Test }
import ./dependencies { Dependencies, are_in_range, inverse, is_order }
import ./faults { depends_on, fixture_needs, is_cycle, is_declared, is_enough, is_fault }
import ./refusal { Need, Refusal }

// A fixture is known by its position in a catalog.
pub type FixtureId = Size

pub data FixtureEntry {
  position: Size,  // Where it was declared.
  name: Text,
  needs: List<FixtureId>,
  variant_count: Size,
  cost: Cost,
  scope: Scope,
  limit: Int?,
  late: Bool,
}

// `uses` has the fixtures that the test needs, directly or through others, in the catalog's order.
pub data TestEntry {
  name: Text,
  needs: List<FixtureId>,
  uses: List<FixtureId>,
  alone: List<FixtureId>,
  spoils: List<FixtureId>,
}

// The fixtures are in an order that they can be set up in, with the shared ones first.
pub type Catalog { pub readonly fixtures: List<FixtureEntry>, pub readonly tests: List<TestEntry> }
  claim @fixtures.all_distinct(entry => entry.name)
  claim every id, entry in @fixtures {
    every needed in entry.needs { needed < id }
  }
  claim every entry in @tests { has_right_uses(entry, @fixtures) }

// Checks every declaration, including the fixtures that no test needs.
pub fn Catalog.new<Param: Copy + Owned>(fixtures: [Fixture<Param>], tests: [Test]) -> Catalog {
  claim if fails refusal { is_fault(refusal, fixtures, tests) }
  claim if succeeds {
    every refusal: Refusal { not is_fault(refusal, fixtures, tests) }
  }

  claim if succeeds { result.describes(fixtures, tests) }

  positions = positions_by_name(fixtures)
  needs = checked_needs(fixtures, positions)
  wanted = tests.flat_map(user => user.needs.filter_map(name => positions.get(name)))
  order = setup_order(fixtures, needs, wanted)
  ids = inverse(order)
  prove every names: List<Text> { not is_cycle(names, fixtures) } by {
    order_rules_out_cycle(names, fixtures, positions, needs, order, ids)
  }

  entries = order.map(position => FixtureEntry {
    position,
    name: fixtures[position].name,
    needs: needs[position].map(needed => ids[needed]),
    variant_count: fixtures[position].variants.size,
    cost: fixtures[position].cost,
    scope: fixtures[position].scope,
    limit: fixtures[position].limit,
    late: fixtures[position].late,
  })

  catalog = Catalog { tests: test_entries(tests, entries, positions, ids), fixtures: entries }
  check_limits(fixtures)
  check_late_marks(fixtures)
  check_exclusives(catalog, fixtures, tests, positions)
  catalog
}

// The fixtures that users may have to take turns on.
pub fn Catalog.contested(self) -> Set<FixtureId> {
  var contested = Set<FixtureId>()
  for id, entry in @fixtures {
    if entry.limit is not none { contested.add(id) }
  }

  for entry in @tests {
    contested.extend(entry.alone)
    contested.extend(entry.spoils)
  }

  contested
}

fn positions_by_name<Param: Copy + Owned>(fixtures: [Fixture<Param>]) -> Map<Text, Size> {
  claim if fails refusal {
    refusal is :duplicate_fixture(_) and is_fault(refusal, fixtures, [])
  }

  claim if succeeds { is_index(result, fixtures) }

  var positions = Map<Text, Size>()
  for position, fixture in fixtures {
    invariant is_index(positions, fixtures[..position])

    if positions.has(fixture.name) { fail Refusal.duplicate_fixture(fixture.name) }
    positions[fixture.name] = position
  }

  positions
}

// Returns the positions of the fixtures that each fixture needs.
fn checked_needs<Param: Copy + Owned>(
  fixtures: [Fixture<Param>],
  positions: Map<Text, Size>,
) -> List<List<Size>> {
  proved require is_index(positions, fixtures)
  claim if fails refusal {
    refusal is :missing_fixture(_) | :shared_needs_per_test(_) and is_fault(refusal, fixtures, [])
  }

  claim if succeeds {
    result.size == fixtures.size and are_needs_of(result, fixtures)
  }

  var needs = List<List<Size>>()
  for fixture in fixtures {
    needed = resolve(fixture.name, fixture.needs, positions)
    if fixture.scope is :shared
        and needed.first_where(position => fixtures[position].scope is :per_test)
          is some(position) {
      need = Need { user: fixture.name, fixture: fixtures[position].name }
      fail Refusal.shared_needs_per_test(need)
    }

    needs.push(needed)
  }

  needs
}

// A name that's listed twice counts once.
fn resolve(user: Str, needs: [Text], positions: Map<Text, Size>) -> List<Size> {
  claim if fails refusal {
    refusal is :missing_fixture(need)
      and need.user == user
      and needs.has(need.fixture)
      and not positions.has(need.fixture)
  }

  claim if succeeds {
    (every name in needs {
      positions.get(name) is some(position) and result.has(position)
    })
      and every position in result {
        any name in needs { positions.get(name) == position }
      }
  }

  var found = Set<Size>()
  for name in needs {
    found.add(positions.get(name) else fail Refusal.missing_fixture(Need { user, fixture: name }))
  }

  found.keys()
}

// Returns the fixtures' positions, each after those of the fixtures that it needs. `wanted` has
// those that tests need, and a fixture that no test depends on has no say in the others' order.
fn setup_order<Param: Copy + Owned>(
  fixtures: [Fixture<Param>],
  needs: [List<Size>],
  wanted: [Size],
) -> List<Size> {
  proved require needs.size == fixtures.size and are_needs_of(needs, fixtures)
  claim if fails refusal { refusal is :cycle(names) and is_cycle(names, fixtures) }
  claim if succeeds { is_order(result, needs) }

  order = Dependencies.new(copy needs).order_for(wanted) catch cycle {
    fail Refusal.cycle(cycle.nodes.map(position => fixtures[position].name))
  }

  // The sort is stable and no shared fixture needs a per-test one, so dependencies stay first.
  order.sorted_by(position => fixtures[position].scope is :per_test)
}

fn test_entries(
  tests: [Test],
  fixtures: [FixtureEntry],
  positions: Map<Text, Size>,
  ids: [FixtureId],
) -> List<TestEntry> {
  proved require every name, at in positions {
    at < ids.size and ids[at] < fixtures.size and fixtures[ids[at]].name == name
  }

  claim if fails refusal {
    match refusal {
      :duplicate_test(_) => is_fault<Int>(refusal, [], tests)
      :missing_fixture(need) => not positions.has(need.fixture)
        and any user in tests { user.name == need.user and user.needs.has(need.fixture) }
      else => false
    }
  }

  claim if succeeds {
    tests.all_distinct(user => user.name) and every user in tests {
      every name in user.needs { positions.has(name) }
    }
  }

  claim if succeeds {
    result.size == tests.size and every at in 0..tests.size {
      has_right_uses(result[at], fixtures) and is_entry_of(result[at], tests[at], fixtures)
    }
  }

  dependencies = Dependencies.new(fixtures.map(fixture => fixture.needs))
  var entries = List<TestEntry>(), names = Set<Text>()
  var is_marked = List.filled(fixtures.size, false)
  for done, declared in tests {
    invariant every name in names {
      any at in 0..done { tests[at].name == name }
    }

    invariant entries.size == done and every at in 0..done {
      has_right_uses(entries[at], fixtures) and is_entry_of(entries[at], tests[at], fixtures)
    }

    if not names.add(declared.name) { fail Refusal.duplicate_test(declared.name) }
    needs = resolve(declared.name, declared.needs, positions).map(position => ids[position])
    uses = dependencies.reachable(needs, edit is_marked).sorted()
    alone = named_among(uses, declared.alone, fixtures)
    spoils = named_among(uses, declared.spoils, fixtures)
    entries.push(TestEntry { name: declared.name, needs, uses, alone, spoils })
  }

  entries
}

fn named_among(ids: [FixtureId], names: [Text], fixtures: [FixtureEntry]) -> List<FixtureId> {
  if names.is_empty() { return [] }
  wanted = Set.of(names)
  ids.filter(id => wanted.has(fixtures[id].name))
}

fn check_limits<Param: Copy + Owned>(fixtures: [Fixture<Param>]) {
  claim if fails refusal {
    refusal is :limit_below_one(_) and is_fault(refusal, fixtures, [])
  }

  claim if succeeds {
    every fixture in fixtures {
      if fixture.limit is some(limit) { limit >= 1 }
    }
  }

  for fixture in fixtures {
    if fixture.limit is some(limit) and limit < 1 { fail Refusal.limit_below_one(fixture.name) }
  }
}

fn check_late_marks<Param: Copy + Owned>(fixtures: [Fixture<Param>]) {
  claim if fails refusal {
    refusal is :late_per_test(_) and is_fault(refusal, fixtures, [])
  }

  claim if succeeds {
    every fixture in fixtures { not fixture.late or fixture.scope is :shared }
  }

  for fixture in fixtures {
    if fixture.late and fixture.scope is :per_test { fail Refusal.late_per_test(fixture.name) }
  }
}

// A test can only spoil, or have alone, a shared fixture that it depends on.
fn check_exclusives<Param: Copy + Owned>(
  catalog: Catalog,
  fixtures: [Fixture<Param>],
  tests: [Test],
  positions: Map<Text, Size>,
) {
  proved require catalog.describes(fixtures, tests), is_index(positions, fixtures)
  claim if fails refusal { is_fault(refusal, fixtures, tests) }
  claim if succeeds {
    every refusal: Refusal {
      not is_about_exclusive(refusal) or not is_fault(refusal, fixtures, tests)
    }
  }

  for at, declared in tests {
    invariant every user in tests[..at] {
      (every name in user.alone { may_be_exclusive(name, user, fixtures) })
        and every name in user.spoils { may_be_exclusive(name, user, fixtures) }
    }

    if declared.alone.is_empty() and declared.spoils.is_empty() { continue }
    used = catalog.tests[at].uses.map(id => catalog.fixtures[id].name)
    proof uses_are_dependencies(used, at, catalog, fixtures, tests)
    check_exclusives_of(declared, Set.of(used), fixtures, positions)
  }
}

fn check_exclusives_of<Param: Copy + Owned>(
  user: Test,
  used: Set<Text>,
  fixtures: [Fixture<Param>],
  positions: Map<Text, Size>,
) {
  proved require is_index(positions, fixtures)
  proved require every name: Text { used.has(name) == depends_on(user, name, fixtures) }
  claim if fails refusal {
    is_about_exclusive(refusal) and is_fault(refusal, fixtures, [user])
  }

  claim if succeeds {
    every name in user.alone + user.spoils { may_be_exclusive(name, user, fixtures) }
  }

  for name in user.alone + user.spoils {
    need = Need { user: user.name, fixture: name }
    position = positions.get(name) else fail Refusal.exclusive_missing(need)
    if fixtures[position].scope is :per_test { fail Refusal.exclusive_per_test(need) }
    if not used.has(name) { fail Refusal.exclusive_unused(need) }
  }
}

// Whether the catalog has these declarations and no others, each with just the needs it listed.
pub spec fn Catalog.describes<Param: Copy + Owned>(
  self,
  fixtures: [Fixture<Param>],
  tests: [Test],
) -> Bool {
  @fixtures.size == fixtures.size
    and fixtures.all_distinct(fixture => fixture.name)
    and @tests.size == tests.size
    and (every at in 0..tests.size { is_entry_of(@tests[at], tests[at], @fixtures) })
    and every entry in @fixtures {
      fixtures.get(entry.position) is some(declared)
        and entry.name == declared.name
        and entry.scope == declared.scope
        and entry.cost == declared.cost
        and entry.variant_count == declared.variants.size
        and are_named(entry.needs, declared.needs, @fixtures)
    }
}

pub spec fn is_entry_of(entry: TestEntry, declared: Test, fixtures: [FixtureEntry]) -> Bool {
  entry.name == declared.name and are_named(entry.needs, declared.needs, fixtures)
}

// Whether the ids are those of the named fixtures, with none missing and none extra.
pub spec fn are_named(ids: [FixtureId], names: [Text], fixtures: [FixtureEntry]) -> Bool {
  (every id in ids { id < fixtures.size and names.has(fixtures[id].name) })
    and every name in names {
      any id in ids { fixtures[id].name == name }
    }
}

// Whether a test uses, in order, what it needs and what that needs, and nothing else.
pub spec fn has_right_uses(entry: TestEntry, fixtures: [FixtureEntry]) -> Bool {
  (every at in 0..entry.uses.size {
    every before in 0..at { entry.uses[before] < entry.uses[at] }
  })
    and (every id in entry.needs { entry.uses.has(id) })
    and (every id in entry.uses { id < fixtures.size })
    and (every id in entry.uses {
      every needed in fixtures[id].needs { entry.uses.has(needed) }
    })
    and every id in entry.uses {
      entry.needs.has(id) or any user in entry.uses { fixtures[user].needs.has(id) }
    }
}
