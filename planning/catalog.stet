// The declarations once they've been checked, with no names left to resolve.

part proofs/catalog

import ./checks {
  are_needs_of, are_positions_of, check_late_marks, check_limits, checked_exclusives, checked_needs,
  checked_order, checked_test_needs, is_index, may_be_exclusive, positions_by_name,
}
import ./declarations { Cost, Fixture, Scope, Test }
import ./dependencies { Dependencies, inverse, is_order }
import ./faults { depends_on, is_cycle, is_enough, is_fault }
import ./refusal { Refusal }

// A fixture is known by its position in a catalog.
pub type FixtureId = Size

pub data FixtureEntry {
  position: Size,  // Where it was declared.
  name: Text,
  needs: List<FixtureId>,
  variant_count: Size,
  cost: Cost,
  scope: Scope,
  limit: Int?,
  late: Bool,
}

// `uses` has the fixtures that the test needs, directly or through others, in the catalog's order.
pub data TestEntry {
  name: Text,
  needs: List<FixtureId>,
  uses: List<FixtureId>,
  alone: List<FixtureId> = [],
  spoils: List<FixtureId> = [],
}

// The fixtures are in an order that they can be set up in, with the shared ones first.
pub type Catalog { pub readonly fixtures: List<FixtureEntry>, pub readonly tests: List<TestEntry> }
  claim are_in_order(@fixtures)
  claim every entry in @tests { has_right_uses(entry, @fixtures) }

// Checks every declaration, including the fixtures that no test needs.
pub fn Catalog.new<Param: Copy + Owned>(fixtures: [Fixture<Param>], tests: [Test]) -> Catalog {
  claim if fails refusal { is_fault(refusal, fixtures, tests) }
  claim if succeeds {
    every refusal: Refusal { not is_fault(refusal, fixtures, tests) }
  }

  claim if succeeds { result.describes(fixtures, tests) }

  // Of several faults, the one that's checked first is reported.
  positions = positions_by_name(fixtures)
  needs = checked_needs(fixtures, positions)
  dependencies = Dependencies.new(copy needs)
  any_order = checked_order(fixtures, dependencies)
  test_needs = checked_test_needs(tests, positions)
  check_limits(fixtures)
  check_late_marks(fixtures)

  // A fixture that no test depends on has no say in the others' order. The sort is stable and no
  // shared fixture needs a per-test one, so dependencies stay first.
  order = dependencies.put_first(test_needs.join([]), any_order)
    .sorted_by(position => fixtures[position].scope is :per_test)
  prove is_order(order, needs)
  ids = inverse(order)
  prove every names: List<Text> { not is_cycle(names, fixtures) } by {
    order_rules_out_cycle(names, fixtures, positions, needs, order, ids)
  }

  entries = order.map(position => FixtureEntry {
    position,
    name: fixtures[position].name,
    needs: needs[position].map(needed => ids[needed]),
    variant_count: fixtures[position].variants.size,
    cost: fixtures[position].cost,
    scope: fixtures[position].scope,
    limit: fixtures[position].limit,
    late: fixtures[position].late,
  })

  Catalog {
    tests: test_entries(tests, test_needs, fixtures, entries, positions, ids),
    fixtures: entries,
  }
}

// The fixtures that users may have to take turns on.
pub fn Catalog.contested(self) -> Set<FixtureId> {
  var contested = Set<FixtureId>()
  for id, entry in @fixtures {
    if entry.limit is not none { contested.add(id) }
  }

  for entry in @tests {
    contested.extend(entry.alone)
    contested.extend(entry.spoils)
  }

  contested
}

// `alone` and `spoils` are checked here, since that has to wait until a test's uses are known.
fn test_entries<Param: Copy + Owned>(
  tests: [Test],
  test_needs: [List<Size>],
  fixtures: [Fixture<Param>],
  entries: [FixtureEntry],
  positions: Map<Text, Size>,
  ids: [FixtureId],
) -> List<TestEntry> {
  proved require is_index(positions, fixtures),
    are_entries_of(entries, fixtures),
    are_in_order(entries)
  proved require every name, at in positions {
    at < ids.size and ids[at] < entries.size and entries[ids[at]].name == name
  }

  proved require test_needs.size == tests.size
    and every at, user in tests { are_positions_of(test_needs[at], user.needs, positions) }

  claim if fails refusal { is_fault(refusal, fixtures, tests) }
  claim if succeeds {
    result.size == tests.size and every at, user in tests {
      has_right_uses(result[at], entries)
        and is_entry_of(result[at], user, entries)
        and has_sound_exclusives(user, fixtures)
    }
  }

  dependencies = Dependencies.new(entries.map(entry => entry.needs))
  var found = List<TestEntry>(), is_marked = List.filled(entries.size, false)
  for done, user in tests {
    invariant found.size == done and every at in 0..done {
      has_right_uses(found[at], entries)
        and is_entry_of(found[at], tests[at], entries)
        and has_sound_exclusives(tests[at], fixtures)
    }

    needs = test_needs[done].map(position => ids[position])
    uses = dependencies.reachable(needs, edit is_marked).sorted()
    var entry = TestEntry { name: user.name, needs, uses }
    if not user.alone.is_empty() or not user.spoils.is_empty() {
      names = entry.uses.map(id => entries[id].name)
      proof uses_are_dependencies(names, entry, user, entries, fixtures)
      used = Set.of(names)
      entry.alone = to_ids(checked_exclusives(user, user.alone, used, fixtures, positions), ids)
      entry.spoils = to_ids(checked_exclusives(user, user.spoils, used, fixtures, positions), ids)
    }

    found.push(entry)
  }

  found
}

// Returns the fixtures at these positions, once each and in the catalog's order.
fn to_ids(positions: [Size], ids: [FixtureId]) -> List<FixtureId> {
  var found = positions.map(position => ids[position])
  found.sort()
  found.dedup()
  found
}

// Whether the catalog has these declarations and no others, each with just the needs it listed.
pub spec fn Catalog.describes<Param: Copy + Owned>(
  self,
  fixtures: [Fixture<Param>],
  tests: [Test],
) -> Bool {
  are_entries_of(@fixtures, fixtures)
    and @tests.size == tests.size
    and every at in 0..tests.size { is_entry_of(@tests[at], tests[at], @fixtures) }
}

pub spec fn are_entries_of<Param: Copy + Owned>(
  entries: [FixtureEntry],
  fixtures: [Fixture<Param>],
) -> Bool {
  entries.size == fixtures.size
    and fixtures.all_distinct(fixture => fixture.name)
    and every entry in entries {
      fixtures.get(entry.position) is some(declared)
        and entry.name == declared.name
        and entry.scope == declared.scope
        and entry.cost == declared.cost
        and entry.variant_count == declared.variants.size
        and are_named(entry.needs, declared.needs, entries)
    }
}

// Whether each fixture is there once, after those that it needs.
pub spec fn are_in_order(entries: [FixtureEntry]) -> Bool {
  entries.all_distinct(entry => entry.name) and every id, entry in entries {
    every needed in entry.needs { needed < id }
  }
}

pub spec fn is_entry_of(entry: TestEntry, declared: Test, fixtures: [FixtureEntry]) -> Bool {
  entry.name == declared.name and are_named(entry.needs, declared.needs, fixtures)
}

// Whether the ids are those of the named fixtures, with none missing and none extra.
pub spec fn are_named(ids: [FixtureId], names: [Text], fixtures: [FixtureEntry]) -> Bool {
  (every id in ids { id < fixtures.size and names.has(fixtures[id].name) })
    and every name in names {
      any id in ids { fixtures[id].name == name }
    }
}

// Whether a test uses, in order, what it needs and what that needs, and nothing else.
pub spec fn has_right_uses(entry: TestEntry, fixtures: [FixtureEntry]) -> Bool {
  (every at in 0..entry.uses.size {
    every before in 0..at { entry.uses[before] < entry.uses[at] }
  })
    and (every id in entry.needs { entry.uses.has(id) })
    and (every id in entry.uses { id < fixtures.size })
    and (every id in entry.uses {
      every needed in fixtures[id].needs { entry.uses.has(needed) }
    })
    and every id in entry.uses {
      entry.needs.has(id) or any user in entry.uses { fixtures[user].needs.has(id) }
    }
}
