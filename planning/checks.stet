// The checks that refuse faulty declarations. Those that look names up return the positions at
// which those fixtures were declared.

import ./declarations { Fixture, Test }
import ./dependencies { Dependencies, is_order }
import ./faults { depends_on, is_cycle, is_declared, is_fault }
import ./refusal { Need, Refusal }

pub fn positions_by_name<Param: Copy + Owned>(fixtures: [Fixture<Param>]) -> Map<Text, Size> {
  claim if fails refusal {
    refusal is :duplicate_fixture(_) and is_fault(refusal, fixtures, [])
  }

  claim if succeeds { is_index(result, fixtures) }

  var positions = Map<Text, Size>()
  for position, fixture in fixtures {
    invariant is_index(positions, fixtures[..position])

    if positions.has(fixture.name) { fail Refusal.duplicate_fixture(fixture.name) }
    positions[fixture.name] = position
  }

  positions
}

// Returns the positions of the fixtures that each fixture needs.
pub fn checked_needs<Param: Copy + Owned>(
  fixtures: [Fixture<Param>],
  positions: Map<Text, Size>,
) -> List<List<Size>> {
  proved require is_index(positions, fixtures)
  claim if fails refusal {
    refusal is :missing_fixture(_) | :shared_needs_per_test(_) and is_fault(refusal, fixtures, [])
  }

  claim if succeeds {
    result.size == fixtures.size and are_needs_of(result, fixtures)
  }

  var needs = List<List<Size>>()
  for fixture in fixtures {
    needed = resolve(fixture.name, fixture.needs, positions)
    if fixture.scope is :shared
        and needed.first_where(position => fixtures[position].scope is :per_test)
          is some(position) {
      need = Need { user: fixture.name, fixture: fixtures[position].name }
      fail Refusal.shared_needs_per_test(need)
    }

    needs.push(needed)
  }

  needs
}

// A name that's listed twice counts once.
fn resolve(user: Str, needs: [Text], positions: Map<Text, Size>) -> List<Size> {
  claim if fails refusal {
    refusal is :missing_fixture(need)
      and need.user == user
      and needs.has(need.fixture)
      and not positions.has(need.fixture)
  }

  claim if succeeds { are_positions_of(result, needs, positions) }

  var found = Set<Size>()
  for name in needs {
    found.add(positions.get(name) else fail Refusal.missing_fixture(Need { user, fixture: name }))
  }

  found.keys()
}

// Returns the fixtures' positions, each after those of the fixtures that it needs.
pub fn checked_order<Param: Copy + Owned>(
  fixtures: [Fixture<Param>],
  dependencies: Dependencies,
) -> List<Size> {
  proved require dependencies.needs.size == fixtures.size,
    are_needs_of(dependencies.needs, fixtures)
  claim if fails refusal { refusal is :cycle(names) and is_cycle(names, fixtures) }
  claim if succeeds { is_order(result, dependencies.needs) }

  dependencies.order() catch cycle {
    fail Refusal.cycle(cycle.nodes.map(position => fixtures[position].name))
  }
}

// Returns the positions of the fixtures that each test needs.
pub fn checked_test_needs(tests: [Test], positions: Map<Text, Size>) -> List<List<Size>> {
  claim if fails refusal {
    match refusal {
      :duplicate_test(_) => is_fault<Int>(refusal, [], tests)
      :missing_fixture(need) => not positions.has(need.fixture)
        and any user in tests { user.name == need.user and user.needs.has(need.fixture) }
      else => false
    }
  }

  claim if succeeds {
    tests.all_distinct(user => user.name)
      and result.size == tests.size
      and every at, user in tests { are_positions_of(result[at], user.needs, positions) }
  }

  var needs = List<List<Size>>(), names = Set<Text>()
  for done, user in tests {
    invariant every name in names {
      any at in 0..done { tests[at].name == name }
    }

    invariant needs.size == done
      and every at in 0..done { are_positions_of(needs[at], tests[at].needs, positions) }

    if not names.add(user.name) { fail Refusal.duplicate_test(user.name) }
    needs.push(resolve(user.name, user.needs, positions))
  }

  needs
}

pub fn check_limits<Param: Copy + Owned>(fixtures: [Fixture<Param>]) {
  claim if fails refusal {
    refusal is :limit_below_one(_) and is_fault(refusal, fixtures, [])
  }

  claim if succeeds {
    every fixture in fixtures {
      if fixture.limit is some(limit) { limit >= 1 }
    }
  }

  for fixture in fixtures {
    if fixture.limit is some(limit) and limit < 1 { fail Refusal.limit_below_one(fixture.name) }
  }
}

pub fn check_late_marks<Param: Copy + Owned>(fixtures: [Fixture<Param>]) {
  claim if fails refusal {
    refusal is :late_per_test(_) and is_fault(refusal, fixtures, [])
  }

  claim if succeeds {
    every fixture in fixtures { not fixture.late or fixture.scope is :shared }
  }

  for fixture in fixtures {
    if fixture.late and fixture.scope is :per_test { fail Refusal.late_per_test(fixture.name) }
  }
}

// Returns the positions of the fixtures that a test lists in `alone` or in `spoils`. Each has to be
// shared, and among those that it depends on, which are `used`.
pub fn checked_exclusives<Param: Copy + Owned>(
  user: Test,
  names: [Text],
  used: Set<Text>,
  fixtures: [Fixture<Param>],
  positions: Map<Text, Size>,
) -> List<Size> {
  proved require is_index(positions, fixtures), names == user.alone or names == user.spoils
  proved require every name: Text { used.has(name) == depends_on(user, name, fixtures) }
  claim if fails refusal {
    is_about_exclusive(refusal) and is_fault(refusal, fixtures, [user])
  }

  claim if succeeds {
    every name in names { may_be_exclusive(name, user, fixtures) }
  }

  var found = List<Size>()
  for name in names {
    need = Need { user: user.name, fixture: name }
    position = positions.get(name) else fail Refusal.exclusive_missing(need)
    if fixtures[position].scope is :per_test { fail Refusal.exclusive_per_test(need) }
    if not used.has(name) { fail Refusal.exclusive_unused(need) }
    found.push(position)
  }

  found
}

// Whether `positions` finds each fixture by its name, and has no other names.
pub spec fn is_index<Param: Copy + Owned>(
  positions: Map<Text, Size>,
  fixtures: [Fixture<Param>],
) -> Bool {
  (every at, fixture in fixtures { positions.get(fixture.name) == at })
    and every name, at in positions { at < fixtures.size and fixtures[at].name == name }
}

// Whether each row has the positions of just the fixtures that were listed, in a scope that fits.
pub spec fn are_needs_of<Param: Copy + Owned>(
  rows: [List<Size>],
  fixtures: [Fixture<Param>],
) -> Bool {
  rows.size <= fixtures.size and every user in 0..rows.size {
    (every name in fixtures[user].needs {
      any at in rows[user] { at < fixtures.size and fixtures[at].name == name }
    })
      and every at in rows[user] {
        at < fixtures.size
          and fixtures[user].needs.has(fixtures[at].name)
          and (fixtures[user].scope is :per_test or fixtures[at].scope is :shared)
      }
  }
}

// Whether these are the positions of the named fixtures, with none missing and none extra.
pub spec fn are_positions_of(found: [Size], names: [Text], positions: Map<Text, Size>) -> Bool {
  (every name in names {
    positions.get(name) is some(position) and found.has(position)
  })
    and every position in found {
      any name in names { positions.get(name) == position }
    }
}

pub spec fn is_about_exclusive(refusal: Refusal) -> Bool {
  refusal is :exclusive_missing(_) | :exclusive_per_test(_) | :exclusive_unused(_)
}

pub spec fn may_be_exclusive<Param: Copy + Owned>(
  name: Text,
  user: Test,
  fixtures: [Fixture<Param>],
) -> Bool {
  is_declared(name, fixtures)
    and depends_on(user, name, fixtures)
    and every fixture in fixtures { fixture.name != name or fixture.scope is :shared }
}
