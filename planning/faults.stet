// What's wrong with a set of declarations, in the words of SPEC.md. Only claims use this, and it
// shares no code with the checks that they're about.

import ./declarations { Fixture, Test }
import ./refusal { Need, Refusal }

// Whether the declarations really have the fault that a refusal names.
pub spec fn is_fault<Param: Copy + Owned>(
  refusal: Refusal,
  fixtures: [Fixture<Param>],
  tests: [Test],
) -> Bool {
  match refusal {
    :duplicate_fixture(name) => any at in 0..fixtures.size {
      fixtures[at].name == name and any earlier in 0..at { fixtures[earlier].name == name }
    }
    :duplicate_test(name) => any at in 0..tests.size {
      tests[at].name == name and any earlier in 0..at { tests[earlier].name == name }
    }
    :missing_fixture(need) => not is_declared(need.fixture, fixtures)
      and (fixture_needs(need.user, need.fixture, fixtures)
        or any user in tests { user.name == need.user and user.needs.has(need.fixture) })
    :cycle(names) => is_cycle(names, fixtures)
    :shared_needs_per_test(need) => (any user in fixtures {
      user.name == need.user and user.scope is :shared and user.needs.has(need.fixture)
    }) and any needed in fixtures { needed.name == need.fixture and needed.scope is :per_test }
    :too_many_cases(_) => false  // That's the caller's limit, and no fault of the declarations.
    :limit_below_one(name) => any fixture in fixtures {
      fixture.name == name and fixture.limit is some(limit) and limit < 1
    }
    :exclusive_missing(need) => not is_declared(need.fixture, fixtures)
      and any user in tests { wants_to_itself(user, need) }
    :exclusive_per_test(need) => (any user in tests { wants_to_itself(user, need) })
      and any named in fixtures { named.name == need.fixture and named.scope is :per_test }
    :exclusive_unused(need) => any user in tests {
      wants_to_itself(user, need) and not depends_on(user, need.fixture, fixtures)
    }
    :late_per_test(name) => any fixture in fixtures {
      fixture.name == name and fixture.late and fixture.scope is :per_test
    }
  }
}

pub spec fn wants_to_itself(user: Test, need: Need) -> Bool {
  user.name == need.user and (user.alone.has(need.fixture) or user.spoils.has(need.fixture))
}

// A test depends on a fixture if no set of fixtures without that one is enough for it.
pub spec fn depends_on<Param: Copy + Owned>(
  user: Test,
  name: Text,
  fixtures: [Fixture<Param>],
) -> Bool {
  every names: List<Text> { not is_enough(names, user, fixtures) or names.has(name) }
}

// Whether `names` has what a test needs, and what each of its own members needs.
pub spec fn is_enough<Param: Copy + Owned>(
  names: [Text],
  user: Test,
  fixtures: [Fixture<Param>],
) -> Bool {
  (every name in user.needs { names.has(name) }) and every fixture in fixtures {
    if names.has(fixture.name) {
      every name in fixture.needs { names.has(name) }
    }
  }
}

pub spec fn is_declared<Param: Copy + Owned>(name: Text, fixtures: [Fixture<Param>]) -> Bool {
  any fixture in fixtures { fixture.name == name }
}

// Whether each of these fixtures needs the next, and the last needs the first.
pub spec fn is_cycle<Param: Copy + Owned>(names: [Text], fixtures: [Fixture<Param>]) -> Bool {
  names.size > 0
    and (every at in 1..names.size { fixture_needs(names[at - 1], names[at], fixtures) })
    and fixture_needs(names[names.size - 1], names[0], fixtures)
}

pub spec fn fixture_needs<Param: Copy + Owned>(
  user: Text,
  needed: Text,
  fixtures: [Fixture<Param>],
) -> Bool {
  any fixture in fixtures { fixture.name == user and fixture.needs.has(needed) }
}
