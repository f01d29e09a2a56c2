// Random declarations, and what SPEC.md says they mean, worked out without the package's help.

import fixtures { Action, Choice, Fixture, Instance, Test }
import random

pub data Suite { declared: List<Fixture<Int>>, tests: List<Test> }

// Makes valid declarations in a shuffled order. Some list a need twice.
pub fn random_suite(edit rng: random.Rng) -> Suite {
  var declared = List<Fixture<Int>>(), tests = List<Test>()
  for n in 0..1 + rng.below(7) {
    is_shared = rng.below(3) > 0
    allowed = declared.filter(fixture => fixture.scope is :shared or not is_shared)
    variant_count = [0, 0, 0, 1, 2, 2, 3][rng.below(7)]
    declared.push(Fixture {
      name: "f{n}",
      needs: random_needs(allowed, edit rng),
      variants: List.filled_by(variant_count, variant => 10 * n + variant),
      cost: [0, 1, 1, 10, 100][rng.below(5)],
      scope: if is_shared { :shared } else { :per_test },
    })
  }

  for n in 0..1 + rng.below(4) {
    tests.push(Test { name: "t{n}", needs: random_needs(declared, edit rng) })
  }

  rng.shuffle(edit declared)
  Suite { declared, tests }
}

// Adds more tests to a random suite, and then limits, fixtures to have alone and fixtures to spoil.
pub fn random_contested_suite(edit rng: random.Rng) -> Suite {
  var suite = random_suite(edit rng)
  for n in 0..rng.below(4) {
    suite.tests.push(Test { name: "u{n}", needs: random_needs(suite.declared, edit rng) })
  }

  for edit fixture in suite.declared {
    if rng.below(3) == 0 { fixture.limit = 1 + rng.below(3) }
  }

  for at in 0..suite.tests.size {
    used = suite.closure(suite.tests[at].name)
    allowed = suite.declared.filter(fixture => fixture.scope is :shared and used.has(fixture.name))
    if rng.below(3) == 0 { suite.tests[at].alone = random_needs(allowed, edit rng) }
    if rng.below(3) == 0 { suite.tests[at].spoils = random_needs(allowed, edit rng) }
  }

  suite
}

pub fn random_suite_of_kind(edit rng: random.Rng, is_contested: Bool) -> Suite {
  if is_contested { random_contested_suite(edit rng) } else { random_suite(edit rng) }
}

pub fn Suite.mark_some_late(edit self, edit rng: random.Rng) {
  for edit fixture in @declared {
    fixture.late = fixture.scope is :shared and rng.below(2) == 0
  }
}

// Declares a few more fixtures, anywhere in the list, that no test needs.
pub fn Suite.add_unused(edit self, edit rng: random.Rng) {
  for n in 0..1 + rng.below(3) {
    is_shared = rng.below(2) == 0
    allowed = @declared.filter(fixture => fixture.scope is :shared or not is_shared)
    fixture = Fixture<Int> {
      name: "unused{n}",
      needs: random_needs(allowed, edit rng),
      variants: List.filled_by(rng.below(3), variant => variant),
      cost: [0, 1, 1000][rng.below(3)],
      scope: if is_shared { :shared } else { :per_test },
      limit: if rng.below(2) == 0 { 1 } else { none },
      late: is_shared and rng.below(2) == 0,
    }

    @declared.insert(rng.below(@declared.size + 1), fixture)
  }
}

fn random_needs(allowed: [Fixture<Int>], edit rng: random.Rng) -> List<Text> {
  var needs = List<Text>()
  for _ in 0..rng.below(4) {
    if rng.choice(allowed) is some(fixture) { needs.push(fixture.name) }
  }

  needs
}

pub fn Suite.fixture(self, name: Str) -> Fixture<Int> {
  @declared.first_where(fixture => fixture.name == name) else panic("no fixture is named {name}")
}

pub fn Suite.is_contested(self) -> Bool {
  @declared.any(fixture => fixture.limit is not none)
    or @tests.any(declared => declared.alone.size + declared.spoils.size > 0)
}

pub fn Suite.test_named(self, name: Str) -> Test {
  @tests.first_where(declared => declared.name == name) else panic("no test is named {name}")
}

// The direct needs of a test or a fixture. No test of a random suite has a fixture's name.
pub fn Suite.needs(self, name: Str) -> List<Text> {
  @tests.first_where(declared => declared.name == name)?.needs else @fixture(name).needs
}

// The fixtures that a test or a fixture depends on, directly or not, and a fixture itself.
pub fn Suite.closure(self, name: Str) -> Set<Text> {
  var names = Set<Text>()
  if @declared.any(fixture => fixture.name == name) { names.add(name) }
  for needed in @needs(name) { names.add_all(@closure(needed)) }
  names
}

// Every combination of variants that a test or a fixture can have.
pub fn Suite.instances(self, name: Str) -> List<Instance<Int>> {
  var combinations: List<List<Choice<Int>>> = [[]]
  for fixture in @closure(name) {
    variants = @fixture(fixture).variants
    if variants.is_empty() { continue }
    combinations = combinations.flat_map(chosen => {
      variants.map(param => chosen + [Choice { fixture, param }])
    })
  }

  combinations.map(choices => Instance { name, choices })
}

// Whether `user` depends on this fixture, in these variants.
pub fn Suite.depends_on(self, user: Instance<Int>, fixture: Instance<Int>) -> Bool {
  @closure(user.name).has(fixture.name) and fixture.choices.all(choice => user.choices.has(choice))
}

// Finds the teardowns in a dry run that belong at its end, and lists them in the order they belong
// in.
pub fn Suite.moved_teardowns(self, actions: [Action<Int>]) -> List<Int> {
  var last_setups = Map<Text, Int>(), last_teardowns = Map<Text, Int>()
  for at, action in actions {
    if action is :setup(fixture) { last_setups[fixture.name] = at }
    if action is :teardown(fixture) { last_teardowns[fixture.name] = at }
  }

  var names = Set<Text>()
  for name, setup in last_setups {
    needed = @closure(name)
    if not @fixture(name).late or needed.any(other => last_setups[other] > setup) { continue }

    // Unmarked, it would be torn down after this case.
    last_use = actions.find_last_where(action => {
      action is :test(case) and @closure(case.name).has(name)
    }) else panic("a fixture is only set up for a case")

    passes_spoil = actions[last_use + 1..].any(action => {
      action is :test(case) and @test_named(case.name).spoils.any(other => needed.has(other))
    })

    if not passes_spoil { names.add_all(needed) }
  }

  names.keys().sorted_by(name => -last_setups[name]).map(name => last_teardowns[name])
}

// Identifies an instance, whatever order its choices are in.
pub fn key(instance: Instance<Int>) -> Text {
  "{instance.name} {instance.choices.map(choice => (choice.fixture, choice.param)).sorted()}"
}
