import fixtures { Cost, Fixture, Plan, Test }
import random
import ./declaring { needing, shared_fixture }
import ./dry_runs { case_order, cases_in, setup_count, setups_in }
import ./suites { Suite, random_contested_suite, random_suite }

fn two_variants(name: Str, cost: Cost) -> Fixture<Int> {
  shared_fixture(name, variants: [0, 1], cost: cost)
}

test "tests take turns on each variant, in the order that they were declared" {
  tests = [Test { name: "t", needs: ["db"] }, Test { name: "u", needs: ["db"] }]
  plan = Plan<Int>.new([two_variants("db", 10)], tests)
  expect case_order(plan) == ["t[db=0]", "u[db=0]", "t[db=1]", "u[db=1]"]
  expect plan.cost() == 20
}

test "the costlier fixture switches least, and the cheaper one keeps its variant meanwhile" {
  tests = [Test { name: "t", needs: ["a", "b"] }]
  costly_a = Plan<Int>.new([two_variants("a", 100), two_variants("b", 1)], tests)
  expect case_order(costly_a) == ["t[a=0, b=0]", "t[a=0, b=1]", "t[a=1, b=1]", "t[a=1, b=0]"]
  expect costly_a.cost() == 203

  costly_b = Plan<Int>.new([two_variants("a", 1), two_variants("b", 100)], tests)
  expect case_order(costly_b) == ["t[a=0, b=0]", "t[a=1, b=0]", "t[a=1, b=1]", "t[a=0, b=1]"]
  expect costly_b.cost() == 203
}

test "a test that needs only the cheaper fixture adds no setup" {
  tests = [Test { name: "t", needs: ["b"] }, Test { name: "u", needs: ["a", "b"] }]
  expect Plan<Int>.new([two_variants("a", 100), two_variants("b", 1)], tests).cost() == 203
}

test "a switch also costs the shared fixtures above it, if a test uses them" {
  declared: List<Fixture<Int>> = [
    two_variants("browser", 10),
    two_variants("db", 1),
    Fixture { name: "seed", needs: ["db"], cost: 100, scope: :shared },
  ]

  seeded = Plan<Int>.new(declared, [Test { name: "t", needs: ["browser", "seed"] }])
  expect setup_count(seeded, "seed") == 2 and setup_count(seeded, "browser") == 3

  bare = Plan<Int>.new(declared, [Test { name: "t", needs: ["browser", "db"] }])
  expect setup_count(bare, "db") == 3 and setup_count(bare, "browser") == 2
}

test "a switch costs the shared fixtures above it, however far up they are" {
  declared: List<Fixture<Int>> = [
    two_variants("browser", 10),
    two_variants("db", 1),
    Fixture { name: "schema", needs: ["db"], scope: :shared },
    Fixture { name: "seed", needs: ["schema"], cost: 100, scope: :shared },
  ]

  plan = Plan<Int>.new(declared, [Test { name: "t", needs: ["browser", "seed"] }])
  expect setup_count(plan, "seed") == 2 and setup_count(plan, "browser") == 3
}

test "a per-test fixture's cost doesn't affect the order, since it's never reused" {
  declared: List<Fixture<Int>> = [
    Fixture { name: "user", variants: [0, 1], cost: 1000 },
    two_variants("db", 1),
  ]

  plan = Plan<Int>.new(declared, [Test { name: "t", needs: ["user", "db"] }])
  expect setup_count(plan, "db") == 2 and setup_count(plan, "user") == 4
}

test "with every combination in use, each case after the first costs one setup" (
  costs: [u8; 4],
  counts: [u8; 4],
) {
  declared = List.filled_by(4, n => Fixture<Int> {
    name: "{n}",
    variants: List.filled_by(1 + Int(counts[n]) % 3, variant => variant),
    cost: costs[n],
    scope: :shared,
  })

  plan = Plan<Int>.new(declared, [Test { name: "t", needs: ["0", "1", "2", "3"] }])
  expect setups_in(plan.actions()).size == 4 + case_order(plan).size - 1

  costliest = try declared.first_where(fixture => costs.all(cost => cost <= fixture.cost))
  expect setup_count(plan, costliest.name) == costliest.variants.size
}

test "switches that cost the same come in the order of their fixtures' first tests" {
  (db, browser, os) = (two_variants("db", 1), two_variants("browser", 1), two_variants("os", 1))
  declared: List<Fixture<Int>> = each([db, browser, os], [browser, db, os], [os, browser, db])
  tests = [needing("a", ["db"]), needing("b", ["browser"]), needing("c", ["os"])]
  expect case_order(Plan<Int>.new(declared, tests[..2]))
    == ["a[db=0]", "b[browser=0]", "a[db=1]", "b[browser=1]"]
  expect case_order(Plan<Int>.new(declared, tests))
    == ["a[db=0]", "b[browser=0]", "c[os=0]", "a[db=1]", "b[browser=1]", "c[os=1]"]
}

test "a costlier switch comes later, though its test is declared first" {
  tests = [needing("a", ["db"]), needing("b", ["browser"])]
  expect case_order(Plan<Int>.new([two_variants("db", 2), two_variants("browser", 1)], tests))
    == ["a[db=0]", "b[browser=0]", "b[browser=1]", "a[db=1]"]
}

test "if switches cost the same and have the same first test, the one set up later comes first" {
  declared = [two_variants("a", 1), two_variants("b", 1)]
  expect case_order(Plan<Int>.new(declared, [needing("t", each(["a", "b"], ["b", "a"]))]))
    == ["t[a=0, b=0]", "t[a=0, b=1]", "t[a=1, b=1]", "t[a=1, b=0]"]
}

test "a free fixture switches after the one above it, though its test is declared first" {
  declared = [two_variants("db", 0), Fixture { ..two_variants("seed", 5), needs: ["db"] }]
  plan = Plan<Int>.new(declared, [needing("a", ["db"]), needing("b", ["seed"])])
  expect case_order(plan)[..4] == ["a[db=0]", "b[db=0, seed=0]", "b[db=0, seed=1]", "a[db=1]"]
}

fn spoiling(name: Str, spoils: [Text]) -> Test { Test { name, needs: spoils, spoils } }

test "at the same cost, a spoil comes before a switch, though its test is declared later" {
  db = Fixture<Int> { name: "db", variants: [1, 2], scope: :shared }
  cache = Fixture<Int> { name: "cache", scope: :shared }
  tests = [needing("a", ["db"]), spoiling("b", ["cache"])]
  expect case_order(Plan<Int>.new([db, cache], tests)) == ["a[db=1]", "b", "a[db=2]"]
  expect case_order(Plan<Int>.new([Fixture { ..db, cost: 0 }, cache], tests))
    == ["a[db=1]", "a[db=2]", "b"]
}

test "a case that spoils the costliest fixture is the last on each of its variants" {
  tests = [spoiling("wipe", ["db"]), Test { name: "page", needs: ["db", "browser"] }]
  plan = Plan<Int>.new([two_variants("db", 50), two_variants("browser", 5)], tests)
  expect case_order(plan) == [
    "page[db=0, browser=0]",
    "page[db=0, browser=1]",
    "wipe[db=0]",
    "page[db=1, browser=1]",
    "page[db=1, browser=0]",
    "wipe[db=1]",
  ]

  expect setup_count(plan, "db") == 2 and plan.cost() == 115
}

test "a cheap spoil doesn't make a costlier fixture switch again" {
  declared = [two_variants("browser", 50), Fixture<Int> { name: "db", cost: 5, scope: :shared }]
  needs: List<Text> = ["browser", "db"]
  tests = [Test { name: "wipe", needs, spoils: ["db"] }, Test { name: "page", needs }]
  expect case_order(Plan<Int>.new(declared, tests))
    == ["page[browser=0]", "wipe[browser=0]", "page[browser=1]", "wipe[browser=1]"]
}

const spoilable: List<Fixture<Int>> = [
  Fixture { name: "db", cost: 50, scope: :shared },
  Fixture { name: "seed", needs: ["db"], scope: :shared },
  Fixture { name: "cache", scope: :shared },
  Fixture { name: "queue", scope: :shared },
]

test "cheaper spoils come first, also among the cases that share a costlier one" {
  tests = [spoiling("t", ["cache", "db"]), spoiling("u", ["db"]), spoiling("v", ["cache"])]
  expect case_order(Plan<Int>.new(spoilable, tests)) == ["v", "u", "t"]
}

test "spoils that cost the same stay in the order declared" {
  (first, second) = each(("cache", "queue"), ("queue", "cache"), ("db seed", "db"))
  tests = [spoiling("t", first.words().map(word => "{word}")), spoiling("u", [second])]
  expect case_order(Plan<Int>.new(spoilable, tests)) == ["t", "u"]
}

test "a free fixture's spoil weighs as much as a switch of the one above it" {
  declared: List<Fixture<Int>> = [
    Fixture { name: "db", cost: 0, scope: :shared },
    Fixture { ..two_variants("seed", 5), needs: ["db"] },
  ]

  tests = [spoiling("wipe", ["db"]), Test { name: "list", needs: ["seed"] }]
  expect case_order(Plan<Int>.new(declared, tests)) == ["list[seed=0]", "list[seed=1]", "wipe"]
}

test "the spoils of free fixtures under the same one stay in the order declared" {
  declared: List<Fixture<Int>> = [
    Fixture { name: "db", cost: 0, scope: :shared },
    Fixture { name: "cache", cost: 0, scope: :shared },
    Fixture { name: "app", needs: ["db", "cache"], scope: :shared },
  ]

  (first, second) = each(("db", "cache"), ("cache", "db"))
  tests = [spoiling("t", [first]), spoiling("u", [second]), spoiling("v", ["app"])]
  expect case_order(Plan<Int>.new(declared, tests)) == ["v", "t", "u"]
}

fn shared_in_use(suite: Suite) -> List<Fixture<Int>> {
  suite.declared.filter(fixture => {
    fixture.scope is :shared
      and suite.tests.any(declared => suite.closure(declared.name).has(fixture.name))
  })
}

fn switch_cost(suite: Suite, name: Str) -> Int {
  shared_in_use(suite).filter(user => suite.closure(user.name).has(name)).sum(user => user.cost)
}

test "in any suite, the fixture that costs most to switch has each variant once" (seed: u64) {
  var rng = random.new(seed)
  suite = random_suite(edit rng)
  plan = Plan<Int>.new(suite.declared, suite.tests)
  switched = shared_in_use(suite).filter(fixture => fixture.variants.size > 1)
  highest = switched.map(fixture => switch_cost(suite, fixture.name)).max() else return
  costliest = switched.filter(fixture => switch_cost(suite, fixture.name) == highest)
  expect costliest.any(fixture => setup_count(plan, fixture.name) == fixture.variants.size)
}

// Few costs make many ties. Some fixtures are free, and so tie with those above them.
fn random_tied_suite(edit rng: random.Rng) -> Suite {
  var suite = random_suite(edit rng)
  for edit fixture in suite.declared {
    fixture.cost = rng.below(2)
    if fixture.scope is :shared { fixture.variants = [0, 1] }
    if rng.below(2) == 0 { fixture.needs = [] }
    suite.tests.insert(
      rng.below(suite.tests.size + 1),
      needing("on {fixture.name}", [fixture.name]),
    )
  }

  suite
}

// `names` has fixtures in the order that they first change. Each has to come after those above it,
// and before any other that's costlier, or costs the same and has a later `first_test`. The one
// exception is that it has to wait for one above it, which then comes between them.
fn check_order_of_changes(suite: Suite, names: [Text], first_test: fn(Str) -> Int) {
  for at, name in names {
    for between, earlier in names[..at] {
      expect not suite.closure(name).has(earlier)
      is_in_order = (switch_cost(suite, earlier), first_test(earlier))
        <= (switch_cost(suite, name), first_test(name))
      expect is_in_order or names[between..at].any(above => suite.closure(above).has(name))
    }
  }
}

test "in any suite, switches that tie come in the order of their first tests" (seed: u64) {
  var rng = random.new(seed)
  suite = random_tied_suite(edit rng)
  var switched = Set<Text>()
  for fixture in setups_in(Plan<Int>.new(suite.declared, suite.tests).actions()) {
    if suite.fixture(fixture.name).scope is :shared and fixture.param(fixture.name) == 1 {
      switched.add(fixture.name)
    }
  }

  check_order_of_changes(suite, switched.keys(), name => {
    suite.tests.find_where(declared => suite.closure(declared.name).has(name))
      else panic("only a fixture that's used is set up")
  })
}

test "in any suite, spoils that tie come in the order of their tests" (seed: u64) {
  var rng = random.new(seed)
  var suite = random_tied_suite(edit rng)
  for edit fixture in suite.declared { fixture.variants = [] }
  var names = shared_in_use(suite).map(fixture => fixture.name)
  rng.shuffle(edit names)
  suite.tests = names.map(name => spoiling("spoil {name}", [name]))
  spoiled = case_order(Plan<Int>.new(suite.declared, suite.tests))
    .map(case => suite.test_named(case).spoils[0])
  check_order_of_changes(suite, spoiled, name => names.find(name) else panic("each is spoiled"))
}

test "cases with the same shared variants and spoils stay in the order declared" (seed: u64) {
  var rng = random.new(seed)
  suite = random_contested_suite(edit rng)
  var latest = Map<Text, Int>()
  for case in cases_in(Plan<Int>.new(suite.declared, suite.tests).actions()) {
    at = try suite.tests.find_where(declared => declared.name == case.name)
    choices = case.choices.filter(choice => suite.fixture(choice.fixture).scope is :shared)
    kind = "{choices} {Set.of(suite.tests[at].spoils).keys().sorted()}"
    if latest.get(kind) is some(before) { expect before <= at }
    latest[kind] = at
  }
}

test "a shared fixture is only set up again if it, or one under it, has switched" (seed: u64) {
  var rng = random.new(seed)
  suite = random_suite(edit rng)
  setups = setups_in(Plan<Int>.new(suite.declared, suite.tests).actions())
  for at, fixture in setups {
    if suite.fixture(fixture.name).scope is :per_test { continue }
    previous = setups[..at].find_last_where(other => other == fixture) else continue
    expect setups[previous..at].any(other => {
      suite.closure(fixture.name).has(other.name) and not suite.depends_on(fixture, other)
    })
  }
}

test "in any suite, those that spoil the costliest fixture follow its other cases" (seed: u64) {
  var rng = random.new(seed)
  suite = random_contested_suite(edit rng)
  cases = cases_in(Plan<Int>.new(suite.declared, suite.tests).actions())
  changed = shared_in_use(suite).filter(fixture => {
    fixture.variants.size > 1 or suite.tests.any(declared => declared.spoils.has(fixture.name))
  })

  highest = changed.map(fixture => switch_cost(suite, fixture.name)).max() else return
  costliest = changed.filter(fixture => switch_cost(suite, fixture.name) == highest)
  expect costliest.any(fixture => suite.instances(fixture.name).all(instance => {
    users = cases.filter(case => suite.depends_on(case, instance))

    // Spoiling a fixture under it replaces it too.
    under = suite.closure(fixture.name)
    users.map(case => suite.test_named(case.name).spoils.any(name => under.has(name))).is_sorted()
  }))
}

test "with spoils, a shared fixture is only set up again after a switch or a spoil" (seed: u64) {
  var rng = random.new(seed)
  suite = random_contested_suite(edit rng)
  actions = Plan<Int>.new(suite.declared, suite.tests).actions()
  for at, action in actions {
    :setup(fixture) = action else continue
    if suite.fixture(fixture.name).scope is :per_test { continue }
    previous = actions[..at].find_last_where(other => other == action) else continue
    under = suite.closure(fixture.name)
    expect actions[previous..at].any(between => match between {
      :setup(other) => under.has(other.name) and not suite.depends_on(fixture, other)
      :test(case) => suite.test_named(case.name).spoils.any(name => under.has(name))
      :teardown(_) => false
    })
  }
}
