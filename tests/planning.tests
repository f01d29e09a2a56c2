import fixtures { Fixture, Plan, Test }
import tasks
import ./dry_runs { listing }

test "a shared fixture is set up once, and a per-test one for each test" {
  declared: List<Fixture<Int>> = [
    Fixture { name: "session", needs: ["db"], cost: 2 },
    Fixture { name: "db", scope: :shared, cost: 50 },
    Fixture { name: "unused", scope: :shared, cost: 1000 },
  ]

  tests = [
    Test { name: "a", needs: ["session"] },
    Test { name: "b", needs: ["session"] },
    Test { name: "c" },
  ]

  expect listing(Plan<Int>.new(declared, tests))
    == "set up db, set up session, test a, tear down session, set up session, test b, "
      + "tear down session, tear down db, test c"

  expect Plan<Int>.new(declared, tests).cost() == 54
}

test "a change of variant replaces the fixtures above it, and keeps those below" {
  declared: List<Fixture<Int>> = [
    Fixture { name: "host", scope: :shared },
    Fixture { name: "db", needs: ["host"], variants: [15, 16], scope: :shared },
    Fixture { name: "seed", needs: ["db"], scope: :shared },
  ]

  expect listing(Plan<Int>.new(declared, [Test { name: "a", needs: ["seed"] }]))
    == "set up host, set up db[db=15], set up seed[db=15], test a[db=15], "
      + "tear down seed[db=15], tear down db[db=15], set up db[db=16], set up seed[db=16], "
      + "test a[db=16], tear down seed[db=16], tear down db[db=16], tear down host"
}

test "a test knows the parameters of the fixtures that it uses indirectly" {
  declared: List<Fixture<Int>> = [
    Fixture { name: "client", needs: ["db"], variants: [2] },
    Fixture { name: "db", variants: [15] },
    Fixture { name: "other", variants: [1] },
  ]

  actions = Plan<Int>.new(declared, [Test { name: "a", needs: ["client"] }]).actions()
  :test(case) = actions[2] else panic("the test follows two setups")
  expect "{case}" == "a[db=15, client=2]"
  expect case.param("db") == 15 and case.param("client") == 2 and case.param("other") is none
}

test "no tests make an empty plan" {
  expect Plan<Int>.new([Fixture { name: "db", scope: :shared }], []).actions().is_empty()
}

test "the largest costs add up" {
  huge = Fixture<Int> { name: "huge", variants: [1, 2], cost: Int.max_value(), scope: :shared }
  plan = Plan<Int>.new([huge], [Test { name: "a", needs: ["huge"] }])
  expect plan.cost() == 2 * i128(Int.max_value())
}

test "a plan is refused for a bad declaration, or for too many cases" {
  tests = [Test { name: "a", needs: ["db"] }]
  expect Plan<Int>.new([], tests) fails :missing_fixture(_)
  expect Plan<Int>.new(
    [Fixture { name: "db", variants: [1, 2] }],
    tests,
    max_cases: 1,
  ) fails :too_many_cases(_)
}

test "a test with thousands of fixtures of both scopes is planned in a little memory" {
  declared = List.filled_by(10_000, n => Fixture<Int> {
    name: "f{n}",
    scope: if n % 2 == 0 { :shared } else { :per_test },
  })

  tests = [Test { name: "t", needs: declared.map(fixture => fixture.name) }]
  limits = tasks.Limits { memory: 50_000_000 }
  expect tasks.isolated(limits, () => Plan<Int>.new(declared, tests).cost()) == 10_000
}
