// Plans and runs suites that are large in different ways, with as many steps out at once as the run
// allows, first with no failures and then with one setup in a thousand failing.
import fixtures { Fixture, Next, Plan, Refusal, Run, Summary, Test }
import ../tests/declaring { shared_fixture }
import ./support/oldest_first { run_oldest_first }

fn many_tests(count: Size) -> Plan<Int> {
  declared: List<Fixture<Int>> = [
    shared_fixture("db", variants: [0, 1]),
    shared_fixture("seed", ["db"]),
    Fixture { name: "session", needs: ["seed"] },
  ]

  Plan<Int>.new(declared, List.filled_by(count, n => Test { name: "t{n}", needs: ["session"] }))
}

fn deep_chain(depth: Size) -> Plan<Int> {
  declared = List.filled_by(depth, n => {
    if n == depth - 1 {
      shared_fixture("f{n}", variants: [0, 1])
    } else {
      shared_fixture("f{n}", ["f{n + 1}"])
    }
  })

  Plan<Int>.new(declared, [Test { name: "t", needs: ["f0"] }])
}

// Each test has a fixture of its own.
fn unrelated_fixtures(count: Size) -> Plan<Int> {
  declared = List.filled_by(count, n => shared_fixture("f{n}", variants: [0, 1]))
  Plan<Int>.new(declared, List.filled_by(count, n => Test { name: "t{n}", needs: ["f{n}"] }))
}

fn late_fixtures(count: Size) -> Plan<Int> {
  declared = List.filled_by(count, n => Fixture<Int> { name: "f{n}", scope: :shared, late: true })
  Plan<Int>.new(declared, List.filled_by(count, n => Test { name: "t{n}", needs: ["f{n}"] }))
}

fn one_test_needing(declared: [Fixture<Int>]) -> Plan<Int> {
  Plan<Int>.new(declared, [Test { name: "t", needs: declared.map(fixture => fixture.name) }])
}

fn wide(count: Size, variant_count: Size) -> Plan<Int> {
  variants = List.filled_by(variant_count, n => n)
  one_test_needing(List.filled_by(count, n => shared_fixture("f{n}", variants: variants)))
}

// Half of the fixtures are shared, and half are per-test.
fn wide_and_mixed(count: Size) -> Plan<Int> {
  one_test_needing(List.filled_by(count, n => Fixture<Int> {
    name: "f{n}",
    scope: if n % 2 == 0 { :shared } else { :per_test },
  }))
}

// Each test needs a probe on one scope.
fn one_scope(
  count: Size,
  limit: Int? = none,
  alone: [Text] = [],
  spoils: [Text] = [],
) -> Plan<Int> {
  declared: List<Fixture<Int>> = [
    Fixture { name: "scope", scope: :shared, limit },
    Fixture { name: "probe", needs: ["scope"] },
  ]

  tests = List.filled_by(count, n => Test { name: "t{n}", needs: ["probe"], alone, spoils })
  Plan<Int>.new(declared, tests)
}

// No two tests demand the same, since each has its own device as well as the one scope.
fn own_devices(count: Size) -> Plan<Int> {
  declared = List.filled_by(count, n => single_user("f{n}")) + [single_user("scope")]
  tests = List.filled_by(count, n => Test { name: "t{n}", needs: ["scope", "f{n}"] })
  Plan<Int>.new(declared, tests)
}

fn many_spoils(count: Size) -> Plan<Int> {
  names = List.filled_by(count, n => "f{n}")
  tests = ["t", "u"].map(name => Test { name, needs: names, spoils: names })
  Plan<Int>.new(names.map(name => shared_fixture(name)), tests)
}

fn single_user(name: Str) -> Fixture<Int> { shared_fixture(name, limit: 1) }

// The tests that need both instruments keep being passed, since the caller reports one step at a
// time and the other instrument is then in use.
fn check_passing(count: Size) {
  start = Clock.monotonic()
  needs: List<List<Text>> = [["scope"], ["psu"], ["scope", "psu"]]
  tests = List.filled_by(count, n => Test { name: "t{n}", needs: needs[n % 3] })
  _ = run_oldest_first(Plan<Int>.new([single_user("scope"), single_user("psu")], tests))
  Console.print("tests that keep being passed: planned and run in {Clock.monotonic() - start}")
}

fn check(title: Str, case_count: Size, make_plan: fn() -> Plan<Int> fails Refusal) {
  start = Clock.monotonic()
  plan = make_plan()
  for has_failures in [false, true] {
    summary = run_to_end(plan, has_failures)
    if summary.results.size != case_count { panic("{title} has {summary.results.size} cases") }
    if summary.is_success() == has_failures { panic("{title} has the wrong verdict") }
  }

  Console.print("{title}: planned, and run twice, in {Clock.monotonic() - start}")
}

fn run_to_end(plan: Plan<Int>, has_failures: Bool) -> Summary<Int, Text> {
  var run = Run<Int, Int, Text>.new(plan)
  var setups = 0, still_up = 0
  loop {
    steps = take_ready_steps(edit run)
    is_finished = steps.is_empty()
    for next in take steps {
      match take next {
        :setup(step) => {
          setups += 1
          if has_failures and setups % 1000 == 0 {
            run.setup_failed(step, "unlucky")
          } else {
            still_up += 1
            run.setup_succeeded(step, setups)
          }
        }
        :test(step) => run.test_passed(step)
        :teardown(step) => {
          still_up -= 1
          run.teardown_succeeded(step)
        }
        :wait | :finished => panic("only steps were taken")
      }
    }

    if is_finished { break }
  }

  if still_up != 0 { panic("{still_up} fixtures were left up") }
  run.summary()
}

fn take_ready_steps(edit run: Run<Int, Int, Text>) -> List<Next<Int, Int>> {
  var steps = List<Next<Int, Int>>()
  loop {
    match run.next() {
      :wait | :finished => return steps
      step => steps.push(step)
    }
  }
}

fn main() {
  check("many tests", 200_000, () => many_tests(100_000))
  check("a deep chain", 2, () => deep_chain(100_000))
  check("unrelated fixtures", 100_000, () => unrelated_fixtures(50_000))
  check("many combinations", 65_536, () => wide(16, variant_count: 2))
  check("many variants", 100_000, () => wide(1, variant_count: 100_000))
  check("many needs", 1, () => wide(20_000, variant_count: 1))
  check("many needs of both scopes", 1, () => wide_and_mixed(100_000))
  check("a limit of 1", 100_000, () => one_scope(100_000, limit: 1))
  check("each alone", 100_000, () => one_scope(100_000, alone: ["scope"]))
  check("each spoiling", 100_000, () => one_scope(100_000, spoils: ["scope"]))
  check("a device each", 100_000, () => own_devices(100_000))
  check("many spoils", 2, () => many_spoils(50_000))
  check("a late fixture each", 100_000, () => late_fixtures(100_000))
  check_passing(100_000)
}
