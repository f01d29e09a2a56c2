import fixtures { Action, Fixture, Plan, Test }
import random
import ./audit { Audit }
import ./dry_runs { cases_in, setups_in }
import ./random_caller { run_at_random }
import ./suites { key, random_contested_suite, random_suite_of_kind }

// Performs one step at a time, to the end.
fn run_serially(edit auditor: Audit, is_success: fn(Action<Int>) -> Bool) {
  loop {
    (number, step) = auditor.next()
    if step is :wait { panic("a serial caller was told to wait") }
    is_finished = step is :finished
    auditor.report(number, step, is_finished or is_success(auditor.actions()[number]))
    if is_finished { break }
  }

  auditor.check_summary()
}

test "the rules hold however steps overlap, fail or are canceled" (seed: u64) {
  var rng = random.new(seed)
  var suite = random_suite_of_kind(edit rng, is_contested: each(false, true))
  if each(false, true) { suite.mark_some_late(edit rng) }
  workers = [1, 2, 4, 1000][rng.below(4)]
  failure_percent = [0, 5, 30][rng.below(3)]
  cancel_at = rng.below(100)
  _ = run_at_random(suite, edit rng, workers, failure_percent, (move, _) => move == cancel_at)
}

test "a serial run follows the plan, which is repeatable and costs what it says" (seed: u64) {
  var rng = random.new(seed)
  var suite = random_suite_of_kind(edit rng, is_contested: each(false, true))
  if each(false, true) { suite.mark_some_late(edit rng) }
  var auditor = Audit.new(suite)
  run_serially(edit auditor, _ => true)

  plan = Plan<Int>.new(suite.declared, suite.tests)
  setups = setups_in(plan.actions())
  expect auditor.actions() == plan.actions()
  expect plan.cost() == setups.sum(fixture => suite.fixture(fixture.name).cost)

  // A shared fixture that has only one way to be set up is set up once, if any test uses it
  // and none spoils it or a fixture under it.
  for fixture in suite.declared {
    count = setups.count(setup => setup.name == fixture.name)
    under = suite.closure(fixture.name)
    is_spoiled = suite.tests.any(declared => declared.spoils.any(name => under.has(name)))
    if not suite.tests.any(declared => suite.closure(declared.name).has(fixture.name)) {
      expect count == 0
    } else if fixture.scope is :shared
        and suite.instances(fixture.name).size == 1
        and not is_spoiled {
      expect count == 1
    }
  }
}

test "when one fixture always fails, exactly the cases that depend on it are lost" (seed: u64) {
  var rng = random.new(seed)
  var suite = random_suite_of_kind(edit rng, is_contested: each(false, true))
  if each(false, true) { suite.mark_some_late(edit rng) }
  broken = try rng.choice(suite.instances(suite.declared[0].name))
  var auditor = Audit.new(suite)
  run_serially(
    edit auditor,
    action => not (action is :setup(fixture) and key(fixture) == key(broken)),
  )

  ran = cases_in(auditor.actions()).map(key)
  cases = suite.tests.flat_map(declared => suite.instances(declared.name))
  expect ran.sorted() == cases.filter(case => not suite.depends_on(case, broken)).map(key).sorted()
}

test "a fixture is up from its first test to its last, and those that end together go in reverse" (
  seed: u64,
) {
  var rng = random.new(seed)
  suite = random_suite_of_kind(edit rng, is_contested: each(false, true))
  actions = Plan<Int>.new(suite.declared, suite.tests).actions()
  var last_undone = actions.size  // The setup of the teardown just before, if there was one.
  for at, action in actions {
    match action {
      :setup(fixture) => {
        following = actions[at..].first_where(other => other is not :setup(_))
        expect following is some(:test(case)) and suite.depends_on(case, fixture)
      }
      :test(_) => last_undone = actions.size
      :teardown(fixture) => {
        preceding = actions[..at].last_where(other => other is not :teardown(_))
        expect preceding is some(:test(case)) and suite.depends_on(case, fixture)

        setup = try actions[..at].find_last_where(other => other == :setup(fixture))
        expect setup < last_undone
        last_undone = setup
      }
    }
  }
}

test "limits and having a fixture alone change neither the dry run nor the cost" (seed: u64) {
  var rng = random.new(seed)
  suite = random_contested_suite(edit rng)
  plan = Plan<Int>.new(suite.declared, suite.tests)
  without = Plan<Int>.new(
    suite.declared.map(fixture => Fixture { ..fixture, limit: none }),
    suite.tests.map(declared => Test { ..declared, alone: [] }),
  )

  expect plan.actions() == without.actions() and plan.cost() == without.cost()
}
