import fixtures { Fixture, Plan, Test }
import random
import ./dry_runs { case_order }
import ./random_caller { run_at_random }
import ./suites { Suite, random_suite_of_kind }

const db = Fixture<Int> { name: "db", variants: [1, 2], cost: 50, scope: :shared }
const rig = Fixture<Int> { name: "rig", variants: [1, 2], cost: 50, scope: :shared }
const probe = Fixture<Int> { name: "probe", needs: ["rig"] }
const spoiling_rig: List<Test> = [Test { name: "a", needs: ["db", "rig"], spoils: ["rig"] }]

test "an unused fixture changes neither the cost nor the cases, wherever it's declared" {
  declared: List<Fixture<Int>> = each([db, rig], [probe, db, rig], [db, rig, probe])
  plan = Plan<Int>.new(declared, spoiling_rig)
  expect plan.cost() == 300
  expect case_order(plan)
    == ["a[db=1, rig=1]", "a[db=1, rig=2]", "a[db=2, rig=2]", "a[db=2, rig=1]"]
}

test "an unused fixture that's faulty is still refused" {
  faulty = Fixture { ..probe, needs: ["rig", "cable"] }
  expect Plan<Int>.new([faulty, db, rig], spoiling_rig) fails :missing_fixture(_)
}

// All that a run answers to a caller who overlaps, fails and cancels steps as the seed says.
fn answers(suite: Suite, seed: u64) -> List<Text> {
  var rng = random.new(seed)
  run_at_random(
    suite,
    edit rng,
    workers: Int.max_value(),
    failure_percent: 10,
    should_cancel: (_, dice) => dice.below(200) == 0,
  )
}

test "in any suite, the fixtures that no test depends on change no plan and no run" (seed: u64) {
  var rng = random.new(seed)
  var suite = random_suite_of_kind(edit rng, is_contested: each(false, true))
  if rng.below(2) == 0 { suite.mark_some_late(edit rng) }
  suite.add_unused(edit rng)
  used = suite.declared.filter(fixture => {
    suite.tests.any(declared => suite.closure(declared.name).has(fixture.name))
  })

  plan = Plan<Int>.new(suite.declared, suite.tests)
  without = Plan<Int>.new(used, suite.tests)
  expect plan.actions() == without.actions() and plan.cost() == without.cost()
  expect answers(suite, seed) == answers(Suite { ..suite, declared: used }, seed)
}
