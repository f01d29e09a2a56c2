import fixtures { Action, Fixture, Plan, Run, Test }
import random
import ./caller { play }
import ./declaring { needing }
import ./dry_runs { listing }
import ./suites { Suite, random_contested_suite, random_suite_of_kind }

const cloud = Fixture<Int> { name: "cloud", cost: 50, scope: :shared, late: true }
const cache = Fixture<Int> { name: "cache", scope: :shared }
const account = Fixture<Int> { name: "account", scope: :shared }
const rig = Fixture<Int> { name: "rig", variants: [1, 2], cost: 100, scope: :shared }

// Tests named a, b and so on, with these needs.
fn lettered(needs: [List<Text>]) -> List<Test> {
  List.filled_by(needs.size, at => needing(["a", "b", "c"][at], needs[at]))
}

test "a late teardown comes after the last case's other teardowns, and costs the same" {
  tests = lettered([["cloud"], ["cache"]])
  plan = Plan<Int>.new([cloud, cache], tests)
  expect listing(plan)
    == "set up cloud, test a, set up cache, test b, tear down cache, tear down cloud"
  expect plan.cost() == 51
  expect Plan<Int>.new([Fixture { ..cloud, late: false }, cache], tests).cost() == 51
}

test "late teardowns come in the reverse of the order of their setups" {
  plan =
    Plan<Int>.new([cloud, Fixture { ..cache, late: true }], lettered([["cloud"], ["cache"], []]))
  expect listing(plan)
    == "set up cloud, test a, set up cache, test b, test c, tear down cache, tear down cloud"
}

test "a fixture above a late one is torn down as early as ever" {
  seed = Fixture<Int> { name: "seed", needs: ["cloud"], scope: :shared }
  expect listing(Plan<Int>.new([cloud, seed], lettered([["seed"], []])))
    == "set up cloud, set up seed, test a, tear down seed, test b, tear down cloud"
}

test "only the teardown of a late fixture's last variant moves" {
  declared: List<Fixture<Text>> = [
    Fixture { name: "cloud", variants: ["eu", "us"], cost: 50, scope: :shared, late: true },
    Fixture { name: "rig", variants: ["old", "new"], cost: 100, scope: :shared },
  ]

  plan = Plan<Text>.new(declared, lettered([["cloud"], ["rig"]]))
  expect listing(plan)
    == "set up cloud[cloud=eu], test a[cloud=eu], tear down cloud[cloud=eu], "
      + "set up rig[rig=old], test b[rig=old], tear down rig[rig=old], "
      + "set up cloud[cloud=us], test a[cloud=us], "
      + "set up rig[rig=new], test b[rig=new], tear down rig[rig=new], tear down cloud[cloud=us]"
  expect plan.cost() == 300
}

test "only the teardown after a late fixture's last spoil moves" {
  var tests = lettered([["cloud"], ["cloud"], ["cache"]])
  for edit declared in tests { declared.spoils = declared.needs }
  expect listing(Plan<Int>.new([cloud, Fixture { ..cache, cost: 100 }], tests))
    == "set up cloud, test a, tear down cloud, set up cloud, test b, "
      + "set up cache, test c, tear down cache, tear down cloud"
}

test "the fixtures under a late one stay up for its teardown, however far down" {
  declared = [
    Fixture { ..cloud, needs: ["account"] },
    Fixture { ..account, needs: ["cache"] },
    cache,
  ]

  expect listing(Plan<Int>.new(declared, lettered([["cloud"], []])))
    == "set up cache, set up account, set up cloud, test a, test b, "
      + "tear down cloud, tear down account, tear down cache"
}

test "a late teardown stays where it is if a fixture under it has yet to switch" {
  // The rig goes back to its first variant once the lab has switched.
  others = [rig, Fixture { ..rig, name: "lab", cost: 500 }]
  on_rig = Fixture { ..cloud, needs: ["rig"] }
  tests = lettered([["cloud"], ["rig", "lab"]])
  steps = listing(Plan<Int>.new(others + [on_rig], tests))
  expect steps.contains("test a[rig=2], tear down cloud[rig=2], test b")
  expect steps == listing(Plan<Int>.new(others + [Fixture { ..on_rig, late: false }], tests))
}

test "a late teardown stays ahead of a spoil under it, whether or not that's set up again" {
  declared = [Fixture { ..cloud, needs: ["account"] }, account]
  var tests = lettered([["cloud"], ["account"], ["account"]])
  for at in 1..3 { tests[at].spoils = ["account"] }
  expect listing(Plan<Int>.new(declared, tests[..2]))
    == "set up account, set up cloud, test a, tear down cloud, test b, tear down account"
  expect listing(Plan<Int>.new(declared, tests))
    == "set up account, set up cloud, test a, tear down cloud, test b, tear down account, "
      + "set up account, test c, tear down account"
}

test "a late teardown stays ahead of a spoil that's further down" {
  net = Fixture<Int> { name: "net", needs: ["account"], scope: :shared }
  var tests = lettered([["cloud"], ["account"]])
  tests[1].spoils = ["account"]
  expect listing(Plan<Int>.new([Fixture { ..cloud, needs: ["net"] }, net, account], tests))
    == "set up account, set up net, set up cloud, test a, tear down cloud, tear down net, "
      + "test b, tear down account"
}

test "a late fixture under a teardown that stays put still moves" {
  net = Fixture<Int> { name: "net", scope: :shared, late: true }
  declared = [net, account, Fixture { ..cloud, needs: ["net", "account"], cost: 1 }]
  var tests = lettered([["cloud"], ["account"]])
  tests[1].spoils = ["account"]
  expect listing(Plan<Int>.new(declared, tests))
    == "set up net, set up account, set up cloud, test a, tear down cloud, "
      + "test b, tear down account, tear down net"
}

test "a late teardown moves if it would follow the spoil under it anyway" {
  var tests = lettered([["cloud"], ["rig"]])
  tests[0].spoils = ["account"]
  expect listing(Plan<Int>.new([Fixture { ..cloud, needs: ["account"] }, account, rig], tests))
    == "set up rig[rig=1], test b[rig=1], tear down rig[rig=1], "
      + "set up account, set up cloud, test a, "
      + "set up rig[rig=2], test b[rig=2], tear down rig[rig=2], tear down cloud, tear down account"
}

test "marking fixtures late moves their teardowns to the end, and changes nothing else" (
  seed: u64,
) {
  var rng = random.new(seed)
  var suite = random_suite_of_kind(edit rng, is_contested: each(false, true))
  unmarked = Plan<Int>.new(suite.declared, suite.tests)
  suite.mark_some_late(edit rng)

  actions = unmarked.actions()
  moved = suite.moved_teardowns(actions)
  var expected = List<Action<Int>>()
  for at, action in actions {
    if not moved.has(at) { expected.push(action) }
  }

  plan = Plan<Int>.new(suite.declared, suite.tests)
  expect plan.actions() == expected + moved.map(at => actions[at])
  expect plan.cost() == unmarked.cost()
}

// For each of a fixture's teardowns in the dry run, how many cases have spoiled one under it by
// then.
fn spoils_before_teardowns(suite: Suite, name: Str) -> List<Int> {
  under = suite.closure(name).filter(other => other != name)
  var counts = List<Int>(), count = 0
  for action in Plan<Int>.new(suite.declared, suite.tests).actions() {
    if action is :test(case) and suite.test_named(case.name).spoils.any(other => under.has(other)) {
      count += 1
    }

    if action is :teardown(fixture) and fixture.name == name { counts.push(count) }
  }

  counts
}

test "the late mark moves no teardown past a case that spoils a fixture under it" (seed: u64) {
  var rng = random.new(seed)
  unmarked = random_contested_suite(edit rng)
  var marked = copy unmarked
  marked.mark_some_late(edit rng)
  for fixture in unmarked.declared {
    expect spoils_before_teardowns(marked, fixture.name)
      == spoils_before_teardowns(unmarked, fixture.name)
  }
}

test "a late teardown waits for every test, but not for another teardown" {
  summary = play([cloud, cache], lettered([["cloud"], ["cache"]]), caller => {
    expect caller.take_steps() == "set up cloud, set up cache, wait"
    expect caller.pass("set up cloud") == "test a, wait"
    expect caller.pass("set up cache") == "test b, wait"
    expect caller.pass("test a") == "wait"
    expect caller.botch("test b") == "tear down cache, tear down cloud, wait"
    expect caller.pass("tear down cache") == "wait"
    expect caller.botch("tear down cloud") == "finished"
  })

  expect summary == ["a passed", "b failed: botched", "tear down cloud: botched"]
}

test "an earlier variant's teardown isn't late, even if the last variant is left out" {
  declared = [Fixture { ..cloud, variants: [1, 2], cost: 1 }, account]
  _ = play(declared, lettered([["cloud", "account"], []]), caller => {
    expect caller.take_steps() == "set up cloud[cloud=1], set up account, test b, wait"
    expect caller.pass("set up cloud[cloud=1]") == "wait"
    expect caller.botch("set up account") == "tear down cloud[cloud=1], wait"
    expect caller.pass("tear down cloud[cloud=1]") == "wait"
    expect caller.pass("test b") == "finished"
  })
}

test "late teardowns take turns on the fixture under them" {
  base = Fixture<Int> { name: "base", scope: :shared, limit: 1 }
  above = ["x", "y"].map(name => Fixture<Int> { name, needs: ["base"], scope: :shared, late: true })
  _ = play([base] + above, lettered([["x"], ["y"]]), caller => {
    steps = [
      "set up base",
      "set up x",
      "test a",
      "set up y",
      "test b",
      "tear down y",
      "tear down x",
      "tear down base",
    ]

    expect caller.take_steps() == "{steps[0]}, wait"
    for at in 1..steps.size { expect caller.pass(steps[at - 1]) == "{steps[at]}, wait" }
    expect caller.pass("tear down base") == "finished"
  })
}

test "a late teardown doesn't wait for the per-test teardown of a case that takes turns" {
  _ = play([cloud, Fixture { name: "tx", limit: 1 }], lettered([["cloud"], ["tx"]]), caller => {
    _ = caller.take_steps()
    for step in ["set up cloud", "set up tx", "test a"] { _ = caller.pass(step) }
    expect caller.pass("test b") == "tear down tx, tear down cloud, wait"
  })
}

test "a test that's left out doesn't keep a late teardown waiting for an unrelated one" {
  _ = play([cloud, cache, rig], lettered([["cloud"], ["rig", "cache"]]), caller => {
    _ = caller.take_steps()
    for step in ["set up cloud", "test a", "set up cache", "set up rig[rig=1]"] {
      _ = caller.pass(step)
    }

    expect caller.pass("test b[rig=1]") == "tear down rig[rig=1], wait"
    expect caller.cancel() == "tear down cache, tear down cloud, wait"
  })
}

test "a late teardown doesn't wait for the other setups of a test that was skipped" {
  _ = play([cloud, cache, account], lettered([["cloud"], ["cache", "account"]]), caller => {
    _ = caller.take_steps()
    for step in ["set up cloud", "test a"] { _ = caller.pass(step) }
    expect caller.botch("set up cache") == "tear down cloud, wait"
  })
}

test "a late teardown doesn't wait for another on account of its own canceled case" {
  _ = play([cloud, rig], lettered([["cloud", "rig"]]), caller => {
    _ = caller.take_steps()
    for step in ["set up cloud", "set up rig[rig=1]"] { _ = caller.pass(step) }
    expect caller.cancel() == "wait"
    expect caller.pass("test a[rig=1]") == "tear down rig[rig=1], tear down cloud, wait"
  })
}

test "a late teardown doesn't wait for another on account of its own skipped case" {
  key = Fixture<Int> { name: "key", scope: :shared }
  _ = play([cloud, rig, key], lettered([["cloud", "rig", "key"]]), caller => {
    _ = caller.take_steps()
    for step in ["set up cloud", "set up rig[rig=1]"] { _ = caller.pass(step) }
    expect caller.botch("set up key") == "tear down rig[rig=1], tear down cloud, wait"
  })
}

test "a late teardown waits for the one above it, but not for a setup that's left out" {
  seed = Fixture<Int> { name: "seed", needs: ["cloud", "rig"], scope: :shared }
  _ = play([cloud, rig, seed], lettered([["seed"]]), caller => {
    _ = caller.take_steps()
    for step in ["set up cloud", "set up rig[rig=1]", "set up seed[rig=1]"] {
      _ = caller.pass(step)
    }

    expect caller.cancel() == "wait"
    expect caller.pass("test a[rig=1]") == "tear down seed[rig=1], wait"
    expect caller.pass("tear down seed[rig=1]") == "tear down rig[rig=1], tear down cloud, wait"
  })
}

test "a step that's left out can't hold a late teardown up by way of the one above it" {
  seed = Fixture<Int> { name: "seed", needs: ["cloud"], scope: each(:shared, :per_test) }
  folder = Fixture<Int> { name: "folder", limit: each(none, 1) }
  _ = play([cloud, seed, folder], lettered([["seed", "folder"]]), caller => {
    _ = caller.take_steps()
    for step in ["set up cloud", "set up seed"] { _ = caller.pass(step) }

    // The folder is still being set up.
    expect caller.cancel() == "tear down seed, wait"
    expect caller.pass("tear down seed") == "tear down cloud, wait"
  })
}

// Runs a on cloud and b on cache, one step at a time. Returns the teardowns and then the outcomes.
fn run_cloud_and_cache(cancel_after: Str = "", broken: Str = "") -> List<Text> {
  var run =
    Run<Int, Text, Text>.new(Plan<Int>.new([cloud, cache], lettered([["cloud"], ["cache"]])))
  var lines = List<Text>()
  loop {
    match run.next() {
      :setup(step) if step.fixture.name == broken => run.setup_failed(step, "broken")
      :setup(step) => {
        value = "the {step.fixture}"
        run.setup_succeeded(step, value)
      }
      :test(step) => {
        must_cancel = step.case.name == cancel_after
        run.test_passed(step)
        if must_cancel { run.cancel() }
      }
      :teardown(step) => {
        lines.push("tear down {step.value.value}")
        run.teardown_succeeded(step)
      }
      :wait => panic("a serial caller was told to wait")
      :finished => return lines + run.summary().results.map(entry => "{entry.case} {entry.outcome}")
    }
  }
}

test "a late fixture is torn down after a cancellation, but not if its setup failed" {
  expect run_cloud_and_cache(cancel_after: "a") == ["tear down the cloud", "a passed", "b canceled"]
  expect run_cloud_and_cache(broken: "cloud")
    == ["tear down the cache", "a skipped, as cloud failed", "b passed"]
}
