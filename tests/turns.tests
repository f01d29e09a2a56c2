import fixtures { Fixture, Plan, Test }
import ./caller { play }
import ./declaring { needing, shared_fixture }

fn bench(limit: Int?) -> List<Fixture<Int>> {
  [
    shared_fixture("scope", limit: limit),
    shared_fixture("psu"),
    Fixture { name: "probe", needs: ["scope"] },
  ]
}

test "a case keeps its turn until its teardown is reported, and other work goes ahead" {
  tests = [needing("a", ["probe"]), needing("b", ["probe"]), needing("c", ["psu"])]
  failing = each("", "test a", "tear down probe")
  _ = play(bench(1), tests, caller => {
    expect caller.take_steps() == "set up scope, set up psu, wait"
    expect caller.pass("set up scope") == "set up probe, wait"
    expect caller.pass("set up psu") == "test c, wait"
    steps = ["set up probe", "test a", "tear down probe", "set up probe", "test b"]
    for at, step in steps[..4] {
      following = if step == failing { caller.botch(step) } else { caller.pass(step) }
      expect following == "{steps[at + 1]}, wait"
    }
  })

  plan = Plan<Int>.new(bench(1), tests)
  expect plan.actions() == Plan<Int>.new(bench(none), tests).actions() and plan.cost() == 4
}

test "a per-test fixture's limit covers all its setups, and one that fails makes room" {
  tests = List.filled_by(10, n => needing("t{n}", ["browser"]))
  summary = play([Fixture { name: "browser", limit: 3 }], tests, caller => {
    expect caller.take_steps() == "set up browser, set up browser, set up browser, wait"
    expect caller.botch("set up browser", skip: 1) == "set up browser, wait"
    for name in ["t0", "t2", "t3"] { expect caller.pass("set up browser") == "test {name}, wait" }
  })

  expect summary.filter(line => not line.ends_with("passed"))
    == ["t1 skipped, as browser failed", "set up browser: botched"]
}

test "a case that has a fixture alone keeps out even the setups above it" {
  tests = [
    Test { name: "migrate", needs: ["db"], alone: ["db"] },
    needing("list", ["seed"]),
    needing("search", ["seed"]),
  ]

  _ = play([shared_fixture("db"), shared_fixture("seed", ["db"])], tests, caller => {
    expect caller.take_steps() == "set up db, wait"
    expect caller.pass("set up db") == "test migrate, wait"
    expect caller.pass("test migrate") == "set up seed, wait"
    expect caller.pass("set up seed") == "test list, test search, wait"
    expect caller.pass("test list") == "wait"
    expect caller.pass("test search") == "tear down seed, wait"
    expect caller.pass("tear down seed") == "tear down db, wait"
    expect caller.pass("tear down db") == "finished"
  })
}

test "a case is still a fixture's user after that has switched, until its own teardowns end" {
  declared: List<Fixture<Int>> = [
    Fixture { name: "scope", variants: [1, 2], scope: :shared, limit: 1 },
    Fixture { name: "folder" },
  ]

  _ = play(declared, [needing("t", ["scope", "folder"])], caller => {
    _ = caller.take_steps()
    for step in ["set up scope[scope=1]", "set up folder"] { _ = caller.pass(step) }
    expect caller.pass("test t[scope=1]") == "tear down folder, tear down scope[scope=1], wait"
    expect caller.pass("tear down scope[scope=1]") == "set up scope[scope=2], wait"
    expect caller.pass("set up scope[scope=2]") == "wait"
    expect caller.pass("tear down folder") == "set up folder, wait"
  })
}
