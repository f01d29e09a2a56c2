import fixtures { Fixture, Plan, Test }
import ./caller { play }
import ./dry_runs { listing }

const seeded: List<Fixture<Int>> = [
  Fixture { name: "db", cost: 50, scope: :shared },
  Fixture { name: "seed", needs: ["db"], cost: 20, scope: :shared },
]

fn reader(name: Str) -> Test { Test { name, needs: ["seed"] } }

fn spoiler(name: Str, spoiled: Str) -> Test { Test { name, needs: ["seed"], spoils: [spoiled] } }

test "a spoiled fixture is replaced, along with the shared ones above it" {
  plan = Plan<Int>.new(seeded, [reader("list"), spoiler("wipe", "db"), spoiler("purge", "db")])
  expect listing(plan)
    == "set up db, set up seed, test list, test wipe, tear down seed, tear down db, "
      + "set up db, set up seed, test purge, tear down seed, tear down db"
  expect plan.cost() == 140
}

test "the fixtures under a spoiled one stay up" {
  plan = Plan<Int>.new(seeded, [reader("list"), spoiler("wipe", "seed"), spoiler("purge", "seed")])
  expect listing(plan)
    == "set up db, set up seed, test list, test wipe, tear down seed, "
      + "set up seed, test purge, tear down seed, tear down db"
  expect plan.cost() == 90
}

test "a test that spoils a fixture comes after those that only use it" {
  plan = Plan<Int>.new(seeded, [spoiler("wipe", "db"), reader("list"), reader("search")])
  expect listing(plan)
    == "set up db, set up seed, test list, test search, test wipe, tear down seed, tear down db"
  expect plan.cost() == 70

  (name, cost) = each(("db", 140), ("seed", 90))
  tests = [spoiler("wipe", name), reader("list"), reader("search"), spoiler("purge", name)]
  expect Plan<Int>.new(seeded, tests).cost() == cost
}

test "README.md's suite costs more grouped than in the order declared" {
  declared = [Fixture { ..seeded[0], cost: 1 }, Fixture { ..seeded[1], cost: 50 }]
  drop = Test { name: "drop", needs: ["db"], spoils: ["db"] }
  rest = [reader("list"), spoiler("wipe", "db")]
  expect Plan<Int>.new(declared, [drop]).cost() + Plan<Int>.new(declared, rest).cost() == 52
  expect Plan<Int>.new(declared, [drop, rest[0], rest[1]]).cost() == 102
}

test "a spoiling case waits for all the others on its setup" {
  (first, second) = each(("test list", "test search"), ("test search", "test list"))
  _ = play(seeded, [spoiler("wipe", "db"), reader("list"), reader("search")], caller => {
    expect caller.take_steps() == "set up db, wait"
    expect caller.pass("set up db") == "set up seed, wait"
    expect caller.pass("set up seed") == "test list, test search, wait"
    expect caller.pass(first) == "wait"
    expect caller.pass(second) == "test wipe, wait"
  })
}

const wipe_and_drop: List<Test> = [
  Test { name: "wipe", needs: ["db"], spoils: ["db"] },
  Test { name: "drop", needs: ["db"], spoils: ["db"] },
]

test "a spoiled fixture is set up again even if the test and the teardown failed" {
  summary = play(seeded, wipe_and_drop, caller => {
    expect caller.take_steps() == "set up db, wait"
    expect caller.pass("set up db") == "test wipe, wait" and caller.input("wipe", "db") == 0
    expect caller.botch("test wipe") == "tear down db, wait"
    expect caller.botch("tear down db") == "set up db, wait"
    expect caller.pass("set up db") == "test drop, wait" and caller.input("drop", "db") == 1
  })

  expect summary == ["wipe failed: botched", "drop passed", "tear down db: botched"]
}

test "a spoiled fixture is replaced even if the test was skipped" {
  declared: List<Fixture<Int>> = [
    Fixture { name: "db", cost: 50, scope: :shared },
    Fixture { name: "rig", variants: [1, 2], cost: 100, scope: :shared },
    Fixture { name: "key", scope: :shared },
  ]

  tests = [
    Test { name: "read", needs: ["db", "rig"] },
    Test { name: "wipe", needs: ["db", "rig", "key"], spoils: ["db"] },
  ]

  summary = play(declared, tests, caller => {
    expect caller.go_one_by_one(failing: "set up key").filter(step => step.ends_with(" db"))
      == ["set up db", "tear down db", "set up db", "tear down db"]
  })

  expect summary == [
    "read[rig=1] passed",
    "wipe[rig=1] skipped, as key failed",
    "read[rig=2] passed",
    "wipe[rig=2] skipped, as key failed",
    "set up key: botched",
  ]
}

test "a spoiled fixture isn't set up again after a cancellation" {
  summary = play(seeded, wipe_and_drop, caller => {
    expect caller.take_steps() == "set up db, wait"
    expect caller.pass("set up db") == "test wipe, wait"
    expect caller.cancel() == "wait"
    expect caller.pass("test wipe") == "tear down db, wait"
    expect caller.pass("tear down db") == "finished"
  })

  expect summary == ["wipe passed", "drop canceled"]
}

test "a spoiling case doesn't wait for the other setups of a case that was skipped" {
  others = ["broken", "slow"].map(name => Fixture<Int> { name, scope: :shared })
  tests = [wipe_and_drop[0], Test { name: "list", needs: ["db", "broken", "slow"] }]
  _ = play(seeded + others, tests, caller => {
    expect caller.take_steps() == "set up db, set up broken, set up slow, wait"
    expect caller.pass("set up db") == "wait"
    expect caller.botch("set up broken") == "test wipe, wait"
  })
}

test "README.md's three declarations work together" {
  tests = [
    spoiler("wipe", "db"),
    Test { name: "migrate", needs: ["db"], alone: ["db"] },
    Test { name: "search", needs: ["seed", "browser"] },
  ]

  _ = play(seeded + [Fixture<Int> { name: "browser", limit: 3 }], tests, caller => {
    steps = [
      "set up db",
      "test migrate",
      "set up seed",
      "set up browser",
      "test search",
      "tear down browser",
      "test wipe",
      "tear down seed",
      "tear down db",
    ]

    expect caller.take_steps() == "{steps[0]}, wait"
    for at in 1..steps.size { expect caller.pass(steps[at - 1]) == "{steps[at]}, wait" }
    expect caller.pass("tear down db") == "finished"
  })
}
