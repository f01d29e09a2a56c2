import fixtures { Fixture, Plan, Test }

const seeded: List<Fixture<Int>> = [
  Fixture { name: "db", cost: 50, scope: :shared },
  Fixture { name: "seed", needs: ["db"], cost: 20, scope: :shared },
]

fn reader(name: Str) -> Test { Test { name, needs: ["seed"] } }

fn spoiler(name: Str, spoiled: Str) -> Test { Test { name, needs: ["seed"], spoils: [spoiled] } }

fn listing(plan: Plan<Int>) -> Text { plan.actions().map(action => "{action}").join(", ") }

test "a spoiled fixture is replaced, along with the shared ones above it" {
  plan = Plan<Int>.new(seeded, [reader("list"), spoiler("wipe", "db"), spoiler("purge", "db")])
  expect listing(plan)
    == "set up db, set up seed, test list, test wipe, tear down seed, tear down db, "
      + "set up db, set up seed, test purge, tear down seed, tear down db"
  expect plan.cost() == 140
}

test "the fixtures under a spoiled one stay up" {
  plan = Plan<Int>.new(seeded, [reader("list"), spoiler("wipe", "seed"), spoiler("purge", "seed")])
  expect listing(plan)
    == "set up db, set up seed, test list, test wipe, tear down seed, "
      + "set up seed, test purge, tear down seed, tear down db"
  expect plan.cost() == 90
}

test "a test that spoils a fixture comes after those that only use it" {
  plan = Plan<Int>.new(seeded, [spoiler("wipe", "db"), reader("list"), reader("search")])
  expect listing(plan)
    == "set up db, set up seed, test list, test search, test wipe, tear down seed, tear down db"
  expect plan.cost() == 70

  (name, cost) = each(("db", 140), ("seed", 90))
  tests = [spoiler("wipe", name), reader("list"), reader("search"), spoiler("purge", name)]
  expect Plan<Int>.new(seeded, tests).cost() == cost
}
