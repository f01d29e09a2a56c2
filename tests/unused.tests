import fixtures { Fixture, Plan, Test }

const db = Fixture<Int> { name: "db", variants: [1, 2], cost: 50, scope: :shared }
const rig = Fixture<Int> { name: "rig", variants: [1, 2], cost: 50, scope: :shared }
const probe = Fixture<Int> { name: "probe", needs: ["rig"] }
const spoiling_rig: List<Test> = [Test { name: "a", needs: ["db", "rig"], spoils: ["rig"] }]

test "an unused fixture changes neither the cost nor the cases, wherever it's declared" {
  declared: List<Fixture<Int>> = each([db, rig], [probe, db, rig], [db, rig, probe])
  plan = Plan<Int>.new(declared, spoiling_rig)
  expect plan.cost() == 300
  expect plan.actions().filter_map(action => if action is :test(case) { "{case}" } else { none })
    == ["a[db=1, rig=1]", "a[db=1, rig=2]", "a[db=2, rig=2]", "a[db=2, rig=1]"]
}

test "an unused fixture that's faulty is still refused" {
  faulty = Fixture { ..probe, needs: ["rig", "cable"] }
  expect Plan<Int>.new([faulty, db, rig], spoiling_rig) fails :missing_fixture(_)
}
