import fixtures { Fixture, Need, Overflow, Plan, Refusal, Test }
import random
import ./suites { random_suite }

// The claims allow planning to panic, so this shows that it answers.
test "one more need is refused if it breaks a rule, and otherwise accepted" (seed: u64) {
  var rng = random.new(seed)
  valid = random_suite(edit rng)
  for at, user in valid.declared {
    for needed in valid.declared {
      var suite = copy valid
      suite.declared[at].needs.push(needed.name)
      if user.scope is :shared and needed.scope is :per_test {
        expect Plan<Int>.new(suite.declared, suite.tests) fails :shared_needs_per_test(_)
      } else if valid.closure(needed.name).has(user.name) {
        expect Plan<Int>.new(suite.declared, suite.tests) fails :cycle(_)
      } else {
        expect Plan<Int>.new(suite.declared, suite.tests) succeeds
      }
    }
  }
}

// The claims allow `too_many_cases` for any declarations, so this shows when it's given.
test "max_cases refuses just the plans with more cases, and names the test that passes it" (
  seed: u64,
) {
  var rng = random.new(seed)
  suite = random_suite(edit rng)
  var total = 0
  for declared in suite.tests {
    with_this_test = total + suite.instances(declared.name).size
    for max_cases in [Size(total), Size(with_this_test - 1)] {
      expect Plan<Int>.new(suite.declared, suite.tests, max_cases) fails :too_many_cases(Overflow {
        test_name: declared.name,
        max_cases,
      })
    }

    total = with_this_test
  }

  expect Plan<Int>.new(suite.declared, suite.tests, max_cases: Size(total)) succeeds
}

fn plan_naming(names: [Text], is_spoiled: Bool) -> Plan<Int> {
  declared: List<Fixture<Int>> = [
    Fixture { name: "db", scope: :shared },
    Fixture { name: "tx", needs: ["db"] },
    Fixture { name: "cache", scope: :shared },
    Fixture { name: "folder" },
  ]

  var user = Test { name: "t", needs: ["tx"] }
  if is_spoiled { user.spoils = names } else { user.alone = names }
  Plan<Int>.new(declared, [user])
}

test "a test can only spoil, or have alone, a shared fixture that it depends on" {
  is_spoiled = each(false, true)
  expect plan_naming(["db"], is_spoiled).actions()
    == plan_naming(["db", "db"], is_spoiled).actions()

  user = "t"
  expect plan_naming(["tx"], is_spoiled) fails :exclusive_per_test(Need { user, fixture: "tx" })
  expect plan_naming(["cache"], is_spoiled) fails :exclusive_unused(Need { user, fixture: "cache" })
  expect plan_naming(["dbb"], is_spoiled) fails :exclusive_missing(Need { user, fixture: "dbb" })
  expect plan_naming(["db", "folder"], is_spoiled) fails :exclusive_per_test(_)
}

test "such a refusal names the test and the fixture, and says which fault it is" {
  need = Need { user: "wipe", fixture: "db" }
  start = "wipe can't spoil db or have it alone, as"
  expect "{Refusal.exclusive_missing(need)}" == "{start} no fixture has that name"
  expect "{Refusal.exclusive_per_test(need)}" == "{start} that fixture is per-test"
  expect "{Refusal.exclusive_unused(need)}" == "{start} it doesn't depend on that fixture"
}

test "a limit below 1 is refused, even if no test needs the fixture" {
  low = Fixture<Int> { name: "scope", limit: each(0, -1, Int.min_value()) }
  expect Plan<Int>.new([low], []) fails :limit_below_one("scope")
  expect Plan<Int>.new([Fixture { ..low, limit: each(1, Int.max_value()) }], []) succeeds
  expect "{Refusal.limit_below_one("scope")}" == "scope has a limit below 1"
}

test "a per-test fixture can't be late, even if no test needs it" {
  tx = Fixture<Int> { name: "tx", late: true }
  tests = [Test { name: "t", needs: if each(false, true) { ["tx"] } else { [] } }]
  expect Plan<Int>.new([tx], tests) fails :late_per_test("tx")
  expect Plan<Int>.new([Fixture { ..tx, scope: :shared }], tests) succeeds
  expect "{Refusal.late_per_test("tx")}" == "tx is per-test, but only a shared fixture can be late"
}
