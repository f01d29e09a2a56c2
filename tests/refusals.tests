import fixtures { Overflow, Plan }
import random
import ./suites { random_suite }

// The claims allow planning to panic, so this shows that it answers.
test "one more need is refused if it breaks a rule, and otherwise accepted" (seed: u64) {
  var rng = random.new(seed)
  valid = random_suite(edit rng)
  for at, user in valid.declared {
    for needed in valid.declared {
      var suite = copy valid
      suite.declared[at].needs.push(needed.name)
      if user.scope is :shared and needed.scope is :per_test {
        expect Plan<Int>.new(suite.declared, suite.tests) fails :shared_needs_per_test(_)
      } else if valid.closure(needed.name).has(user.name) {
        expect Plan<Int>.new(suite.declared, suite.tests) fails :cycle(_)
      } else {
        expect Plan<Int>.new(suite.declared, suite.tests) succeeds
      }
    }
  }
}

// The claims allow `too_many_cases` for any declarations, so this shows when it's given.
test "max_cases refuses just the plans with more cases, and names the test that passes it" (
  seed: u64,
) {
  var rng = random.new(seed)
  suite = random_suite(edit rng)
  var total = 0
  for declared in suite.tests {
    with_this_test = total + suite.instances(declared.name).size
    for max_cases in [Size(total), Size(with_this_test - 1)] {
      expect Plan<Int>.new(suite.declared, suite.tests, max_cases) fails :too_many_cases(Overflow {
        test_name: declared.name,
        max_cases,
      })
    }

    total = with_this_test
  }

  expect Plan<Int>.new(suite.declared, suite.tests, max_cases: Size(total)) succeeds
}
