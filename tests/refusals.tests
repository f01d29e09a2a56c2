import fixtures { Plan }
import random
import ./suites { random_suite }

// The claims allow planning to panic, so this shows that it answers.
test "one more need is refused if it breaks a rule, and otherwise accepted" (seed: u64) {
  var rng = random.new(seed)
  valid = random_suite(edit rng)
  for at, user in valid.declared {
    for needed in valid.declared {
      var suite = copy valid
      suite.declared[at].needs.push(needed.name)
      if user.scope is :shared and needed.scope is :per_test {
        expect Plan<Int>.new(suite.declared, suite.tests) fails :shared_needs_per_test(_)
      } else if valid.closure(needed.name).has(user.name) {
        expect Plan<Int>.new(suite.declared, suite.tests) fails :cycle(_)
      } else {
        expect Plan<Int>.new(suite.declared, suite.tests) succeeds
      }
    }
  }
}
