// A caller that overlaps, fails and cancels steps at random.

import fixtures { Action }
import random
import ./audit { Audit, Step }
import ./caller { describe }
import ./oracle { Oracle }
import ./suites { Suite }

// Runs a suite to the end, and returns all that `next` answered. The audit checks each answer and
// the summary, and the oracle predicts each answer. `should_cancel` is asked before every move, and
// is given the number of moves so far.
pub fn run_at_random(
  suite: Suite,
  edit rng: random.Rng,
  workers: Int,
  failure_percent: Int,
  should_cancel: fn(Int, edit random.Rng) -> Bool,
) -> List<Text> {
  var auditor = Audit.new(suite), model = Oracle.new(suite)
  var out = List<(Int, Step)>(), answers = List<Text>(), move_count = 0
  while answers.last() != "finished" {
    if should_cancel(move_count, edit rng) {
      auditor.cancel()
      model.cancel()
    }

    move_count += 1
    if out.is_empty() or (out.size < workers and rng.below(3) > 0) {
      (number, step) = auditor.next()
      expect action_of(step) == model.next()
      answers.push(describe(step))
      match take step {
        :wait | :finished => {}
        handed_out => out.push((number, handed_out))
      }
    } else {
      (number, step) = out.swap_remove(rng.below(out.size))
      is_success = rng.below(100) >= failure_percent
      auditor.report(number, step, is_success)
      model.report(number, is_success)
    }
  }

  for _ in take out { panic("the run finished with a step out") }
  auditor.check_summary()
  answers
}

fn action_of(next: Step) -> Action<Int>? {
  match next {
    :setup(step) => :setup(step.fixture)
    :test(step) => :test(step.case)
    :teardown(step) => :teardown(step.fixture)
    :wait | :finished => none
  }
}
