// A caller for the scripts that time a run.

import fixtures { Next, Plan, Run }

// Takes every step that it can, up to `most_out`, and then reports the oldest as a success. Returns
// the steps. It cancels the run once a deadline has passed, and otherwise expects it to succeed.
pub fn run_oldest_first(
  take plan: Plan<Int>,
  most_out: Size = Size.max_items(),
  deadline: MonotonicTime? = none,
) -> List<Text> {
  var run = Run<Int, Int, Text>.new(plan), is_overdue = false
  var out = Deque<Next<Int, Int>>(), steps = List<Text>()
  loop {
    while out.size < most_out {
      match run.next() {
        :wait | :finished => break
        step => out.push_back(step)
      }
    }

    match out.pop_front() else break {
      :setup(step) => {
        steps.push("set up {step.fixture}")
        run.setup_succeeded(step, 0)
      }
      :test(step) => {
        steps.push("test {step.case}")
        run.test_passed(step)
      }
      :teardown(step) => {
        steps.push("tear down {step.fixture}")
        run.teardown_succeeded(step)
      }
      :wait | :finished => panic("only steps were taken")
    }

    is_overdue = deadline is some(end) and Clock.monotonic() > end
    if is_overdue { run.cancel() }
  }

  for _ in take out { panic("every step has been reported") }
  if not is_overdue and not run.summary().is_success() { panic("some tests never had their turn") }
  steps
}
