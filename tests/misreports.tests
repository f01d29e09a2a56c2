import fixtures { Fixture, Next, Plan, Run, Test }
import runtime
import sim
import tasks

// Returns a run whose step with this number is out, and that step. A run of `depth`
// fixtures has that many setups, then a test, and then their teardowns.
fn run_until(number: Size, depth: Size) -> (Run<Int, Int, Int>, Next<Int, Int>) {
  declared = List.filled_by(depth, n => Fixture<Int> { name: "{n}" })
  tests = [Test { name: "t", needs: declared.map(fixture => fixture.name) }]
  plan = Plan<Int>.new(declared, tests) catch refusal { panic("{refusal}") }
  var run = Run<Int, Int, Int>.new(plan)
  for _ in 0..number {
    next = run.next()
    report(edit run, next, is_success: true)
  }

  next = run.next()
  (run, next)
}

fn report(edit run: Run<Int, Int, Int>, take next: Next<Int, Int>, is_success: Bool) {
  match take next {
    :setup(step) if is_success => run.setup_succeeded(step, 1)
    :setup(step) => run.setup_failed(step, 1)
    :test(step) if is_success => run.test_passed(step)
    :test(step) => run.test_failed(step, 1)
    :teardown(step) if is_success => run.teardown_succeeded(step)
    :teardown(step) => run.teardown_failed(step, 1)
    :wait | :finished => {}
  }
}

// Step 2 is a teardown at depth 1, the test at depth 2 and a setup at depth 3.
test "a run turns down another's step of a different kind, before it can spoil the tables" {
  depth = Size(each(1..=3))
  other_depth = Size(each(1..=3))
  is_success = each(true, false)
  sim.allow_panics(1)
  tasks.isolated(() => {
    (taken, _own) = run_until(2, depth)
    (_, foreign) = run_until(2, other_depth)
    var run = taken
    report(edit run, foreign, is_success)
    panic("the report was taken")
  }) catch _ {}

  stop = try runtime.last_stop()
  if depth == other_depth {
    expect stop.message == "the report was taken"
  } else {
    expect stop.kind == "Requires"
  }
}
