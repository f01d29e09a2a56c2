// A caller that takes every step that it can before it reports one.

import fixtures { Fixture, Next, Plan, Run, Test }

// A fixture's value is how many setups had succeeded before its own.
pub type Caller { run: Run<Int, Int, Text>, out: List<Next<Int, Int>> = [], setup_count: Int = 0 }

// Plays a script, and then lets the rest of the run succeed. Returns the lines of the summary.
pub fn play(declared: [Fixture<Int>], tests: [Test], script: fn(edit Caller)) -> List<Text> {
  plan = Plan<Int>.new(declared, tests) catch refusal { panic("{refusal}") }
  var caller = Caller { run: Run<Int, Int, Text>.new(plan) }
  script(edit caller)
  _ = caller.take_steps()
  while not caller.out.is_empty() { _ = caller.pass(describe(caller.out[0])) }

  Caller { run, out, .. } = take caller
  for _ in take out { panic("every step has been reported") }
  summary = run.summary()
  expect summary.is_finished
  summary.results.map(entry => "{entry.case} {entry.outcome}")
    + summary.fixture_failures.map(failure => "{failure.action}: {failure.error}")
}

// Lists all that the run answers, up to "wait" or "finished".
pub fn Caller.take_steps(edit self) -> Text {
  var answers = List<Text>()
  loop {
    next = @run.next()
    answers.push(describe(next))
    match take next {
      :wait | :finished => return answers.join(", ")
      step => @out.push(step)
    }
  }
}

// These report a step that's out, and take the steps that follow. `skip` passes over that many
// others with the same description.
pub fn Caller.pass(edit self, step: Str) -> Text { @report(step, skip: 0, is_success: true) }

pub fn Caller.botch(edit self, step: Str, skip: Size = 0) -> Text {
  @report(step, skip, is_success: false)
}

pub fn Caller.cancel(edit self) -> Text {
  @run.cancel()
  @take_steps()
}

// The value that a test which is out was given for a fixture.
pub fn Caller.input(self, test_name: Str, fixture: Str) -> Int? {
  for next in @out {
    if next is :test(step) and step.case.name == test_name { return step.inputs[fixture].value }
  }

  none
}

fn Caller.report(edit self, description: Str, skip: Size, is_success: Bool) -> Text {
  matches = List.filled_by(@out.size, at => at).filter(at => describe(@out[at]) == description)
  match @out.remove(matches.get(skip) else panic("{description} isn't out")) {
    :setup(step) if is_success => {
      @run.setup_succeeded(step, @setup_count)
      @setup_count += 1
    }
    :setup(step) => @run.setup_failed(step, "botched")
    :test(step) if is_success => @run.test_passed(step)
    :test(step) => @run.test_failed(step, "botched")
    :teardown(step) if is_success => @run.teardown_succeeded(step)
    :teardown(step) => @run.teardown_failed(step, "botched")
    :wait | :finished => panic("only steps are out")
  }

  @take_steps()
}

fn describe(next: Next<Int, Int>) -> Text {
  match next {
    :setup(step) => "set up {step.fixture}"
    :test(step) => "test {step.case}"
    :teardown(step) => "tear down {step.fixture}"
    :wait => "wait"
    :finished => "finished"
  }
}
