// Callers for the examples. They know a step by how it prints, as in "set up db[db=1]".

import fixtures { Fixture, Next, Plan, Run, Test }

// A fixture's value is how many setups had succeeded before its own.
pub type Caller { run: Run<Int, Int, Text>, out: List<Next<Int, Int>> = [], setup_count: Int = 0 }

// Plays a script, and then lets the rest of the run succeed. Returns the lines of the summary.
pub fn play(declared: [Fixture<Int>], tests: [Test], script: fn(edit Caller)) -> List<Text> {
  plan = Plan<Int>.new(declared, tests) catch refusal { panic("{refusal}") }
  var caller = Caller { run: Run<Int, Int, Text>.new(plan) }
  script(edit caller)
  _ = caller.take_steps()
  while not caller.out.is_empty() { _ = caller.pass(describe(caller.out[0])) }

  Caller { run, out, .. } = take caller
  for _ in take out { panic("every step has been reported") }
  summary = run.summary()
  expect summary.is_finished
  summary.results.map(entry => "{entry.case} {entry.outcome}")
    + summary.fixture_failures.map(failure => "{failure.action}: {failure.error}")
}

// Lists all that the run answers, up to "wait" or "finished".
pub fn Caller.take_steps(edit self) -> Text {
  var answers = List<Text>()
  loop {
    next = @run.next()
    answers.push(describe(next))
    match take next {
      :wait | :finished => return answers.join(", ")
      step => @out.push(step)
    }
  }
}

// Takes one step at a time to the end of the run, and returns them. The first that's described as
// `failing` fails.
pub fn Caller.go_one_by_one(edit self, failing: Str = "") -> List<Text> {
  var steps = List<Text>()
  loop {
    match @run.next() {
      :wait => panic("a serial caller was told to wait")
      :finished => return steps
      next => {
        step = describe(next)
        @out.push(next)
        @report(step, is_success: step != failing or steps.has(step))
        steps.push(step)
      }
    }
  }
}

// These report a step that's out, and take the steps that follow.
pub fn Caller.pass(edit self, step: Str) -> Text {
  @report(step, is_success: true)
  @take_steps()
}

pub fn Caller.botch(edit self, step: Str, skip: Size = 0) -> Text {
  @report(step, is_success: false, skip)
  @take_steps()
}

pub fn Caller.cancel(edit self) -> Text {
  @run.cancel()
  @take_steps()
}

pub fn Caller.is_success(self) -> Bool { @run.summary().is_success() }

// The value that a test which is out was given for a fixture.
pub fn Caller.input(self, test_name: Str, fixture: Str) -> Int? {
  for next in @out {
    if next is :test(step) and step.case.name == test_name { return step.inputs[fixture].value }
  }

  none
}

// Reports a step that's out, and asks for no other. `skip` passes over that many others with the
// same description.
pub fn Caller.report(edit self, description: Str, is_success: Bool, skip: Size = 0) {
  matches = List.filled_by(@out.size, at => at).filter(at => describe(@out[at]) == description)
  match @out.remove(matches.get(skip) else panic("{description} isn't out")) {
    :setup(step) if is_success => {
      @run.setup_succeeded(step, @setup_count)
      @setup_count += 1
    }
    :setup(step) => @run.setup_failed(step, "botched")
    :test(step) if is_success => @run.test_passed(step)
    :test(step) => @run.test_failed(step, "botched")
    :teardown(step) if is_success => @run.teardown_succeeded(step)
    :teardown(step) => @run.teardown_failed(step, "botched")
    :wait | :finished => panic("only steps are out")
  }
}

pub fn describe(next: Next<Int, Int>) -> Text {
  match next {
    :setup(step) => "set up {step.fixture}"
    :test(step) => "test {step.case}"
    :teardown(step) => "tear down {step.fixture}"
    :wait => "wait"
    :finished => "finished"
  }
}
