// A caller that holds a run to the rules in NOTES.md and README.md, going only by what the run
// hands out.

import fixtures { Action, Inputs, Instance, Next, Outcome, Plan, Run }
import ./suites { Suite, key }

// A fixture's value is the position of its setup in `steps`, and so is a step's error.
pub type Step = Next<Int, Int>

type State = out | succeeded | failed

type Record {
  action: Action<Int>,
  inputs: Map<Text, Int>,
  holds: Set<Int>,  // The values that the step relies on, directly or not.
  state: State = :out,
  reported_after: Int = 0,  // How many steps had been handed out when it was reported.
  teardown: Int? = none,
}

pub type Audit {
  suite: Suite,
  run: Run<Int, Int, Int>,
  late: List<Action<Int>>,  // The teardowns that moved, apart from those that look like another.
  steps: List<Record> = [],
  is_canceled: Bool = false,
}

pub fn Audit.new(take suite: Suite) -> Audit {
  plan = Plan<Int>.new(suite.declared, suite.tests) catch refusal { panic("{refusal}") }
  actions = plan.actions()
  late = suite.moved_teardowns(actions)
    .map(at => actions[at])
    .filter(moved => actions.count(action => action == moved) == 1)
  Audit { suite, late, run: Run<Int, Int, Int>.new(plan) }
}

pub fn Audit.actions(self) -> List<Action<Int>> { @steps.map(record => record.action) }

pub fn Audit.cancel(edit self) {
  @is_canceled = true
  @run.cancel()
}

// Returns the next step, and the number to report it by.
pub fn Audit.next(edit self) -> (Int, Step) {
  number = @steps.size
  next = @run.next()
  match next {
    :setup(step) => {
      expect not @is_canceled
      if @suite.fixture(step.fixture.name).scope is :shared {
        expect not any_value(@steps, (name, _) => name == step.fixture.name)
      }

      @record(:setup(step.fixture), step.fixture, step.inputs)
    }
    :test(step) => {
      expect not @is_canceled and not @steps.any(record => @late.has(record.action))
      @record(:test(step.case), step.case, step.inputs)
    }
    :teardown(step) => {
      value = step.value.value
      expect @steps[value].action == :setup(step.fixture) and is_up(@steps[value])
      expect not @steps.any(record => record.state is :out and record.holds.has(value))
      expect not any_value(@steps, (_, record) => record.holds.has(value))
      if @late.has(:teardown(step.fixture)) {
        expect not @steps.any(record => record.state is :out and record.action is :test(_))
      }

      @record(:teardown(step.fixture), step.fixture, step.inputs)
      expect @steps[number].inputs == @steps[value].inputs
      @steps[value].teardown = number
    }
    :wait => {
      expect @steps.any(record => record.state is :out)
      @check_late_waits()
    }
    :finished => {
      expect not @steps.any(record => record.state is :out)
      expect not any_value(@steps, (_, _) => true)
    }
  }

  (number, next)
}

// Once the tests are over, a teardown that moved only waits while a step that's out relies on its
// value. It may also have to wait for its turn, and oracle.tests has the rules for that.
fn Audit.check_late_waits(self) {
  if @late.is_empty() or @run.summary().results.any(entry => entry.outcome is :unfinished) {
    return
  }

  for value, record in @steps {
    :setup(fixture) = record.action else continue
    if not is_up(record) or not @late.has(:teardown(fixture)) { continue }
    expect @suite.is_contested() or @steps.any(user => user.state is :out and user.holds.has(value))
  }
}

fn is_up(setup: Record) -> Bool { setup.state is :succeeded and setup.teardown is none }

// Searches the fixtures that are being set up, are up, or are being torn down.
fn any_value(steps: [Record], matches: fn(Str, Record) -> Bool) -> Bool {
  steps.any(record => {
    is_gone =
      record.state is :failed or (record.teardown is some(at) and steps[at].state is not :out)
    record.action is :setup(fixture) and not is_gone and matches(fixture.name, record)
  })
}

// Checks that a step has the variants and the values that it should.
fn Audit.record(edit self, take action: Action<Int>, subject: Instance<Int>, given: Inputs<Int>) {
  expect @suite.instances(subject.name).any(instance => key(instance) == key(subject))
  expect Set.of(given.keys()) == Set.of(@suite.needs(subject.name))

  var inputs = Map<Text, Int>(), holds = Set<Int>()
  for name, frozen in given {
    setup = @steps[frozen.value]
    expect setup.action is :setup(fixture) and fixture.name == name
    inputs[name] = frozen.value
    holds.add(frozen.value)
    holds.add_all(setup.holds)
  }

  var names = Set<Text>()
  for value in holds {
    :setup(fixture) = @steps[value].action else panic("a value comes from a setup")
    expect is_up(@steps[value]) and @suite.depends_on(subject, fixture)
    expect names.add(fixture.name)  // Two routes to one fixture lead to one value.
    if action is :test(_) and @suite.fixture(fixture.name).scope is :per_test {
      expect not @steps.any(record => record.action is :test(_) and record.holds.has(value))

      // It wasn't set up until all of the test's shared fixtures were.
      expect holds.all(other => not @is_shared(other) or @steps[other].reported_after <= value)
    }
  }

  @steps.push(Record { action, inputs, holds })
  for value in holds { @check_company(value) }
}

// Checks that the step which was just handed out harms no other that relies on the same value, and
// that none of those harms it. oracle.tests has the exact rules.
fn Audit.check_company(self, value: Int) {
  :setup(fixture) = @steps[value].action else panic("a value comes from a setup")
  var users = Set<Int?>(), is_wanted_alone = false, is_spoiled = false
  for number, record in @steps {
    if not record.holds.has(value) { continue }
    expect not is_spoiled or record.action is :teardown(_)

    // The per-test setups and teardowns that are out may all be one case's.
    is_per_test =
      record.action is :setup(own) | :teardown(own) and @suite.fixture(own.name).scope is :per_test
    if record.state is :out {
      users.add(if is_per_test { none } else { number })
    }

    if record.action is :test(case) {
      declared = @suite.test_named(case.name)
      is_spoiled = declared.spoils.has(fixture.name)
      if record.state is :out and (is_spoiled or declared.alone.has(fixture.name)) {
        is_wanted_alone = true
      }
    }
  }

  expect not is_wanted_alone or users.size == 1
  if @suite.fixture(fixture.name).limit is some(limit) { expect users.size <= limit }
}

fn Audit.is_shared(self, value: Int) -> Bool {
  @steps[value].action is :setup(fixture) and @suite.fixture(fixture.name).scope is :shared
}

pub fn Audit.report(edit self, number: Int, take next: Step, is_success: Bool) {
  match take next {
    :setup(step) if is_success => @run.setup_succeeded(step, number)
    :setup(step) => @run.setup_failed(step, number)
    :test(step) if is_success => @run.test_passed(step)
    :test(step) => @run.test_failed(step, number)
    :teardown(step) if is_success => @run.teardown_succeeded(step)
    :teardown(step) => @run.teardown_failed(step, number)
    :wait | :finished => return
  }

  @steps[number].state = if is_success { :succeeded } else { :failed }
  @steps[number].reported_after = @steps.size
}

// Checks a finished run's summary against what happened.
pub fn Audit.check_summary(self) {
  summary = @run.summary()
  expected = @suite.tests.flat_map(declared => @suite.instances(declared.name))
  expect summary.results.map(entry => key(entry.case)).sorted() == expected.map(key).sorted()
  for entry in summary.results { @check_outcome(entry.case, entry.outcome) }

  failures = @steps.filter(record => record.state is :failed and record.action is not :test(_))
  expect Set.of(summary.fixture_failures.map(failure => failure.error)).size == failures.size
  for failure in summary.fixture_failures {
    expect @steps[failure.error].action == failure.action and failures.has(@steps[failure.error])
  }

  passes = @steps.count(record => record.action is :test(_) and record.state is :succeeded)
  expect summary.is_finished
  expect summary.is_success() == (failures.is_empty() and passes == expected.size)
}

fn Audit.check_outcome(self, case: Instance<Int>, outcome: Outcome<Int, Int>) {
  states = @steps.filter(record => record.action == :test(case)).map(record => record.state)
  match outcome {
    :passed => expect states == [:succeeded]
    :failed(error) => expect states == [:failed] and @steps[error].action == :test(case)
    :skipped(fixture) => {
      expect states.is_empty() and @suite.depends_on(case, fixture)
      expect @steps.any(record => record.action == :setup(fixture) and record.state is :failed)
    }
    :canceled => expect states.is_empty() and @is_canceled
    :unfinished => panic("{case} is unfinished")
  }
}
