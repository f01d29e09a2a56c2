// Hands out a plan's steps with the values that they need, and takes the caller's reports.

import ../planning/instance { Instance }
import ../planning/layout { Kind, StepId }
import ../planning/plan { Plan, inputs_at, instance_at, layout_of, steps_of }
import ./summary { Summary, summarize }
import ./tracker { Tracker }

// The values of the fixtures that a test or a fixture listed in `needs`, by name. They're shared
// with the run and not copied.
pub type Inputs<Value: Owned> = Map<Text, Frozen<Value>>

// A step can't be copied or dropped, so the compiler sees to it that each is reported exactly once.
pub unique type SetupStep<Param: Copy + Owned, Value: Owned> {
  pub readonly fixture: Instance<Param>,
  pub readonly inputs: Inputs<Value>,
  id: StepId,
} must finish

pub unique type TestStep<Param: Copy + Owned, Value: Owned> {
  pub readonly case: Instance<Param>,
  pub readonly inputs: Inputs<Value>,
  id: StepId,
} must finish

// `value` is what the setup reported. The inputs are the ones that it had, and are still up.
pub unique type TeardownStep<Param: Copy + Owned, Value: Owned> {
  pub readonly fixture: Instance<Param>,
  pub readonly value: Frozen<Value>,
  pub readonly inputs: Inputs<Value>,
  id: StepId,
} must finish

// `wait` means that nothing can start until a step that's out has been reported. A caller who
// reports each step before asking for another never gets it.
pub type Next<Param: Copy + Owned, Value: Owned> =
  | setup(SetupStep<Param, Value>)
  | test(TestStep<Param, Value>)
  | teardown(TeardownStep<Param, Value>)
  | wait
  | finished

// One run of a plan. It's unique because a copy would tear the same fixtures down again.
pub unique type Run<Param: Copy + Owned, Value: Owned, Error: Copy + Owned> {
  plan: Plan<Param>,
  tracker: Tracker,
  values: Map<StepId, Frozen<Value>>,  // By setup, until its teardown is handed out.
  errors: Map<StepId, Error>,
}
  claim identical(@tracker.layout, steps_of(@plan).layout)

  // The tables are in step with the tracker.
  claim every step in 0..@tracker.statuses.size { @values.has(step) == @tracker.is_up(step) }
  claim every step in 0..@tracker.statuses.size {
    @errors.has(step) == (@tracker.statuses[step] is :failed)
  }

pub fn Run.new(take plan: Plan<Param>) -> Run<Param, Value, Error> {
  Run { tracker: Tracker.new(layout_of(plan)), plan, values: Map(), errors: Map() }
}

// Hands out the earliest step of the plan that's ready. Several steps may be out at once, and can
// be reported in any order, each to the run that it came from.
pub fn Run.next(edit self) -> Next<Param, Value> {
  claim never panics
  claim terminates

  id = match @tracker.next() {
    :perform(step) => step
    :wait => return :wait
    :finished => return :finished
  }

  instance = instance_at(@plan, id)
  inputs = gather(inputs_at(@plan, id), @values)
  match @tracker.layout.kinds[id] {
    :setup => :setup(SetupStep { fixture: instance, inputs, id })
    :case => :test(TestStep { case: instance, inputs, id })
    :teardown(setup) => {
      value = @values.swap_remove(setup) else panic("only a setup that succeeded is torn down")
      :teardown(TeardownStep { fixture: instance, value, inputs, id })
    }
  }
}

fn gather<Value: Owned>(
  needs: [(Str, StepId)],
  values: Map<StepId, Frozen<Value>>,
) -> Inputs<Value> {
  proved require every (_, setup) in needs { values.has(setup) }
  claim never panics

  var inputs = Inputs<Value>()
  for (name, setup) in needs {
    inputs[name] = values.get(setup) else panic("a step's fixtures are up when it's handed out")
  }

  inputs
}

pub fn Run.setup_succeeded(edit self, take step: SetupStep<Param, Value>, take value: Value) {
  require @kind_if_out(step.id) is some(:setup), "the step is from another run"
  claim never panics

  SetupStep { id, .. } = take step
  @tracker.report(id, is_success: true)
  @values[id] = Frozen.of(value)
}

// Skips the tests that depend on this setup. It gets no teardown.
pub fn Run.setup_failed(edit self, take step: SetupStep<Param, Value>, take error: Error) {
  require @kind_if_out(step.id) is some(:setup), "the step is from another run"
  claim never panics

  SetupStep { id, .. } = take step
  @record_failure(id, error)
}

pub fn Run.test_passed(edit self, take step: TestStep<Param, Value>) {
  require @kind_if_out(step.id) is some(:case), "the step is from another run"
  claim never panics

  TestStep { id, .. } = take step
  @tracker.report(id, is_success: true)
}

pub fn Run.test_failed(edit self, take step: TestStep<Param, Value>, take error: Error) {
  require @kind_if_out(step.id) is some(:case), "the step is from another run"
  claim never panics

  TestStep { id, .. } = take step
  @record_failure(id, error)
}

pub fn Run.teardown_succeeded(edit self, take step: TeardownStep<Param, Value>) {
  require @kind_if_out(step.id) is some(:teardown(_)), "the step is from another run"
  claim never panics

  TeardownStep { id, .. } = take step
  @tracker.report(id, is_success: true)
}

// The teardown isn't tried again, and the run goes on.
pub fn Run.teardown_failed(edit self, take step: TeardownStep<Param, Value>, take error: Error) {
  require @kind_if_out(step.id) is some(:teardown(_)), "the step is from another run"
  claim never panics

  TeardownStep { id, .. } = take step
  @record_failure(id, error)
}

fn Run.record_failure(edit self, id: StepId, take error: Error) {
  @tracker.report(id, is_success: false)
  @errors[id] = error
}

// Stops handing out setups and tests. Report the steps that are out, and keep calling `next` for
// the teardowns until it returns `:finished`.
pub fn Run.cancel(edit self) {
  claim never panics

  @tracker.cancel()
}

// Each report has to be of a step that's out, and of its own kind. Otherwise another run's test
// could pass for a setup here, which would then be up with no value.
fn Run.kind_if_out(self, id: StepId) -> Kind? {
  if @tracker.statuses.get(id) is some(:running) { @tracker.layout.kinds[id] } else { none }
}

// Says how the run has gone so far. That's final once `next` has returned `:finished`.
pub fn Run.summary(self) -> Summary<Param, Error> {
  claim never panics

  summarize(@plan, @tracker.statuses, @errors)
}
