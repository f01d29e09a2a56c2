// Hands out a plan's steps with the values that they need, and takes the caller's reports.

import ../planning/instance { Instance }
import ../planning/layout { Kind, StepId }
import ../planning/plan {
  Plan, are_same_names, inputs_at, instance_at, is_instance_of, layout_of, names_of, roster_of,
  steps_of,
}
import ./summary { Summary, is_summary_of, summarize }
import ./tracker { Status, Tracker, may_become }

// The values of the fixtures that a test or a fixture listed in `needs`, by name. They're shared
// with the run and not copied.
pub type Inputs<Value: Owned> = Map<Text, Frozen<Value>>

// A step can't be copied or dropped, so the compiler sees to it that each is reported exactly once.
pub unique type SetupStep<Param: Copy + Owned, Value: Owned> {
  pub readonly fixture: Instance<Param>,
  pub readonly inputs: Inputs<Value>,
  id: StepId,
} must finish

pub unique type TestStep<Param: Copy + Owned, Value: Owned> {
  pub readonly case: Instance<Param>,
  pub readonly inputs: Inputs<Value>,
  id: StepId,
} must finish

// `value` is what the setup reported. The inputs are the ones that it had, and are still up.
pub unique type TeardownStep<Param: Copy + Owned, Value: Owned> {
  pub readonly fixture: Instance<Param>,
  pub readonly value: Frozen<Value>,
  pub readonly inputs: Inputs<Value>,
  id: StepId,
} must finish

// `wait` means that nothing can start until a step that's out has been reported. A caller who
// reports each step before asking for another never gets it.
pub type Next<Param: Copy + Owned, Value: Owned> =
  | setup(SetupStep<Param, Value>)
  | test(TestStep<Param, Value>)
  | teardown(TeardownStep<Param, Value>)
  | wait
  | finished

// One run of a plan. It's unique because a copy would tear the same fixtures down again.
pub unique type Run<Param: Copy + Owned, Value: Owned, Error: Copy + Owned> {
  plan: Plan<Param>,
  tracker: Tracker,
  values: Map<StepId, Frozen<Value>>,  // By setup, until its teardown is handed out.
  errors: Map<StepId, Error>,
}
  claim identical(@tracker.layout, steps_of(@plan).layout)

  // The tables are in step with the tracker.
  claim every step in 0..@tracker.statuses.size { @values.has(step) == @tracker.is_up(step) }
  claim every step in 0..@tracker.statuses.size {
    @errors.has(step) == (@tracker.statuses[step] is :failed)
  }

  // No step goes back, and nothing that was reported is replaced.
  claim every pub method {
    identical(@plan, old @plan) and every step in 0..@tracker.statuses.size {
      may_become(old @tracker.statuses[step], @tracker.statuses[step])
        and (not (old @errors).has(step) or identical(@errors.get(step), (old @errors).get(step)))
        and (not (old @values).has(step)
          or not @values.has(step)
          or identical(@values.get(step), (old @values).get(step)))
    }
  }

  claim every pub method except [cancel] { @tracker.is_canceled == old @tracker.is_canceled }

pub fn Run.new(take plan: Plan<Param>) -> Run<Param, Value, Error> {
  claim identical(result.plan, old plan) and not result.tracker.is_canceled
  claim every status in result.tracker.statuses { status is :pending }

  tracker = Tracker.new(layout_of(plan), roster_of(plan))
  Run { tracker, plan, values: Map(), errors: Map() }
}

// Hands out the earliest step of the plan that may go. Several steps may be out at once, and can
// be reported in any order, each to the run that it came from.
pub fn Run.next(edit self) -> Next<Param, Value> {
  claim never panics
  claim terminates
  claim match result {
    :setup(step) => @has_started(step.id, old self)
      and @kind_if_out(step.id) is some(:setup)
      and carries(step.fixture, step.inputs, step.id, old self)
    :test(step) => @has_started(step.id, old self)
      and @kind_if_out(step.id) is some(:case)
      and carries(step.case, step.inputs, step.id, old self)
    :teardown(step) => @has_started(step.id, old self)
      and @kind_if_out(step.id) is some(:teardown(setup))
      and identical((old @values).get(setup), step.value)
      and carries(step.fixture, step.inputs, step.id, old self)
    :wait => @has_started_nothing(old self) and @tracker.statuses.any(status => status is :running)
    :finished => @has_started_nothing(old self)
      and @tracker.statuses.all(status => status is not :pending | :running)
  }

  claim if @tracker.is_canceled { result is not :setup(_) | :test(_) }

  // Every value that a setup made has been handed to a teardown by the end.
  claim if result is :finished {
    every step in 0..@tracker.statuses.size { not @values.has(step) }
  }

  id = match @tracker.next() {
    :perform(step) => step
    :wait => return :wait
    :finished => {
      prove every step in 0..@tracker.statuses.size { not @tracker.is_up(step) }
      prove every step in 0..@tracker.statuses.size {
        @tracker.is_up(step) == (old @tracker).is_up(step)
      }

      prove every step in 0..@tracker.statuses.size { not @values.has(step) }
      return :finished
    }
  }

  instance = instance_at(@plan, id)
  inputs = gather(@plan, id, @values)
  prove carries(instance, inputs, id, old self)
  match @tracker.layout.kinds[id] {
    :setup => :setup(SetupStep { fixture: instance, inputs, id })
    :case => :test(TestStep { case: instance, inputs, id })
    :teardown(setup) => {
      value = @values.swap_remove(setup) else panic("only a setup that succeeded is torn down")
      :teardown(TeardownStep { fixture: instance, value, inputs, id })
    }
    :join => panic("the tracker passes over joins")
  }
}

fn gather<Param: Copy + Owned, Value: Owned>(
  plan: Plan<Param>,
  id: StepId,
  values: Map<StepId, Frozen<Value>>,
) -> Inputs<Value> {
  proved require id < steps_of(plan).subjects.size
  proved require every setup in steps_of(plan).layout.uses[id] { values.has(setup) }
  claim never panics
  claim are_inputs_of(result, plan, id, values)

  needs = inputs_at(plan, id)
  var inputs = Inputs<Value>()
  for done, (name, setup) in needs {
    invariant every at in 0..done { inputs.has(needs[at].0) }
    invariant every given, value in inputs {
      any at in 0..done {
        needs[at].0 == given and identical(values.get(needs[at].1), value)
      }
    }

    inputs[name] = values.get(setup) else panic("a step's fixtures are up when it's handed out")
  }

  prove names_of(plan, steps_of(plan).subjects[id].inputs) == needs.map(need => need.0)
  inputs
}

pub fn Run.setup_succeeded(edit self, take step: SetupStep<Param, Value>, take value: Value) {
  require @kind_if_out(step.id) is some(:setup), "the step is from another run"
  claim never panics
  claim @has_recorded(step.id, :succeeded, old self) and identical(@values[step.id].value, value)

  SetupStep { id, .. } = take step
  @tracker.report(id, is_success: true)
  @values[id] = Frozen.of(value)
}

// Skips the tests that depend on this setup. It gets no teardown.
pub fn Run.setup_failed(edit self, take step: SetupStep<Param, Value>, take error: Error) {
  require @kind_if_out(step.id) is some(:setup), "the step is from another run"
  claim never panics
  claim @has_recorded(step.id, :failed, old self) and identical(@errors.get(step.id), error)

  SetupStep { id, .. } = take step
  @record_failure(id, error)
}

pub fn Run.test_passed(edit self, take step: TestStep<Param, Value>) {
  require @kind_if_out(step.id) is some(:case), "the step is from another run"
  claim never panics
  claim @has_recorded(step.id, :succeeded, old self)

  TestStep { id, .. } = take step
  @tracker.report(id, is_success: true)
}

pub fn Run.test_failed(edit self, take step: TestStep<Param, Value>, take error: Error) {
  require @kind_if_out(step.id) is some(:case), "the step is from another run"
  claim never panics
  claim @has_recorded(step.id, :failed, old self) and identical(@errors.get(step.id), error)

  TestStep { id, .. } = take step
  @record_failure(id, error)
}

pub fn Run.teardown_succeeded(edit self, take step: TeardownStep<Param, Value>) {
  require @kind_if_out(step.id) is some(:teardown(_)), "the step is from another run"
  claim never panics
  claim @has_recorded(step.id, :succeeded, old self)

  TeardownStep { id, .. } = take step
  @tracker.report(id, is_success: true)
}

// The teardown isn't tried again, and the run goes on.
pub fn Run.teardown_failed(edit self, take step: TeardownStep<Param, Value>, take error: Error) {
  require @kind_if_out(step.id) is some(:teardown(_)), "the step is from another run"
  claim never panics
  claim @has_recorded(step.id, :failed, old self) and identical(@errors.get(step.id), error)

  TeardownStep { id, .. } = take step
  @record_failure(id, error)
}

fn Run.record_failure(edit self, id: StepId, take error: Error) {
  @tracker.report(id, is_success: false)
  @errors[id] = error
}

// Stops handing out setups and tests. Report the steps that are out, and keep calling `next` for
// the teardowns until it returns `:finished`.
pub fn Run.cancel(edit self) {
  claim never panics
  claim @tracker.is_canceled
  claim every step in 0..@tracker.statuses.size {
    @tracker.statuses[step]
      == if (old @tracker).is_pending_case(step) { :canceled } else { old @tracker.statuses[step] }
  }

  @tracker.cancel()
}

// Each report has to be of a step that's out, and of its own kind. Otherwise another run's test
// could pass for a setup here, which would then be up with no value.
fn Run.kind_if_out(self, id: StepId) -> Kind? {
  if @tracker.statuses.get(id) is some(:running) { @tracker.layout.kinds[id] } else { none }
}

// Says how the run has gone so far. That's final once `next` has returned `:finished`.
pub fn Run.summary(self) -> Summary<Param, Error> {
  claim never panics
  claim is_summary_of(result, @plan, @tracker.statuses, @errors)

  // A run is a success just if it's over, with every case passed and no step failed.
  claim result.is_success() == every step, status in @tracker.statuses {
    status is :succeeded or (status is :unneeded and @tracker.layout.kinds[step] is not :case)
  }

  summarize(@plan, @tracker.statuses, @errors)
}

// Whether a step has its name and parameters from the plan, and its inputs from the run.
spec fn carries<Param: Copy + Owned, Value: Owned, Error: Copy + Owned>(
  instance: Instance<Param>,
  inputs: Inputs<Value>,
  id: StepId,
  run: Run<Param, Value, Error>,
) -> Bool {
  is_instance_of(instance, run.plan, id) and are_inputs_of(inputs, run.plan, id, run.values)
}

// Whether there's an input for just the fixtures that the plan gives a step, and each is the value
// that the setup which the plan names for it reported.
spec fn are_inputs_of<Param: Copy + Owned, Value: Owned>(
  inputs: Inputs<Value>,
  plan: Plan<Param>,
  id: StepId,
  values: Map<StepId, Frozen<Value>>,
) -> Bool {
  subjects = steps_of(plan).subjects
  subject = subjects.get(id) else return false
  are_same_names(inputs.keys(), names_of(plan, subject.inputs)) and every name, value in inputs {
    any setup in subject.inputs {
      subjects.get(setup)?.name == name and identical(values.get(setup), value)
    }
  }
}

// Whether this step was still to come, and all else that has happened is that some were left out.
spec fn Run.has_started(self, id: StepId, before: Run<Param, Value, Error>) -> Bool {
  before.tracker.statuses.get(id) is some(:pending) and every step, status in @tracker.statuses {
    step == id or before.tracker.statuses.get(step) == status or status is :unneeded
  }
}

spec fn Run.has_started_nothing(self, before: Run<Param, Value, Error>) -> Bool {
  every step, status in @tracker.statuses {
    before.tracker.statuses.get(step) == status or status is :unneeded
  }
}

// Whether this step ended so, and all else that has happened is that it blocked some cases.
spec fn Run.has_recorded(
  self,
  id: StepId,
  ending: Status,
  before: Run<Param, Value, Error>,
) -> Bool {
  @tracker.statuses.get(id) == ending and every step, status in @tracker.statuses {
    step == id or before.tracker.statuses.get(step) == status or status == :blocked(id)
  }
}

// These let proved.stet speak of what's private here.

pub spec fn plan_of<Param: Copy + Owned, Value: Owned, Error: Copy + Owned>(
  run: Run<Param, Value, Error>,
) -> Plan<Param> {
  run.plan
}

pub spec fn id_of<Param: Copy + Owned, Value: Owned>(next: Next<Param, Value>) -> StepId? {
  match next {
    :setup(step) => step.id
    :test(step) => step.id
    :teardown(step) => step.id
    :wait | :finished => none
  }
}

pub spec fn is_out<Param: Copy + Owned, Value: Owned, Error: Copy + Owned>(
  next: Next<Param, Value>,
  run: Run<Param, Value, Error>,
) -> Bool {
  match next {
    :setup(step) => run.kind_if_out(step.id) is some(:setup)
    :test(step) => run.kind_if_out(step.id) is some(:case)
    :teardown(step) => run.kind_if_out(step.id) is some(:teardown(_))
    :wait | :finished => false
  }
}
