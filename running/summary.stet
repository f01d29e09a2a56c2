// What became of a run's tests and fixtures.

import ../planning/instance { Action, Instance }
import ../planning/layout { StepId }
import ../planning/plan { Plan, action_at, instance_at, is_instance_of, steps_of }
import ./tracker { Status }

// Both lists are in the plan's order, whatever order the reports came in.
pub data Summary<Param: Copy + Owned, Error: Copy + Owned> {
  results: List<CaseResult<Param, Error>>,
  fixture_failures: List<FixtureFailure<Param, Error>>,
  is_finished: Bool,
}

pub data CaseResult<Param: Copy + Owned, Error: Copy + Owned> {
  case: Instance<Param>,
  outcome: Outcome<Param, Error>,
}

pub type Outcome<Param: Copy + Owned, Error: Copy + Owned> =
  | passed
  | failed(Error)
  // The first of the case's fixtures whose setup was reported as failed.
  | skipped(Instance<Param>)
  | canceled
  | unfinished  // The case is running, or is still to come.

pub Outcome<Param: Copy + Owned + Shown, Error: Copy + Owned + Shown> is Shown {
  fn text(self) -> Text {
    match self {
      :passed => "passed"
      :failed(error) => "failed: {error}"
      :skipped(fixture) => "skipped, as {fixture} failed"
      :canceled => "canceled"
      :unfinished => "unfinished"
    }
  }
}

// A setup or a teardown that failed.
pub data FixtureFailure<Param: Copy + Owned, Error: Copy + Owned> {
  action: Action<Param>,
  error: Error,
}

// Whether the run has finished, with every case passed and every fixture cleanly torn down.
pub fn Summary.is_success(self) -> Bool {
  @is_finished and @fixture_failures.is_empty() and @results.all(entry => entry.outcome is :passed)
}

// `errors` has the error of each step that failed.
pub fn summarize<Param: Copy + Owned, Error: Copy + Owned>(
  plan: Plan<Param>,
  statuses: [Status],
  errors: Map<StepId, Error>,
) -> Summary<Param, Error> {
  proved require statuses.size == steps_of(plan).subjects.size
  claim is_summary_of(result, plan, statuses, errors)

  var results = List<CaseResult<Param, Error>>()
  var fixture_failures = List<FixtureFailure<Param, Error>>()
  for step, status in statuses {
    invariant are_results(results, cases_before(step, plan), plan, statuses, errors)
    invariant are_failures(fixture_failures, failures_before(step, plan, statuses), plan, errors)

    action = action_at(plan, step) else continue
    if action is :test(case) {
      outcome: Outcome<Param, Error> = match status {
        :pending | :running => :unfinished
        :succeeded => :passed
        :failed => :failed(errors[step])
        :blocked(setup) => :skipped(instance_at(plan, setup))
        :canceled => :canceled
        :unneeded => panic("a case is never unneeded")
      }

      results.push(CaseResult { case, outcome })
    } else if status is :failed {
      fixture_failures.push(FixtureFailure { action, error: errors[step] })
    }
  }

  is_finished = statuses.all(status => status is not :pending | :running)
  Summary { results, fixture_failures, is_finished }
}

// Whether a summary has each case, and each setup and teardown that failed, in the plan's order.
pub spec fn is_summary_of<Param: Copy + Owned, Error: Copy + Owned>(
  summary: Summary<Param, Error>,
  plan: Plan<Param>,
  statuses: [Status],
  errors: Map<StepId, Error>,
) -> Bool {
  are_results(summary.results, cases_before(statuses.size, plan), plan, statuses, errors)
    and are_failures(
      summary.fixture_failures,
      failures_before(statuses.size, plan, statuses),
      plan,
      errors,
    )
    and summary.is_finished == every status in statuses { status is not :pending | :running }
}

spec fn cases_before<Param: Copy + Owned>(end: Int, plan: Plan<Param>) -> [Int] {
  range_list(0, end).filter(step => steps_of(plan).layout.kinds.get(step) is some(:case))
}

spec fn failures_before<Param: Copy + Owned>(
  end: Int,
  plan: Plan<Param>,
  statuses: [Status],
) -> [Int] {
  range_list(0, end).filter(
    step => steps_of(plan).layout.kinds.get(step) is some(:setup | :teardown(_))
      and statuses.get(step) is some(:failed)
  )
}

spec fn are_results<Param: Copy + Owned, Error: Copy + Owned>(
  results: [CaseResult<Param, Error>],
  steps: [Int],
  plan: Plan<Param>,
  statuses: [Status],
  errors: Map<StepId, Error>,
) -> Bool {
  results.size == steps.size and every at, step in steps {
    is_instance_of(results[at].case, plan, step)
      and statuses.get(step) is some(status)
      and match results[at].outcome {
        :passed => status is :succeeded
        :failed(error) => status is :failed and identical(errors.get(step), error)
        :skipped(fixture) => status is :blocked(setup) and is_instance_of(fixture, plan, setup)
        :canceled => status is :canceled
        :unfinished => status is :pending | :running
      }
  }
}

spec fn are_failures<Param: Copy + Owned, Error: Copy + Owned>(
  failures: [FixtureFailure<Param, Error>],
  steps: [Int],
  plan: Plan<Param>,
  errors: Map<StepId, Error>,
) -> Bool {
  failures.size == steps.size and every at, step in steps {
    identical(errors.get(step), failures[at].error)
      and steps_of(plan).layout.kinds.get(step) is some(kind)
      and match failures[at].action {
        :setup(fixture) => kind is :setup and is_instance_of(fixture, plan, step)
        :teardown(fixture) => kind is :teardown(_) and is_instance_of(fixture, plan, step)
        :test(_) => false
      }
  }
}
