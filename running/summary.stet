// What became of a run's tests and fixtures.

import ../planning/instance { Action, Instance }
import ../planning/layout { StepId }
import ../planning/plan { Plan, action_at, instance_at }
import ./tracker { Status }

// Both lists are in the plan's order, whatever order the reports came in.
pub data Summary<Param: Copy + Owned, Error: Copy + Owned> {
  results: List<CaseResult<Param, Error>>,
  fixture_failures: List<FixtureFailure<Param, Error>>,
  is_finished: Bool,
}

pub data CaseResult<Param: Copy + Owned, Error: Copy + Owned> {
  case: Instance<Param>,
  outcome: Outcome<Param, Error>,
}

pub type Outcome<Param: Copy + Owned, Error: Copy + Owned> =
  | passed
  | failed(Error)
  // The first of the case's fixtures whose setup was reported as failed.
  | skipped(Instance<Param>)
  | canceled
  | unfinished  // The case is running, or is still to come.

pub Outcome<Param: Copy + Owned + Shown, Error: Copy + Owned + Shown> is Shown {
  fn text(self) -> Text {
    match self {
      :passed => "passed"
      :failed(error) => "failed: {error}"
      :skipped(fixture) => "skipped, as {fixture} failed"
      :canceled => "canceled"
      :unfinished => "unfinished"
    }
  }
}

// A setup or a teardown that failed.
pub data FixtureFailure<Param: Copy + Owned, Error: Copy + Owned> {
  action: Action<Param>,
  error: Error,
}

// Whether the run has finished, with every case passed and every fixture cleanly torn down.
pub fn Summary.is_success(self) -> Bool {
  @is_finished and @fixture_failures.is_empty() and @results.all(entry => entry.outcome is :passed)
}

// `errors` has the error of each step that failed.
pub fn summarize<Param: Copy + Owned, Error: Copy + Owned>(
  plan: Plan<Param>,
  statuses: [Status],
  errors: Map<StepId, Error>,
) -> Summary<Param, Error> {
  var results = List<CaseResult<Param, Error>>()
  var fixture_failures = List<FixtureFailure<Param, Error>>()
  for step, status in statuses {
    action = action_at(plan, step)
    if action is :test(case) {
      outcome: Outcome<Param, Error> = match status {
        :pending | :running => :unfinished
        :succeeded => :passed
        :failed => :failed(errors[step])
        :blocked(setup) => :skipped(instance_at(plan, setup))
        :canceled => :canceled
        :unneeded => panic("only setups and teardowns can be unneeded")
      }

      results.push(CaseResult { case, outcome })
    } else if status is :failed {
      fixture_failures.push(FixtureFailure { action, error: errors[step] })
    }
  }

  is_finished = statuses.all(status => status is not :pending | :running)
  Summary { results, fixture_failures, is_finished }
}
