// Plans and tracks the setup and teardown of test fixtures.
//
// Declare Fixtures and Tests, make a Plan of them, and start a Run. Then perform each step that
// `Run.next` hands out and report how it went, until the run has finished. README.md has an
// example.

pub module

import ./planning/declarations
import ./planning/instance
import ./planning/plan
import ./planning/refusal
import ./running/run
import ./running/summary

// What you declare, and why it may be refused.
pub type Fixture<Param: Copy + Owned> = declarations.Fixture<Param>
pub type Scope = declarations.Scope
pub type Cost = declarations.Cost
pub type Test = declarations.Test
pub type Refusal = refusal.Refusal
pub type Need = refusal.Need
pub type Overflow = refusal.Overflow

// A plan, and how it describes its steps.
pub type Plan<Param: Copy + Owned> = plan.Plan<Param>
pub type Action<Param: Copy + Owned> = instance.Action<Param>
pub type Instance<Param: Copy + Owned> = instance.Instance<Param>
pub type Choice<Param: Copy + Owned> = instance.Choice<Param>

// A run of a plan, and the steps that it hands out.
pub type Run<Param: Copy + Owned, Value: Owned, Error: Copy + Owned> = run.Run<Param, Value, Error>
pub type Next<Param: Copy + Owned, Value: Owned> = run.Next<Param, Value>
pub type SetupStep<Param: Copy + Owned, Value: Owned> = run.SetupStep<Param, Value>
pub type TestStep<Param: Copy + Owned, Value: Owned> = run.TestStep<Param, Value>
pub type TeardownStep<Param: Copy + Owned, Value: Owned> = run.TeardownStep<Param, Value>
pub type Inputs<Value: Owned> = run.Inputs<Value>

// How a run went.
pub type Summary<Param: Copy + Owned, Error: Copy + Owned> = summary.Summary<Param, Error>
pub type CaseResult<Param: Copy + Owned, Error: Copy + Owned> = summary.CaseResult<Param, Error>
pub type Outcome<Param: Copy + Owned, Error: Copy + Owned> = summary.Outcome<Param, Error>

pub type FixtureFailure<Param: Copy + Owned, Error: Copy + Owned> =
  summary.FixtureFailure<Param, Error>
