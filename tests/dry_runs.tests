// Ways to read a dry run, or the steps that a run handed out.

import fixtures { Action, Instance, Plan }

// Prints as in "set up db, test a, tear down db".
pub fn listing<Param: Copy + Owned + Shown>(plan: Plan<Param>) -> Text {
  plan.actions().map(action => "{action}").join(", ")
}

pub fn cases_in(actions: [Action<Int>]) -> List<Instance<Int>> {
  actions.filter_map(action => if action is :test(case) { case } else { none })
}

pub fn setups_in(actions: [Action<Int>]) -> List<Instance<Int>> {
  actions.filter_map(action => if action is :setup(fixture) { fixture } else { none })
}

pub fn case_order(plan: Plan<Int>) -> List<Text> { cases_in(plan.actions()).map(case => "{case}") }

pub fn setup_count(plan: Plan<Int>, name: Str) -> Int {
  setups_in(plan.actions()).count(fixture => fixture.name == name)
}
