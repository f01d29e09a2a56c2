// Rules that span several calls. Nothing runs these functions: each stands for any caller that
// makes the same calls, and uses the real Plan and Run.

import ./planning/declarations { Fixture, Test }
import ./planning/plan { Plan, are_same_names, has_declared_needs, is_plan_of, names_of, steps_of }
import ./planning/refusal { Refusal }
import ./running/run { Next, Run, id_of, is_out, plan_of }

// A caller of one run, with the steps that it has been handed and has yet to report.
pub type Caller {
  fixtures: List<Fixture<Int>>,
  tests: List<Test>,
  run: Run<Int, Int, Int>,
  held: List<Next<Int, Int>>,
}
  claim is_plan_of(plan_of(@run), @fixtures, @tests)

  // Whatever it holds can be reported, in any order.
  claim every step in @held { is_out(step, @run) }
  claim every at in 0..@held.size {
    every before in 0..at { id_of(@held[before]) != id_of(@held[at]) }
  }

  // A step has an input for each need that was declared, and for nothing else.
  claim every step in @held { has_declared_inputs(step, @fixtures, @tests) }

pub fn Caller.new(take fixtures: List<Fixture<Int>>, take tests: List<Test>) -> Caller
    fails Refusal {
  run = Run<Int, Int, Int>.new(Plan<Int>.new(fixtures, tests))
  Caller { fixtures, tests, run, held: [] }
}

pub fn Caller.ask(edit self) {
  claim never panics

  match @run.next() {
    :wait | :finished => {}
    step => {
      proof if id_of(step) is some(id) {
        prove has_declared_needs(plan_of(@run), id, @fixtures, @tests)
        subject = steps_of(plan_of(@run)).subjects[id]
        given = names_of(plan_of(@run), subject.inputs)
        prove match step {
          :setup(held) =>
            held.fixture.name == subject.name and are_same_names(held.inputs.keys(), given)
          :test(held) =>
            held.case.name == subject.name and are_same_names(held.inputs.keys(), given)
          :teardown(held) =>
            held.fixture.name == subject.name and are_same_names(held.inputs.keys(), given)
          :wait | :finished => false
        }
      }

      prove has_declared_inputs(step, @fixtures, @tests)
      @held.push(step)
    }
  }
}

pub fn Caller.report(edit self, at: Size, is_success: Bool, value_or_error: Int) {
  require at < @held.size
  claim never panics

  match @held.swap_remove(at) {
    :setup(step) if is_success => @run.setup_succeeded(step, value_or_error)
    :setup(step) => @run.setup_failed(step, value_or_error)
    :test(step) if is_success => @run.test_passed(step)
    :test(step) => @run.test_failed(step, value_or_error)
    :teardown(step) if is_success => @run.teardown_succeeded(step)
    :teardown(step) => @run.teardown_failed(step, value_or_error)
    :wait | :finished => panic("only steps are held")
  }
}

pub fn Caller.cancel(edit self) {
  claim never panics

  @run.cancel()
}

spec fn has_declared_inputs(next: Next<Int, Int>, fixtures: [Fixture<Int>], tests: [Test]) -> Bool {
  match next {
    :setup(step) => any declared in fixtures {
      declared.name == step.fixture.name and are_same_names(step.inputs.keys(), declared.needs)
    }
    :test(step) => any declared in tests {
      declared.name == step.case.name and are_same_names(step.inputs.keys(), declared.needs)
    }
    :teardown(step) => any declared in fixtures {
      declared.name == step.fixture.name and are_same_names(step.inputs.keys(), declared.needs)
    }
    :wait | :finished => false
  }
}
