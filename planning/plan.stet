// A plan ties the planner's stages together, and puts the user's parameters back into its steps.

part proofs/plan

import ./cases { Case, expand, is_case }
import ./catalog { Catalog }
import ./declarations { Fixture, Test }
import ./faults { fixture_needs, is_fault }
import ./grouping { group }
import ./instance { Action, Choice, Instance }
import ./layout { Layout, StepId }
import ./refusal { Refusal }
import ./roster { Roster }
import ./steps { Steps, lay_out }
import ./users { find_users }

pub type Plan<Param: Copy + Owned> {
  choices: List<List<Choice<Param>>>,  // The variants of each fixture in the catalog.
  steps: Steps,
  roster: Roster,
  catalog: ProofOnly<Catalog>,
}
  claim @steps.follow(@catalog) and @steps.keep_tests_apart(@catalog)
  claim @choices.size == @catalog.fixtures.size
    and every id, entry in @catalog.fixtures { @choices[id].size == entry.variant_count }

  // There's one step for each combination of each test's variants.
  claim every case: Case { @steps.count_of(case) == Int(is_case(case, @catalog)) }

// Checks the declarations, expands their variants and orders the cases.
// Variants multiply, and `max_cases` refuses a plan in which they make too many cases. It doesn't
// limit the size of each case, so it isn't a limit on memory.
pub fn Plan.new(
  fixtures: [Fixture<Param>],
  tests: [Test],
  max_cases: Size = Size.max_items(),
) -> Plan<Param> fails Refusal uses nothing {
  // Declarations with a fault are always refused, and no refusal names a fault that isn't there.
  claim if succeeds {
    every refusal: Refusal { not is_fault(refusal, fixtures, tests) }
  }

  claim if fails refusal {
    refusal is :too_many_cases(_) or is_fault(refusal, fixtures, tests)
  }

  claim if succeeds { result.catalog.describes(fixtures, tests) }
  claim if succeeds { is_plan_of(result, fixtures, tests) }

  catalog = Catalog.new(fixtures, tests)
  cases = group(catalog, expand(catalog, max_cases))
  choices = catalog.fixtures.map(entry => {
    fixtures[entry.position].variants.map(param => Choice { fixture: entry.name, param })
  })

  steps = lay_out(catalog, cases)
  plan = Plan { choices, roster: find_users(catalog, steps), steps, catalog: proof_only(catalog) }
  prove every step in 0..plan.steps.subjects.size {
    has_declared_needs(plan, step, fixtures, tests)
  } by {
    needs_are_declared(plan, step, fixtures, tests)
  }

  plan
}

// Lists the steps in the order that a caller gets them, if it takes one at a time and none fails.
pub fn Plan.actions(self) -> List<Action<Param>> {
  var actions = List<Action<Param>>()
  for step in 0..@steps.subjects.size {
    if action_at(self, step) is some(action) { actions.push(action) }
  }

  actions
}

// The sum of the costs of all the setups.
pub fn Plan.cost(self) -> i128 { @steps.cost }

// The rest is for a run. These aren't methods, since those would be exported along with Plan.

pub fn layout_of<Param: Copy + Owned>(plan: Plan<Param>) -> Layout { plan.steps.layout }

pub fn roster_of<Param: Copy + Owned>(plan: Plan<Param>) -> Roster { plan.roster }

pub fn action_at<Param: Copy + Owned>(plan: Plan<Param>, step: StepId) -> Action<Param>? {
  match plan.steps.layout.kinds[step] {
    :setup => :setup(instance_at(plan, step))
    :case => :test(instance_at(plan, step))
    :teardown(_) => :teardown(instance_at(plan, step))
    :join => none
  }
}

pub fn instance_at<Param: Copy + Owned>(plan: Plan<Param>, step: StepId) -> Instance<Param> {
  require step < plan.steps.subjects.size
  claim never panics
  claim is_instance_of(result, plan, step)

  subject = plan.steps.subjects[step]
  choices = subject.picks.map(pick => plan.choices[pick.fixture][pick.variant])
  Instance { name: subject.name, choices }
}

// The fixtures that a step's declaration names, each with the setup that makes its value.
pub fn inputs_at<Param: Copy + Owned>(plan: Plan<Param>, step: StepId) -> List<(Str, StepId)> {
  require step < plan.steps.subjects.size
  claim never panics
  claim result.size == steps_of(plan).subjects[step].inputs.size
  claim every at, (name, setup) in result {
    setup == steps_of(plan).subjects[step].inputs[at]
      and steps_of(plan).layout.uses[step].has(setup)
      and name == steps_of(plan).subjects[setup].name
  }

  plan.steps.subjects[step].inputs.map(setup => (plan.steps.subjects[setup].name[..], setup))
}

pub spec fn steps_of<Param: Copy + Owned>(plan: Plan<Param>) -> Steps { plan.steps }

// Whether an instance has a step's name, and the parameter for each of its picks.
pub spec fn is_instance_of<Param: Copy + Owned>(
  instance: Instance<Param>,
  plan: Plan<Param>,
  step: Int,
) -> Bool {
  subject = plan.steps.subjects.get(step) else return false
  instance.name == subject.name
    and instance.choices.size == subject.picks.size
    and every at, pick in subject.picks {
      identical(instance.choices[at], plan.choices[pick.fixture][pick.variant])
    }
}

pub spec fn is_plan_of<Param: Copy + Owned>(
  plan: Plan<Param>,
  fixtures: [Fixture<Param>],
  tests: [Test],
) -> Bool {
  every step in 0..plan.steps.subjects.size {
    has_declared_needs(plan, step, fixtures, tests) and has_declared_variants(plan, step, fixtures)
  }
}

// A step is given the fixtures in its declaration's `needs`, with none missing and none extra.
// Those are also the ones that stay up for it, along with all those under them if it's a test.
pub spec fn has_declared_needs<Param: Copy + Owned>(
  plan: Plan<Param>,
  step: Int,
  fixtures: [Fixture<Param>],
  tests: [Test],
) -> Bool {
  require 0 <= step < plan.steps.subjects.size

  subject = plan.steps.subjects[step]
  given = names_of(plan, subject.inputs)
  used = names_of(plan, plan.steps.layout.uses[step])
  match plan.steps.layout.kinds[step] {
    :case => any declared in tests {
      declared.name == subject.name
        and are_same_names(given, declared.needs)
        and are_all_under(used, declared.needs, fixtures)
    }
    :setup | :teardown(_) => used == given and any declared in fixtures {
      declared.name == subject.name and are_same_names(given, declared.needs)
    }
    :join => given.is_empty()
  }
}

// Each of a step's picks stands for that variant of the declared fixture.
spec fn has_declared_variants<Param: Copy + Owned>(
  plan: Plan<Param>,
  step: Int,
  fixtures: [Fixture<Param>],
) -> Bool {
  require 0 <= step < plan.steps.subjects.size

  every pick in plan.steps.subjects[step].picks {
    plan.catalog.fixtures.get(pick.fixture) is some(entry)
      and fixtures.get(entry.position) is some(declared)
      and pick.variant < declared.variants.size
      and plan.choices[pick.fixture][pick.variant].fixture == declared.name
      and identical(plan.choices[pick.fixture][pick.variant].param, declared.variants[pick.variant])
  }
}

pub spec fn names_of<Param: Copy + Owned>(plan: Plan<Param>, steps: [StepId]) -> [Text] {
  steps.map(step => plan.steps.subjects.get(step)?.name else "")
}

pub spec fn are_same_names(a: [Text], b: [Text]) -> Bool {
  (every name in a { b.has(name) }) and every name in b { a.has(name) }
}

// Whether `names` has the needs and all that they depend on, once each, and nothing else.
spec fn are_all_under<Param: Copy + Owned>(
  names: [Text],
  needs: [Text],
  fixtures: [Fixture<Param>],
) -> Bool {
  names.all_distinct(name => name)
    and (every name in needs { names.has(name) })
    and (every fixture in fixtures {
      if names.has(fixture.name) {
        every name in fixture.needs { names.has(name) }
      }
    })
    and every name in names {
      needs.has(name) or any user in names { fixture_needs(user, name, fixtures) }
    }
}
