// A plan ties the planner's stages together, and puts the user's parameters back into its steps.

import ./cases { expand }
import ./catalog { Catalog, Fixture, Refusal, Test }
import ./faults { is_fault }
import ./grouping { group }
import ./instance { Action, Choice, Instance }
import ./layout { Layout, StepId }
import ./steps { Steps, lay_out }

pub type Plan<Param: Copy + Owned> {
  choices: List<List<Choice<Param>>>,  // The variants of each fixture in the catalog.
  steps: Steps,
}

// Checks the declarations, expands their variants and orders the cases.
// Variants multiply, so pass `max_cases` if the declarations aren't your own.
pub fn Plan.new(
  fixtures: [Fixture<Param>],
  tests: [Test],
  max_cases: Size = Size.max_items(),
) -> Plan<Param> fails Refusal {
  // Declarations with a fault are always refused, and no refusal names a fault that isn't there.
  claim if succeeds {
    every refusal: Refusal { not is_fault(refusal, fixtures, tests) }
  }

  claim if fails refusal {
    refusal is :too_many_cases(_) or is_fault(refusal, fixtures, tests)
  }

  catalog = Catalog.new(fixtures, tests)
  cases = group(catalog, expand(catalog, max_cases))
  choices = catalog.fixtures.map(entry => {
    fixtures[entry.position].variants.map(param => Choice { fixture: entry.name, param })
  })

  Plan { choices, steps: lay_out(catalog, cases) }
}

// Lists the steps in the order that a caller gets them, if it takes one at a time and none fails.
pub fn Plan.actions(self) -> List<Action<Param>> {
  List.filled_by(@steps.subjects.size, step => action_at(self, step))
}

// The sum of the costs of all the setups.
pub fn Plan.cost(self) -> i128 { @steps.cost }

// The rest is for a run. These aren't methods, since those would be exported along with Plan.

pub fn layout_of<Param: Copy + Owned>(plan: Plan<Param>) -> Layout { plan.steps.layout }

pub fn action_at<Param: Copy + Owned>(plan: Plan<Param>, step: StepId) -> Action<Param> {
  match plan.steps.layout.kinds[step] {
    :setup => :setup(instance_at(plan, step))
    :case => :test(instance_at(plan, step))
    :teardown(_) => :teardown(instance_at(plan, step))
  }
}

pub fn instance_at<Param: Copy + Owned>(plan: Plan<Param>, step: StepId) -> Instance<Param> {
  subject = plan.steps.subjects[step]
  choices = subject.picks.map(pick => plan.choices[pick.fixture][pick.variant])
  Instance { name: subject.name, choices }
}

// The fixtures that a step's declaration names, each with the setup that makes its value.
pub fn inputs_at<Param: Copy + Owned>(plan: Plan<Param>, step: StepId) -> List<(Str, StepId)> {
  plan.steps.subjects[step].inputs.map(setup => (plan.steps.subjects[setup].name[..], setup))
}
