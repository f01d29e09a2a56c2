// Turns cases in a given order into setup, test and teardown steps.

import ./cases { Case, Pick, is_case }
import ./catalog { Catalog, FixtureId }
import ./layout { Layout, StepId }
import ./lifetimes { Lifetime, LifetimeId, Usage, share_fixtures }

// The test or the fixture that a step is about, and the setups whose values it's given.
pub data Subject { name: Text, picks: List<Pick>, inputs: List<StepId> }

// There's a subject for each step. The cost is that of all the setups.
pub data Steps { layout: Layout = Layout.new(), subjects: List<Subject> = [], cost: i128 = 0 }

// Each fixture is set up just before the first case that uses it, and torn down just after the
// last.
pub fn lay_out(catalog: Catalog, cases: [Case]) -> Steps {
  proved require every case in cases { is_case(case, catalog) }

  sharing = share_fixtures(catalog, cases)
  var builder = Builder { catalog, lifetimes: sharing.lifetimes }
  for position, case in cases {
    usage = sharing.usages[position]
    builder.add_setups(usage)
    builder.add_case(case, usage)
    for id in reverse usage.uses.sorted() {
      if sharing.lifetimes[id].last_case == position { builder.add_teardown(id) }
    }
  }

  take builder.steps
}

type Builder {
  catalog: read Catalog,
  lifetimes: [Lifetime],
  steps: Steps = Steps {},
  setups: List<StepId> = [],  // The setup of each lifetime that has begun.
  last_teardowns: Map<FixtureId, StepId> = Map(),
}

// Begins those of a case's lifetimes that are new.
fn Builder.add_setups(edit self, usage: Usage) {
  var shared_setups = List<StepId>()
  for id in usage.uses {
    fixture = @lifetimes[id].fixture
    is_new = id >= @setups.size
    match @catalog.fixtures[fixture].scope {
      :shared => {
        // Only one variant of a shared fixture is up at a time.
        if is_new {
          @add_setup(id, @last_teardowns.get(fixture).map(step => [step].list()) else [])
        }

        shared_setups.push(@setups[id])
      }
      // Without this wait, workers that were idle during a slow shared setup would set up the
      // per-test fixtures of every case in the plan.
      :per_test => @add_setup(id, after: shared_setups)
    }
  }
}

fn Builder.add_setup(edit self, id: LifetimeId, after: [StepId]) {
  require id == @setups.size

  lifetime = @lifetimes[id]
  entry = @catalog.fixtures[lifetime.fixture]
  inputs = @setups_of(lifetime.needs)

  // allow(slow-guard): the layout's proofs rest on this check of the step's fixtures.
  @setups.push(@steps.layout.add_setup(inputs, after))
  @steps.subjects.push(Subject { name: entry.name, picks: lifetime.picks, inputs })
  @steps.cost += entry.cost
}

fn Builder.add_case(edit self, case: Case, usage: Usage) {
  name = @catalog.tests[case.test_index].name

  // allow(slow-guard): the layout's proofs rest on this check of the step's fixtures.
  _ = @steps.layout.add_case(@setups_of(usage.uses))
  @steps.subjects.push(Subject { name, picks: case.picks, inputs: @setups_of(usage.needs) })
}

fn Builder.add_teardown(edit self, id: LifetimeId) {
  setup = @setups[id]

  // allow(slow-guard): the layout's proofs rest on this check of the step's fixtures.
  @last_teardowns[@lifetimes[id].fixture] = @steps.layout.add_teardown(setup)
  @steps.subjects.push(@steps.subjects[setup])
}

fn Builder.setups_of(self, ids: [LifetimeId]) -> List<StepId> { ids.map(id => @setups[id]) }
