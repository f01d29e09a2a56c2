// Turns cases in a given order into setup, test and teardown steps.

import ./cases { Case, Pick, are_in_range, is_case, is_combination, is_consistent, is_subset }
import ./catalog { Catalog, FixtureId }
import ./lateness { moved_teardowns }
import ./layout { Layout, StepId }
import ./lifetimes { Lifetime, LifetimeId, Usage, are_right, is_usage_of, share_fixtures }

// The test or the fixture that a step is about, and the setups whose values it's given.
pub data Subject { source: Source, name: Text, picks: List<Pick>, inputs: List<StepId> }

// Where a subject is in the catalog. A join is about nothing.
pub type Source = fixture(FixtureId) | test(Size) | nothing

const no_subject = Subject { source: :nothing, name: "", picks: [], inputs: [] }

// The steps during which a case is a user of its fixtures. With per-test fixtures, `first` and
// `last` are joins around their setups and teardowns. With none, all three are the same step.
pub data CaseTurn { first: StepId, case: StepId, last: StepId }

pub data Steps {
  layout: Layout = Layout.new(),
  subjects: List<Subject> = [],  // One for each step.
  turns: List<CaseTurn> = [],    // One for each case in order, if any fixture is contested.
  cost: i128 = 0,                // That of all the setups.
}

// Each fixture is set up just before the first case that uses it, and torn down just after the
// last, unless its teardown moves to the end.
pub fn lay_out(catalog: Catalog, cases: [Case]) -> Steps {
  proved require every case in cases { is_case(case, catalog) }
  claim result.follow(catalog) and result.keep_tests_apart(catalog)
  claim every case: Case { result.count_of(case) == cases.count_of(case) }

  sharing = share_fixtures(catalog, cases)
  is_moved = moved_teardowns(catalog, cases, sharing.lifetimes)
  has_turns = not catalog.contested().is_empty()
  var builder = Builder { catalog, lifetimes: sharing.lifetimes }
  for position, case in cases {
    invariant every other: Case {
      builder.steps.count_of(other) == cases[..position].count_of(other)
    }

    usage = sharing.usages[position]
    (shared, per_test) = split_by_scope(usage, sharing.lifetimes, catalog)
    shared_setups = builder.add_shared_setups(shared)
    if has_turns {
      builder.add_turn(case, usage, per_test, shared_setups)
    } else {
      builder.add_without_turn(case, usage, per_test, shared_setups)
    }

    for id in reverse shared.sorted() {
      if sharing.lifetimes[id].last_case == position and not is_moved[id] {
        builder.add_teardown(id)
      }
    }
  }

  if is_moved.has(true) { builder.begin_moved_teardowns() }
  for id in reverse 0..is_moved.size {
    if is_moved[id] { builder.add_teardown(id) }
  }

  take builder.steps
}

// Returns a case's shared lifetimes and then its per-test ones, which come last in the catalog.
fn split_by_scope(
  usage: Usage,
  lifetimes: [Lifetime],
  catalog: Catalog,
) -> ([LifetimeId], [LifetimeId]) {
  from usage

  at = usage.uses.find_where(id => catalog.fixtures[lifetimes[id].fixture].scope is :per_test)
    else usage.uses.size
  (usage.uses[..at], usage.uses[at..])
}

type Builder {
  catalog: read Catalog,
  lifetimes: [Lifetime],
  steps: Steps = Steps {},
  setups: List<StepId> = [],  // The setup of each lifetime that has begun.
  last_teardowns: Map<FixtureId, StepId> = Map(),
}
  claim are_right(@lifetimes, @catalog) and @steps.follow(@catalog)
  claim @steps.keep_tests_apart(@catalog)
  claim @setups.size <= @lifetimes.size and every id, setup in @setups {
    @steps.is_setup_of(setup, @lifetimes[id].fixture)
      and @steps.subjects[setup].picks == @lifetimes[id].picks
  }

  claim every method {
    identical(@catalog, old @catalog) and @lifetimes == old @lifetimes
  }
  claim every method except [add_turn, add_without_turn, add_own_steps, add_case] {
    every case: Case { @steps.count_of(case) == (old @steps).count_of(case) }
  }

// Begins those of a case's shared lifetimes that are new, and returns the setups of them all.
fn Builder.add_shared_setups(edit self, shared: [LifetimeId]) -> List<StepId> {
  for id in shared {
    // Only one variant of a shared fixture is up at a time.
    if id >= @setups.size {
      @add_setup(id, after: @last_teardowns.get(@lifetimes[id].fixture))
    }
  }

  @setups_of(shared)
}

// Adds a case's own steps, and records its turn. The join that begins the turn waits for the shared
// setups, so that a case which has its turn only waits for its own steps.
fn Builder.add_turn(
  edit self,
  case: Case,
  usage: Usage,
  per_test: [LifetimeId],
  shared_setups: [StepId],
) {
  proved require @can_add(case, usage, per_test)
  claim @has_added(case, old self)

  if per_test.is_empty() {
    step = @add_case(case, usage)
    @steps.turns.push(CaseTurn { first: step, case: step, last: step })
    return
  }

  first = @add_join(shared_setups)
  step = @add_own_steps(case, usage, per_test, after: first)
  last = @add_join(@steps_after(first))
  @steps.turns.push(CaseTurn { first, case: step, last })
}

// Adds a case's own steps. Any join here only saves each per-test setup from listing every shared
// one.
fn Builder.add_without_turn(
  edit self,
  case: Case,
  usage: Usage,
  per_test: [LifetimeId],
  shared_setups: [StepId],
) {
  proved require @can_add(case, usage, per_test)
  claim @has_added(case, old self)

  needs_join = shared_setups.size > 1 and not per_test.is_empty()
  after: StepId? = if needs_join { @add_join(shared_setups) } else { shared_setups.first() }
  _ = @add_own_steps(case, usage, per_test, after)
}

// Adds a case between its per-test setups and teardowns, and returns its step. The setups wait for
// `after`, which stands for all the shared ones. Otherwise workers that were idle during a slow
// shared setup would set up the per-test fixtures of every case in the plan.
fn Builder.add_own_steps(
  edit self,
  case: Case,
  usage: Usage,
  per_test: [LifetimeId],
  after: StepId?,
) -> StepId {
  proved require @can_add(case, usage, per_test)
  claim @has_added(case, old self)

  for id in per_test { @add_setup(id, after) }
  step = @add_case(case, usage)
  for id in reverse per_test { @add_teardown(id) }
  step
}

fn Builder.steps_after(self, step: StepId) -> List<StepId> {
  List.filled_by(@steps.subjects.size - step - 1, offset => StepId(step + 1 + offset))
}

fn Builder.add_join(edit self, steps: [StepId]) -> StepId {
  claim every id in 0..@lifetimes.size { not (old self).is_free(id) or @is_free(id) }

  // allow(slow-guard): the layout's proofs rest on this check of the steps.
  join = @steps.layout.add_join(steps)
  @steps.subjects.push(no_subject)
  join
}

fn Builder.begin_moved_teardowns(edit self) { @steps.layout.begin_moved_teardowns() }

fn Builder.add_setup(edit self, id: LifetimeId, after: StepId?) {
  require id == @setups.size
  claim @is_free(id)
  claim every other in 0..id { not (old self).is_free(other) or @is_free(other) }

  lifetime = @lifetimes[id]
  entry = @catalog.fixtures[lifetime.fixture]
  inputs = @setups_of(lifetime.needs)

  // allow(slow-guard): the layout's proofs rest on this check of the step's fixtures.
  @setups.push(@steps.layout.add_setup(inputs, after))
  @steps.subjects.push(Subject {
    source: :fixture(lifetime.fixture),
    name: entry.name,
    picks: lifetime.picks,
    inputs,
  })

  @steps.cost += entry.cost
}

fn Builder.add_case(edit self, case: Case, usage: Usage) -> StepId {
  proved require is_case(case, @catalog), is_usage_of(usage, case, @lifetimes, @catalog)
  proved require every id in usage.uses { @is_free(id) }
  claim @has_added(case, old self)

  name = @catalog.tests[case.test_index].name
  inputs = @setups_of(usage.needs)

  // allow(slow-guard): the layout's proofs rest on this check of the step's fixtures.
  step = @steps.layout.add_case(@setups_of(usage.uses))
  @steps.subjects.push(Subject { source: :test(case.test_index), name, picks: case.picks, inputs })
  step
}

fn Builder.add_teardown(edit self, id: LifetimeId) {
  setup = @setups[id]

  // allow(slow-guard): the layout's proofs rest on this check of the step's fixtures.
  @last_teardowns[@lifetimes[id].fixture] = @steps.layout.add_teardown(setup)
  @steps.subjects.push(@steps.subjects[setup])
}

fn Builder.setups_of(self, ids: [LifetimeId]) -> List<StepId> {
  claim result.size == ids.size
  claim every at, id in ids { id < @setups.size and result[at] == @setups[id] }

  ids.map(id => @setups[id])
}

// Whether a case only lacks the setups of these per-test lifetimes.
spec fn Builder.can_add(self, case: Case, usage: Usage, per_test: [LifetimeId]) -> Bool {
  is_case(case, @catalog)
    and is_usage_of(usage, case, @lifetimes, @catalog)
    and every id in usage.uses { @is_free(id) or per_test.has(id) }
}

// Whether this case has one more step than before, and the others have as many.
spec fn Builder.has_added(self, case: Case, before: Builder) -> Bool {
  every other: Case {
    @steps.count_of(other) == before.steps.count_of(other) + Int(other == case)
  }
}

// Whether a lifetime is shared, or has begun and is yet to be used by a case.
spec fn Builder.is_free(self, id: Int) -> Bool {
  lifetime = @lifetimes.get(id) else return false
  @catalog.fixtures.get(lifetime.fixture)?.scope is some(:shared)
    or (@setups.get(id) is some(setup) and every step, kind in @steps.layout.kinds {
      kind is not :case or not @steps.layout.uses[step].has(setup)
    })
}

// Whether two cases only ever have a setup in common if its fixture is shared.
pub spec fn Steps.keep_tests_apart(self, catalog: Catalog) -> Bool {
  every step in 0..@layout.kinds.size {
    every earlier in 0..step {
      if @layout.kinds[step] is :case and @layout.kinds[earlier] is :case {
        every setup in @layout.uses[step] {
          if @layout.uses[earlier].has(setup) {
            @subjects.get(setup)?.source is some(:fixture(id))
              and catalog.fixtures.get(id)?.scope is some(:shared)
          }
        }
      }
    }
  }
}

// Whether every step but a join is about an entry of the catalog, and has just the fixtures that it
// calls for.
pub spec fn Steps.follow(self, catalog: Catalog) -> Bool {
  @subjects.size == @layout.kinds.size and every step in 0..@subjects.size {
    match @subjects[step].source {
      :fixture(id) => @is_fixture_step(step, id, catalog)
      :test(index) => @is_test_step(step, index, catalog)
      :nothing => @layout.kinds[step] is :join
        and @subjects[step].picks.is_empty()
        and @subjects[step].inputs.is_empty()
    }
  }
}

// A fixture's step uses the setups of its needs. It has their variants, and one of its own.
pub spec fn Steps.is_fixture_step(self, step: Int, id: FixtureId, catalog: Catalog) -> Bool {
  require 0 <= step < @subjects.size and @subjects.size == @layout.kinds.size

  subject = @subjects[step]
  entry = catalog.fixtures.get(id) else return false
  @layout.kinds[step] is :setup | :teardown(_)
    and (if @layout.kinds[step] is :teardown(setup) { subject == @subjects[setup] })
    and subject.name == entry.name
    and @layout.uses[step] == subject.inputs
    and @are_setups_of(subject.inputs, entry.needs)
    and are_in_range(subject.picks, catalog)
    and is_consistent(subject.picks)
    and (entry.variant_count == 0 or subject.picks.any(pick => pick.fixture == id))
    and (every input in subject.inputs { is_subset(@subjects[input].picks, subject.picks) })
    and every pick in subject.picks {
      pick.fixture == id or any input in subject.inputs { @subjects[input].picks.has(pick) }
    }
}

// A test's step uses one setup of each fixture that it depends on, in the case's variants.
pub spec fn Steps.is_test_step(self, step: Int, index: Size, catalog: Catalog) -> Bool {
  require 0 <= step < @subjects.size and @subjects.size == @layout.kinds.size

  subject = @subjects[step]
  entry = catalog.tests.get(index) else return false
  @layout.kinds[step] is :case
    and subject.name == entry.name
    and is_combination(subject.picks, entry, catalog)
    and @are_setups_of(subject.inputs, entry.needs)
    and @are_setups_of(@layout.uses[step], entry.uses)
    and (every input in subject.inputs { @layout.uses[step].has(input) })
    and every used in @layout.uses[step] { is_subset(@subjects[used].picks, subject.picks) }
}

// Whether these are setups of these fixtures, one for one.
pub spec fn Steps.are_setups_of(self, setups: [StepId], fixtures: [FixtureId]) -> Bool {
  setups.size == fixtures.size
    and every at in 0..setups.size { @is_setup_of(setups[at], fixtures[at]) }
}

pub spec fn Steps.is_setup_of(self, step: StepId, fixture: FixtureId) -> Bool {
  step < @subjects.size and @subjects[step].source == :fixture(fixture)
}

// How many steps run this case.
pub spec fn Steps.count_of(self, case: Case) -> Int {
  @subjects.count(
    subject => subject.source == :test(case.test_index) and subject.picks == case.picks
  )
}
