// The lemmas that take the steps back from the catalog's numbers to the declared names.

part of plan

proof fn needs_are_declared<Param: Copy + Owned>(
  plan: Plan<Param>,
  step: Int,
  fixtures: [Fixture<Param>],
  tests: [Test],
) {
  require 0 <= step < plan.steps.subjects.size, plan.catalog.describes(fixtures, tests)
  claim has_declared_needs(plan, step, fixtures, tests)

  subject = plan.steps.subjects[step]
  used = names_of(plan, plan.steps.layout.uses[step])
  if subject.source is :test(index) {
    entry = plan.catalog.tests[index]
    names_match(plan, subject.inputs, entry.needs)
    uses_are_declared(used, index, plan.catalog, fixtures, tests)
  }
}

proof fn names_match<Param: Copy + Owned>(plan: Plan<Param>, setups: [StepId], ids: [Size]) {
  require plan.steps.are_setups_of(setups, ids)
  claim are_names_of(names_of(plan, setups), ids, plan.catalog)
}

spec fn are_names_of(names: [Text], ids: [Size], catalog: Catalog) -> Bool {
  names.size == ids.size and every at in 0..ids.size {
    ids[at] < catalog.fixtures.size and names[at] == catalog.fixtures[ids[at]].name
  }
}

proof fn uses_are_declared<Param: Copy + Owned>(
  names: [Text],
  index: Size,
  catalog: Catalog,
  fixtures: [Fixture<Param>],
  tests: [Test],
) {
  require catalog.describes(fixtures, tests)
  require index < tests.size, are_names_of(names, catalog.tests[index].uses, catalog)
  claim are_all_under(names, tests[index].needs, fixtures)
}
