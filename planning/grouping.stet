// Orders the cases so that costly shared fixtures seldom change variant. It's a heuristic, and may
// miss the cheapest order.

import ./cases { Case, Pick }
import ./catalog { Catalog, FixtureId }
import ./dependencies { Dependencies }

// Cases that are all waiting for one shared fixture to switch to another variant.
type Batch { switch: Pick, cases: List<Case> }

type Grouping {
  catalog: read Catalog,
  switch_costs: List<i128>,
  current: List<Size>,  // The variant that each shared fixture had last, or will start with.
  ordered: List<Case> = [],
  batches: List<Batch> = [],  // A stack, with the batch that runs next on top.
}

// The cases that fit the current variants go first. The rest are batched by the costliest switch
// that each needs, and the batches are ordered in the same way, one after another and cheapest
// switch first. So the costliest fixture goes through its variants just once, and cheaper ones keep
// their variants when it switches. Ties stay in the order given.
pub fn group(catalog: Catalog, take cases: List<Case>) -> List<Case> {
  // No case is lost, repeated or made up.
  claim every case: Case { result.count_of(case) == cases.count_of(case) }

  spec given = cases
  var grouping = Grouping {
    catalog,
    switch_costs: switch_costs(catalog),
    current: List.filled(catalog.fixtures.size, Size(0)),
  }

  grouping.place(cases)
  while grouping.batches.pop() is some(batch) {
    invariant every case: Case { grouping.count_of(case) == given.count_of(case) }

    grouping.current[batch.switch.fixture] = batch.switch.variant
    grouping.place(take batch.cases)
  }

  take grouping.ordered
}

// Adds each case to the order if it needs no switch, and otherwise to a new batch.
fn Grouping.place(edit self, take cases: List<Case>) {
  claim every case: Case {
    @count_of(case) == (old self).count_of(case) + cases.count_of(case)
  }

  var waiting = Map<Pick, List<Case>>()
  for done, case in take cases {
    invariant every other: Case {
      @ordered.count_of(other) + waiting.values().sum(held => held.count_of(other))
        == (old @ordered).count_of(other) + (old cases)[..done].count_of(other)
    }

    if @costliest_switch(case) is some(switch) {
      waiting.get_or_insert(switch, []).push(case)
    } else {
      @ordered.push(case)
    }
  }

  spec all_waiting = waiting.values()
  var batches = List<Batch>()
  for switch, held in take waiting { batches.push(Batch { switch, cases: held }) }
  prove batches.map(batch => batch.cases) == all_waiting
  prove every case: Case {
    count_in(batches, case) == all_waiting.sum(held => held.count_of(case))
  }

  batches.sort_by(batch => (@rank(batch.switch.fixture), batch.switch.variant))
  batches.reverse()
  @batches.append(batches)
}

fn Grouping.costliest_switch(self, case: Case) -> Pick? {
  switches = case.picks.filter(pick => {
    @catalog.fixtures[pick.fixture].scope is :shared and pick.variant != @current[pick.fixture]
  })

  switches.max_by(pick => @rank(pick.fixture))
}

// A higher rank is switched less often. No two tie, and a fixture outranks those that depend on it.
fn Grouping.rank(self, fixture: FixtureId) -> (i128, Int) { (@switch_costs[fixture], -fixture) }

// Switching a fixture also replaces the shared fixtures above it, so it costs as much as all of
// those that some test uses. A fixture that's never switched gets 0.
fn switch_costs(catalog: Catalog) -> List<i128> {
  var is_kept = List.filled(catalog.fixtures.size, false)
  for entry in catalog.tests {
    for id in entry.uses { is_kept[id] = catalog.fixtures[id].scope is :shared }
  }

  var users = List.filled(catalog.fixtures.size, List<FixtureId>())
  for id, fixture in catalog.fixtures {
    if not is_kept[id] { continue }
    for needed in fixture.needs { users[needed].push(id) }
  }

  dependents = Dependencies.new(users)
  var costs = List.filled(catalog.fixtures.size, i128(0))
  var is_marked = List.filled(catalog.fixtures.size, false)
  for id, fixture in catalog.fixtures {
    if not is_kept[id] or fixture.variant_count < 2 { continue }
    for replaced in dependents.reachable([id], edit is_marked) {
      costs[id] += catalog.fixtures[replaced].cost
    }
  }

  costs
}

// How many times a case is in the order or in a batch.
spec fn Grouping.count_of(self, case: Case) -> Int {
  @ordered.count_of(case) + count_in(@batches, case)
}

spec fn count_in(batches: [Batch], case: Case) -> Int {
  batches.sum(batch => batch.cases.count_of(case))
}
