// Orders the cases so that costly shared fixtures are seldom replaced. It's a heuristic, and may
// miss the cheapest order.

import ./cases { Case, Pick }
import ./catalog { Catalog, FixtureId, TestEntry }
import ./ranking { Rank, rank_fixtures }

// Why a shared fixture has to be replaced: a case needs another variant of it, or spoils it.
type Change = switch(Pick) | spoil(FixtureId)

// Lighter changes are made first. They're compared field by field, so a fixture is spoiled before
// it's switched, and goes through its variants in the order declared.
data Weight { rank: Rank, is_switch: Bool, variant: Size }

Weight is Ordered

// Cases that are all waiting for their turn to make one change.
type Batch { change: Change, cases: List<Case> }

type Grouping {
  catalog: read Catalog,
  ranks: List<Rank>,  // One for each fixture.
  spoils: List<List<FixtureId>>,  // For each test, the spoils that add to the cost, by rank.
  current: List<Size>,  // The variant that each shared fixture had last, or will start with.
  ordered: List<Case> = [],
  batches: List<Batch> = [],  // A stack, with the batch that runs next on top.
}

// The cases that fit the current variants go first. The rest are batched by the costliest switch
// that each needs, and the batches are ordered in the same way, one after another and cheapest
// switch first. So the costliest fixture goes through its variants just once, and cheaper ones keep
// their variants when it switches. A spoil counts as a switch that comes before that fixture's
// others. Cases that need the same changes stay in the order given.
pub fn group(catalog: Catalog, take cases: List<Case>) -> List<Case> {
  // No case is lost, repeated or made up.
  claim every case: Case { result.count_of(case) == cases.count_of(case) }

  spec given = cases
  ranks = rank_fixtures(catalog)
  var grouping = Grouping {
    catalog,
    spoils: catalog.tests.map(entry => lowest_spoils(entry, catalog).sorted_by(id => ranks[id])),
    ranks,
    current: List.filled(catalog.fixtures.size, Size(0)),
  }

  grouping.place(cases, after: none)
  while grouping.batches.pop() is some(batch) {
    invariant every case: Case { grouping.count_of(case) == given.count_of(case) }

    if batch.change is :switch(pick) { grouping.current[pick.fixture] = pick.variant }
    grouping.place(take batch.cases, after: batch.change)
  }

  take grouping.ordered
}

// Adds each case to the order if it needs no further change, and otherwise to a new batch.
fn Grouping.place(edit self, take cases: List<Case>, after: Change?) {
  claim every case: Case {
    @count_of(case) == (old self).count_of(case) + cases.count_of(case)
  }

  var waiting = Map<Change, List<Case>>()
  for done, case in take cases {
    invariant every other: Case {
      @ordered.count_of(other) + waiting.values().sum(held => held.count_of(other))
        == (old @ordered).count_of(other) + (old cases)[..done].count_of(other)
    }

    if @costliest_change(case, after) is some(change) {
      waiting.get_or_insert(change, []).push(case)
    } else {
      @ordered.push(case)
    }
  }

  spec all_waiting = waiting.values()
  var batches = List<Batch>()
  for change, held in take waiting { batches.push(Batch { change, cases: held }) }
  prove batches.map(batch => batch.cases) == all_waiting

  batches.sort_by(batch => @weight(batch.change))
  batches.reverse()
  prove every case: Case {
    count_in(batches, case) == all_waiting.sum(held => held.count_of(case))
  }

  @batches.append(batches)
}

// A case's batch has already taken the spoils that weigh as much as `after` into account.
fn Grouping.costliest_change(self, case: Case, after: Change?) -> Change? {
  switch = @costliest_switch(case).map(pick => Change.switch(pick))
  spoils = @spoils[case.test_index]
  left = spoils.partition_point(fixture => {
    not (after is some(made) and @weight(:spoil(fixture)) >= @weight(made))
  })

  spoil = Change.spoil(spoils[..left].last() else return switch)
  if switch is some(other) and @weight(other) > @weight(spoil) { other } else { spoil }
}

fn Grouping.costliest_switch(self, case: Case) -> Pick? {
  switches = case.picks.filter(pick => {
    @catalog.fixtures[pick.fixture].scope is :shared and pick.variant != @current[pick.fixture]
  })

  switches.max_by(pick => @ranks[pick.fixture])
}

fn Grouping.weight(self, change: Change) -> Weight {
  match change {
    :spoil(fixture) => Weight { rank: @ranks[fixture], is_switch: false, variant: 0 }
    :switch(pick) => Weight { rank: @ranks[pick.fixture], is_switch: true, variant: pick.variant }
  }
}

// Leaves out the spoiled fixtures that stand on another, since they're replaced anyway.
fn lowest_spoils(entry: TestEntry, catalog: Catalog) -> List<FixtureId> {
  if entry.spoils.size < 2 { return entry.spoils }

  spoiled = Set.of(entry.spoils)
  var above = Set<FixtureId>()
  for id in entry.uses {
    if catalog.fixtures[id].needs.any(needed => spoiled.has(needed) or above.has(needed)) {
      above.add(id)
    }
  }

  entry.spoils.filter(id => not above.has(id))
}

// How many times a case is in the order or in a batch.
spec fn Grouping.count_of(self, case: Case) -> Int {
  @ordered.count_of(case) + count_in(@batches, case)
}

spec fn count_in(batches: [Batch], case: Case) -> Int {
  batches.sum(batch => batch.cases.count_of(case))
}
