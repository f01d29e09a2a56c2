// Orders the cases so that costly shared fixtures are seldom replaced. It's a heuristic, and may
// miss the cheapest order.

import ./cases { Case, Pick }
import ./catalog { Catalog, FixtureId, TestEntry }
import ./dependencies { Dependencies }

// Why a shared fixture has to be replaced: a case needs another variant of it, or spoils it.
type Change = switch(Pick) | spoil(FixtureId)

// Cases that are all waiting for their turn to make one change.
type Batch { change: Change, cases: List<Case> }

type Grouping {
  catalog: read Catalog,
  ranks: List<Rank>,  // One for each fixture.
  spoils: List<List<FixtureId>>,  // For each test, the spoils that add to the cost, by rank.
  current: List<Size>,  // The variant that each shared fixture had last, or will start with.
  ordered: List<Case> = [],
  batches: List<Batch> = [],  // A stack, with the batch that runs next on top.
}

// The cases that fit the current variants go first. The rest are batched by the costliest switch
// that each needs, and the batches are ordered in the same way, one after another and cheapest
// switch first. So the costliest fixture goes through its variants just once, and cheaper ones keep
// their variants when it switches. A spoil counts as a switch that comes before that fixture's
// others. Cases that need the same changes stay in the order given.
pub fn group(catalog: Catalog, take cases: List<Case>) -> List<Case> {
  // No case is lost, repeated or made up.
  claim every case: Case { result.count_of(case) == cases.count_of(case) }

  spec given = cases
  ranks = rank_fixtures(catalog)
  var grouping = Grouping {
    catalog,
    spoils: catalog.tests.map(entry => lowest_spoils(entry, catalog).sorted_by(id => ranks[id])),
    ranks,
    current: List.filled(catalog.fixtures.size, Size(0)),
  }

  grouping.place(cases, after: none)
  while grouping.batches.pop() is some(batch) {
    invariant every case: Case { grouping.count_of(case) == given.count_of(case) }

    if batch.change is :switch(pick) { grouping.current[pick.fixture] = pick.variant }
    grouping.place(take batch.cases, after: batch.change)
  }

  take grouping.ordered
}

// Adds each case to the order if it needs no further change, and otherwise to a new batch.
fn Grouping.place(edit self, take cases: List<Case>, after: Change?) {
  claim every case: Case {
    @count_of(case) == (old self).count_of(case) + cases.count_of(case)
  }

  var waiting = Map<Change, List<Case>>()
  for done, case in take cases {
    invariant every other: Case {
      @ordered.count_of(other) + waiting.values().sum(held => held.count_of(other))
        == (old @ordered).count_of(other) + (old cases)[..done].count_of(other)
    }

    if @costliest_change(case, after) is some(change) {
      waiting.get_or_insert(change, []).push(case)
    } else {
      @ordered.push(case)
    }
  }

  spec all_waiting = waiting.values()
  var batches = List<Batch>()
  for change, held in take waiting { batches.push(Batch { change, cases: held }) }
  prove batches.map(batch => batch.cases) == all_waiting

  batches.sort_by(batch => @weight(batch.change))
  batches.reverse()
  prove every case: Case {
    count_in(batches, case) == all_waiting.sum(held => held.count_of(case))
  }

  @batches.append(batches)
}

// A case's batch has already taken the spoils that weigh as much as `after` into account.
fn Grouping.costliest_change(self, case: Case, after: Change?) -> Change? {
  switch = @costliest_switch(case).map(pick => Change.switch(pick))
  spoils = @spoils[case.test_index]
  left = spoils.partition_point(fixture => {
    not (after is some(made) and @weight(:spoil(fixture)) >= @weight(made))
  })

  spoil = Change.spoil(spoils[..left].last() else return switch)
  if switch is some(other) and @weight(other) > @weight(spoil) { other } else { spoil }
}

fn Grouping.costliest_switch(self, case: Case) -> Pick? {
  switches = case.picks.filter(pick => {
    @catalog.fixtures[pick.fixture].scope is :shared and pick.variant != @current[pick.fixture]
  })

  switches.max_by(pick => @ranks[pick.fixture])
}

fn Grouping.weight(self, change: Change) -> (Rank, Int) {
  match change {
    :spoil(fixture) => (@ranks[fixture], -1)
    :switch(pick) => (@ranks[pick.fixture], pick.variant)
  }
}

// A higher rank is replaced less often. No two tie, and a fixture outranks those that depend on it.
type Rank = Size

// Gives each rank in turn to the fixture that's cheapest to replace, of those that have no unranked
// one above them. That only holds back a free fixture, since any other costs more than those.
fn rank_fixtures(catalog: Catalog) -> List<Rank> {
  costs = switch_costs(catalog)
  firsts = tiebreaks(catalog)
  var unranked_users = List.filled(catalog.fixtures.size, 0)
  for fixture in catalog.fixtures {
    for needed in fixture.needs { unranked_users[needed] += 1 }
  }

  keys = List.filled_by(catalog.fixtures.size, id => (costs[id], firsts[id], -id))
  tops = List.filled_by(keys.size, id => FixtureId(id)).filter(id => unranked_users[id] == 0)
  var ready = Heap.of(tops, (a, b) => keys[a] < keys[b])
  var ranks = List.filled(keys.size, Rank(0))
  for rank in 0..ranks.size {
    id = ready.pop((a, b) => keys[a] < keys[b]) else panic("a catalog has no cycle")
    ranks[id] = rank
    for needed in catalog.fixtures[id].needs {
      unranked_users[needed] -= 1
      if unranked_users[needed] == 0 { ready.push(needed, (a, b) => keys[a] < keys[b]) }
    }
  }

  ranks
}

// Of fixtures that cost the same, those that are only spoiled rank lowest, in the order of the
// first tests to spoil them. Those with several variants follow, in the order of the first tests to
// use them. That keeps those tests in the order declared.
fn tiebreaks(catalog: Catalog) -> List<Int> {
  var firsts = List.filled(catalog.fixtures.size, 0)
  for index, entry in reverse catalog.tests {
    for id in entry.spoils { firsts[id] = index }
    for id in entry.uses {
      if catalog.fixtures[id].variant_count > 1 { firsts[id] = catalog.tests.size + index }
    }
  }

  firsts
}

// Leaves out the spoiled fixtures that stand on another, since they're replaced anyway.
fn lowest_spoils(entry: TestEntry, catalog: Catalog) -> List<FixtureId> {
  if entry.spoils.size < 2 { return entry.spoils }

  spoiled = Set.of(entry.spoils)
  var above = Set<FixtureId>()
  for id in entry.uses {
    if catalog.fixtures[id].needs.any(needed => spoiled.has(needed) or above.has(needed)) {
      above.add(id)
    }
  }

  entry.spoils.filter(id => not above.has(id))
}

// Switching a fixture also replaces the shared fixtures above it, so it costs as much as all of
// those that some test uses. A fixture that's never switched or spoiled gets -1, so that it
// holds back none under it.
fn switch_costs(catalog: Catalog) -> List<i128> {
  var is_kept = List.filled(catalog.fixtures.size, false)
  var is_changed = catalog.fixtures.map(fixture => fixture.variant_count > 1)
  for entry in catalog.tests {
    for id in entry.uses { is_kept[id] = catalog.fixtures[id].scope is :shared }
    for id in entry.spoils { is_changed[id] = true }
  }

  var users = List.filled(catalog.fixtures.size, List<FixtureId>())
  for id, fixture in catalog.fixtures {
    if not is_kept[id] { continue }
    for needed in fixture.needs { users[needed].push(id) }
  }

  dependents = Dependencies.new(users)
  var is_marked = List.filled(catalog.fixtures.size, false)
  List.filled_by(catalog.fixtures.size, id => {
    if not is_kept[id] or not is_changed[id] { return -1 }
    dependents.reachable([id], edit is_marked).sum(other => i128(catalog.fixtures[other].cost))
  })
}

// How many times a case is in the order or in a batch.
spec fn Grouping.count_of(self, case: Case) -> Int {
  @ordered.count_of(case) + count_in(@batches, case)
}

spec fn count_in(batches: [Batch], case: Case) -> Int {
  batches.sum(batch => batch.cases.count_of(case))
}
