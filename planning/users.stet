// Finds the users of the contested fixtures among a plan's steps.

import ./catalog { Catalog, FixtureId, TestEntry }
import ./layout { StepId }
import ./roster { Access, DemandId, Resource, ResourceId, Roster, User, no_demand }
import ./steps { CaseTurn, Steps }

// Users are counted by fixture and not by setup. A case is a user until its per-test teardowns have
// ended, and a shared fixture that those don't need may have been replaced by then.
type Finder {
  catalog: read Catalog,
  roster: Roster = Roster {},
  by_fixture: Map<FixtureId, ResourceId> = Map(),
  latest_setups: Map<FixtureId, ResourceId> = Map(),  // For the fixtures that some test spoils.
  // The contested fixtures under each shared one, directly or not.
  under: Map<FixtureId, List<ResourceId>> = Map(),
  demand_ids: Map<List<(ResourceId, Access)>, DemandId> = Map(),
}

// `steps` has to be laid out from this catalog, so that it has a turn for each case.
pub fn find_users(catalog: Catalog, steps: Steps) -> Roster {
  contested = catalog.contested()
  if contested.is_empty() { return Roster {} }

  var finder = Finder { catalog }
  for id in contested {
    finder.by_fixture[id] = finder.add_resource(catalog.fixtures[id].limit)
  }

  spoiled = Set.of(catalog.tests.flat_map(entry => entry.spoils))
  var case_count = 0
  for step, subject in steps.subjects {
    match subject.source {
      :test(index) => {
        finder.add_case(steps.turns[case_count], catalog.tests[index])
        case_count += 1
      }
      :fixture(id) if catalog.fixtures[id].scope is :shared => {
        if steps.layout.kinds[step] is :setup and spoiled.has(id) {
          finder.latest_setups[id] = finder.add_resource(limit: none)
        }

        finder.add_shared_step(step, id)
      }
      :fixture(_) | :nothing => {}
    }
  }

  finder.find_common_parts()
  take finder.roster
}

fn Finder.add_resource(edit self, limit: Int?) -> ResourceId {
  @roster.resources.push(Resource { limit })
  @roster.resources.size - 1
}

fn Finder.add_shared_step(edit self, step: StepId, fixture: FixtureId) {
  if not @under.has(fixture) { @under[fixture] = @find_under(fixture) }
  wanted = @under[fixture].map(resource => (resource, Access.together))
  @add_user(first: step, last: step, case: none, wanted)
}

fn Finder.find_under(self, fixture: FixtureId) -> List<ResourceId> {
  var resources = Set<ResourceId>()
  for needed in @catalog.fixtures[fixture].needs {
    resources.extend(@under[needed])
    if @by_fixture.get(needed) is some(resource) { resources.add(resource) }
  }

  resources.keys()
}

fn Finder.add_case(edit self, turn: CaseTurn, entry: TestEntry) {
  alone = Set.of(entry.alone)
  spoiled = Set.of(entry.spoils)
  var wanted = List<(ResourceId, Access)>()
  for id in entry.uses {
    resource = @by_fixture.get(id) else continue
    wanted.push((resource, if alone.has(id) or spoiled.has(id) { :alone } else { :together }))
    setup = @latest_setups.get(id) else continue
    wanted.push((setup, if spoiled.has(id) { :last } else { :together }))
  }

  for (resource, _) in wanted { @roster.resources[resource].last_case = turn.first }
  @add_user(turn.first, turn.last, turn.case, wanted)
}

fn Finder.add_user(
  edit self,
  first: StepId,
  last: StepId,
  case: StepId?,
  wanted: List<(ResourceId, Access)>,
) {
  if wanted.is_empty() { return }

  demand = @demand_for(wanted)
  for step in first..=last { @roster.by_step[step] = @roster.users.size }
  @roster.users.push(User { first, last, case, demand })
}

fn Finder.demand_for(edit self, wanted: List<(ResourceId, Access)>) -> DemandId {
  if wanted.is_empty() { return no_demand }

  demand = @demand_ids.get_or_insert(wanted, @roster.demands.size)
  if demand == @roster.demands.size { @roster.demands.push(Map.of_pairs(wanted)) }
  demand
}

// Fills in `User.common`, in the way that running/lobby.stet explains.
fn Finder.find_common_parts(edit self) {
  var counts = List.filled(@roster.resources.size, 0)
  for demand in @roster.demands {
    for resource, _ in demand { counts[resource] += 1 }
  }

  few = @roster.demands.size.isqrt()
  parts = @roster.demands.map(demand => demand.filter_map((resource, access) => {
    if counts[resource] > few { (resource, access) } else { none }
  }))

  commons = parts.map(part => @demand_for(part))
  for edit user in @roster.users { user.common = commons[user.demand] }
}
