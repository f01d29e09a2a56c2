// Finds the users of the contested fixtures among a plan's steps.

import ./catalog { Catalog, FixtureId, TestEntry }
import ./layout { StepId }
import ./roster { Access, DemandId, Resource, ResourceId, Roster, User }
import ./steps { Steps }

type Finder {
  catalog: read Catalog,
  steps: read Steps,
  roster: Roster = Roster {},
  // Only one setup of a shared fixture is up at a time, so a step always uses the latest.
  latest: Map<FixtureId, ResourceId> = Map(),
  // The resources under each shared fixture's latest setup, directly or not.
  under: Map<FixtureId, List<ResourceId>> = Map(),
  demand_ids: Map<List<(ResourceId, Access)>, DemandId> = Map(),
}

pub fn find_users(catalog: Catalog, steps: Steps) -> Roster {
  contested = catalog.contested()
  if contested.is_empty() { return Roster {} }

  var finder = Finder { catalog, steps }
  for step, subject in steps.subjects {
    match subject.source {
      :test(index) => finder.add_case(step, catalog.tests[index])
      :fixture(id) => {
        is_shared = catalog.fixtures[id].scope is :shared
        if steps.layout.kinds[step] is :setup {
          if is_shared { finder.find_under(id) }
          if contested.has(id) and (is_shared or not finder.latest.has(id)) {
            finder.add_resource(id)
          }
        }

        if is_shared { finder.add_shared_step(step, id) }
      }
      :nothing => {}
    }
  }

  take finder.roster
}

fn Finder.add_resource(edit self, fixture: FixtureId) {
  @latest[fixture] = @roster.resources.size
  @roster.resources.push(Resource { limit: @catalog.fixtures[fixture].limit })
}

fn Finder.find_under(edit self, fixture: FixtureId) {
  var resources = Set<ResourceId>()
  for needed in @catalog.fixtures[fixture].needs {
    resources.extend(@under[needed])
    if @latest.get(needed) is some(resource) { resources.add(resource) }
  }

  @under[fixture] = resources.keys().sorted()
}

fn Finder.add_shared_step(edit self, step: StepId, fixture: FixtureId) {
  wanted = @under[fixture].map(resource => (resource, Access.together))
  @add_user(first: step, last: step, case: none, wanted)
}

fn Finder.add_case(edit self, case: StepId, entry: TestEntry) {
  // Its first per-test fixture is set up just after one join, and torn down just before the other.
  var first = case, last = case
  if entry.uses.find_where(id => @catalog.fixtures[id].scope is :per_test) is some(at) {
    setup = @steps.layout.uses[case][at]
    first = setup - 1
    last = (@steps.layout.teardowns[setup] else panic("every setup has a teardown")) + 1
  }

  alone = Set.of(entry.alone)
  spoiled = Set.of(entry.spoils)
  var wanted = List<(ResourceId, Access)>()
  for id in entry.uses {
    resource = @latest.get(id) else continue
    access: Access = if spoiled.has(id) {
      :last
    } else if alone.has(id) {
      :alone
    } else {
      :together
    }

    wanted.push((resource, access))
    @roster.resources[resource].last_case = first
  }

  @add_user(first, last, case, wanted)
}

fn Finder.add_user(
  edit self,
  first: StepId,
  last: StepId,
  case: StepId?,
  wanted: List<(ResourceId, Access)>,
) {
  if wanted.is_empty() { return }

  demand = @demand_ids.get_or_insert(wanted, @roster.demands.size)
  if demand == @roster.demands.size { @roster.demands.push(Map.of_pairs(wanted)) }
  for step in first..=last { @roster.by_step[step] = @roster.users.size }
  @roster.users.push(User { first, last, case, demand })
}
