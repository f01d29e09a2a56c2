import ./declarations { Fixture, Test }

test "a fixture isn't reused if the one under it was replaced in between" {
  fixtures: List<Fixture<Int>> = [
    Fixture { name: "db", variants: [15, 16], scope: :shared },
    Fixture { name: "seed", needs: ["db"], scope: :shared },
  ]

  tests = [Test { name: "seeded", needs: ["seed"] }, Test { name: "bare", needs: ["db"] }]
  seeded = Case { test_index: 0, picks: [Pick { fixture: 0, variant: 0 }] }
  bare = Case { test_index: 1, picks: [Pick { fixture: 0, variant: 1 }] }
  sharing = share_fixtures(Catalog.new(fixtures, tests), [seeded, seeded, bare, seeded])
  expect sharing.usages.map(usage => usage.uses) == [[0, 1], [0, 1], [2], [3, 4]]
  expect sharing.lifetimes.map(lifetime => lifetime.last_case) == [1, 1, 2, 3, 3]
}
