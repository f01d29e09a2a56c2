import ./cases { expand }
import ./declarations { Fixture, Test }
import ./layout { Layout }
import ./steps { lay_out }

fn laid_out(tests: [Test], limit: Int? = none) -> (Layout, Roster) {
  fixtures: List<Fixture<Int>> = [
    Fixture { name: "db", scope: :shared },
    Fixture { name: "schema", needs: ["db"], scope: :shared },
    Fixture { name: "seed", needs: ["schema"], scope: :shared },
    Fixture { name: "browser", limit },
  ]

  catalog = Catalog.new(fixtures, tests)
  steps = lay_out(catalog, expand(catalog, 100))
  (steps.layout, find_users(catalog, steps))
}

fn users_of(tests: [Test], limit: Int? = none) -> List<Text> {
  (layout, roster) = laid_out(tests, limit)
  expect roster.is_sound() and roster.fits(layout)
  roster.users.map(user => {
    wanted = roster.demands[user.demand].map((resource, access) => "{resource} {access}")
    "{user.first}-{user.last}: {wanted.join(", ")}"
  })
}

const pages: List<Test> = [
  Test { name: "t", needs: ["browser"] },
  Test { name: "u", needs: ["browser"] },
]

test "a plan with no contested fixture has no users" {
  expect users_of(pages + [Test { name: "v", needs: ["seed"] }]).is_empty()
}

test "a per-test fixture is one resource, and a case's turn covers its setups and teardowns" {
  expect users_of(pages, limit: 1) == ["0-4: 0 together", "5-9: 0 together"]
}

test "a shared fixture's steps use the fixtures under it, however far down, but not its own" {
  expect users_of([Test { name: "t", needs: ["seed"], alone: ["db", "seed"] }]) == [
    "1-1: 0 together",
    "2-2: 0 together",
    "3-3: 0 alone, 1 alone",
    "4-4: 0 together",
    "5-5: 0 together",
  ]
}

test "a spoiling case has the fixture alone, and is the last on its own setup" {
  wipe = Test { name: "t", needs: ["db"], spoils: ["db"] }
  expect users_of([wipe, Test { ..wipe, name: "u" }])
    == ["1-1: 0 alone, 1 last", "4-4: 0 alone, 2 last"]
}

test "a turn that begins late, is for another case or runs on too long doesn't fit" {
  (layout, found) = laid_out(pages, limit: 1)
  var roster = found
  roster.users[0] = each(
    User { first: 2, last: 4, case: 2, demand: 1 },
    User { first: 0, last: 4, case: 7, demand: 1 },
    User { first: 0, last: 5, case: 2, demand: 1 },
  )

  expect not roster.fits(layout)
}
