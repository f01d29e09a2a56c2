import ../tests/declaring { shared_fixture }
import ./refusal { Need }

fn per_test(name: Str, take needs: List<Text> = []) -> Fixture<Int> { Fixture { name, needs } }

fn Catalog.names(self, ids: [FixtureId]) -> List<Text> { ids.map(id => @fixtures[id].name) }

test "a test uses what it needs, and what that needs, with shared fixtures first" {
  fixtures = [
    per_test("client", ["folder", "server"]),
    per_test("folder"),
    shared_fixture("unused"),
    shared_fixture("server", ["database"]),
    shared_fixture("database"),
  ]

  catalog = Catalog.new(fixtures, [Test { name: "login", needs: ["client", "database", "client"] }])
  expect catalog.names(catalog.tests[0].needs) == ["client", "database"]
  expect catalog.names(catalog.tests[0].uses) == ["database", "server", "folder", "client"]
}

test "a missing fixture is refused, whoever needs it" {
  expect Catalog.new(
    [per_test("a")],
    [Test { name: "t", needs: ["a", "b"] }],
  ) fails :missing_fixture(Need { user: "t", fixture: "b" })
  expect Catalog.new([per_test("a", ["b"])], []) fails :missing_fixture(Need {
    user: "a",
    fixture: "b",
  })
}

test "a cycle is refused, even if no test needs it" {
  fixtures = [
    per_test("x", ["a"]),
    per_test("a", ["b"]),
    per_test("b", ["c"]),
    per_test("c", ["a"]),
  ]
  expect Catalog.new(fixtures, []) fails :cycle(["a", "b", "c"])
  expect Catalog.new([shared_fixture("a", ["a"])], []) fails :cycle(["a"])
}

test "a shared fixture can't need a per-test one" {
  expect Catalog.new(
    [shared_fixture("a", ["b"]), shared_fixture("b", ["c"]), per_test("c")],
    [],
  ) fails :shared_needs_per_test(Need { user: "b", fixture: "c" })
}

test "a name can't be used twice, except by a test and a fixture" {
  expect Catalog.new([per_test("a"), shared_fixture("a")], []) fails :duplicate_fixture("a")
  expect Catalog.new(
    [per_test("a")],
    [Test { name: "t" }, Test { name: "t" }],
  ) fails :duplicate_test("t")
  expect Catalog.new([per_test("a")], [Test { name: "a", needs: ["a"] }]) succeeds
}

test "of several faults, the one that's checked first is reported" {
  var fixtures = [per_test("a", ["a"]), Fixture<Int> { name: "b", limit: 0, late: true }]
  var tests = [Test { name: "t", alone: ["x"], spoils: ["y"] }, Test { name: "u", needs: ["z"] }]
  expect Catalog.new(fixtures, tests) fails :cycle(_)
  fixtures[0].needs = []
  expect Catalog.new(fixtures, tests) fails :missing_fixture(_)
  tests[1].needs = []
  expect Catalog.new(fixtures, tests) fails :limit_below_one(_)
  fixtures[1].limit = none
  expect Catalog.new(fixtures, tests) fails :late_per_test(_)
  fixtures[1].late = false
  expect Catalog.new(fixtures, tests) fails :exclusive_missing(Need { user: "t", fixture: "x" })
}

// Every graph on three fixtures, with every choice of scopes. Three rounds of admitting the
// fixtures whose needs have been admitted get through them all unless there's a cycle.
test "three fixtures are accepted exactly when they have no cycle and no scope is wrong" {
  for edges in 0..512 {
    for scopes in 0..8 {
      fixtures = List.filled_by(3, from => Fixture<Int> {
        name: "{from}",
        needs: [0, 1, 2].filter(to => (edges >> (3 * from + to)) & 1 == 1).map(to => "{to}"),
        scope: if (scopes >> from) & 1 == 1 { :shared } else { :per_test },
      })

      var admitted = List<Fixture<Int>>()
      for _ in 0..3 {
        admitted = fixtures.filter(user => user.needs.all(name => admitted.any(needed => {
          needed.name == name and (needed.scope is :shared or user.scope is :per_test)
        })))
      }

      is_accepted = {
        _ = Catalog.new(fixtures, [])
        true
      } catch _ {
        false
      }

      expect is_accepted == (admitted.size == 3)
    }
  }
}
