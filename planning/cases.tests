import ./declarations { Fixture, Test }

fn expanded(fixtures: [Fixture<Int>], tests: [Test], max_cases: Size = 100) -> List<Text> {
  catalog = Catalog.new(fixtures, tests)
  expand(catalog, max_cases).map(case => {
    picks = case.picks.map(pick => " {catalog.fixtures[pick.fixture].name}{pick.variant}")
    catalog.tests[case.test_index].name + picks.join("")
  })
}

const samples: List<Fixture<Int>> = [
  Fixture { name: "a", variants: [10, 20] },
  Fixture { name: "b", variants: [7, 7, 7] },
  Fixture { name: "left", needs: ["a"] },
  Fixture { name: "right", needs: ["a"], variants: [1] },
  Fixture { name: "plain" },
]

test "a test has a case for each combination, even of variants that are equal" {
  expect expanded(samples, [Test { name: "t", needs: ["a", "b"] }])
    == ["t a0 b0", "t a0 b1", "t a0 b2", "t a1 b0", "t a1 b1", "t a1 b2"]
}

test "a fixture that's needed twice over has one variant in each case" {
  expect expanded(samples, [Test { name: "t", needs: ["left", "right"] }])
    == ["t a0 right0", "t a1 right0"]
}

test "a test with no variants to choose has one case" {
  tests = [Test { name: "t" }, Test { name: "u", needs: ["plain"] }]
  expect expanded(samples, tests) == ["t", "u"]
}

test "max_cases covers all the tests together" {
  tests = [Test { name: "t", needs: ["a"] }, Test { name: "u", needs: ["b"] }]
  expect expanded(samples, tests, 5).size == 5
  expect expanded(samples, tests, 4) fails :too_many_cases(Overflow {
    test_name: "u",
    max_cases: 4,
  })
}

test "more combinations than an Int can count are refused" {
  switches = List.filled_by(70, n => Fixture<Int> { name: "{n}", variants: [0, 1] })
  tests = [Test { name: "t", needs: switches.map(fixture => fixture.name) }]
  expect expanded(switches, tests, Size.max_items()) fails :too_many_cases(_)
}
