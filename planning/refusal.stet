// Why declarations are refused, and how that prints.

// In a cycle, each fixture needs the next, and the last needs the first. A fixture is exclusive to
// a test that has it alone or spoils it.
pub type Refusal =
  | duplicate_fixture(Text)
  | duplicate_test(Text)
  | missing_fixture(Need)
  | cycle(List<Text>)
  | shared_needs_per_test(Need)
  | too_many_cases(Overflow)
  | limit_below_one(Text)
  | exclusive_missing(Need)
  | exclusive_per_test(Need)
  | exclusive_unused(Need)
  | late_per_test(Text)

// `user` is the test or the fixture that names `fixture`.
pub data Need { user: Text, fixture: Text }

// Expanding this test's variants would take the plan past `max_cases`.
pub data Overflow { test_name: Text, max_cases: Size }

Refusal is Shown {
  fn text(self) -> Text {
    match self {
      :duplicate_fixture(name) => "two fixtures are named {name}"
      :duplicate_test(name) => "two tests are named {name}"
      :missing_fixture(need) => "{need.user} needs {need.fixture}, but no fixture has that name"
      :cycle(names) => "fixtures need each other: {(names + names.first_items(1)).join(" -> ")}"
      :shared_needs_per_test(need) => "{need.user} is shared, but needs per-test {need.fixture}"
      :too_many_cases(over) => "{over.test_name} takes the plan past max_cases, {over.max_cases}"
      :limit_below_one(name) => "{name} has a limit below 1"
      :exclusive_missing(need) => not_exclusive(need, "no fixture has that name")
      :exclusive_per_test(need) => not_exclusive(need, "that fixture is per-test")
      :exclusive_unused(need) => not_exclusive(need, "it doesn't depend on that fixture")
      :late_per_test(name) => "{name} is per-test, but only a shared fixture can be late"
    }
  }
}

fn not_exclusive(need: Need, reason: Str) -> Text {
  "{need.user} can't spoil {need.fixture} or have it alone, as {reason}"
}
