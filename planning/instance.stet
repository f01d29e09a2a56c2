// How a step's test or fixture is described to the user.

// A test or a fixture, with a parameter chosen for each fixture with variants that it depends on,
// directly or not. A fixture's own parameter comes last.
pub data Instance<Param: Copy + Owned> { name: Text, choices: List<Choice<Param>> }

pub data Choice<Param: Copy + Owned> { fixture: Text, param: Param }

// Returns the parameter that was chosen for a fixture, or none if it has no variants or this
// instance doesn't depend on it.
pub fn Instance.param(self, fixture: Str) -> read Param? {
  from self

  (try @choices.first_where(choice => choice.fixture == fixture)).param
}

// Prints as in "checkout[database=postgres, region=eu]".
pub Instance<Param: Copy + Owned + Shown> is Shown {
  fn text(self) -> Text {
    if @choices.is_empty() { return @name }
    "{@name}[{@choices.map(choice => "{choice.fixture}={choice.param}").join(", ")}]"
  }
}

// What one step of a plan does.
pub type Action<Param: Copy + Owned> =
  | setup(Instance<Param>)
  | test(Instance<Param>)
  | teardown(Instance<Param>)

pub Action<Param: Copy + Owned + Shown> is Shown {
  fn text(self) -> Text {
    match self {
      :setup(fixture) => "set up {fixture}"
      :test(case) => "test {case}"
      :teardown(fixture) => "tear down {fixture}"
    }
  }
}
