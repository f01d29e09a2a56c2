// What the user declares.

// A per-test fixture is set up afresh for each test. A shared one is reused while it can be.
pub type Scope = per_test | shared

// Roughly what one setup and its teardown cost, in any unit that all the fixtures have in common.
pub type Cost = Int where it >= 0

pub data Fixture<Param: Copy + Owned> {
  name: Text,
  needs: List<Text> = [],
  variants: List<Param> = [],  // With none, the fixture takes no parameter.
  cost: Cost = 1,
  scope: Scope = :per_test,
  limit: Int? = none,  // The most users that it can have at once.
  late: Bool = false,  // Whether a shared fixture's last teardown waits until the tests are over.
}

// `alone` and `spoils` name shared fixtures that the test depends on, directly or not.
pub data Test {
  name: Text,
  needs: List<Text> = [],
  alone: List<Text> = [],   // These have no other user while one of its cases is a user.
  spoils: List<Text> = [],  // It has these alone too, and no case uses the same setup after it.
}
