// Plans and tracks the setup and teardown of test fixtures.

pub module

import ./planning/catalog

// What you declare, and why it may be refused.
pub type Fixture<Param: Copy + Owned> = catalog.Fixture<Param>
pub type Scope = catalog.Scope
pub type Cost = catalog.Cost
pub type Test = catalog.Test
pub type Refusal = catalog.Refusal
pub type Need = catalog.Need
pub type Overflow = catalog.Overflow
