# Notes

## Open questions
- **Is a fixture still set up once every test that needs it has been skipped?** SPEC.md says that a failed setup "skips only the work that depends on it". Here a setup counts as work for its tests, so it's left out when none of them can run, even if it doesn't itself depend on the fixture that failed. No test is lost by that.
- **May two variants of one shared fixture be up at once?** SPEC.md doesn't say. Here they may not, since an instrument can't hold two calibrations, and that's why the order of tests affects the cost. A variant may be set up again later in a run, and each of those setups has its own teardown. A teardown that fails counts as done here too, so the next variant is set up on whatever it left. The alternative is to skip that variant's tests.
- **Should a run always notice a step from another run?** Here it only checks the step's number and kind, which two runs of one plan have in common. If bench B's passed test is reported to bench A, A tears down its fixtures while its own test is still running, and calls that a success. The alternative is a random id for each run, so that the report panics. But every importer would then have to grant the package `Random`, or pass ids of its own, and the panic would leave fixtures up.
- **Should a fixture's value be able to hold an open file or a connection?** SPEC.md leaves the type to the user. Here one that has a cleanup doesn't compile, because steps share values through `Frozen`, so the user keeps it in a table. The alternative is a different interface, in which the run lends its values and the teardown is given its own to keep.

## Rules that must always hold
1. Everything that was successfully set up is torn down exactly once, through failures and cancellation, and nothing else is torn down.
2. Nothing is torn down until every test and fixture that uses it has finished.
3. A step is only handed out once its fixtures are up, and it gets their values, in the variants that were chosen for it.
4. Each test runs once for every combination of its variants, unless a setup that it depends on failed or the run was canceled.
5. A caller who reports every step is never stuck, and the run ends.
6. Cycles, missing fixtures and shared fixtures that depend on per-test ones are refused before anything starts.
7. The same declarations always give the same plan.
8. A run never panics while its steps are reported to it, since that would leave fixtures up.
9. Code that drops a step, or reports one twice, doesn't compile.

## Other rules
- Every declaration is checked, including fixtures that no test needs. If there are several faults, one is reported.
- Two fixtures, or two tests, can't have the same name. A test and a fixture can. Names are compared exactly.
- A need that's listed twice counts once.
- A fixture with an empty list of variants takes no parameter, and its tests run once. Variants are told apart by position, so two equal ones give two cases.
- In a plan, a fixture is set up just before the first test that uses it and torn down just after the last. Fixtures that end together are torn down in the reverse of the order that they were set up in. A caller who takes several steps at once may get a later step sooner, if it's ready.
- A test's per-test fixtures aren't set up until all of its shared ones are, even those that they don't need.
- When a shared fixture changes variant, the shared fixtures that depend on it are torn down first, and set up again if they're still needed.
- A teardown that fails isn't tried again. It counts as done, so the fixtures under it are still torn down, and the fixture's next variant is still set up.
- A setup that fails gets no teardown, so it has to undo its own partial work. If the plan sets that fixture up again for other tests, it's tried again then.
- A cancellation doesn't recall the steps that are out. Their reports count as usual, and a test that had already been skipped keeps its reason.
- Skipped and canceled steps keep their place in the order. So a teardown may wait for a step that's out and doesn't use its fixture, if a test that was left out would have waited for it.
- A step gets the values of the fixtures in its own `needs`, and not of those under them. It gets the parameters of both.
- A run is a success once it has finished with every test passed and no setup or teardown failed. So a cancellation that cost no test doesn't spoil it, and a run with no tests is a success.
