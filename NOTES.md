# Notes

## Open questions
None.

## Rules that must always hold
1. Everything that was successfully set up is torn down exactly once, through failures and cancellation, and nothing else is torn down.
2. Nothing is torn down until every test and fixture that uses it has finished.
3. A step is only handed out once its fixtures are up, and it gets their values, in the variants that were chosen for it.
4. Each test runs once for every combination of its variants, unless a setup that it depends on failed or the run was canceled.
5. A caller who reports every step is never stuck, and the run ends.
6. Cycles, missing fixtures and shared fixtures that depend on per-test ones are refused before anything starts.
7. The same declarations always give the same plan.
8. A run never panics while its steps are reported to it, since that would leave fixtures up.
9. Code that drops a step, or reports one twice, doesn't compile.
10. No fixture ever has more users than its limit, or another user while a case has it alone.
11. Once a spoiling case has begun, only that case and teardowns use the spoiled setup.
12. A late fixture's last teardown is never handed out while a test is out or still to run, unless a fixture under it is set up again afterwards, or rule 14 keeps it in place.
13. Marking a fixture late changes neither the setups, the order of the cases nor the cost.
14. The late mark never moves a teardown past a test that spoils a fixture under it.
15. Sound fixtures that no test depends on change no plan and no run.

## Other rules
- Every declaration is checked, including fixtures that no test needs. If there are several faults, one is reported.
- Two fixtures, or two tests, can't have the same name. A test and a fixture can. Names are compared exactly.
- A name that's listed twice counts once, whether it's needed, had alone or spoiled.
- A test is refused if a fixture that it has alone or spoils is missing, is per-test, or isn't one that it depends on. The first of those that applies is reported. A limit below 1 is refused too, and so is a per-test fixture that's late.
- A fixture with an empty list of variants takes no parameter, and its tests run once. Variants are told apart by position, so two equal ones give two cases.
- In a plan, a fixture is set up just before the first test that uses it and torn down just after the last, unless its teardown moves to the end. Fixtures that end together are torn down in the reverse of the order that they were set up in. A caller who takes several steps at once may get a later step sooner, if it's ready.
- A test's per-test fixtures aren't set up until all of its shared ones are, even those that they don't need.
- One variant of a shared fixture is up at a time. A variant may be set up again later in a run, and each of those setups has its own teardown.
- When a shared fixture changes variant or is spoiled, the shared fixtures that depend on it are torn down first, and set up again if they're still needed.
- A teardown that fails isn't tried again. It counts as done, so the fixtures under it are still torn down, and the fixture's next setup still goes ahead, also after a spoil.
- A setup that fails gets no teardown, so it has to undo its own partial work. If the plan sets that fixture up again for other tests, it's tried again then.
- A setup that no remaining test needs is left out, even if it doesn't itself depend on a fixture that failed.
- A cancellation doesn't recall the steps that are out. Their reports count as usual, and a test that had already been skipped keeps its reason.
- Skipped and canceled steps keep their place in the order. So a teardown may wait for a step that's out or waiting for its turn and doesn't use its fixture, if a test that was left out would have waited for it. In a plan with a teardown that moved, that stops once the tests are over, for every teardown.
- A step gets the values of the fixtures in its own `needs`, and not of those under them. It gets the parameters of both.
- A run needn't notice a step from another run.
- A fixture's value can't hold a file or a connection.
- A case is a user of every fixture that it depends on, from when its first step is handed out until its test and its per-test teardowns have all been reported or left out. A shared fixture's setup or teardown is one user of every fixture under it while it's out, and not of its own.
- Users are counted by fixture, over all its setups and variants. So a case whose per-test teardown is still out counts against a shared fixture that has been replaced meanwhile.
- A step that's waiting for its turn reserves nothing, so later steps may keep passing it. Of the steps that may go, the earliest in the plan is handed out. A step that's left out needs no turn.
- A case that spoils a fixture has it alone, is the last on that setup, and begins only when the other cases on that setup are over. A case that's skipped before it has begun is over at once.
- A spoiled fixture is replaced whatever the test's outcome, even if the test was skipped.
- Limits and having a fixture alone change neither the dry run nor the cost. Grouping weighs a spoil like a switch of that fixture's variant, so a fixture may be spoiled and set up again for each variant of a costlier one.
- The teardown of a late fixture's last setup moves to the end of the plan, along with those of the setups under it. They come after the last case's other teardowns, in the reverse of the order of their setups. That's the last setup in the plan, even if a run leaves it out.
- A late teardown stays where it is without the mark, with no refusal, if a fixture under it is set up again afterwards, or is spoiled by a case that comes after that place. It then takes no other teardown along, but a late fixture under it may still move.
- In a run, a teardown that moved waits until every test has been reported or left out. For that wait, a test is left out as soon as it's skipped or canceled. After that it only waits for its own setup, for the setups and teardowns above it that are really performed, and for its turn.
- A run is a success once it has finished with every test passed and no setup or teardown failed. So a cancellation that cost no test doesn't spoil it, and a run with no tests is a success.
