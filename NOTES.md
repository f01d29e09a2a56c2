# Notes

## Rules that must always hold
1. Everything that was successfully set up is torn down exactly once, through failures and cancellation, and nothing else is torn down.
2. Nothing is torn down until every test and fixture that uses it has finished.
3. A step is only handed out once its fixtures are up, and it gets their values, in the variants that were chosen for it.
4. Each test runs once for every combination of its variants, unless a setup that it depends on failed or the run was canceled.
5. A caller who reports every step is never stuck, and the run ends.
6. Cycles, missing fixtures and shared fixtures that depend on per-test ones are refused before anything starts.
7. The same declarations always give the same plan, and sound fixtures that no test depends on change no plan and no run.
8. A run never panics while its steps are reported to it, since that would leave fixtures up.
9. Code that drops a step, or reports one twice, doesn't compile.
10. No fixture ever has more users than its limit, or another user while a case has it alone.
11. Once a spoiling case has begun, only that case and teardowns use the spoiled setup.
12. The late mark only moves teardowns, and never past a case that spoils a fixture under them. A late fixture's last teardown isn't handed out while a test is out or still to run, unless a fixture under it is set up again afterwards, or is spoiled by a case that the teardown would have to pass. It then stays where it is without the mark, with no refusal, and takes no other teardown along, though a late fixture under it may still move.

## Other rules
These are the ones that neither SPEC.md nor README.md gives.

Declarations:
- If there are several faults, one is reported. A wrong name in `alone` or `spoils` is refused for the first of these that applies: the fixture is missing, it's per-test, or the test doesn't depend on it.
- Names are compared exactly. A test and a fixture can have the same one.
- A name that's listed twice counts once, whether it's needed, had alone or spoiled.
- A fixture with an empty list of variants takes no parameter, and its tests run once. Variants are told apart by position, so two equal ones give two cases.

The order of the steps:
- In a plan, a fixture is set up just before the first test that uses it. Fixtures that end together are torn down in the reverse of the order that they were set up in. A caller who takes several steps at once may get a later step sooner, if it's ready.
- A test's per-test fixtures aren't set up until all of its shared ones are, even those that they don't need.
- When a shared fixture changes variant, the shared fixtures that depend on it are torn down first, and set up again if they're still needed. A variant may come back later in a run, and each of its setups has its own teardown.
- Users are counted by fixture, over all its setups and variants. So a case whose per-test teardown is still out counts against a shared fixture that has been replaced meanwhile.

Failures and cancellation:
- A teardown that fails isn't tried again. It counts as done, so the fixtures under it are still torn down, and the fixture's next setup still goes ahead, also after a spoil.
- A setup that fails has to undo its own partial work. If the plan sets that fixture up again for other tests, it's tried again then.
- A setup that no remaining test needs is left out, even if it doesn't itself depend on a fixture that failed.
- A spoiled fixture is replaced even if the test that spoils it was skipped.
- A cancellation doesn't recall the steps that are out. Their reports count as usual, and a test that had already been skipped keeps its reason.
- A step that's left out needs no turn. A spoiling case stops waiting for a case as soon as that's skipped, if it hadn't begun, and a late teardown stops waiting for a test as soon as that's skipped or canceled.
- Otherwise, skipped and canceled steps keep their place in the order. So a teardown may wait for a step that's out or waiting for its turn and doesn't use its fixture, if a test that was left out would have waited for it. In a plan with a teardown that moved, that stops once the tests are over, for every teardown.
