# Reviews

## 2027-01-06, at 028bd0d
Tried from a separate program that imports the package:
- 40,000 random suites with variants, tied and huge costs, limits, `alone`, `spoils` and `late`, run with one to 1,000 workers, failures and cancellation. A new model audited the values, teardowns, turns, grouping, costs and summaries. No teardown was lost, repeated or ahead of its users, and nothing panicked.
- Some 15 shapes of suite with 100,000 tests or fixtures, each with five kinds of caller.
- README.md's first example, empty and odd names, NaN and equal variants, values that can't be copied, 2^64 cases, and `stet prove` with the importer's own types.

In the runs below, the caller takes every step that it can before it reports one. All the fixtures are shared.

### Bugs
1. **Taking turns can cost minutes.**
   - Input: `scope` and `psu` each have a limit of 1. Of 100,000 tests, the first needs `scope`, the second `psu`, the third both, and so on in rotation. Each also needs and spoils a fixture of its own, which has no limit. The caller reports the oldest step that's out, as a success.
   - Right: a few seconds. README.md says "Waiting costs little, even for 100,000 tests", and no test ever has to wait for its own fixture. Without the `spoils`, the run takes 0.25 s.
   - Seen: 114 s, with the right results. It's 0.9 s for 10,000 tests, 3.8 s for 20,000 and 17 s for 40,000. `alone` or a limit in place of `spoils` grows the same way. README.md only warned of the limit, with a figure of 5 s.
2. **A late teardown can wait for an unrelated one.**
   - Input: `cloud` is late and costs 50. `rig` costs 100 and has the variants 1 and 2. Neither needs the other, and the one test `a` needs both. The caller reports both setups, cancels while `a[rig=1]` is out, and then reports it.
   - Right: the teardowns of both `rig` and `cloud`. Every test has been reported or left out, and the ticket says of a teardown that moved, "It doesn't wait for unrelated teardowns."
   - Seen: the teardown of `rig`, and then `:wait`. That of `cloud` only comes once `rig`'s is reported. Only time is lost. NOTES.md allows this wait ("Skipped and canceled steps keep their place"), but the ticket makes no such exception.

### For the owner to decide
README.md or NOTES.md describes each of these, and each could hurt a user.
1. **The late mark can be ignored without warning.** Late `cloud` needs `account`. Test `a` needs `cloud`, and `b` and `c` each need and spoil `account`. The only teardown of `cloud` is handed out after `a`, and `b` and `c` wait for it, however many workers there are. That breaks the ticket's first "must hold", though its rules can't all hold here. Should such a suite be refused? It's the first open question in NOTES.md.
2. **The late mark can give a teardown a spoiled input.** Take the same suite without `c`. Unmarked, `cloud` is torn down before `b` spoils `account`. Marked, it's torn down afterwards, with that `account` as its input. If `b` revoked the account's keys, the cloud database can't be deleted. Should the teardown stay ahead of the spoil?
3. **After a failure, the last teardown that's really performed may not be late.** Late `cloud` has the variants 1 and 2. Test `a` needs `cloud` and `account`, and `b` needs nothing. The setup of `cloud[cloud=1]` succeeds, and that of `account` fails. The run's only teardown of `cloud` is handed out while `b` is out, since the one that moved belongs to a setup that's left out. That meets the ticket's words. Is it what's wanted?

### What's called proved
In a scratch copy, every claim was still proved with these two slips in place: a run that's given an empty list of users in place of the plan's, and so ignores every limit, and a planner that refuses any test with two cases. The committed code has neither.
