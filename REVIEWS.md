# Reviews

## 2027-01-06, at 028bd0d
Tried from a separate program that imports the package:
- 40,000 random suites with variants, tied and huge costs, limits, `alone`, `spoils` and `late`, run with one to 1,000 workers, failures and cancellation. A new model audited the values, teardowns, turns, grouping, costs and summaries. No teardown was lost, repeated or ahead of its users, and nothing panicked.
- Some 15 shapes of suite with 100,000 tests or fixtures, each with five kinds of caller.
- README.md's first example, empty and odd names, NaN and equal variants, values that can't be copied, 2^64 cases, and `stet prove` with the importer's own types.

In the runs below, the caller takes every step that it can before it reports one. All the fixtures are shared.

### Bugs
1. **Taking turns can cost minutes.**
   - Input: `scope` and `psu` each have a limit of 1. Of 100,000 tests, the first needs `scope`, the second `psu`, the third both, and so on in rotation. Each also needs and spoils a fixture of its own, which has no limit. The caller reports the oldest step that's out, as a success.
   - Right: a few seconds. README.md says "Waiting costs little, even for 100,000 tests", and no test ever has to wait for its own fixture. Without the `spoils`, the run takes 0.25 s.
   - Seen: 114 s, with the right results. It's 0.9 s for 10,000 tests, 3.8 s for 20,000 and 17 s for 40,000. `alone` or a limit in place of `spoils` grows the same way. README.md only warned of the limit, with a figure of 5 s.
2. **A late teardown can wait for an unrelated one.**
   - Input: `cloud` is late and costs 50. `rig` costs 100 and has the variants 1 and 2. Neither needs the other, and the one test `a` needs both. The caller reports both setups, cancels while `a[rig=1]` is out, and then reports it.
   - Right: the teardowns of both `rig` and `cloud`. Every test has been reported or left out, and the ticket says of a teardown that moved, "It doesn't wait for unrelated teardowns."
   - Seen: the teardown of `rig`, and then `:wait`. That of `cloud` only comes once `rig`'s is reported. Only time is lost. NOTES.md allows this wait ("Skipped and canceled steps keep their place"), but the ticket makes no such exception.

### For the owner to decide
README.md or NOTES.md describes each of these, and each could hurt a user.
1. **The late mark can be ignored without warning.** Late `cloud` needs `account`. Test `a` needs `cloud`, and `b` and `c` each need and spoil `account`. The only teardown of `cloud` is handed out after `a`, and `b` and `c` wait for it, however many workers there are. That breaks the ticket's first "must hold", though its rules can't all hold here. Should such a suite be refused? It's the first open question in NOTES.md.
2. **The late mark can give a teardown a spoiled input.** Take the same suite without `c`. Unmarked, `cloud` is torn down before `b` spoils `account`. Marked, it's torn down afterwards, with that `account` as its input. If `b` revoked the account's keys, the cloud database can't be deleted. Should the teardown stay ahead of the spoil?
3. **After a failure, the last teardown that's really performed may not be late.** Late `cloud` has the variants 1 and 2. Test `a` needs `cloud` and `account`, and `b` needs nothing. The setup of `cloud[cloud=1]` succeeds, and that of `account` fails. The run's only teardown of `cloud` is handed out while `b` is out, since the one that moved belongs to a setup that's left out. That meets the ticket's words. Is it what's wanted?

### What's called proved
In a scratch copy, every claim was still proved with these two slips in place: a run that's given an empty list of users in place of the plan's, and so ignores every limit, and a planner that refuses any test with two cases. The committed code has neither.

## 2027-01-06, second review, at 2eec9c5
The code is the same, so the findings above still stand. Tried from separate programs that import the package:
- 35 ways to drop or reuse a step, through lists, maps, patterns, closures and early exits. None compiled.
- README.md's advice on tasks: planning huge suites in `tasks.isolated` with a memory limit, and 200 runs by a pool of eight tasks, with steps that panic and two calls of `cancel`. Every run finished, with the right values and nothing left up.
- 10,000 random suites, each planned again with one change: names repeated, indirect needs listed, fixtures reversed, or an unused fixture added. Each cost was also compared with that of the order declared.
- 2,500 random shapes of suite, scaled to thousands of tests or variants, with failing setups, and reports that came oldest first, newest first or at random. They left out the shape of bug 1 above. All finished, and none took over 16 µs a case.

Fixtures below are shared and cost 1, unless it says otherwise. Everything is declared in the order given.

### Bugs
One, which is minor. It loses no test or teardown.
1. **Cases that tie can come in the reverse of the order declared.**
   - Input: `db` has the variants `pg` and `lite`, and `browser` has `ff` and `chrome`. Test `a` needs `db`, and `b` needs `browser`.
   - Right: `a[db=pg]`, `b[browser=ff]`, `a[db=lite]`, `b[browser=chrome]`. The two switches cost the same, and README.md says "Cases that tie stay in the order declared". So did the ticket on taking turns, and two spoils that tie do keep that order.
   - Seen: `b[browser=chrome]` comes before `a[db=lite]`, in the run and the summary. With three such fixtures and tests, the dry run's order is `a`, `b`, `c`, `c`, `b`, `a`.

### For the owner to decide
SPEC.md, README.md or NOTES.md allows each of these, or doesn't speak of it, but each could hurt a user.
1. **Grouping can miss the cheapest order by a lot.** Is that within "may miss"?
   - `rig` costs 500 and has two variants. Each of 100 tests needs it, and needs and spoils a table of its own. That costs 1,200. Add one test that needs only `app`, which costs 500 and needs all the tables. Running it first would cost at most 1,800 in all. The plan costs 51,200, and sets `rig` up 101 times.
   - `seed` costs 50 and needs `db`. Test `drop` needs and spoils `db`, `list` needs `seed`, and `wipe` needs `seed` and spoils `db`. The order declared would cost 52, and the plan costs 102.
2. **A fixture that no test needs can change the plan and its cost.** `db` and `rig` each cost 50 and have two variants. The one test needs both and spoils `rig`, and the cost is 300. Declare an unused per-test `probe` that needs `rig` ahead of them, and it's 350. The case `a[db=1, rig=1]` also prints as `a[rig=1, db=1]`, which would break a history that's kept by name. Should unused fixtures make no difference?
3. **Showing progress is slow.** `summary()` is the only way to learn that a test was skipped, and each call lists every case. Take 10,000 tests that need a per-test fixture on a `db` with two variants. The run takes 0.02 s, or 64 s with a summary after each test. Is a cheaper call wanted, or a warning?
4. **A spoil that never happens is still paid for.** `db` costs 50, and `rig` costs 100 and has three variants. Test `read` needs both. `wipe` needs both and `key`, and spoils `db`. The setup of `key` fails, so every `wipe` is skipped, but `db` is still set up three times. NOTES.md says so. Should a setup that nothing has spoiled be kept?
5. **The late mark keeps unmarked fixtures up.** Late `cloud` needs `psu`. Test `a` needs `cloud`, and `b` needs nothing. `psu` stays on through `b`, though the ticket says that the other steps keep their order. That's the second open question in NOTES.md.
6. **Three unusual suites cost more than README.md suggests.** Each gave the right number of results.
   - With two variants of 100 KB each, such as seed scripts, the suite of item 3 takes 2 GB to run and summarize once.
   - One test on a chain of 10,000 fixtures takes 0.02 s. With a limit of 4 on each fixture, it takes 6 s and 4 GB.
   - `seed` needs `db`, and a slow test has `db` alone. Each of 100,000 more tests needs `seed` and a fixture of its own. With four workers, the run takes 0.2 s. If those own setups all fail while the slow test is out, it takes 10 s, against 2 s for half as many.
