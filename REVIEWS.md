# Reviews

## 2027-01-08, at 65c987d
**No bug found.**

### What I tried
All of it went through a separate program that added the package with `stet add`, and was compared with models in Python that use exact fractions.
- 150,000 random lists of up to 10 tasks, and 4,800 of 15 to 36, across the four goals, against an exact search. They had many ties, zero durations and importances, chances of 0 and 1, numbers at the limits of an Int, circles, unknown indexes and groups on both sides of 16. Each was planned as usual, asking to keep the order, and with its links repeated and shuffled. The costs were the least, and the times, late tasks, refusals and floats were right.
- 2,000 forests of 30 to 300 tasks, for the two ratio goals, against another form of Horn's rule.
- 40,000 lists without links, against the rules for ties and for what's set aside.
- README.md's three examples, a goal that's stored or passed as a function, and editing a `Chance` out of range, which panics.
- Times on up to a million tasks or checks, in chains, stars, combs, jobs and groups of 16. At the sizes and in the shapes that the ticket for links asked for, the slowest took 2.5 seconds.

### For the owner to decide
These are gaps that README.md or NOTES.md already names, worst first.
1. **A very long chain of checks can take minutes, though it has only one order.** Take n = 100,000 checks, each linked to the next and rejecting 1 time in 1,000. Check i lasts n − i in the first half, and 3n − i in the second. That took 5 minutes, and the same list without links took 1 second. With random durations it took 44 seconds. Finer chances are slower too: 10,000 chained checks out of 10^18 took up to 19 seconds. You only asked for 10,000 in thousandths, so I don't count it as a bug. Should longer chains be fast?
2. **Many groups of 16 add up to most of a minute.** With jobs in which 15 steps come before a 16th, least waiting took 49 seconds for 100,000 tasks, and cheapest rejection took 24 for 10,000 checks. You only asked for one such group to be fast.
3. **Asking to keep the order can still move tasks for a saving of 0,** if the list breaks one of its own links. For least waiting, durations of 1, 2 and 9, with 2 before 0, give the order 1, 2, 0. So a caller can't take a saving of 0 to mean that there's nothing to move. This is the open question in NOTES.md, and I'd keep it as it is.
4. **A link that adds nothing can get a list refused.** For least waiting, a chain of 17 tasks is planned. Add 0 before 2, which the chain already implies, and it's refused as a group that's too large. That's the limit as you worded it, but a caller who lists all of a step's prerequisites will meet it.
5. **A plan can move checks for a saving whose float is 0.** Take 120 checks of (1, 999/1000), then (9, 1/10) and (2, 1/2), and ask to keep the order. The last two are swapped, as "however little" requires, and `saving.to_float()` is 0. The exact saving is right, so a caller has to test that and not the float.

## 2027-01-08, at ea95edb
**No bug found.** This review looked where the one above didn't.

### What I tried
All of it went through separate programs that added the package, with exact models in Python.
- **Long exact answers.** 640 lists of up to 4,000 checks, with `out_of`s at the edges of 32 and 63 bits, factors that cancel, and long runs of zeros. The orders, floats and every printed digit were right, in fractions of up to 122,000 characters. So they were for 1,020 lists whose costs run down through the smallest floats to 0.
- **The best order for the two ratio goals with links,** which is only tested. I tried every shape of links on four tasks, beside an unlinked fifth, with every mix of a few values that include no time, no importance, and chances of 0 and 1. That's 363,000 lists, each against all of its orders. Then 400 shuffled lists of 20 to 300 small groups, tangled or not, against Sidney's decomposition. Each of those plans, fed back in as the list, saved 0 and was kept on request.
- **Older versions.** 40,000 short lists, and a million tasks for each goal, got the same answers as before the ticket for keeping the order. Those without links also got the same as before the ticket for links. The times were the same, within the machine's noise.
- **Other callers.** A build for JavaScript agreed with the native one on 28,000 lists, including numbers past 2^53 and a chain of 100,000. 64 plans made at once matched those made in turn. `stet release` passes.
- **Many links, and long refusals.** 3 million links for least lateness, and 2 million repeats on lists of 16 and 20, each took under a second. A circle of a million tasks, a group of a million, and two groups over the limit were each refused rightly.
- **Other shapes and sizes.** 100,000 checks as a star, as jobs, as a random tree or as ten chains took 1 to 8 seconds. Printing the three costs of a million checks took 4.

### For the owner to decide
The five gaps above still stand, as no code has changed. These are smaller.
1. **A chain of 10,000 checks with fine chances can take half a minute,** which adds to the first gap above. Link each check to the next, let check i last 20,000 × (i ÷ 3,333, rounded down) + 10,000 − (i mod 3,333), and let each reject 9,007,199,254,741 times out of 2^53. That took 31 seconds. At 1 in 1,000 it took 3, where README.md gives 2 as the slowest tried. A million unlinked checks took 11 to 19 seconds, where it gives about 8, but so did the older versions on this machine.
2. **A caller can't compare two expected times with `<`.** `plan.cost < plan.original_cost` doesn't compile for checks, and a `Fraction` has no `compare`. To choose between two plans exactly, a caller has to cross-multiply, and will probably use `to_float()`, which can hide a difference. For a saving, `saving.numerator.is_zero()` is exact, but README.md doesn't show it. Should fractions be ordered?
