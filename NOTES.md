# Notes

## Open questions about the spec
- **Does "least lateness" mean the worst task's lateness, or the total?** It's taken as the worst, which is what earliest deadline first is best for. No sorting rule is best for the total.
- **Does finishing early count as negative lateness?** It's taken as none, so the cost is 0 when every deadline is met.
- **Should the original order be kept when nothing is saved?** The rule is always applied, which can make a task late for no gain. Given tasks of 5 and 1, both due at 5, `fewest_missed_deadlines` swaps them, so that the first is late and not the second. `least_lateness` can leave more tasks late than before, with a saving of 0.
- **Does it matter which tasks are set aside, when several choices miss equally few?** It's taken as the classic choice, which is under "Other rules". The alternative is to let the caller say which matter most.
- **Should importances that add up to more than an Int holds be accepted?** They're refused, so that every cost is sure to fit in an i128, though some such lists' costs would. Accepting them all would make the cost a big integer.

## Rules that must always hold
1. No other order of my tasks does better on the goal that I chose.
2. Every task appears in the order exactly once, including the late ones.
3. The finishing times and the cost are what I get by replaying the order, with nothing rounded.
4. The tasks reported as late are exactly those that finish after their deadlines.
5. The saving is what my original order costs less what the new one costs, and is never negative.
6. A list is only refused if a total doesn't fit in an Int. I never get a number that has wrapped.

## Other rules
- Tasks that a rule ranks equally keep their original order.
- When a task would be late, the longest of those taken so far is set aside. Of equally long ones, it's the one that was listed last, whichever is due first.
- The tasks that are set aside are done in the order of their deadlines.
- For least waiting and cheapest rejection, a task that takes no time goes first, even if it has no importance or never rejects.
- If the durations and the importances both add up to too much, the refusal names the durations.
