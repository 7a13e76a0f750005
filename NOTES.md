# Notes

## Open questions about the spec
None.

## Rules that must always hold
1. No other order of my tasks that keeps my links does better on the goal that I chose.
2. Every task appears in the order exactly once, including the late ones.
3. The finishing times and the cost are what I get by replaying the order, with nothing rounded.
4. The tasks reported as late are exactly those that finish after their deadlines.
5. The saving is what my original order costs, once it's made workable, less what the new one costs. It's never negative.
6. A list is only refused if a total doesn't fit in an Int, a link names an unknown index, the links go round in a circle, or it has links and is beyond its goal's limit. I never get a guess, or a number that has wrapped.
7. No plan puts a task before one that it has to wait for, even if they take no time.
8. Repeating or reordering my links changes no plan, and an empty list of links gives the plan that I'd get without one.
9. A plan that saves anything is the same whether or not I ask to keep my order, and so is a refusal.
10. Adding a link that my other links imply never gets a list refused, and changes neither cost.
11. Comparing two expected times agrees with their exact values.

## Other rules
- If I ask to keep my order and the saving is exactly 0, I get my order, made workable if it breaks a link. That comes before the rules for ties, for tasks that take no time and for late tasks.
- Without links, tasks that a rule ranks equally keep their original order.
- Without links, when a task would be late, the longest of those taken so far is set aside. Of equally long ones, it's the one that was listed last, whichever is due first.
- Without links, the tasks that are set aside are done in the order of their deadlines.
- Without links, for least waiting and cheapest rejection, a task that takes no time goes first, even if it has no importance or never rejects.
- Unless I ask to keep it, the order may change even when nothing is saved, and that can change which tasks are late.
- If the durations and the importances both add up to too much, the refusal names the durations.
- The first unknown index is the first that's met in reading the links as I gave them, each from its first task to its second.
- Where there are several circles, repeating or reordering the links doesn't change which one is named.
- Adding an implied link may change which of several equally good orders I get.
