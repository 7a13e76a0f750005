# Notes

## Open questions about the spec
None.

## Rules that must always hold
1. No other order of my tasks that keeps my links does better on the goal that I chose.
2. Every task is in the order exactly once, even if it's late, and never comes before one that it has to wait for, even if they take no time.
3. The finishing times, the late tasks and the cost are what I get by replaying the order, with nothing rounded. A task is late just if it finishes after its deadline.
4. The saving is what my original order costs, once it's made workable, less what the new one costs. It's never negative.
5. A list is only refused if a total doesn't fit in an Int, a link names an unknown index, the links go round in a circle, or it has links and is beyond its goal's limit. I never get a guess, or a number that has wrapped.
6. How I state my links doesn't matter. Repeating or reordering them changes no plan, and an empty list of them is the same as giving none. Adding one that the others imply never gets a list refused, and changes neither cost.
7. Asking to keep my order changes no refusal, and no plan that saves anything.
8. Comparing two expected times agrees with their exact values.

## Other rules
- Without links, if the longest tasks so far are equally long, fewest missed deadlines sets aside the one that was listed last, whichever is due first.
- Where there are several circles, repeating or reordering the links doesn't change which one is named.
- Adding an implied link may change which of several equally good orders I get.
