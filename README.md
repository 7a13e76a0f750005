# dofirst
This Stet package finds the best order for one worker, printer or chain of checks to get through a list. You choose a goal: least waiting, least lateness, fewest missed deadlines or cheapest early rejection. It returns the order, when each task finishes, and what that saves over your own order. Tasks run one at a time with no gaps, and all are ready at time 0.

## Planning a list
Add the package to a project with `stet add DIR local/dofirst`, where DIR is this folder. If you have no project yet, `stet new . tool empty` makes one in an empty folder. Then save this as src/main.stet, and run it with `stet run`.

```stet
import local/dofirst { DueTask }

fn main() {
  names = ["Slides", "Report", "Invoices"]
  plan = dofirst.fewest_missed_deadlines([
    DueTask { duration: 2, deadline: 7 },
    DueTask { duration: 5, deadline: 5 },
    DueTask { duration: 2, deadline: 6 },
  ])

  for index in plan.order { Console.print("{names[index]}: done at {plan.finish_times[index]}") }
  for index in plan.late { Console.print("{names[index]} will be late") }
  Console.print("Missed: {plan.cost}, down from {plan.original_cost}")
}
```
```text
Invoices: done at 2
Slides: done at 4
Report: done at 9
Report will be late
Missed: 1, down from 2
```

A plan names each task by its index in your list. Its `saving` is `original_cost` less `cost`. A check's finishing time assumes that all those before it pass.

Each goal has a function, and [demo/main.stet](demo/main.stet) uses all four.

| Function | Takes a list of | Its cost | Its rule |
|-|-|-|-|
| `least_waiting` | `WeightedTask { duration: 5, importance: 2 }` | The sum of importance × finishing time | Least duration ÷ importance first |
| `least_lateness` | `DueTask { duration: 5, deadline: 8 }` | The most that any one task is late by, or 0 | Earliest deadline first |
| `fewest_missed_deadlines` | `DueTask` | The number of late tasks | Earliest deadline first, setting aside the longest so far whenever one would be late |
| `cheapest_rejection` | `Check { duration: 5, rejects: Chance { times: 3, out_of: 100 } }` | The expected time until a check rejects or all have passed | Least duration ÷ chance first |

- Durations and deadlines are whole numbers, in any one unit. A deadline that has passed is negative, and finishing exactly at one is on time.
- Importance is 1 if you leave it out. Checks have to be independent of each other.
- Ties keep their original order. For the two ratios, a task that takes no time goes first, even if it has no importance or never rejects. Tasks that are set aside come last, by deadline.
- Building a task with a negative duration or importance, or a chance outside 0 to 1, panics. For numbers from outside, use `Time.of(n)`, `Importance.of(n)` and `Chance.of(times, out_of)`, which return none.

### Keeping your order
A plan follows its rule even if your list was just as good, so it may shuffle the tasks, and change which are late, for a saving of 0. To stop that, pass `keep_order_if_no_saving: true`. If the saving is exactly 0, you then get your own order, with its finishing times and late tasks, whatever the rules for ties and late tasks say. Otherwise you get the usual plan.

### Comparing expected times
A cost is an `i128`, except that an expected time is an exact `Fraction`. That prints as `33/2`, and has `numerator`, `denominator` and `to_float()`. It has no `<`, so use `a.compare(b)`, which is -1, 0 or 1 if `a` is less than, equal to or greater than `b`. Don't compare floats, which can be equal when the times aren't. Even a real saving's float can be 0, so use `plan.saving.numerator.is_zero()` to tell whether nothing was saved.

## When one task waits for another
Each goal has a second function, whose name ends in `_with_links`. It also takes a list of links, and finds the best order that keeps them all.

```stet
import local/dofirst { Chance, Check, Link }

fn main() {
  names = ["Lint", "Build", "Slow tests", "Quick tests"]
  checks = [
    Check { duration: 4, rejects: Chance { times: 1, out_of: 10 } },
    Check { duration: 10, rejects: Chance { times: 0, out_of: 1 } },
    Check { duration: 6, rejects: Chance { times: 1, out_of: 4 } },
    Check { duration: 2, rejects: Chance { times: 1, out_of: 2 } },
  ]

  // Both kinds of test wait for the build.
  links = [Link { first: 1, second: 2 }, Link { first: 1, second: 3 }]
  plan = dofirst.cheapest_rejection_with_links(checks, links)

  for index in plan.order { Console.print("{names[index]}: done at {plan.finish_times[index]}") }
  Console.print("Expected time: {plan.cost}, down from {plan.original_cost}")
  Console.print("The new order is quicker: {plan.cost.compare(plan.original_cost) < 0}")
}
```
```text
Build: done at 10
Quick tests: done at 12
Slow tests: done at 18
Lint: done at 22
Expected time: 33/2, down from 79/4
The new order is quicker: true
```

- `first` comes before `second`, and other tasks may come between them. Links may point either way in your list.
- If your list breaks a link, "your order" means your order made workable: again and again, do the first listed task that's waiting for nothing. That's what `original_cost` measures, and what's kept if you ask.
- For fewest missed deadlines, a late task only comes early if an on-time task waits for it, directly or through others.
- Of equally good orders you may get any, but always the same one for the same input.

## Limits and refusals
A list without links may have any length, and an empty list of links counts as none. With links, these are the limits:
- Least lateness takes any list.
- Fewest missed deadlines takes up to 20 tasks (`max_linked_deadlines`).
- Least waiting and cheapest rejection take any number of groups, which are the tasks that links join in either direction. A group of up to 16 (`max_tangled_group`) may have any shape. A larger one has to be a tree: with its implied links left out, none of its tasks may have links from two different tasks.

A link is implied if other links already lead from its first task to its second, through at least one other task. So you can safely list everything that a step needs.

A call fails with the first of these that applies. The first two are a `TooLarge`, and the rest are a `LinkProblem`. Each prints as plain words.

| Refusal | What it means |
|-|-|
| `:total_duration` | The durations add up to more than an Int holds. |
| `:total_importance` | The importances do. |
| `:unknown_index(index)` | This is the first index that isn't in the list, reading the links as you gave them, each from `first` to `second`. |
| `:circle(tasks)` | These tasks make a circle, listed along its links from its lowest index. A task that's linked to itself is a circle. |
| `:list_too_long(size)` | The list is over the limit of 20. |
| `:group_too_large(group)` | The group with this `size` and `lowest_index` is over the limit of 16. Of several, the one with the lowest index is named. |

## How long it takes
A million tasks take about half a second. Checks take longer, since an exact fraction grows with each one. With chances in thousandths, 100,000 take about half a second, and a million about 8 seconds. Chances as fine as a float's take about four times as long.

Links usually add little time. A chain or a tree of 100,000 tasks takes 0.1 seconds, and a chain of 100,000 checks takes 0.6. Two kinds of list stay slow:
- **Thousands of groups that aren't trees, and have many unlike steps to choose from at once.** The slowest found is a job of 16 whose last step waits for seven separate two-step chains and one more step. As such jobs, 96,000 tasks took 7 seconds, 9,600 checks took 1.5, and 96,000 checks took 16.
- **A very long chain of checks whose ratios are almost tied all along it.** A chain of 100,000 checks that are all the same, but for a quicker one at the end, took 8 seconds, or 49 with fine chances.

## What's proved and what's only tested
The main promise is that no other order does better. **With links, that's only tested for least waiting and cheapest rejection.**

| No other order does better | Without links | With links |
|-|-|-|
| Least waiting | Proved | **Only tested** |
| Least lateness | Proved | Proved |
| Fewest missed deadlines | Proved | Proved |
| Cheapest rejection | Proved | **Only tested** |

Those two are compared with every order of up to 7 tasks, and with a separate exact search on lists of up to 24.

### Proved
These hold for every goal and every list, with or without links:
- Every task is in the order exactly once, and none starts before one that it waits for has finished.
- The finishing times, the late tasks, both costs and the saving are exactly those of a replay, and the saving is never negative.
- A call always ends. It fails just when a refusal applies, and gives the first kind that does. What it names really has that problem.
- If you ask to keep your order and the saving is 0, you get your order. Asking changes no cost, no refusal and no plan that saves anything.
- An empty list of links gives the same plan as the function without links.
- Unless your order is kept, a list without links goes by its ratios or its deadlines, with ties in their original order. For fewest missed deadlines, the late tasks come last, unless an on-time task waits for them.
- `compare` agrees with the exact values of any two fractions, and every fraction is in lowest terms. `Chance.of` accepts just the valid chances, and keeps their numbers.
- Planning never panics, apart from the checks below.

The claims are at the top of each function in goals/ and links/, and in fraction.stet and proved.stet. They rely on the claims of Stet's own sort, heap and big integers, some of which Stet assumes, and on having enough memory and stack. They can't tell whether your checks are really independent.

### Checked on every call
With links, least waiting and cheapest rejection check that the saving isn't negative, and least waiting checks that the totals of a part of the list fit in an Int. Only a bug could make either false, and the call would then panic. What's proved about those two is for the calls that don't.

### Only tested
- Exactly which tasks are set aside without links is compared with a plain version, on lists of up to 1,100. It's only proved that a task is never set aside while one is kept that's due no later, and is either longer, or as long and listed after it.
- The claims take each goal's cost from a short `spec fn`. Those are compared with a separate replay of every order of a short list.
- Tests show that repeating or reordering links changes no plan and no circle, and that adding an implied link changes no refusal and neither cost.
- They show that the lowest of several large groups is named, and that the floats which compare long runs of checks lie on either side of the exact values.
- They cover how fractions and refusals print, how fractions convert to floats, and which numbers `Time.of` and `Importance.of` accept.
- The scripts in test/ limit how the time grows with the list, and what links or keeping your order add to it. The two slow kinds of list were only timed by hand.

To check all of this, run `stet prove --thorough` and then `stet test --thorough --scripts`.
