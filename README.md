# dofirst
A Stet package that finds the best order for one worker, printer or chain of checks to get through a list. Tasks run one at a time with no gaps, and all are ready at time 0.

Add it to your project with `stet add DIR local/dofirst`, where DIR is this folder.

```stet
import local/dofirst { DueTask }

fn main() {
  names = ["Slides", "Report", "Invoices"]
  plan = dofirst.fewest_missed_deadlines([
    DueTask { duration: 2, deadline: 7 },
    DueTask { duration: 5, deadline: 5 },
    DueTask { duration: 2, deadline: 6 },
  ])

  for index in plan.order { Console.print("{names[index]}: done at {plan.finish_times[index]}") }
  for index in plan.late { Console.print("{names[index]} will be late") }
  Console.print("Missed: {plan.cost}, down from {plan.original_cost}")
}
```
```text
Invoices: done at 2
Slides: done at 4
Report: done at 9
Report will be late
Missed: 1, down from 2
```

[demo/main.stet](demo/main.stet) uses all four goals, starting from a caller's own types.

## The goals
| Function | Takes a list of | Its cost | Its rule |
|-|-|-|-|
| `least_waiting` | `WeightedTask { duration: 5, importance: 2 }` | The sum of importance × finishing time | Least duration ÷ importance first |
| `least_lateness` | `DueTask { duration: 5, deadline: 8 }` | The most that any one task is late by, or 0 | Earliest deadline first |
| `fewest_missed_deadlines` | `DueTask` | The number of late tasks | Earliest deadline first, setting aside the longest so far whenever one would be late |
| `cheapest_rejection` | `Check { duration: 5, rejects: Chance { times: 3, out_of: 100 } }` | The expected time until a check rejects or all have passed | Least duration ÷ chance first |

- Durations and deadlines are whole numbers, in any one unit. A deadline is counted from the start, so it's negative if it has passed. Finishing exactly at it is on time.
- Importance is 1 if you leave it out.
- Checks have to be independent: one's chance can't depend on what another found.
- The types rule out a negative duration or importance, and a chance outside 0 to 1, so building a task from one panics. For numbers from outside, use `Time.of(n)`, `Importance.of(n)` and `Chance.of(times, out_of)`, which return none.
- A call fails with `TooLarge` if the durations, or the importances, add up to more than an Int holds. It says which: `:total_duration` or `:total_importance`.

## The plan
| Field | What it holds |
|-|-|
| `order` | Each task's index in your list, in the order to do them |
| `finish_times` | When each task finishes, by its index. For a check, that's if all those before it pass |
| `late` | The indexes of the tasks that miss their deadlines. `fewest_missed_deadlines` puts these last in `order`, unless links prevent it or your order is kept |
| `cost`, `original_cost` | What the new order costs, and what yours did |
| `saving` | The difference between them |

A cost is an `i128`, except that an expected time is an exact `Fraction`. That prints as `1450/3`, and has `numerator`, `denominator`, `compare(other)` and `to_float()`.

A million tasks take about half a second. Checks take longer, since an exact fraction grows by the digits of each `out_of`. With chances in thousandths, 100,000 take about half a second, and a million about 8 seconds. Chances as fine as a float's take about four times as long.

## Comparing expected times
`a.compare(b)` is -1, 0 or 1 if `a` is less than, equal to or greater than `b`. It's exact, for any two expected times, from one plan or from two. Use it in place of `<`, which a `Fraction` doesn't have. Don't compare their floats, which can be equal when the times aren't. Even a real saving's float can be 0.

```stet
import local/dofirst { Chance, Check }

fn main() {
  nearly_certain = Chance { times: 999_999_999_999_999_999, out_of: 1_000_000_000_000_000_000 }
  plan = dofirst.cheapest_rejection([
    Check { duration: 1, rejects: nearly_certain },
    Check { duration: 9, rejects: Chance { times: 1, out_of: 10 } },
    Check { duration: 2, rejects: Chance { times: 1, out_of: 2 } },
  ])

  Console.print("As floats: {plan.cost.to_float()} and {plan.original_cost.to_float()}")
  Console.print("The new order is quicker: {plan.cost.compare(plan.original_cost) < 0}")
  Console.print("Something was saved: {not plan.saving.numerator.is_zero()}")
}
```
```text
As floats: 1 and 1
The new order is quicker: true
Something was saved: true
```

The last two lines always agree, and either tells you exactly whether anything was saved.

## When one task waits for another
Each goal has a second function, whose name ends in `_with_links`. It also takes a list of links, and finds the best order that keeps them all.

```stet
import local/dofirst { Chance, Check, Link }

fn main() {
  names = ["Lint", "Build", "Slow tests", "Quick tests"]
  checks = [
    Check { duration: 4, rejects: Chance { times: 1, out_of: 10 } },
    Check { duration: 10, rejects: Chance { times: 0, out_of: 1 } },
    Check { duration: 6, rejects: Chance { times: 1, out_of: 4 } },
    Check { duration: 2, rejects: Chance { times: 1, out_of: 2 } },
  ]

  // Both kinds of test wait for the build.
  links = [Link { first: 1, second: 2 }, Link { first: 1, second: 3 }]
  plan = dofirst.cheapest_rejection_with_links(checks, links)

  for index in plan.order { Console.print("{names[index]}: done at {plan.finish_times[index]}") }
  Console.print("Expected time: {plan.cost}, down from {plan.original_cost}")
}
```
```text
Build: done at 10
Quick tests: done at 12
Slow tests: done at 18
Lint: done at 22
Expected time: 33/2, down from 79/4
```

- A link names two tasks by index. `first` comes before `second`, even if they take no time, and others may come between them.
- Links may point either way in your list. Repeating or reordering them changes no plan.
- `original_cost` is that of your order made workable: again and again, do the first listed task that isn't done and is waiting for nothing.
- For fewest missed deadlines, a late task comes early if an on-time task waits for it, directly or through others. All other late tasks come after the on-time ones.
- Of equally good orders you may get any, but always the same one for the same input.
- An empty list of links gives the same plan as the function without links, at any length.

| Function | What it plans |
|-|-|
| `least_lateness_with_links` | Any links, on a list of any length |
| `least_waiting_with_links`, `cheapest_rejection_with_links` | Any number of groups and unlinked tasks. A group of up to 16 (`max_tangled_group`) may have any shape. A larger one is accepted if, with its implied links left out, none of its tasks has links from two different tasks |
| `fewest_missed_deadlines_with_links` | Any links, on a list of up to 20 tasks (`max_linked_deadlines`) |

A group is the tasks that are joined by links, in either direction, directly or through others. A link is implied if other links already lead from its first task to its second, through at least one other task. So you can list everything that a step needs: an implied link never gets a list refused, and changes neither cost.

A call fails with `TooLarge` as above, or else with the first `LinkProblem` that applies. Each prints as plain words.

| `LinkProblem` | What it holds |
|-|-|
| `:unknown_index(index)` | The first index that isn't in the list, reading the links as you gave them |
| `:circle(tasks)` | The tasks of one circle, each once, following the links from its lowest index. A task that's linked to itself is a circle |
| `:list_too_long(size)` | The size of a list that's over the limit of 20 |
| `:group_too_large(group)` | The `size` and `lowest_index` of a group that's over the limit of 16. Of several, it's the one with the lowest index |

Links usually add little time. These were measured with chances in thousandths, except where they're as fine as a float's:

| List | Time |
|-|-|
| 100,000 tasks as a chain or a tree, with or without implied links | 0.1 seconds |
| A chain of 100,000 checks | 0.6 seconds, or 3 with fine chances |
| Jobs of 16 in which 15 steps come before the last | 0.2 seconds for 96,000 tasks, and 0.05 for 9,600 checks |
| 20 deadlines | 0.2 seconds |

Two kinds of list stay slow:
- **Thousands of groups that aren't trees, and have many unlike steps to choose from at once.** The slowest found is a job of 16 whose last step waits for seven separate two-step chains and one more step. As such jobs, 96,000 tasks took 7 seconds, 9,600 checks took 1.5, and 96,000 checks took 16.
- **A very long chain of checks whose ratios are almost tied all along it,** so that each step needs exact arithmetic. A chain of 100,000 checks that are all the same, but for a quicker one at the end, took 8 seconds, or 49 with fine chances.

## Keeping your order when nothing is saved
A plan follows its goal's rule even if your list was just as good, so it may shuffle the tasks, and change which are late, for a saving of 0. To stop that, pass `keep_order_if_no_saving: true` to any of the eight functions, as its last argument.

```stet
import local/dofirst { DueTask }

fn main() {
  tasks = [
    DueTask { duration: 10, deadline: 100 },
    DueTask { duration: 5, deadline: 30 },
    DueTask { duration: 20, deadline: 60 },
  ]

  usual = dofirst.fewest_missed_deadlines(tasks)
  kept = dofirst.fewest_missed_deadlines(tasks, keep_order_if_no_saving: true)
  Console.print("As usual: {usual.order}, which saves {usual.saving}")
  Console.print("If asked: {kept.order}, which saves {kept.saving}")
}
```
```text
As usual: [1, 2, 0], which saves 0
If asked: [0, 1, 2], which saves 0
```

- If the saving is exactly 0, the order is 0, 1, 2 and so on, and the finishing times and late tasks are that order's. This comes before the rules for ties, for putting tasks that take no time first, and for putting late tasks last.
- Links are always kept. So if nothing is saved and your list breaks a link, you get your order made workable, which is the one that `original_cost` measures.
- If anything is saved, however little, you get the usual plan.
- A list is refused just as if you hadn't asked.
- Asking adds at most a few passes over the list.

## What's proved without links
For each of the four goals, and every list, whether or not you ask to keep your order:
- No other order of the same tasks has a lower cost, so the saving is never negative.
- Every task is in the order exactly once, including the late ones.
- The finishing times, both costs and the saving are exactly those of a replay.
- The plan's `cost` is what the table of goals says, worked out a second way from the plan's finishing times, or for checks, from how often each is reached.
- `late` has just the tasks that finish after their deadlines, and is empty if some order would meet them all. The cost of `fewest_missed_deadlines` is their number, and it puts them last unless your order is kept.
- A call always ends, and fails just when a total is too large. The failure names that total, or the durations if both are.
- A call never panics.

Your order is only kept if you ask and the saving is exactly 0. Otherwise `least_waiting`, `least_lateness` and `cheapest_rejection` return exactly the order of their rule, with ties in their original order. For the two ratios, tasks that take no time come first.

Unless your order is kept, `fewest_missed_deadlines` does the on-time tasks by deadline, and then the late ones by deadline, with ties in their original order. It never sets a task aside while keeping one that's due no later and is either longer, or as long and listed after it.

Every `Fraction` is in lowest terms, and `compare` agrees with the exact values of any two. With or without links, a plan's cost compares as less than its original cost if anything is saved, and as equal otherwise.

`Chance.of` accepts just the chances from 0 to 1 whose `out_of` is positive, keeps both numbers as they were given, and never panics.

The claims are at the top of those functions in goals/, under `Fraction` and in `compare` in fraction.stet, and in proved.stet. Their lemmas are in proofs/.

**Where the proofs stop:** They end at the plan or failure that's returned. They take the cost of any other order from a short `spec fn` beside its goal, and can't tell whether your checks are really independent. They rely on the claims of Stet's own sort, heap and big integers, some of which Stet assumes, and on having enough memory. `cheapest_rejection` and `compare` also need enough stack for recursions that halve a list or a number.

**Checked on every call:** The range of a duration, an importance or a chance is checked where you build it.

**Only tested:**
- Exactly which tasks `fewest_missed_deadlines` sets aside, where the rules above leave a choice (NOTES.md). It's compared with a plain version, on lists of up to 1,100 tasks.
- That those `spec fn`s match the table of goals for orders other than the plan's, such as your original one. Each goal is compared with a separate replay of every order, on short lists.
- How fractions print and convert to floats, and that neither panics.
- That the time grows little faster than the list, by test/growth.stet.
- How a `TooLarge` prints, and which numbers `Time.of` and `Importance.of` accept.

## What's proved with links
For each of the four goals, every list and any links, whether or not you ask to keep your order:
- No task comes before one that it has to wait for, or starts before that one's reported finishing time.
- Every task is in the order exactly once.
- The finishing times, the late tasks, both costs and the saving are exactly those of a replay, and the original cost is that of your order made workable.
- An empty list of links gives the same plan as the function without links.
- A call always ends. It fails just when one of the refusals applies, and gives the first kind that does. The index, circle, list size or group that it names really has that problem.

For least waiting and cheapest rejection, a group is refused only if it has more than 16 tasks, and one of them has two links that aren't implied, from different tasks. No list with such a group is planned.

For least lateness and fewest missed deadlines:
- No other order that keeps the links has a lower cost, so the saving is never negative. No task is late if such an order would meet every deadline.
- A call never panics.

For fewest missed deadlines, the cost is the number of late tasks. Unless your order is kept, a late task only comes before an on-time one if that one, or a task between them, waits for it.

The claims are at the top of the four functions in links/, and in proved.stet. What counts as implied is at the top of links/leaders.stet. They stop where those without links do.

**Checked on every call:** For least waiting and cheapest rejection, that the saving isn't negative, and for least waiting, that the totals of a part of the list fit in an Int. Only a bug could make either false, and the call would then panic. It's proved that those calls have no other panic. All that's proved about them, here and below, is for calls that don't panic in this way.

**Only tested:**
- **That no other order does better, for least waiting and cheapest rejection.** They search each group that isn't a tree, and then use Horn's rule for trees (links/trees.stet). They're compared with every order of up to 7 tasks, and with a separate exact search on lists of up to 24. For checks, two ratios are first compared by floats that lie on either side of them (bounds.stet), and exactly if those overlap. That the floats do lie on either side is tested against exact fractions.
- That adding an implied link changes no refusal and neither cost. It's tried on drawn lists of up to 46 tasks, or 9 for the goals with deadlines.
- That repeating or reordering links changes no plan and no circle.
- That of several groups over the limit, the lowest is named.
- How a `LinkProblem` prints.
- That 100,000 tasks, or 10,000 checks in thousandths, take seconds at most, as trees or as jobs of four steps, by test/link_time_limit.stet. That links add little time to chains of up to 100,000 checks, or to thousands of jobs of 16, by test/link_slowdown.stet. The two slow kinds of list above were only timed by hand.

## What's proved about keeping your order
Besides the above, for each of the four goals, with or without links, when you ask:
- If the saving is exactly 0, the order is yours made workable. That's 0, 1, 2 and so on if your list breaks no link.
- If anything is saved, the whole plan is the one that you'd get without asking.
- Both costs and the saving are always those that you'd get without asking.
- The same lists are refused, with the same failures.
- A list without links that already meets every deadline stays as it is, and nothing is late.

The claims are at the top of the eight functions, and at the end of proved.stet. For least waiting and cheapest rejection with links, it's only tested that no better order exists when the saving is 0.

**Only tested:** That asking adds little time, by test/kept.stet, on up to a million tasks or 100,000 checks. For least waiting and cheapest rejection with links, the lists are a tenth as long.
