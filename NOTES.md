# Notes

There are no open questions about the spec. README.md explains the words that are used here.

## Rules that must always hold
1. Two calls are repeats only if every argument and every outside byte that they read matches.
2. What a call didn't really read never hides a repeat: an unused argument, its own scratch memory or
   that memory's address, a byte that it wrote first, or the byte next to one that it read.
3. A call that does input or output, itself or through a callee, is never recommended or skipped.
4. No step is saved twice. The overall total, `--overlook` and `try` each count a step once, however many
   repeats, overlooked calls or hits it lies inside.
5. An input is blamed for a near miss only if it changed, and nothing else that both calls read did.
6. Watching a longer run doesn't take ever more memory, whichever functions `try` is given, and no cache
   exceeds its size.
7. A wrong program gets a message with its line, and never crashes the command.
8. A function that never lets a scratch address affect what it does is never said to depend on one.
9. If forgetting hid a repeat or a near miss, the warning covers that function.
10. `try` gives the figures of real caches: a call inside a hit leaves no trace in any cache or any row.
11. `--overlook` changes nothing else in the report: no row is added or lost, and no advice changes.
12. A call is overlooked only if it had an earlier call's result, apart from counters, and of all that
    both read, only listed variables had changed.

## Other rules

### The machine
- Any instruction that runs with an argument as an operand reads it, even if nothing uses the result.
  Passing it to a callee reads it only if the callee does.
- An instruction that faults isn't counted as a step.
- `run` prints its output before it waits for input.
- A comment can hold any bytes, even ones that aren't UTF-8.

### Repeats and advice
- Only the calls that do input or output are ruled out. Their function's other calls can be repeats.
- The overall total counts every repeat, recommended or not, and takes nothing off for lookups.
- A call can repeat one that was made inside a repeat. A real cache would have skipped that one, so it
  may save much less than the overall total when scratch memory is lent from several depths.
- A call is seen to depend on a scratch address if equal inputs give different results or take different
  steps, or if a comparison for near misses finds no change in what both calls read. It isn't a repeat,
  and adds nothing to `cache`. A call with input or output is seen to if it has a kept call's inputs, in
  any order.
- If a scratch address makes a call without I/O read an earlier call's inputs in another order, it's no
  repeat, and only the first comparison for near misses treats it as new.
- A forgotten call looks new when it's made again, so it counts again in `cache`.
- Functions with no finished call aren't listed. Ties in the ranking go by name.

### Near misses
- A call is *new* if it did no input or output, and no kept earlier call of its function had the same
  inputs. There are two comparisons for near misses. Both are only between new calls, even if a repeat
  that matches came later.
- In the first, a call is a near miss of the latest kept call that matches it in all but one input.
- An index or a flag changes what else is read. So in the second, a call is compared with just the latest
  kept call of its function that read the same arguments, with the same values, or none. It's a near miss
  if the outside bytes that both read differ in just one variable, or just in the callers' scratch memory.
- A call that both comparisons blame on one input counts once, with the first one's earlier call. One
  that's a near miss of two earlier calls, for different inputs, is counted under both.
- A call whose only input is one argument is never a near miss.
- A row's example comes from its first near miss.

### `--overlook`
- A call is overlooked if a listed variable's row counts it under `same result`, even a row that `--top`
  hides. That allows one counter, however many variables are listed.
- It's also overlooked if, in the second comparison, the outside bytes that both calls read differ in two
  or more variables, all of them listed, and nowhere else. Both have to return and write the same, apart
  from any number of counters. Such a call needn't be a near miss.
- A row that's left out to stay within `--memory` adds nothing to `--overlook`'s figure. Variables that
  change together need no row.

### `try`
- Each call that happens and finishes is a lookup. One with input or output changes no entry.
- The order in which a call read or wrote memory doesn't matter.
- An entry that's replaced by a call with its inputs doesn't count as dropped.
- A miss that's too large to store can still make its function unsafe. One inside a hit can't.
- A size is decimal digits with no sign, and its `K` or `M` is a capital.
