# Notes

## Open questions about the spec
- Should "There may be more" also name a function that was forgotten, and then finished only calls with
  input or output? One of those might have shown a leak, so the advice can be `remember` in place of
  `never`, with no warning. No ticket has changed when that line appears, so it doesn't.

## Rules that must always hold
1. Two calls are repeats only if every argument and every outside byte that they read matches.
2. What a call didn't really read never hides a repeat: an unused argument, its own scratch memory,
   a byte that it wrote first, or the byte next to one that it read.
3. A call that does input or output, itself or through a callee, is never recommended.
4. No step is saved twice. The overall total is the steps that lie inside at least one repeat, and
   `--overlook` counts each step once too, however many repeats and overlooked calls it lies inside.
5. An input is blamed for a near miss only if it changed, and nothing else that both calls read did.
6. Watching a longer run doesn't take ever more memory.
7. A wrong program gets a message with its line, and never crashes the command.
8. A function that never lets a scratch address affect what it does is never said to depend on one.
9. If forgetting hid a repeat or a near miss, the warning covers that function.
10. `try` gives the figures of real caches: a call inside a hit leaves no trace in any cache or any row.
11. `try` skips no step twice, and no input or output.
12. No cache exceeds its size, and rule 6 holds whichever functions are named.
13. `--overlook` changes nothing else in the report: no row is added or lost, and no advice changes.
14. A call is overlooked only if it had an earlier call's result, apart from counters, and of all that
    both read, only listed variables had changed.

## Other rules
- Only the calls that do input or output are ruled out. Their function's other calls can be repeats. But
  if such a call has a kept earlier call's inputs, in any order, its function is never recommended.
- A scratch address isn't an input, so calls from different depths can repeat.
- A call can repeat one that was made inside a repeat. A real cache would have skipped that one, so it
  may save much less than the overall total when scratch memory is lent from several depths.
- Summaries are kept within the budget, even if repeats are then missed.
- A call faults if those under way already take 1 GiB, even in a right program. Only `report` can
  raise that, by `--memory`.
- `try` may fault where `report` doesn't, since old entries that it keeps for nested calls count toward
  that 1 GiB.
- Any instruction that runs with an argument as an operand reads it, even if nothing uses the result.
  Passing it to a callee reads it only if the callee does.
- A call is seen to depend on a scratch address if equal inputs give different results or take
  different steps, or if a comparison for near misses finds no change in what both calls read. It isn't
  a repeat and adds nothing to `cache`, and its function is never recommended.
- The overall total counts every repeat, recommended or not, and takes nothing off for lookups.
- A call is *new* if it did no input or output, and no kept earlier call of its function had the same
  inputs. Both comparisons for near misses pass over repeats, so a call is only compared with an earlier
  new call.
- A new call is a near miss of the latest kept new call that matches it in all but one input.
- A new call is also compared with the latest kept new call of its function that read the same
  arguments, with the same values, or none. It's a near miss if the outside bytes that both read differ
  in just one variable, or just in the callers' scratch memory.
- If a scratch address makes a call without I/O read an earlier call's inputs in another order, it's no
  repeat, and the first comparison treats it as new.
- A call that both comparisons blame on one input counts once, with the first one's earlier call. A
  row's example comes from its first near miss.
- A call whose only input is one argument is never a near miss.
- A call that's a near miss of two earlier calls, for different inputs, is counted under both.
- A call in which just one variable changed is overlooked only if it differs in at most one counter,
  however many variables are listed.
- A row that's left out to stay within `--memory` adds nothing to `--overlook`'s figure. Variables that
  change together need no row.
- "There may be more" names a function just if one of its calls without input or output finished after
  earlier ones had been forgotten. That line and the one after it are left out if there's none to name.
- After a function's calls have been forgotten, its cache size counts a call again when it's seen again.
- Functions with no finished call aren't listed. Ties in the ranking go by name.
- Input is read only when the program asks for it, and `run` prints its output before it waits.
- An instruction that faults isn't counted as a step.
- A comment can hold any bytes, even ones that aren't UTF-8.
- In `try`, the order in which a call read or wrote memory doesn't matter.
- An entry that's replaced by a call with its inputs doesn't count as dropped.
- A miss that's too large to store can still make its function unsafe. One inside a hit can't.
- A size is decimal digits with no sign, and its `K` or `M` is a capital.
