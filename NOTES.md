# Notes

## Open questions about the spec
- **Is a function ruled out if only some of its calls do input or output?** The spec speaks of a
  call, so only those calls are left out. Its other calls can still be repeats.
- **What is a near miss?** The spec doesn't say. Here it's a call that would have been a repeat but
  for one input: one argument, one variable, or its callers' scratch memory.
- **How small is small?** Live summaries fold away, but spotting a repeat needs the earlier call's
  summary. Those are kept within a budget that the user can set. Past it, repeats may be missed, and
  the report says so.
- **What if the calls under way won't fit?** They can't be forgotten, and a runaway recursion over an
  array could take all of the computer's memory. So a call faults if they already take 1 GiB, or
  `--memory` if that's more. That can stop a right program too, and only `report` has the option.

## Rules that must always hold
1. Two calls are repeats only if every argument and every outside byte that they read matches.
2. What a call didn't really read never hides a repeat: an unused argument, its own scratch memory,
   a byte that it wrote first, or the byte next to one that it read.
3. A call that does input or output, itself or through a callee, is never recommended.
4. No step is saved twice. The overall total is the steps that lie inside at least one repeat.
5. An input is blamed for a near miss only if it alone differed from an earlier call.
6. Watching a longer run doesn't take ever more memory.
7. A wrong program gets a message with its line, and never crashes the command.

## Other rules
- A call can repeat one that was made inside a repeat. A real cache would have skipped that earlier
  call, so it can save a little less than the estimate. This only arises when a function lends its
  scratch memory to a callee from more than one depth.
- Any instruction that runs with an argument as an operand reads it, even if nothing uses the result.
  Passing it to a callee reads it only if the callee does.
- The address of a call's scratch memory isn't an input. If it leaks, so that equal inputs give
  different results, take different steps or lead to another part of one variable, that call is neither
  a repeat nor a near miss, and its function is never recommended.
- The overall total counts every repeat, recommended or not, and takes nothing off for lookups.
- A call whose only input is one argument is never a near miss.
- A call that's a near miss of two earlier calls, for different inputs, is counted under both.
- After a function's calls have been forgotten, its cache size counts a call again when it's seen again.
- Functions with no finished call aren't listed. Ties in the ranking go by name.
- Input is read only when the program asks for it, and `run` prints its output before it waits.
- An instruction that faults isn't counted as a step.
- A comment can hold any bytes, even ones that aren't UTF-8.
