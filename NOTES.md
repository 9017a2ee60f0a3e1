# Notes

## Open questions about the spec
- **Is a function ruled out if only some of its calls do input or output?** The spec speaks of a
  call, so only those calls are left out. Its other calls can still be repeats.
- **What is a near miss?** The spec doesn't say. Here it's a call that matches an earlier one in all
  but one input: one argument, one variable, or its callers' scratch memory. So an index or a flag that
  changes what else is read is never blamed, since two inputs then differ. The alternative is to blame
  the first read at which two calls part ways, even though a later input may have changed too.
- **Is the address of a call's scratch memory an input?** Here it isn't, or calls from different depths
  wouldn't repeat. But a function that lets the address leak can then be recommended, though a cache
  would be wrong: if the address picks which variable it reads, or if the call that would have shown
  the leak was forgotten. The alternative is to count it as an input, which is safe but finds fewer
  repeats.
- **Can a call repeat one that was made inside a repeat?** Here it can. A real cache would have skipped
  that earlier call, so it may save much less than the overall total: half, in the worst case that was
  tried. This only arises when a function lends its scratch memory to a callee from more than one
  depth. The alternative is not to keep such calls, which understates the callee's own figure.
- **How small is small?** Live summaries fold away, but spotting a repeat needs the earlier call's
  summary. Those are kept within a budget that the user can set. Past it, repeats may be missed, and
  the report says so.
- **What if the calls under way won't fit?** They can't be forgotten, and a runaway recursion over an
  array could take all of the computer's memory. So a call faults if they already take 1 GiB, or
  `--memory` if that's more. That can stop a right program too, such as one that reads 64 KiB at each
  of 5,000 levels, and only `report` has the option.

## Rules that must always hold
1. Two calls are repeats only if every argument and every outside byte that they read matches.
2. What a call didn't really read never hides a repeat: an unused argument, its own scratch memory,
   a byte that it wrote first, or the byte next to one that it read.
3. A call that does input or output, itself or through a callee, is never recommended.
4. No step is saved twice. The overall total is the steps that lie inside at least one repeat.
5. An input is blamed for a near miss only if it alone differed from an earlier call.
6. Watching a longer run doesn't take ever more memory.
7. A wrong program gets a message with its line, and never crashes the command.

## Other rules
- Any instruction that runs with an argument as an operand reads it, even if nothing uses the result.
  Passing it to a callee reads it only if the callee does.
- If a scratch address is seen to leak, so that equal inputs give different results, take different
  steps or lead to another part of one variable, that call isn't a repeat and its function is never
  recommended.
- The overall total counts every repeat, recommended or not, and takes nothing off for lookups.
- A call whose only input is one argument is never a near miss.
- A call that's a near miss of two earlier calls, for different inputs, is counted under both.
- After a function's calls have been forgotten, its cache size counts a call again when it's seen again.
- Functions with no finished call aren't listed. Ties in the ranking go by name.
- Input is read only when the program asks for it, and `run` prints its output before it waits.
- An instruction that faults isn't counted as a step.
- A comment can hold any bytes, even ones that aren't UTF-8.
