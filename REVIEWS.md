# Reviews

## 2027-01-07, after `--overlook`
One small bug was found. In the programs below, `;` stands for a new line.

### What was tried
- 73,000 random programs against a separate model of README.md's and NOTES.md's rules. They had
  recursion, lent scratch memory, byte counters, I/O, faults and `--max-steps`. The totals, repeats, net
  savings, near misses, `--overlook` and `try`'s counts and `worth` all agreed. That model passes over
  repeats as the program does, so it doesn't show the bug below.
- Wrong `--overlook` lists, a list of 15,001 variables out of 100,000, calls 10,000 deep and one more, a
  call that reads all 64 MiB, and the planner with 200 holes.
- Sources that are empty, cut short, linked, piped, or have CR LF or a byte-order mark. Also the planner
  piped into itself, and a full disk.
- The planner with `heat` and `pierces` really held still. It skips 95.7%, as `--overlook` says.

### Bug: a near miss isn't compared with the latest matching call if that was a repeat
    var v[4]
    fn f(); x = word[v]; x = x & 1; return x; end
    fn main(); word[v] = 1; f(); word[v] = 2; f(); word[v] = 1; f(); word[v] = 4; f(); end

Run `report --overlook v`. The calls return 1, 0, 1 and 0.
- **Right:** `same result` is 0, and the third line has 3 steps (14.3%). README.md says that a near miss
  is compared with the latest earlier call that matches in every input but one. For the fourth call
  that's the third, which returned something else.
- **Seen:** `same result` is 1, and the line has 6 steps (28.6%). With 3 in place of 4 it errs the other
  way, and says 3 steps for 6.

It may be README.md that should change. The owner chose to pass over repeats in the *second* comparison,
and NOTES.md's "latest such call" can be read either way.

### Gaps for the owner to decide
These follow the written rules, but could mislead or hold up a user.

1. **`--overlook` can show no gain where there's a large one, with no warning.** In each case below, a
   function of about 1,000 steps is called 100 times. The line says 0 steps (0.0%), yet with the
   variables held still, `report` skips over 98%.
   - Two listed variables change together: the function adds 1 to `a` and to `b`, and returns 7. No near
     miss is shown either. README.md names this one. If the planner's `feed_rate` also reads `pierces`,
     the gain shown for `heat,pierces` falls from 28,280 steps to 2,185.
   - A caller that does I/O reads the variable, and passes it to the function as an argument.
   - The result alternates, as `v & 1` does, so it never equals the latest call's.
2. **A function that leaks a scratch address can still be recommended.**
   - The address decides whether it prints: `fn f(); scratch s[4]; l:; i = i + 1; if i < 50 goto l;
     if s == 0 goto d; output 65; d:; end`, called three times from `main` and once from a function with
     scratch memory. The advice is `remember, except 1 call with I/O`, and `try` doesn't say `Unsafe`.
     All four calls have the same inputs, so a cache keyed on them would lose the output.
   - The call that would show it was forgotten. One function went from `never: depends on a scratch
     address` to `remember` under `--memory 1`. The warning only says "There may be more".
3. **Deep recursion over an array takes minutes, and its repeats are missed.** Summing 9,000 words
   recursively 400 times is 21.6 million steps. `run` takes 0.1 s. `report` took 136 s and found no
   repeat, with the warning, though 399 of the sums are repeats. With 20 sums, `--memory 1024` finds
   them, but still takes 5 s for a million steps.
