# Reviews

## 2027-01-08, a second look after `--overlook`
One bug was found, in `try`'s speed, and no wrong figure. The earlier review's bug and gaps still stand.
In the programs below, `;` stands for a new line. Each time is from one run, some beside other jobs.

### What was tried
- 222,000 random programs against a new, separate model. They had leaked and lent scratch addresses,
  bytes mixed with words, and up to 32 parameters, but no loops or recursion. All of these agreed: the
  lines of `calls`, `report`'s repeats, `cache` and `in total`, and `try`'s columns and `Unsafe` lines,
  with caches of 3 to 1,000 bytes. Equal inputs with different results or steps always gave `never`.
- `try` with a cache that's exactly full, and with a long run after a recursion 9,000 deep.
- The planner with 120 holes under `--memory` from 1 to 2048, and README.md's chosen three caches.
- Real memory while 60 functions are forgotten in turn, for up to 4.9 billion steps. It levels off.
- Input from a late or slow FIFO, a non-blocking pipe, a closed stdin, a folder and a 500 MB pipe. Odd
  file names, names like `help` and `none`, the largest option values, and odd numbers and arithmetic.

### Bug: `try` takes minutes when a cache is just large enough for the calls that keep hitting it
    const n = 2097152
    fn g(a); return a; end
    fn f(); g(-1); end
    fn main(); f()
    a:; g(i); i = i + 1; if i < n goto a
    b:; g(j); f(); j = j + 1; if j < n goto b
    end

Run `try f,g=16M`. The run has 25 million steps, and the loop's calls of `g` fill its cache exactly.
- **Right:** an answer in a few seconds. `try f,g=15M` takes 3.4 s, `try f,g=17M` takes 3.6 s with the
  same hits as 16M, and `report` takes 1.2 s. No summary has more than two values, and `try` is there
  for finding the smallest size that does the job.
- **Seen:** 425 s. With `n` at 131072, 262144 and 524288, and sizes of 1M, 2M and 4M, it takes 1.7, 7
  and 24 s, so the time grows about as the square of the size.
- The default size shows it too. With `n` at 131072 and loop `b` run 100 times, `try f,g` takes 206 s,
  against 17 s for `try f,g=1025K`. So the sizes that show it are few.

### Gaps for the owner to decide
These follow the written rules, but could mislead or hold up a user.

1. **Forgetting can make figures much too high, though the warning only says "There may be more".** A
   function of 102 steps reads `v` and returns 7. It's called a million times, while `v` goes round
   40,000 values. `--overlook v` shows 91.5% becoming 95.3%, with 39,999 near misses. Under `--memory 1`
   it shows 0.0% becoming 95.3%, with 999,954, so being rid of `v` looks 25 times as valuable. On the
   planner with 120 holes, `--memory 1` also gives `distance` a `cache` of 1.6 MiB, for 263 KiB.
2. **A running total passes for a counter.** `fn f(); x = word[v]; x = x + 5; word[v] = x; end` is called
   100 times, and `main` then prints `v`. 99 calls have the `same result`, and `--overlook v` offers
   56.3%, though the output depends on every one of them.
3. **A job on standard input is silently ignored without `-i -`,** which README.md doesn't mention.
   `report planner.asm < bracket.job` exits with 0, and says that the run took 63 steps with no repeats.
4. **Scratch memory takes time even if it's unused.** A million calls that each use one word of
   `scratch b[4194304]` are 7 million steps, but take 45 s in `run` or `report`.
5. **The peak memory can be twice `--memory`.** The planner with 120 holes took 66 MiB under
   `--memory 32`, and the 60 functions took 136 MiB under 64. README.md says only "briefly takes more".
6. **README.md doesn't say how shifts and division work.** `1 << 32` is 1, `-8 >> 1` is -4, and
   `-7 % 2` is -1.

## 2027-01-07, after `--overlook`
One small bug was found. In the programs below, `;` stands for a new line.

### What was tried
- 73,000 random programs against a separate model of README.md's and NOTES.md's rules. They had
  recursion, lent scratch memory, byte counters, I/O, faults and `--max-steps`. The totals, repeats, net
  savings, near misses, `--overlook` and `try`'s counts and `worth` all agreed. That model passes over
  repeats as the program does, so it doesn't show the bug below.
- Wrong `--overlook` lists, a list of 15,001 variables out of 100,000, calls 10,000 deep and one more, a
  call that reads all 64 MiB, and the planner with 200 holes.
- Sources that are empty, cut short, linked, piped, or have CR LF or a byte-order mark. Also the planner
  piped into itself, and a full disk.
- The planner with `heat` and `pierces` really held still. It skips 95.7%, as `--overlook` says.

### Bug: a near miss isn't compared with the latest matching call if that was a repeat
    var v[4]
    fn f(); x = word[v]; x = x & 1; return x; end
    fn main(); word[v] = 1; f(); word[v] = 2; f(); word[v] = 1; f(); word[v] = 4; f(); end

Run `report --overlook v`. The calls return 1, 0, 1 and 0.
- **Right:** `same result` is 0, and the third line has 3 steps (14.3%). README.md says that a near miss
  is compared with the latest earlier call that matches in every input but one. For the fourth call
  that's the third, which returned something else.
- **Seen:** `same result` is 1, and the line has 6 steps (28.6%). With 3 in place of 4 it errs the other
  way, and says 3 steps for 6.

It may be README.md that should change. The owner chose to pass over repeats in the *second* comparison,
and NOTES.md's "latest such call" can be read either way.

### Gaps for the owner to decide
These follow the written rules, but could mislead or hold up a user.

1. **`--overlook` can show no gain where there's a large one, with no warning.** In each case below, a
   function of about 1,000 steps is called 100 times. The line says 0 steps (0.0%), yet with the
   variables held still, `report` skips over 98%.
   - Two listed variables change together: the function adds 1 to `a` and to `b`, and returns 7. No near
     miss is shown either. README.md names this one. If the planner's `feed_rate` also reads `pierces`,
     the gain shown for `heat,pierces` falls from 28,280 steps to 2,185.
   - A caller that does I/O reads the variable, and passes it to the function as an argument.
   - The result alternates, as `v & 1` does, so it never equals the latest call's.
2. **A function that leaks a scratch address can still be recommended.**
   - The address decides whether it prints: `fn f(); scratch s[4]; l:; i = i + 1; if i < 50 goto l;
     if s == 0 goto d; output 65; d:; end`, called three times from `main` and once from a function with
     scratch memory. The advice is `remember, except 1 call with I/O`, and `try` doesn't say `Unsafe`.
     All four calls have the same inputs, so a cache keyed on them would lose the output.
   - The call that would show it was forgotten. One function went from `never: depends on a scratch
     address` to `remember` under `--memory 1`. The warning only says "There may be more".
3. **Deep recursion over an array takes minutes, and its repeats are missed.** Summing 9,000 words
   recursively 400 times is 21.6 million steps. `run` takes 0.1 s. `report` took 136 s and found no
   repeat, with the warning, though 399 of the sums are repeats. With 20 sums, `--memory 1024` finds
   them, but still takes 5 s for a million steps.
