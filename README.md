# Repeated Call Spotter

`spotter` runs a program on an invented machine, finds the functions that are called again with the
same effective inputs, and estimates what remembering their results would save. Build it with
`stet build -o tmp/spotter`, and try it on the laser cutter's path planner in examples/:

    $ tmp/spotter report examples/planner.asm -i examples/bracket.job --top 5
    The run took 5,092,112 steps and 148,538 finished calls.
    Remembering results would skip 4,843,314 steps (95.1%).

    Functions, by repeated work
    function         calls  repeats      steps  alone  in total  net saving      cache  advice
    distance        46,575   46,199  4,541,370  89.2%     33.6%   3,889,320   10.3 KiB  remember
    between         47,151   46,679  4,283,136  84.1%      0.0%   3,623,022   12.9 KiB  remember
    square_root     47,151   46,891  3,783,373  74.3%      0.3%   3,594,769    2.0 KiB  remember
    tour_length      2,025    1,258  3,039,818  59.7%     59.7%   2,740,118  221.7 KiB  remember
    outline_length      24       20     53,540   1.1%      1.1%      53,444       32 B  remember
    ... and 11 more, which --top can show

    Near misses, by the one input that changed
    function     spoiled by                         calls  steps each  same result  for example
    feed_rate    variable heat                         23       1,181           22  heat: 20 -> 21
    between      a caller's scratch                    95          41           60  scratch+0: 15 -> 14
    pierce_time  variable pierces, which it writes     23          95           23  pierces: 0 -> 1
    tour_length  variable tour                        766       2,450            0  tour+4: 1 -> 2
    reverse      variable tour, which it writes     1,014          35            0  tour+4: 1 -> 2
    ... and 3 more, which --top can show

So remembering `distance` alone would skip 89% of the run. `feed_rate` never repeats because `heat`
keeps changing, though that only once changed its answer.

`calls` shows each call's summary, with `_` for an argument that it didn't read. `run` just runs the
program, and is the only command that prints the program's own output.

    $ tmp/spotter calls distance examples/planner.asm -i examples/bracket.job | head -1
    distance(a=0, b=1) read word[centers]=1600 word[centers+8]=4700 word[centers+4]=2000 word[centers+12]=2600; returned 3157; 108 steps
    $ tmp/spotter run examples/planner.asm -i examples/bracket.job
    0 19 5 3 17 10 2 23 8 14 22 6 21 15 20 11 13 1 18 9 7 4 16 12
    19050 25760

Without `-i`, every command gives the program its standard input, as `-i -` does. A program that never
asks for input never waits for it.

`--max-steps N` stops a long run early. The exit code is 1 if the program faults, and the report
then covers the calls that had finished. It's 2 for a wrong option, file or line of source.

## Reading the report
A call's *inputs* are the arguments and the bytes outside its own scratch memory that it or its
callees read before writing them. It's a *repeat* if an earlier call of that function had the same
inputs and results, and neither did input or output. A *step* is one instruction.

| Column | Meaning |
|-|-|
| steps, alone | What remembering only this function would skip, and that as a share of the run |
| in total | The share that's inside no other repeat. This column adds up to the overall total |
| net saving | `steps`, less 2 steps on every lookup for each argument, word and result in the summary |
| cache | 4 bytes for each of those values, in each different call |
| advice | `remember` if the net saving is positive and the function is safe to remember |

A call is *new* if it did no input or output, and no kept earlier call of its function had the same inputs.
There are two comparisons for near misses. Both pass over repeats, so a call is only compared with an
earlier new call, even if a repeat that matches it came later.

A *near miss* is a new call that matches an earlier new call in every input but one: an argument, a
variable or its callers' scratch memory. The latest such call is the one that it's compared with.

An index or a flag also changes what else is read, so there's a second way to be a near miss. Each
new call is compared with the latest kept new call that read the same arguments, with the same values.
If the outside bytes that both read differ in just one variable, or just in the callers' scratch memory,
that input is blamed. Only that one earlier call is tried, and an argument that picks what else is read
is never blamed. A call that both ways blame on the same input counts once, by the first.

`same result` counts the near misses that returned and wrote what the earlier call did, so that the
change made no difference. One counter is overlooked: a word to which both calls added the same
amount. Those inputs are listed first.

The address of a call's scratch memory isn't an input. So if two calls that are compared did different
things, though nothing that both read had changed, the advice is `never: depends on a scratch address`.
So it is if a call does input or output though a kept earlier call had the same inputs, since a cache
would lose that input or output. A call with input or output is never kept itself, so this misses a leak
when that call comes first, or reads other things. A leak that no comparison shows may be missed, and the
function can then be wrongly recommended.

## What a spoiling variable costs
`heat` and `pierces` hardly ever change a result. `--overlook` says what being rid of them would gain, in
one more line, and changes nothing else in the report:

    $ tmp/spotter report examples/planner.asm -i examples/bracket.job --overlook heat,pierces | head -3
    The run took 5,092,112 steps and 148,538 finished calls.
    Remembering results would skip 4,843,314 steps (95.1%).
    Overlooking heat, pierces would make that 4,871,594 steps (95.7%).

The list has one or more different variables. The figure is the steps that lie inside a repeat or an
*overlooked* call. There are two ways for a call to be overlooked:
- A listed variable's row counts it under `same result`, even a row that `--top` hides.
- It's new, and listed variables changed together since the latest kept new call that read the same
  arguments, with the same values. The outside bytes that both read have to differ in two or more
  variables, all of them listed, and nowhere else. Both calls have to return and write the same, apart
  from any number of words to which both added the same amount. The call needn't be a near miss, and
  this adds no row.

Each step counts once. So the gain is less than the overlooked calls' sum if one of them holds a repeat,
lies inside a repeat or another overlooked call, or is overlooked for two reasons.

The figure misses a variable that's passed in as an argument, since it's then the argument that changed.
It also misses a result that alternates, as `v & 1` does, since that never equals the latest call's.

## Choosing caches
Each row of the report assumes that its function has the only cache, and an unlimited one, so the net
savings don't add up. `try` runs several caches together. Start with all that say `remember`:

    $ tmp/spotter try distance,between,square_root,tour_length,outline_length,corner,sine \
        examples/planner.asm -i examples/bracket.job
    The run took 5,092,112 steps and 148,538 finished calls.
    With these caches it would take 828,806 steps (16.3%).

    Caches
    function        lookups    hits    skipped  lookup cost  dropped       peak    worth
    distance         17,641  17,265  1,711,638      246,974        0   10.3 KiB   98,326
    between             472       0          0        6,608        0   12.9 KiB   -6,608
    square_root         472     212     13,706        1,888        0    2.0 KiB   11,818
    tour_length       2,025   1,258  3,039,818      299,700        0  221.7 KiB  315,462
    outline_length       24      20     53,540           96        0       32 B   21,044
    corner              192       0          0        2,304        0    4.5 KiB   -2,304
    sine                384     353      3,710        1,536        0      248 B    2,174

`worth` is how many more steps the run would take without that cache, with the others as given. Leave
out the one that's worth least and try again, one at a time, since that changes the others' worth. With
just `distance`, `tour_length` and `outline_length` left, the run still takes only 16.4%. Then give them
sizes that you can afford. `peak` is the most that each held.

    $ tmp/spotter try distance=2K,tour_length=1K,outline_length examples/planner.asm -i examples/bracket.job
    The run took 5,092,112 steps and 148,538 finished calls.
    With these caches it would take 1,090,272 steps (21.4%).

    Caches
    function        lookups    hits    skipped  lookup cost  dropped     peak      worth
    distance         23,299  21,650  2,125,866      326,186    1,576  2.0 KiB  1,799,680
    tour_length       2,025   1,012  2,448,416      299,700    1,010    888 B    194,352
    outline_length       24      20     53,540           96        0     32 B     53,444

Try your largest job too. With 120 holes, the first two of these are too small ever to be hit.

The list has 1 to 16 different functions. A size is in bytes, `K` or `M`, from 1 to 1024M, and is 1M if
it's omitted. Each cache starts empty.
- A call is a *hit* if, when it starts, its cache holds a call with the same inputs, results and steps.
  All its steps are skipped, so the calls inside it never happen.
- Each call that does happen and finishes is a *lookup*, and costs 2 steps for each value in its summary.
- A call with input or output is never a hit, and changes no entry.
- Any other call is a *miss*, and is stored when it returns, at 4 bytes a value, unless it's larger than
  the whole cache. It replaces any entry with its inputs, and the least recently stored or hit entries
  are *dropped* until it fits.
- If the cache held the inputs of a miss, or of a call with input or output, when that call started, the
  answer has the line `Unsafe: NAME depends on a scratch address.` This too misses a leak when the call
  with input or output comes first, or reads other things. The report can see leaks that this doesn't, so
  heed both.

## The machine
Values are 32-bit integers that wrap, and compare as signed. Memory is up to 64 MiB, little-endian,
and holds the variables and then each call's scratch memory. Calls nest up to 10,000 deep. A program
starts at `main`, has one statement on each line, and has comments after `#`.

| Statement | Meaning |
|-|-|
| `const n = 24` | A number, in decimal or as `0x18` |
| `var a[100]`, `var b = 1, 2` | 100 bytes of zeros, or two words. The name stands for the address |
| `fn f(a, b)` … `end` | A function, with up to 32 parameters, which it can't assign to |
| `scratch s[8]` | 8 bytes of zeros that last for one call. The name stands for the address |
| `x = a`, `x = a + b` | Also `- * / % & \| ^ << >>`. Any name that's assigned to is a register, which starts at 0 in each call |
| `x = word[a + b]`, `byte[a] = x` | A load or a store. A word is 4 bytes, at a multiple of 4 |
| `top:`, `goto top`, `if a < b goto top` | Also `== != <= > >=` |
| `x = f(a, b)`, `f(a, b)`, `return x` | A bare `return`, or reaching `end`, returns 0 |
| `x = input`, `output x` | One byte. `input` gives -1 at the end |

## Time and memory
On one core it watches the planner at about 100 million steps a second. With 200 holes, that's 4.5
billion steps in 38 seconds and 264 MiB. A program of tiny calls that never repeat is much slower, at
about 1.3 million calls a second. Each return takes time in proportion to the call's summary.

Earlier calls' summaries are kept within `--memory` MiB, 256 by default. Past that, the function that
holds the most starts afresh. If it then finishes another call without input or output, the report warns
that it may have more repeats or near misses. A forgotten call looks new when it's made again, so the next
line warns that its cache size, near misses and gain from `--overlook` may be too high, and that its advice
may be wrong. If only calls with input or output follow, there's no warning, though they can't then show
a leak.

Growing a table briefly takes more than the budget. Calls that are under way also take 16 bytes for each
outside word that they've touched, which isn't in it.
A call faults if those and their registers already take 1 GiB, or `--memory` if that's more.
Nor is the room to work on one summary: a call that reads all 64 MiB takes about 1.4 GiB in `report`,
and 2.5 GiB in `calls`.

Near misses are counted for up to 1,024 pairs of a function and an input for each MiB of `--memory`,
which can add half to it. Later pairs are left out, and the report says so.

`try` reads its input once, and runs the list and the list without each function side by side. With 120
holes, the three caches above take 6 seconds, against 5 for `report`, and all seven take 36. Its memory
goes by what the caches hold, and stops growing once they're full. Entries of 8 bytes take about 50 MiB
in one full 1M cache, and 4.4 GiB in 16 of them, since each is then in 16 lists. A cache that's exactly
full takes about as long as one that's a little larger.

It also keeps the entries that a named call under way may yet go back to, or be compared with. Past
twice a cache's size, they count toward the 1 GiB for calls under way. They're only counted now and
then, so the fault may come at twice that or more.

## What's proved, and what's tested
The proofs begin with what the machine reports of each call and access, and end with the figures
that the report is made from. They cover the runs that don't crash or hang. Each stage is proved by
itself. Handing a call from one stage to the next is only tested, and so is giving each stage the limits
and lists from the command line. That calls start and end in order is checked on every call.

Proved:
- **Summaries.** A summary has the arguments that the call read, the outside bytes that it or its
  callees read before writing them, those that they wrote, its result and nothing else. Folding a callee's
  summary into its caller's gives the same as going through every access one by one.
- **I/O.** A call is marked as doing I/O just if it or a callee did any. Such a call is never a
  repeat, and is never stored.
- **Passed arguments.** Passing an argument on counts as reading it just if the callee reads it. Which
  arguments an instruction reads is only tested.
- **Repeats.** A call is a repeat only if an earlier call of its function had the same whole summary.
  Earlier calls are found by a hash of their inputs. A call without I/O always is a repeat if the latest
  kept call with its hash had the same summary and steps. That like calls get the same hash and list
  their values in the same order, and that unlike ones seldom share a hash, is only tested.
- **Savings.** The overall total is exactly the number of steps that lie inside at least one repeat,
  and a function's `steps` is the same for its own repeats, even if the run stops early. The step numbers
  that the machine gives, and how `in total` is shared among functions, are only tested.
- **Advice.** A function is recommended just if it has repeats, not all of its calls did I/O, none was
  counted as depending on a scratch address, and it would skip more steps than its lookups cost. The
  lookups' cost is only tested.
- **Scratch addresses.** A call without I/O is seen to depend on one if the latest kept call with its hash
  had the same inputs, but other results or steps. A call with I/O is seen to if that call had the same
  inputs in the same order, and never unless it had the same inputs. Finding them in another order is only
  tested. A comparison for near misses sees a leak too, just if nothing that both calls read differed. That
  any of these findings reaches the advice is only tested.
- **Blame.** Comparing two calls blames an input just if both read some part of it and saw different
  things there, and nothing else that both read differed. These are only tested: finding the earlier call,
  that it's stored with one value for each word, which variable a byte belongs to, counting a call once,
  and the example that's shown.
- **Same result.** A near miss has the same result only if the earlier call returned the same value and
  made each of its writes, leaving aside words that the near miss read first. Those words, which include
  counters, are only tested. So is that equal results always count as the same.
- **Overlooking.** The figure is exactly the number of steps that lie inside at least one repeat or
  overlooked call, so it's never more than have run. Which calls are overlooked is proved in parts: the
  rows name just the inputs that counted a call under `same result`, and the figure takes it just if one
  of those is listed, or it's told that listed variables changed together. The check for that passes just
  if every change in what both calls read is in a listed variable, and their results are compared as
  under "Same result". These are only tested: joining the parts, finding the earlier call, that it's
  stored with one value for each word, whether a byte belongs to a listed variable, and that the rest of
  the report stays the same.
- **Forgetting.** The warning's list has just the functions that finished a call without I/O after they
  had been forgotten. Any other function's calls were each judged with none of its earlier ones dropped.
- **The budget.** By the command's own count, the stored summaries and the rows of near misses are within
  their limits after every call. That those limits match `--memory`, and the real memory, are only tested.
- **A cache in `try`.** A call is a hit just if it did no I/O, and its cache held an equal call when it
  started. Each lookup changes the entries and the row as "Choosing caches" says, and no cache exceeds
  its size. That like calls, or calls with the same inputs, are always recognized as such is only tested.
  Finding every hit, replacing an entry and the `Unsafe` line all rely on that.
- **Caches together.** After a hit, every cache and row is as it was when that call started, apart from
  its own lookup. The `skipped` column adds up to exactly the steps that lie inside at least one hit.
  `worth`, the second line's total and the real memory are only tested.

Everything else is only tested. That includes the assembler, the machine, the other columns and the
report's text.
- Random programs, which may read input, fault or be stopped, are compared with a plain interpreter
  that folds nothing. That covers every summary, how the run ends, the counts, the cache sizes, the
  near misses and `--overlook`. The savings are also compared with a real cache that skips calls, and the
  commands are also given their input a byte at a time.
- Random programs that leak a scratch address, which may decide whether they do I/O, are checked for
  which functions are ruled out.
- On both kinds, every figure of `try` is compared with plain caches that know the whole run beforehand.
- Drawn programs, damaged copies of the planner and arbitrary bytes go through all four commands.
  Each has to run, or get one message with its line.
- test/memory.sh measures the built command's peak memory on runs of several kinds, and again when
  they're ten times as long, and on a runaway recursion. It's skipped without GNU time.
- test/scale.sh limits each command's time on sources with 100,000 functions, and test/full.sh compares
  `try`'s time on exactly full caches with its time on larger ones.

Near misses are matched by 64-bit hashes, so a count there could very rarely be off. Two calls' step
counts are compared by their low 32 bits.
