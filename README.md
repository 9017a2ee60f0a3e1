# Repeated Call Spotter

`spotter` finds work that a program does more than once. It runs the program on a small invented machine,
and notes what each call really read and wrote. It then tells you which functions are called again with
the same inputs, how much remembering their results would save, and which changing input stops other
calls from repeating.

## A first report
examples/ has a laser cutter's path planner, and a job of 24 holes for it. Run these from the top folder:

    $ stet build -o tmp/spotter
    $ tmp/spotter report examples/planner.asm -i examples/bracket.job --top 5
    The run took 5,092,112 steps and 148,538 finished calls.
    Remembering results would skip 4,843,314 steps (95.1%).

    Functions, by repeated work
    function         calls  repeats      steps  alone  in total  net saving      cache  advice
    distance        46,575   46,199  4,541,370  89.2%     33.6%   3,889,320   10.3 KiB  remember
    between         47,151   46,679  4,283,136  84.1%      0.0%   3,623,022   12.9 KiB  remember
    square_root     47,151   46,891  3,783,373  74.3%      0.3%   3,594,769    2.0 KiB  remember
    tour_length      2,025    1,258  3,039,818  59.7%     59.7%   2,740,118  221.7 KiB  remember
    outline_length      24       20     53,540   1.1%      1.1%      53,444       32 B  remember
    ... and 11 more, which --top can show

    Near misses, by the one input that changed
    function     spoiled by                         calls  steps each  same result  for example
    feed_rate    variable heat                         23       1,181           22  heat: 20 -> 21
    between      a caller's scratch                    95          41           60  scratch+0: 15 -> 14
    pierce_time  variable pierces, which it writes     23          95           23  pierces: 0 -> 1
    tour_length  variable tour                        766       2,450            0  tour+4: 1 -> 2
    reverse      variable tour, which it writes     1,014          35            0  tour+4: 1 -> 2
    ... and 3 more, which --top can show

So remembering `distance` alone would skip 89% of the run. `feed_rate` never repeats because `heat`
keeps changing, though 22 times out of 23 that made no difference to its answer.

A *step* is one instruction. A call's *inputs* are the arguments, and the bytes outside its own scratch
memory, that it or its callees read before writing them. Its *summary* is its inputs, its writes and its
result. It's a *repeat* if an earlier call of that function had the same summary, and neither did input or
output (I/O).

| Column | Meaning |
|-|-|
| steps, alone | Remembering only this function would skip these steps, which are this share of the run |
| in total | This share is inside no other repeat, so the column adds up to the overall total |
| net saving | This is `steps`, less 2 steps on every lookup for each argument, word and result in the summary |
| cache | A cache would take 4 bytes for each of those values, in each different call |
| advice | It's `remember` if the net saving is positive and the function is safe to remember |

A *near miss* is a call that would have been a repeat but for one input: an argument, a variable or its
callers' scratch memory. `same result` counts those that still returned and wrote what the earlier call
did, apart from one *counter*, which is a word to which both calls added the same amount. Such inputs are
listed first, since they're the easiest to be rid of. NOTES.md says exactly which calls are compared.

The address of a call's scratch memory isn't an input. If a function is seen to let it affect what it
does, a cache would give wrong answers, so the advice is `never: depends on a scratch address`.

## What a spoiling variable costs
`--overlook` takes a list of different variables, and adds a line that says what being rid of them would
gain. Its figure counts the repeats, and also the calls in which only listed variables had changed and
the result was the same, apart from counters.

    $ tmp/spotter report examples/planner.asm -i examples/bracket.job --overlook heat,pierces | head -3
    The run took 5,092,112 steps and 148,538 finished calls.
    Remembering results would skip 4,843,314 steps (95.1%).
    Overlooking heat, pierces would make that 4,871,594 steps (95.7%).

## Choosing caches
Each row of the report assumes that its function has the only cache, and an unlimited one, so the net
savings don't add up. `try` runs from 1 to 16 different functions' caches together. A size is in bytes,
`K` or `M`, from 1 to 1024M, and is 1M if it's omitted.

    $ tmp/spotter try distance=2K,tour_length=1K,outline_length examples/planner.asm -i examples/bracket.job
    The run took 5,092,112 steps and 148,538 finished calls.
    With these caches it would take 1,090,272 steps (21.4%).

    Caches
    function        lookups    hits    skipped  lookup cost  dropped     peak      worth
    distance         23,299  21,650  2,125,866      326,186    1,576  2.0 KiB  1,799,680
    tour_length       2,025   1,012  2,448,416      299,700    1,010    888 B    194,352
    outline_length       24      20     53,540           96        0     32 B     53,444

`worth` is how many more steps the run would take without that cache, and `peak` is the most that it held.
Start with all that say `remember`. Leave out the one that's worth least and try again, one at a time,
since that changes the others' worth. Then give the rest sizes that you can afford. Try your largest job
too: with 120 holes, the first two caches above are too small ever to be hit.

Each cache starts empty. A call without I/O is a *hit* if, when it starts, its cache holds a call with the
same summary and steps. All its steps are skipped, so the calls inside it never happen. Any other call
without I/O is stored when it returns, unless it's larger than the whole cache. It replaces any entry with
its inputs, and the least recently stored or hit entries are *dropped* until it fits. Lookups and entries
cost what they do in the report. If a call had an entry's inputs and yet wasn't a hit, the answer has the
line `Unsafe: NAME depends on a scratch address.`

## Other commands and options
`calls` prints the summary of each call to one function, with `_` for an argument that it didn't read.
`run` just runs the program, and is the only command that prints the program's own output.

    $ tmp/spotter calls distance examples/planner.asm -i examples/bracket.job | head -1
    distance(a=0, b=1) read word[centers]=1600 word[centers+8]=4700 word[centers+4]=2000 word[centers+12]=2600; returned 3157; 108 steps
    $ tmp/spotter run examples/planner.asm -i examples/bracket.job
    0 19 5 3 17 10 2 23 8 14 22 6 21 15 20 11 13 1 18 9 7 4 16 12
    19050 25760

Without `-i`, every command gives the program its standard input, as `-i -` does. A program that never
asks for input never waits for it. `--max-steps N` stops a long run early, and `--help` after a command
lists its other options. An option that's given twice keeps its last value.

The exit code is 1 if the program faults, and the answer then covers the calls that had finished. It's 2
for a wrong option, file or line of source.

## The machine
Values are 32-bit integers that wrap, and compare as signed. Shifts take their count modulo 32, `>>` keeps
the sign, and `/` and `%` round toward zero. Memory is up to 64 MiB, little-endian, and holds the variables
and then each call's scratch memory. Calls nest up to 10,000 deep. A program starts at `main`, has one
statement on each line, and has comments after `#`.

| Statement | Meaning |
|-|-|
| `const n = 24` | A number, in decimal or as `0x18` |
| `var a[100]`, `var b = 1, 2` | 100 bytes of zeros, or two words. The name stands for the address |
| `fn f(a, b)` … `end` | A function, with up to 32 parameters, which it can't assign to |
| `scratch s[8]` | 8 bytes of zeros that last for one call. The name stands for the address |
| `x = a`, `x = a + b` | Also `- * / % & \| ^ << >>`. Any name that's assigned to is a register, which starts at 0 in each call |
| `x = word[a + b]`, `byte[a] = x` | A load or a store. A word is 4 bytes, at a multiple of 4 |
| `top:`, `goto top`, `if a < b goto top` | Also `== != <= > >=` |
| `x = f(a, b)`, `f(a, b)`, `return x` | A bare `return`, or reaching `end`, returns 0 |
| `x = input`, `output x` | One byte. `input` gives -1 at the end |

## Limits
### Where an answer can mislead
- A function that depends on a scratch address is only caught if two calls that are compared show it.
  It's missed if a call with I/O comes first or reads other things, and may then be wrongly recommended.
  The report can catch cases that `try` doesn't, so heed both.
- A running total passes for a counter, so `--overlook` can offer a gain that can't be had.
- `--overlook` misses a variable that's passed in as an argument, since it's then the argument that
  changed. It also misses a result that alternates, as `v & 1` does. An argument that picks what else is
  read is never blamed for a near miss.
- Earlier calls' summaries are kept within `--memory` MiB, 256 by default. Past that, the function that
  holds the most is *forgotten*, and starts afresh. If it then finishes a call without I/O, the report
  warns that there may be more to find, that its figures may be too high and that its advice may be wrong.
  If only calls with I/O follow, there's no warning, though one of them might have shown that it depends
  on a scratch address.
- Near misses are counted for up to 1,024 pairs of a function and an input for each MiB of `--memory`.
  Later pairs are left out, and the report says so.
- Near misses are matched by 64-bit hashes, so a count there could very rarely be off. The report
  compares two calls' step counts by their low 32 bits.

### Time and memory
These were measured on one core, and the larger jobs have randomly placed holes.

| Run | Steps | Time | Peak memory |
|-|-:|-:|-:|
| `report` on the planner, with 24 holes | 5 million | 0.03 s | 2 MiB |
| The same with 120 holes | 1 billion | 11 s | 262 MiB |
| The same with 200 holes | 3.7 billion | 26 s | 267 MiB |
| `try` with the three caches above, and 120 holes | 1 billion | 12 s | 1 MiB |
| The same with all seven that say `remember`, at 1M | 1 billion | 62 s | 28 MiB |
| `report` on 10 million tiny calls that never repeat | 40 million | 3.7 s | 267 MiB |

- Scratch memory takes time by its size, even if it's unused. 100,000 calls with 4 MiB each take 16 s.
- Deep recursion over an array is slow, since each return takes time by the size of its summary, and it
  can fill the budget that `--memory` sets. Summing 9,000 words recursively 20 times is a million steps,
  but takes 10 s, and its repeats are only found with a larger `--memory`.
- Peak memory can be twice `--memory`, as tables grow. With 120 holes, `--memory 32` took 66 MiB on one
  job and 72 MiB on another. The counts of near misses can add half to `--memory` too.
- Calls that are under way take 16 bytes for each outside word that they've touched, which isn't in the
  budget. A call faults, even in a right program, if those and their registers already take 1 GiB, or
  `report`'s `--memory` if that's more.
- Nor is the room to work on one summary in the budget. Calls that read all 64 MiB take about 1.3 GiB
  in `report`, and 2.5 GiB in `calls`.
- `try` runs the list and the list without each function side by side, so it reads its input once. Its
  memory stops growing once the caches are full. Entries of 8 bytes take about 50 MiB in one full 1M
  cache, and 4.4 GiB in 16 of them. An exactly full cache is about as quick as a larger one.
- `try` also keeps old entries while a named call that started with them is under way. Past twice a
  cache's size they count toward the 1 GiB, so it may fault where `report` doesn't. They're only counted
  now and then, so the fault may come at twice that or more.

## What's proved, and what's only tested
`stet prove` checks these for every run in which `spotter` itself doesn't crash or hang:
- **Summaries are exact.** Given the reads and writes that the machine reports, a summary has just the
  call's inputs, writes and result, including its callees'. Passing an argument on counts as reading it
  just if the callee reads it. Which arguments an instruction reads is only tested.
- **No repeat is invented.** A call is a repeat only if an earlier call of its function had the same
  summary. A call is never a repeat, and is never kept, if it or a callee did I/O.
- **A repeat isn't missed if its earlier call is found.** Each call looks up one earlier call, by a hash
  of its inputs. If that had the same summary and steps, and this one did no I/O, it's a repeat. If it had
  the same inputs in the same order, but this one did anything else, even I/O, it's seen to depend on a
  scratch address. That the hash leads to the right call is only tested.
- **No step is saved twice.** The overall total is exactly the steps that lie inside at least one repeat,
  even if the run stops early. The same holds for each function's `steps`, for `--overlook`'s figure with
  its overlooked calls, and for `try`'s `skipped` with its hits. The machine's count of steps, and how
  `in total` is shared among functions, are only tested.
- **Advice follows the figures.** A function is recommended just if it has repeats, not all of its calls
  did I/O, none was counted as depending on a scratch address, and it would skip more steps than its
  lookups cost. That cost is only tested.
- **Blame is fair.** When two calls are compared, an input is blamed just if a part of it that both read
  had changed, and nothing else that both read had. A scratch address is blamed just if nothing had.
  Choosing the earlier call and reading it back, which variable a byte belongs to, counting a call once
  and the example that's shown are only tested.
- **`same result` hides no other answer.** The earlier call returned the same value and made each of the
  near miss's writes, leaving aside words that the near miss read first. Those words, which include
  counters, are only tested. So is that equal results always count as the same.
- **A call is overlooked in just two ways.** Either a listed variable's row counts it under `same result`,
  or it passes the check for variables that changed together. The two halves of that check are proved as
  blame and `same result` are. Putting them together, and that the rest of the report stays the same, are
  only tested.
- **The warning about forgetting has the right functions.** They're just those that finished a call
  without I/O after being forgotten. Any other function's calls without I/O were judged with none of its
  earlier ones dropped.
- **What's kept stays within its budget,** by `spotter`'s own count of the summaries and the near misses.
  The real memory is only tested.
- **`try`'s caches follow "Choosing caches".** No cache exceeds its size, and the calls inside a hit leave
  no trace in any cache or row. That calls with the same inputs are always recognized is only tested, and
  finding every hit, replacing an entry and the `Unsafe` line rely on it. `worth` and the total on the
  second line are only tested.

Each of those is proved of one part of `spotter`. That the parts hand each other the right calls and
findings, and get the right limits and lists from the command line, is only tested. That calls start and
end in order is checked on every call.

Everything else is only tested too, including the assembler, the machine and all that's printed.
`stet test --scripts` runs these tests:
- Random programs are compared with a slow, plain interpreter and with plain caches, which share no logic
  with `spotter`. That covers the summaries, the counts, the savings, the near misses, `--overlook` and
  every figure of `try`. Some of the programs read input, fault, are stopped or depend on a scratch address.
- src/main.tests and src/commands/ check the commands' exact answers. They also give all four commands
  random, damaged and arbitrary sources, which have to run or get one message with its line.
- The scripts in test/ run the built command at the machine's limits, time it on huge sources and full
  caches, and check that a longer run takes no more memory. That last check needs GNU time.
