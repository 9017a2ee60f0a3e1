// Checks the answers of `report --overlook`.
import server/scenarios { CommandResult }
import /src/model { Hazard, random_sketch }
import ./helpers { spotter }

// It reads `heat`, but its result only changes when that reaches 23.
const feed = """
  fn feed()
    power = 10
    h = word[heat]
    if h < 23 goto search
    power = 8
  search:
    speed = speed + 1
    if speed < power goto search
    return speed
  end
  """

const warming = """
  const cuts = 5
  var heat = 20
  var spare = 0
  fn main()
  next:
    x = feed()
    x = feed()
    h = word[heat]
    h = h + 1
    word[heat] = h
    i = i + 1
    if i < cuts goto next
  end

  """
  + feed

test "--overlook adds the near misses with the same result" with scenarios {
  expected = """
    The run took 264 steps and 11 finished calls.
    Remembering results would skip 114 steps (43.2%).
    Overlooking heat would make that 183 steps (69.3%).

    Functions, by repeated work
    function  calls  repeats  steps  alone  in total  net saving  cache  advice
    feed         10        5    114  43.2%     43.2%          74   40 B  remember
    main          1        0      0   0.0%      0.0%           -      -  no repeats

    Near misses, by the one input that changed
    function  spoiled by     calls  steps each  same result  for example
    feed      variable heat      4          22            3  heat: 20 -> 21

    """

  expect spotter("report p.asm --overlook heat", warming) == CommandResult { stdout: expected }
}

test "--overlook counts just the listed variables, and shows them in the order given"
    with scenarios {
  source = """
    var heat = 20
    var pierces = 0
    var clock = 0
    fn main()
    next:
      x = feed()
      x = pierce()
      x = is_late()
      h = word[heat]
      h = h + 1
      word[heat] = h
      i = i + 1
      word[clock] = i
      if i < 3 goto next
    end
    fn pierce()
      n = word[pierces]
      n = n + 1
      word[pierces] = n
      return 95
    end
    fn is_late()
      t = word[clock]
      t = t / 100
      return t
    end

    """
    + feed

  expected = """
    The run took 121 steps and 10 finished calls.
    Remembering results would skip 0 steps (0.0%).
    Overlooking pierces, heat would make that 56 steps (46.3%).

    Functions, by repeated work
    function  calls  repeats  steps  alone  in total  net saving  cache  advice
    feed          3        0      0   0.0%      0.0%           -      -  no repeats
    is_late       3        0      0   0.0%      0.0%           -      -  no repeats
    main          1        0      0   0.0%      0.0%           -      -  no repeats
    pierce        3        0      0   0.0%      0.0%           -      -  no repeats

    Near misses, by the one input that changed
    function  spoiled by                         calls  steps each  same result  for example
    feed      variable heat                          2          24            2  heat: 20 -> 21
    pierce    variable pierces, which it writes      2           4            2  pierces: 0 -> 1
    is_late   variable clock                         2           3            2  clock: 0 -> 1

    """

  expect spotter("report p.asm --overlook pierces,heat", source)
    == CommandResult { stdout: expected }
}

test "--overlook has its line even if the variable spoils nothing" with scenarios {
  expected = """
    The run took 264 steps and 11 finished calls.
    Remembering results would skip 114 steps (43.2%).
    Overlooking spare would make that 114 steps (43.2%).

    Functions, by repeated work
    function  calls  repeats  steps  alone  in total  net saving  cache  advice
    feed         10        5    114  43.2%     43.2%          74   40 B  remember
    main          1        0      0   0.0%      0.0%           -      -  no repeats

    Near misses, by the one input that changed
    function  spoiled by     calls  steps each  same result  for example
    feed      variable heat      4          22            3  heat: 20 -> 21

    """

  expect spotter("report p.asm --overlook spare", warming) == CommandResult { stdout: expected }
}

test "--overlook counts a call whose listed counters change together" with scenarios {
  source = """
    var cuts = 0
    var pierces = 0
    fn pierce_time()
      n = word[cuts]
      n = n + 1
      word[cuts] = n
      n = word[pierces]
      n = n + 2
      word[pierces] = n
    next:
      i = i + 1
      if i < 20 goto next
      return 7
    end
    fn main()
    next:
      pierce_time()
      i = i + 1
      if i < 5 goto next
    end
    """

  expected = """
    The run took 251 steps and 6 finished calls.
    Remembering results would skip 0 steps (0.0%).
    Overlooking cuts, pierces would make that 188 steps (74.9%).

    Functions, by repeated work
    function     calls  repeats  steps  alone  in total  net saving  cache  advice
    main             1        0      0   0.0%      0.0%           -      -  no repeats
    pierce_time      5        0      0   0.0%      0.0%           -      -  no repeats

    """

  expect spotter("report p.asm --overlook cuts,pierces", source)
    == CommandResult { stdout: expected }
}

test "variables that change together need the same result, and all have to be listed"
    with scenarios {
  source = """
    var heat = 20
    var pierces = 0
    var clock = 0
    fn cool()
      h = word[heat]
      p = word[pierces]
      t = word[clock]
      return 1
    end
    fn is_worn()
      p = word[pierces]
      p = p / 100
      return p
    end
    fn main()
    next:
      feed()
      cool()
      is_worn()
      h = word[heat]
      h = h + 1
      word[heat] = h
      i = i + 1
      word[pierces] = i
      word[clock] = i
      if i < 5 goto next
    end

    """
    + feed.replace("fn feed()\n", "fn feed()\n  p = word[pierces]\n")

  expected = """
    The run took 205 steps and 16 finished calls.
    Remembering results would skip 0 steps (0.0%).
    Overlooking heat, pierces would make that 84 steps (41.0%).

    Functions, by repeated work
    function  calls  repeats  steps  alone  in total  net saving  cache  advice
    cool          5        0      0   0.0%      0.0%           -      -  no repeats
    feed          5        0      0   0.0%      0.0%           -      -  no repeats
    is_worn       5        0      0   0.0%      0.0%           -      -  no repeats
    main          1        0      0   0.0%      0.0%           -      -  no repeats

    Near misses, by the one input that changed
    function  spoiled by        calls  steps each  same result  for example
    is_worn   variable pierces      4           3            4  pierces: 0 -> 1

    """

  expect spotter("report p.asm --overlook heat,pierces", source)
    == CommandResult { stdout: expected }
}

// The last call is compared with the second, whose result it has, and not with the third.
test "a near miss passes over a repeat, to the latest new call" with scenarios {
  source = """
    var v[4]
    fn f()
      x = word[v]
      x = x & 1
      return x
    end
    fn main()
      word[v] = 1
      f()
      word[v] = 2
      f()
      word[v] = 1
      f()
      word[v] = 4
      f()
    end
    """

  expected = """
    The run took 21 steps and 5 finished calls.
    Remembering results would skip 3 steps (14.3%).
    Overlooking v would make that 6 steps (28.6%).

    Functions, by repeated work
    function  calls  repeats  steps  alone  in total  net saving  cache  advice
    f             4        1      3  14.3%     14.3%         -13   24 B  too little to gain
    main          1        0      0   0.0%      0.0%           -      -  no repeats

    Near misses, by the one input that changed
    function  spoiled by  calls  steps each  same result  for example
    f         variable v      2           3            1  v: 1 -> 2

    """

  expect spotter("report p.asm --overlook v", source) == CommandResult { stdout: expected }
}

test "--overlook counts the rows that --top hides" with scenarios {
  source = """
    var mode = 0
    var powers = 7, 7, 9, 9
    var heat = 20
    fn main()
    next:
      word[mode] = i
      x = rating()
      h = i - 10
      word[heat] = h
      x = feed()
      i = i + 1
      if i < 4 goto next
    end
    fn rating()
      at = word[mode]
      at = at * 4
      p = word[powers + at]
      return p
    end

    """
    + feed

  expected = """
    The run took 141 steps and 9 finished calls.
    Remembering results would skip 0 steps (0.0%).
    Overlooking mode would make that 8 steps (5.7%).

    Functions, by repeated work
    function  calls  repeats  steps  alone  in total  net saving  cache  advice
    feed          4        0      0   0.0%      0.0%           -      -  no repeats
    ... and 2 more, which --top can show

    Near misses, by the one input that changed
    function  spoiled by     calls  steps each  same result  for example
    feed      variable heat      3          24            3  heat: -10 -> -9
    ... and 1 more, which --top can show

    """

  expect spotter("report p.asm --overlook mode --top 1", source)
    == CommandResult { stdout: expected }
}

test "--overlook covers the calls before a fault, apart from those with I/O" with scenarios {
  source = """
    var heat = 20
    var speed_set = 0
    fn main()
    next:
      show()
      set_speed()
      x = feed()
      h = word[heat]
      h = h + 1
      word[heat] = h
      left = 22 - h
      x = 1 / left
      goto next
    end
    fn show()
      h = word[heat]
      output 46
    end
    fn set_speed()
      h = word[heat]
      word[speed_set] = h
    end

    """
    + feed

  expected = """
    The run stopped early, after 76 steps and 6 finished calls.
    Remembering results would skip 0 steps (0.0%).
    Overlooking heat would make that 24 steps (31.6%).

    Functions, by repeated work
    function   calls  repeats  steps  alone  in total  net saving  cache  advice
    feed           2        0      0   0.0%      0.0%           -      -  no repeats
    set_speed      2        0      0   0.0%      0.0%           -      -  no repeats
    show           2        0      0   0.0%      0.0%           -      -  never: does I/O

    Near misses, by the one input that changed
    function   spoiled by     calls  steps each  same result  for example
    feed       variable heat      1          24            1  heat: 20 -> 21
    set_speed  variable heat      1           3            0  heat: 20 -> 21

    """

  expect spotter("report p.asm --overlook heat", source) == CommandResult {
    exit_code: 1,
    stdout: expected,
    stderr: "spotter: p.asm:12: division by zero\n",
  }
}

test "--overlook covers the calls before --max-steps" with scenarios {
  expected = """
    The run stopped early, after 130 steps and 4 finished calls.
    Remembering results would skip 48 steps (36.9%).
    Overlooking heat would make that 72 steps (55.4%).

    Functions, by repeated work
    function  calls  repeats  steps  alone  in total  net saving  cache  advice
    feed          4        2     48  36.9%     36.9%          32   16 B  remember

    Near misses, by the one input that changed
    function  spoiled by     calls  steps each  same result  for example
    feed      variable heat      1          24            1  heat: 20 -> 21

    """

  expect spotter("report p.asm --overlook heat --max-steps 130", warming)
    == CommandResult { stdout: expected }
}

test "a wrong list of variables is refused before anything runs" with scenarios {
  (list, message) = each(
    ("heat,cuts", "there's no variable cuts"),
    ("feed", "there's no variable feed"),
    ("spare,heat,spare", "spare is named twice"),
    ("", "a variable's name is missing from the list"),
    (",heat", "a variable's name is missing from the list"),
    ("heat,", "a variable's name is missing from the list"),
    ("heat,,spare", "a variable's name is missing from the list"),
  )

  expect spotter("report p.asm -i missing --overlook={list}", warming)
    == CommandResult { exit_code: 2, stderr: "spotter: {message}\n" }
}

test "--overlook adds a third line to a random program's report, and that's all" (seed: u64)
    with scenarios {
  sketch = random_sketch(seed, each(Hazard.all))
  command = "report p.asm -i job --max-steps {sketch.max_steps}"
  answer = spotter("{command} --overlook v2,v0", sketch.source(), sketch.input)
  var lines = answer.stdout.split('\n').list()
  expect lines.remove(2).starts_with("Overlooking v2, v0 would make that ")
  expect CommandResult { ..answer, stdout: lines.join("\n") }
    == spotter(command, sketch.source(), sketch.input)
}

test "a running total passes for a counter, and a second --overlook replaces the first"
    with scenarios {
  source = """
    var spare = 0
    var total = 0
    fn add()
      x = word[total]
      x = x + 5
      word[total] = x
    end
    fn main()
    next:
      add()
      i = i + 1
      if i < 10 goto next
      x = word[total]
      output x
    end
    """

  expected = """
    The run took 73 steps and 11 finished calls.
    Remembering results would skip 0 steps (0.0%).
    Overlooking total would make that 36 steps (49.3%).

    Functions, by repeated work
    function  calls  repeats  steps  alone  in total  net saving  cache  advice
    add          10        0      0   0.0%      0.0%           -      -  no repeats
    main          1        0      0   0.0%      0.0%           -      -  never: does I/O

    Near misses, by the one input that changed
    function  spoiled by                       calls  steps each  same result  for example
    add       variable total, which it writes      9           4            9  total: 0 -> 5

    """

  expect spotter("report p.asm --overlook spare --overlook total", source)
    == CommandResult { stdout: expected }
}
