// Checks the answers of `report`: its ranking, advice, near misses and warnings.
import server/scenarios { CommandResult }
import ./helpers { spotter }
import ./programs { beep, faulty, squares }

test "report ranks the functions" with scenarios {
  expected = """
    The run took 1,865 steps and 372 finished calls.
    Remembering results would skip 1,070 steps (57.4%).

    Functions, by repeated work
    function  calls  repeats  steps  alone  in total  net saving    cache  advice
    square        5        2  1,004  53.8%     53.8%         984      8 B  remember, except 2 calls with I/O
    plus        366      233    466  25.0%      3.5%      -1,730  1.6 KiB  too little to gain
    main          1        0      0   0.0%      0.0%           -        -  never: does I/O

    Near misses, by the one input that changed
    function  spoiled by  calls  steps each  same result  for example
    plus      argument a    131           2            0  0 -> 100
    plus      argument b      1           2            0  100 -> 33

    """

  expect spotter("report p.asm -i -", squares, input: "dd!d!") == CommandResult { stdout: expected }
}

test "a report says when it covers only a part" with scenarios {
  expect spotter("report p.asm -i job --top 1", squares, job: "hello").stdout
    .contains("... and 2 more")
  expect spotter("report p.asm -i job --max-steps 10", squares, job: "hello").stdout
    .starts_with("The run stopped early, after 10 steps and 1 finished call.")
  expect spotter("report p.asm", faulty) == CommandResult {
    exit_code: 1,
    stdout: "The run stopped early, after 1 step and 0 finished calls.\n"
      + "Remembering results would skip 0 steps (0.0%).\n",
    stderr: "spotter: p.asm:3: division by zero\n",
  }
}

test "an index into a table is blamed" with scenarios {
  source = """
    var heat = 0
    var powers = 90, 90, 90, 80
    fn feed_rate()
      at = word[heat]
      at = at * 4
      power = word[powers + at]
      return power
    end
    fn main()
    next:
      word[heat] = i
      feed_rate()
      i = i + 1
      if i < 4 goto next
    end
    """

  expected = """
    The run took 33 steps and 5 finished calls.
    Remembering results would skip 0 steps (0.0%).

    Functions, by repeated work
    function   calls  repeats  steps  alone  in total  net saving  cache  advice
    feed_rate      4        0      0   0.0%      0.0%           -      -  no repeats
    main           1        0      0   0.0%      0.0%           -      -  no repeats

    Near misses, by the one input that changed
    function   spoiled by     calls  steps each  same result  for example
    feed_rate  variable heat      3           4            2  heat: 0 -> 1

    """

  expect spotter("report p.asm", source) == CommandResult { stdout: expected }
}

test "a flag is blamed once for each call, among calls with the same arguments" with scenarios {
  source = """
    var hot = 0
    var cool_power = 90
    var hot_power = 80
    fn speed(depth)
      flag = word[hot]
      if flag != 0 goto warm
      power = word[cool_power]
      goto done
    warm:
      power = word[hot_power]
    done:
      power = power / depth
      return power
    end
    fn main()
      speed(2)
      speed(50)
      word[hot] = 1
      speed(2)
      speed(50)
      word[hot] = 2
      speed(2)
    end
    """

  expected = """
    The run took 35 steps and 6 finished calls.
    Remembering results would skip 0 steps (0.0%).

    Functions, by repeated work
    function  calls  repeats  steps  alone  in total  net saving  cache  advice
    main          1        0      0   0.0%      0.0%           -      -  no repeats
    speed         5        0      0   0.0%      0.0%           -      -  no repeats

    Near misses, by the one input that changed
    function  spoiled by      calls  steps each  same result  for example
    speed     variable hot        3           5            2  hot: 0 -> 1
    speed     argument depth      2           5            0  2 -> 50

    """

  expect spotter("report p.asm", source) == CommandResult { stdout: expected }
}

test "a call is compared with neither a repeat nor a call with I/O" with scenarios {
  source = """
    var heat = 0
    var powers = 90, 80, 0, 80
    fn feed_rate()
      at = word[heat]
      at = at * 4
      power = word[powers + at]
      if power != 0 goto done
      output 33
    done:
      return power
    end
    fn main()
      feed_rate()
      word[heat] = 1
      feed_rate()
      word[heat] = 0
      feed_rate()
      word[heat] = 2
      feed_rate()
      word[heat] = 3
      feed_rate()
    end
    """

  expected = """
    The run took 36 steps and 6 finished calls.
    Remembering results would skip 5 steps (13.9%).

    Functions, by repeated work
    function   calls  repeats  steps  alone  in total  net saving  cache  advice
    feed_rate      5        1      5  13.9%     13.9%         -25   36 B  too little to gain
    main           1        0      0   0.0%      0.0%           -      -  never: does I/O

    Near misses, by the one input that changed
    function   spoiled by     calls  steps each  same result  for example
    feed_rate  variable heat      2           5            1  heat: 0 -> 1

    """

  expect spotter("report p.asm", source) == CommandResult { stdout: expected }
}

test "an index isn't blamed if it's an argument, or if another input changed too" with scenarios {
  source = """
    var heat = 0
    var depth = 2
    var powers = 90, 80
    fn speed()
      at = word[heat]
      power = power_at(at)
      d = word[depth]
      power = power / d
      return power
    end
    fn power_at(index)
      at = index * 4
      power = word[powers + at]
      return power
    end
    fn main()
      speed()
      word[heat] = 1
      word[depth] = 3
      speed()
    end
    """

  expected = """
    The run took 21 steps and 5 finished calls.
    Remembering results would skip 0 steps (0.0%).

    Functions, by repeated work
    function  calls  repeats  steps  alone  in total  net saving  cache  advice
    main          1        0      0   0.0%      0.0%           -      -  no repeats
    power_at      2        0      0   0.0%      0.0%           -      -  no repeats
    speed         2        0      0   0.0%      0.0%           -      -  no repeats

    """

  expect spotter("report p.asm", source) == CommandResult { stdout: expected }
}

test "a function whose scratch address picks a variable isn't recommended" with scenarios {
  source = """
    var a = 1
    var b = 2
    fn pick()
      scratch s[4]
    top:
      i = i + 1
      if i < 50 goto top
      t = s & 4
      x = word[a + t]
      return x
    end
    fn deep()
      scratch s[4]
      x = pick()
      return x
    end
    fn main()
      x = pick()
      output x
      x = pick()
      output x
      x = deep()
      output x
    end
    """

  expected = """
    The run took 318 steps and 5 finished calls.
    Remembering results would skip 103 steps (32.4%).

    Functions, by repeated work
    function  calls  repeats  steps  alone  in total  net saving  cache  advice
    pick          3        1    103  32.4%     32.4%          91    8 B  never: depends on a scratch address
    deep          1        0      0   0.0%      0.0%           -      -  no repeats
    main          1        0      0   0.0%      0.0%           -      -  never: does I/O

    """

  expect spotter("report p.asm", source) == CommandResult { stdout: expected }
}

test "a function whose scratch address decides whether it prints isn't recommended" with scenarios {
  expected = """
    The run took 416 steps and 6 finished calls.
    Remembering results would skip 204 steps (49.0%).

    Functions, by repeated work
    function  calls  repeats  steps  alone  in total  net saving  cache  advice
    beep          4        2    204  49.0%     49.0%         196    4 B  never: depends on a scratch address
    deeper        1        0      0   0.0%      0.0%           -      -  never: does I/O
    main          1        0      0   0.0%      0.0%           -      -  never: does I/O

    """

  expect spotter("report p.asm", beep) == CommandResult { stdout: expected }
}

test "a function whose inputs decide whether it prints is still recommended" with scenarios {
  source = """
    var loud = 0
    fn note(n)
      scratch s[4]
      word[s] = n
    wait:
      i = i + 1
      if i < 50 goto wait
      x = word[loud]
      if x == 0 goto done
      output n
    done:
    end
    fn deeper()
      scratch t[4]
      note(65)
    end
    fn main()
      note(65)
      note(65)
      deeper()
      word[loud] = 1
      note(65)
      deeper()
    end
    """

  expected = """
    The run took 533 steps and 8 finished calls.
    Remembering results would skip 208 steps (39.0%).

    Functions, by repeated work
    function  calls  repeats  steps  alone  in total  net saving  cache  advice
    note          5        2    208  39.0%     39.0%         178   12 B  remember, except 2 calls with I/O
    deeper        2        0      0   0.0%      0.0%           -      -  no repeats
    main          1        0      0   0.0%      0.0%           -      -  never: does I/O

    """

  expect spotter("report p.asm", source) == CommandResult { stdout: expected }
}

test "there's no warning if nothing is called after it's forgotten" with scenarios {
  source = """
    var sheet[2000000]
    fn clear()
    next:
      word[sheet + at] = at
      at = at + 4
      if at < 2000000 goto next
    end
    fn kerf()
      return 2
    end
    fn main()
      kerf()
      kerf()
      clear()
    end
    """

  expected = """
    The run took 1,500,007 steps and 4 finished calls.
    Remembering results would skip 1 step (0.0%).

    Functions, by repeated work
    function  calls  repeats  steps  alone  in total  net saving  cache  advice
    kerf          2        1      1   0.0%      0.0%          -3    4 B  too little to gain
    clear         1        0      0   0.0%      0.0%           -      -  no repeats
    main          1        0      0   0.0%      0.0%           -      -  no repeats

    """

  expect spotter("report p.asm --memory 1", source) == CommandResult { stdout: expected }
}

test "the warning names only what is called after it's forgotten" with scenarios {
  source = """
    var sheet[2000000]
    fn clear()
    next:
      word[sheet + at] = at
      at = at + 4
      if at < 2000000 goto next
    end
    fn kerf()
      return 2
    end
    fn main()
      kerf()
      kerf()
      clear()
      clear()
    end
    """

  expected = """
    The run took 3,000,009 steps and 5 finished calls.
    Remembering results would skip 1 step (0.0%).
    There may be more: earlier calls of clear were forgotten to stay within --memory.
    Their cache sizes, near misses and gains from --overlook may be too high, and their advice may be wrong.

    Functions, by repeated work
    function  calls  repeats  steps  alone  in total  net saving  cache  advice
    kerf          2        1      1   0.0%      0.0%          -3    4 B  too little to gain
    clear         2        0      0   0.0%      0.0%           -      -  no repeats
    main          1        0      0   0.0%      0.0%           -      -  no repeats

    """

  expect spotter("report p.asm --memory 1", source) == CommandResult { stdout: expected }
  overlooked =
    expected.replace("There may", "Overlooking sheet would make that 1 step (0.0%).\nThere may")
  expect spotter("report p.asm --memory 1 --overlook sheet", source)
    == CommandResult { stdout: overlooked }
}

test "a caller's scratch is blamed only for the words that were read" with scenarios {
  source = """
    fn is_big(p)
      x = word[p + 4]
      x = x / 100
      return x
    end
    fn main()
      scratch s[8]
      word[s + 4] = 7
      is_big(s)
      word[s] = 1
      is_big(s)
      word[s + 4] = 8
      is_big(s)
      word[s + 4] = 300
      is_big(s)
    end
    """

  expected = """
    The run took 21 steps and 5 finished calls.
    Remembering results would skip 3 steps (14.3%).

    Functions, by repeated work
    function  calls  repeats  steps  alone  in total  net saving  cache  advice
    is_big        4        1      3  14.3%     14.3%         -21   36 B  too little to gain
    main          1        0      0   0.0%      0.0%           -      -  no repeats

    Near misses, by the one input that changed
    function  spoiled by          calls  steps each  same result  for example
    is_big    a caller's scratch      2           3            1  scratch+4: 7 -> 8

    """

  expect spotter("report p.asm", source) == CommandResult { stdout: expected }
}

// The second scan would have shown that it depends on a scratch address. README.md gives this
// limit.
test "there's no warning if only calls with I/O follow the forgetting" with scenarios {
  source = """
    var sheet[2000000]
    fn scan()
      scratch s[4]
    next:
      x = word[sheet + at]
      at = at + 4
      if at < 2000000 goto next
      if s == 2000000 goto done
      output 65
    done:
    end
    fn deeper()
      scratch t[4]
      scan()
    end
    fn main()
      scan()
      deeper()
    end
    """

  expected = """
    The run took 3,000,010 steps and 4 finished calls.
    Remembering results would skip 0 steps (0.0%).

    Functions, by repeated work
    function  calls  repeats  steps  alone  in total  net saving  cache  advice
    deeper        1        0      0   0.0%      0.0%           -      -  never: does I/O
    main          1        0      0   0.0%      0.0%           -      -  never: does I/O
    scan          2        0      0   0.0%      0.0%           -      -  no repeats

    """

  expect spotter("report p.asm --memory 1", source) == CommandResult { stdout: expected }
}
