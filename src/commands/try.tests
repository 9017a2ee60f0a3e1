// Checks the answers of `try`.
import server/scenarios { CommandResult }
import ./helpers { spotter }
import ./programs { beep }

// The sources that call it begin with this.
const slow = """
  fn slow(n)
  next:
    sum = sum + n
    i = i + 1
    if i < 10 goto next
    return sum
  end

  """

const nested = slow + """
  fn outer(n)
    x = slow(n)
    x = x + 1
    return x
  end
  fn main()
    outer(1)
    outer(2)
    outer(1)
    outer(2)
    outer(1)
    outer(2)
  end
  """

test "a cache's worth depends on the others" with scenarios {
  expected = """
    The run took 211 steps and 13 finished calls.
    With these caches it would take 107 steps (50.7%).

    Caches
    function  lookups  hits  skipped  lookup cost  dropped  peak  worth
    slow            2     0        0            8        0  16 B     -8
    outer           6     4      136           24        0  16 B      4

    """

  expect spotter("try slow,outer p.asm", nested) == CommandResult { stdout: expected }
}

test "a full cache drops its least recently used entry" with scenarios {
  source = """
    fn main()
      slow(1)
      slow(2)
      slow(1)
      slow(3)
      slow(1)
      slow(2)
    end
    """

  expected = """
    The run took 193 steps and 7 finished calls.
    With these caches it would take 155 steps (80.3%).

    Caches
    function  lookups  hits  skipped  lookup cost  dropped  peak  worth
    slow            6     2       62           24        2  16 B     38

    """

  expect spotter("try slow=16 p.asm", slow + source) == CommandResult { stdout: expected }
}

test "a call inside a hit doesn't push an entry out" with scenarios {
  source = """
    fn outer(n)
      x = slow(n)
      x = x + 1
      return x
    end
    fn main()
      outer(1)
      slow(2)
      outer(1)
      slow(2)
      slow(1)
    end
    """

  expected = """
    The run took 167 steps and 8 finished calls.
    With these caches it would take 126 steps (75.4%).

    Caches
    function  lookups  hits  skipped  lookup cost  dropped  peak  worth
    outer           2     1       34            8        0   8 B     61
    slow            4     1       31           16        2   8 B     15

    """

  expect spotter("try outer=1K,slow=8 p.asm", slow + source) == CommandResult { stdout: expected }
}

test "a recursive call is judged by what its cache held when it started" with scenarios {
  source = """
    fn fib(n)
      if n < 2 goto small
      a = n - 1
      a = fib(a)
      b = n - 2
      b = fib(b)
      a = a + b
      return a
    small:
      return n
    end
    fn main()
      fib(3)
      fib(3)
    end
    """

  expected = """
    The run took 43 steps and 11 finished calls.
    With these caches it would take 47 steps (109.3%).

    Caches
    function  lookups  hits  skipped  lookup cost  dropped  peak  worth
    fib             6     1       20           24        4   8 B     -4

    """

  expect spotter("try fib=8 p.asm", source) == CommandResult { stdout: expected }
}

test "try handles large calls, calls with I/O and a function that's never called" with scenarios {
  source = """
    var list = 1, 2, 3, 4, 5, 6
    fn total(bytes)
    next:
      if at >= bytes goto done
      x = word[list + at]
      sum = sum + x
      at = at + 4
      goto next
    done:
      return sum
    end
    fn show(c)
      if c == 0 goto done
      output c
    done:
    end
    fn unused()
    end
    fn main()
      total(0)
      total(4)
      total(24)
      total(4)
      total(16)
      total(16)
      show(65)
      show(65)
      show(0)
      show(0)
    end
    """

  expected = """
    The run took 113 steps and 11 finished calls.
    With these caches it would take 154 steps (136.3%).

    Caches
    function  lookups  hits  skipped  lookup cost  dropped  peak  worth
    total           6     2       29           56        2  24 B    -27
    show            4     1        2           16        0   8 B    -14
    unused          0     0        0            0        0   0 B      0

    """

  expect spotter("try total=24,show,unused p.asm", source) == CommandResult { stdout: expected }
}

test "try says which functions are unsafe" with scenarios {
  source = """
    fn where()
      scratch s[4]
      return s
    end
    fn deeper()
      scratch t[8]
      where()
      where()
    end
    fn main()
      where()
      deeper()
    end
    """

  expected = """
    The run took 9 steps and 5 finished calls.
    With these caches it would take 14 steps (155.6%).
    Unsafe: where depends on a scratch address.

    Caches
    function  lookups  hits  skipped  lookup cost  dropped  peak  worth
    where           3     1        1            6        0   4 B     -5

    """

  expect spotter("try where p.asm", source) == CommandResult { stdout: expected }
}

test "try says that a cache which would lose output is unsafe" with scenarios {
  expected = """
    The run took 416 steps and 6 finished calls.
    With these caches it would take 220 steps (52.9%).
    Unsafe: beep depends on a scratch address.

    Caches
    function  lookups  hits  skipped  lookup cost  dropped  peak  worth
    beep            4     2      204            8        0   4 B    196

    """

  expect spotter("try beep p.asm", beep) == CommandResult { stdout: expected }
}

test "try counts the finished calls inside one that faults" with scenarios {
  source = """
    fn job(d)
      slow(1)
      slow(1)
      x = 1 / d
    end
    fn main()
      job(1)
      job(1)
      job(0)
    end
    """

  expected = """
    The run stopped early, after 199 steps and 8 finished calls.
    With these caches it would take 64 steps (32.2%).

    Caches
    function  lookups  hits  skipped  lookup cost  dropped  peak  worth
    job             2     1       66            8        0   8 B      4
    slow            4     3       93           16        0   8 B     77

    """

  expect spotter("try job,slow p.asm", slow + source) == CommandResult {
    exit_code: 1,
    stdout: expected,
    stderr: "spotter: p.asm:11: division by zero\n",
  }
}

test "a wrong list is refused" with scenarios {
  (list, message) = each(
    ("slow=8,outer,slow", "slow is named twice"),
    ("slow,other", "there's no function other"),
    ("slow=0", "slow=0: a size is a whole number of bytes, K or M, from 1 to 1024M"),
  )

  expect spotter("try {list} p.asm", nested)
    == CommandResult { exit_code: 2, stderr: "spotter: {message}\n" }
}

test "try covers the calls before --max-steps" with scenarios {
  source = """
    fn slow(n)
    next:
      sum = sum + n
      i = i + 1
      if i < 10 goto next
      return sum
    end
    fn main()
    again:
      slow(1)
      goto again
    end
    """

  expected = """
    The run stopped early, after 120 steps and 3 finished calls.
    With these caches it would take 70 steps (58.3%).

    Caches
    function  lookups  hits  skipped  lookup cost  dropped  peak  worth
    slow            3     2       62           12        0   8 B     50

    """

  expect spotter("try slow=8 p.asm --max-steps 120", source) == CommandResult { stdout: expected }
}
