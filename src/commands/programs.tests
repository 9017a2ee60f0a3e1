// The programs that tests in more than one file run.

pub const planner: [u8] = embed "../../examples/planner.asm"
pub const bracket: [u8] = embed "../../examples/bracket.job"

// All of its calls have the same inputs, but the last prints.
pub const beep = """
  fn beep()
    scratch s[4]
  wait:
    i = i + 1
    if i < 50 goto wait
    if s == 0 goto done
    output 65
  done:
  end
  fn deeper()
    scratch t[4]
    beep()
  end
  fn main()
    beep()
    beep()
    beep()
    deeper()
  end
  """

// It squares each byte of its input slowly, and complains about an exclamation mark.
pub const squares = """
  fn main()
  next:
    c = input
    if c < 0 goto done
    square(c)
    goto next
  done:
  end
  fn square(n)
    if n != 33 goto add
    output n
  add:
    sum = plus(sum, n)
    i = i + 1
    if i < n goto add
    return sum
  end
  fn plus(a, b)
    sum = a + b
    return sum
  end
  """

pub const faulty = "fn main()\n  output 33\n  x = 1 / 0\nend"
