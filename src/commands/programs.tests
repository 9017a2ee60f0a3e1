// The programs that tests in more than one file run.

pub const planner: [u8] = embed "../../examples/planner.asm"
pub const bracket: [u8] = embed "../../examples/bracket.job"

// All of its calls have the same inputs, but the last prints.
pub const beep = """
  fn beep()
    scratch s[4]
  wait:
    i = i + 1
    if i < 50 goto wait
    if s == 0 goto done
    output 65
  done:
  end
  fn deeper()
    scratch t[4]
    beep()
  end
  fn main()
    beep()
    beep()
    beep()
    deeper()
  end
  """
