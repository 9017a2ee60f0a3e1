// Checks what all the commands share: input, options, messages and exit codes. It also has `run`
// and `calls`. The tests of the other answers are in commands/.
import server/scenarios { CommandResult, becomes_true }
import ./commands/helpers { spotter, while_running }
import ./commands/programs { bracket, faulty, planner, squares }
import ./model { Hazard, Sketch, function_count, random_sketch }

const echo = """
  fn main()
  next:
    c = input
    if c < 0 goto done
    output c
    goto next
  done:
  end
  """

test "run gives a program its input and prints its output" with scenarios {
  expect spotter("run p.asm -i job", echo, job: "hello") == CommandResult { stdout: "hello" }
  expect spotter("run p.asm -i -", echo, input: "piped") == CommandResult { stdout: "piped" }
  expect spotter("run p.asm", echo) == CommandResult {}
  expect spotter("run p.asm -i job --max-steps 7", echo, job: "hello")
    == CommandResult { stdout: "he" }
}

test "report reads a job from standard input without -i" with scenarios {
  source = """
    fn square(n)
    next:
      total = total + n
      i = i + 1
      if i < n goto next
      return total
    end
    fn main()
    next:
      c = input
      if c < 48 goto done
      c = c - 48
      square(c)
      goto next
    done:
    end
    """

  expected = """
    The run took 129 steps and 5 finished calls.
    Remembering results would skip 56 steps (43.4%).

    Functions, by repeated work
    function  calls  repeats  steps  alone  in total  net saving  cache  advice
    square        4        2     56  43.4%     43.4%          40   16 B  remember
    main          1        0      0   0.0%      0.0%           -      -  never: does I/O

    """

  expect spotter("report p.asm", source, input: "9799\n") == CommandResult { stdout: expected }
  expect spotter("report p.asm", planner, input: bracket).stdout
    .starts_with("The run took 5,092,112 steps")
}

test "the help says where a program's input comes from" with scenarios {
  expect spotter("--help", echo).stdout.contains("Without -i, PROGRAM reads standard input.")
  expect spotter("report --help", echo).stdout.contains("by default standard input")
}

test "a program answers a line while its input is still open" with scenarios {
  while_running(each("run p.asm -i -", "run p.asm"), echo, process => {
    process.type_text("hello\n")
    expect becomes_true(1s, () => process.stdout() == "hello\n")
    process.close_input()
    expect process.wait_for_exit(1s) == 0
  })
}

test "it waits only for input that the program asks for" (seed: u64) with scenarios {
  drawn = random_sketch(seed, each(Hazard.all))
  sketch = Sketch { ..drawn, input: List.filled_by(1000, at => drawn.input.get(at) else 1) }
  plain = sketch.run(remembered: [])
  command =
    "{each("run", "report", "calls f0", "try f0,f3=16")} p.asm --max-steps {sketch.max_steps}"
  expected = spotter("{command} -i job", sketch.source(), sketch.input)
  while_running(command + each(" -i -", ""), sketch.source(), process => {
    for byte in sketch.input[..plain.bytes_read] {
      expect process.wait_for_exit(10ms) is none
      process.type_bytes([byte])
    }

    expect process.wait_for_exit(1s) == expected.exit_code
    expect (process.stdout(), process.stderr()) == (expected.stdout, expected.stderr)
  })
}

test "each kind of failure has its message and exit code" with scenarios {
  expect spotter("run p.asm", faulty)
    == CommandResult { exit_code: 1, stdout: "!", stderr: "spotter: p.asm:3: division by zero\n" }

  expect spotter("run p.asm", "fn main()\n  output x\nend")
    == CommandResult { exit_code: 2, stderr: "spotter: p.asm:2: x isn't defined\n" }
  expect spotter("run x", echo)
    == CommandResult { exit_code: 2, stderr: "spotter: \"x\": no such file or folder\n" }
  expect spotter("run p.asm --max-steps 0", echo).exit_code == 2
}

test "calls prints a summary of each call" with scenarios {
  expect spotter("calls main p.asm -i job", echo, job: "hello")
    == CommandResult { stdout: "main() did I/O; returned 0; 23 steps\n" }
  expect spotter("calls other p.asm", echo)
    == CommandResult { exit_code: 2, stderr: "spotter: there's no function other\n" }
}

test "calls prints each of a random program's calls once, in order" (seed: u64) with scenarios {
  sketch = random_sketch(seed, each(Hazard.all))
  finished = sketch.run(remembered: []).finished
  for function in 0..function_count {
    command = "calls f{function} p.asm -i job --max-steps {sketch.max_steps}"
    printed = spotter(command, sketch.source(), sketch.input).stdout
    expect printed.lines().map(line => Text(line.cut_text("returned ").1 else line))
      == finished
        .filter(call => call.function == function)
        .map(call => "{i32.wrap(call.returned)}; {call.steps.with_noun("step", "steps")}")
  }
}

test "a reader that goes away ends the command with 141" with scenarios {
  command = each("report", "run", "calls main", "try main")
  while_running("{command} p.asm -i job", echo, job: "hello", process => {
    process.close_output()
    expect process.wait_for_exit(1m) == 141
  })
}

test "the largest limits are accepted" with scenarios {
  most = Int.max_value()
  limits = "--top {most} --max-steps {most} --memory 32768"
  expect spotter("report p.asm -i job {limits}", squares, job: "hello")
    == spotter("report p.asm -i job", squares, job: "hello")
}

test "calls shows the arguments and bytes that were read, and any I/O" with scenarios {
  source = """
    var head = 0x0201, 9
    fn move(to, speed, loud)
      scratch s[4]
      word[s] = 1
      byte[head] = to
      x = byte[head]
      y = byte[head + 1]
      y = word[head + 4]
      word[head + 4] = to
      if to == 3 goto done
      output loud
    done:
      return y
    end
    fn main()
      move(3, 50, 33)
      move(4, 60, 33)
    end
    """

  expected = """
    move(to=3, _, _) read byte[head+1]=2 word[head+4]=9; wrote byte[head]=3 word[head+4]=3; returned 9; 8 steps
    move(to=4, _, loud=33) read byte[head+1]=2 word[head+4]=3; wrote byte[head]=4 word[head+4]=4; did I/O; returned 3; 9 steps

    """

  expect spotter("calls move p.asm", source) == CommandResult { stdout: expected }
}

// It prints each number as a letter, with e for 0.
test "shifts count modulo 32, >> keeps the sign, and / and % round toward zero" with scenarios {
  source = """
    fn show(n)
      c = n + 101
      output c
    end
    fn main()
      x = 1 << 32
      show(x)
      x = 3 << 33
      show(x)
      x = -8 >> 1
      show(x)
      x = -7 / 2
      show(x)
      x = -7 % 2
      show(x)
      x = 0x7fffffff + 1
      x = x >> 30
      show(x)
      output 10
    end
    """

  expect spotter("run p.asm", source) == CommandResult { stdout: "fkabdc\n" }
}

test "-i takes the place of standard input, and output before a fault is printed" with scenarios {
  source = """
    fn main()
    next:
      c = input
      left = c + 1
      x = 1 / left
      output c
      goto next
    end
    """

  expect spotter("run p.asm -i job", source, job: "file\n", input: "pipe\n") == CommandResult {
    exit_code: 1,
    stdout: "file\n",
    stderr: "spotter: p.asm:5: division by zero\n",
  }
}

test "a wrong source is refused before any of it runs" with scenarios {
  source = """
    fn main()
      output 33
      goto nowhere
    end
    """

  expect spotter("run p.asm", source)
    == CommandResult { exit_code: 2, stderr: "spotter: p.asm:3: nowhere isn't a label\n" }
}
