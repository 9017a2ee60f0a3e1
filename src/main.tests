// These tests run the real main on a simulated computer.
import server/scenarios { CommandResult, run_command, start_command }

const echo = """
  fn main()
  next:
    c = input
    if c < 0 goto done
    output c
    goto next
  done:
  end
  """

// It squares each byte of its input slowly, and complains about an exclamation mark.
const squares = """
  fn main()
  next:
    c = input
    if c < 0 goto done
    square(c)
    goto next
  done:
  end
  fn square(n)
    if n != 33 goto add
    output n
  add:
    sum = plus(sum, n)
    i = i + 1
    if i < n goto add
    return sum
  end
  fn plus(a, b)
    sum = a + b
    return sum
  end
  """

fn with_files(scene: fn()) {
  files = [
    ("echo.asm", echo),
    ("typo.asm", "fn main()\n  output x\nend"),
    ("fault.asm", "fn main()\n  output 33\n  x = 1 / 0\nend"),
    ("squares.asm", squares),
    ("in", "hello"),
  ]

  scenarios.run(main, autostart: false, files: files.map(x => (x.0, x.1.bytes)), scene)
}

test "run gives a program its input and prints its output" with scenarios {
  with_files(() => {
    expect run_command("run echo.asm -i in") == CommandResult { stdout: "hello" }
    expect run_command("run echo.asm -i -", input: "piped") == CommandResult { stdout: "piped" }
    expect run_command("run echo.asm") == CommandResult {}
    expect run_command("run echo.asm -i in --max-steps 7") == CommandResult { stdout: "he" }
  })
}

test "each kind of failure has its message and exit code" with scenarios {
  with_files(() => {
    expect run_command("run fault.asm") == CommandResult {
      exit_code: 1,
      stdout: "!",
      stderr: "spotter: fault.asm:3: division by zero\n",
    }

    expect run_command("run typo.asm")
      == CommandResult { exit_code: 2, stderr: "spotter: typo.asm:2: x isn't defined\n" }
    expect run_command("run x")
      == CommandResult { exit_code: 2, stderr: "spotter: \"x\": no such file or folder\n" }
    expect run_command("run echo.asm --max-steps 0").exit_code == 2
  })
}

test "calls prints a summary of each call" with scenarios {
  with_files(() => {
    expect run_command("calls main echo.asm -i in")
      == CommandResult { stdout: "main() did I/O; returned 0; 23 steps\n" }
    expect run_command("calls other echo.asm")
      == CommandResult { exit_code: 2, stderr: "spotter: there's no function other\n" }
  })
}

test "report ranks the functions" with scenarios {
  expected = """
    The run took 1,865 steps and 372 finished calls.
    Remembering results would skip 1,070 steps (57.4%).

    Functions, by repeated work
    function  calls  repeats  steps  alone  in total  net saving    cache  advice
    square        5        2  1,004  53.8%     53.8%         984      8 B  remember, except 2 calls with I/O
    plus        366      233    466  25.0%      3.5%      -1,730  1.6 KiB  too little to gain
    main          1        0      0   0.0%      0.0%           -        -  never: does I/O

    Near misses, by the one input that changed
    function  spoiled by  calls  steps each  same result  for example
    plus      argument a    131           2            0  0 -> 100
    plus      argument b      1           2            0  100 -> 33

    """

  with_files(() => {
    expect run_command("report squares.asm -i -", input: "dd!d!")
      == CommandResult { stdout: expected }
  })
}

test "a report says when it covers only a part" with scenarios {
  with_files(() => {
    expect run_command("report squares.asm -i in --top 1").stdout.contains("... and 2 more")
    expect run_command("report squares.asm -i in --max-steps 10").stdout
      .starts_with("The run stopped early, after 10 steps and 1 finished call.")
    expect run_command("report fault.asm") == CommandResult {
      exit_code: 1,
      stdout: "The run stopped early, after 1 step and 0 finished calls.\n"
        + "Remembering results would skip 0 steps (0.0%).\n",
      stderr: "spotter: fault.asm:3: division by zero\n",
    }
  })
}

const planner: [u8] = embed "../examples/planner.asm"
const bracket: [u8] = embed "../examples/bracket.job"

// The words of the first row that starts with these.
fn row(report: Str, start: Str) -> Text {
  rows = report.lines().map(line => line.words().list().join(" "))
  rows.first_where(line => line.starts_with(start)) else ""
}

test "it finds the waste that was planted in the path planner" with scenarios {
  scenarios.run(main, autostart: false, files: [("planner.asm", planner), ("job", bracket)], () => {
    report = run_command("report planner.asm -i job").stdout
    expect row(report, "distance").starts_with("distance 46,575 46,199 4,541,370 89.2%")
    expect row(report, "outline_length").starts_with("outline_length 24 20")  // There are 4 radii.
    expect row(report, "print").ends_with("never: does I/O")
    expect row(report, "feed_rate variable") == "feed_rate variable heat 23 1,181 22 heat: 20 -> 21"
  })
}

test "a reader that goes away ends the command with 141" with scenarios {
  with_files(() => {
    process = start_command("{each("report", "run", "calls main")} echo.asm -i in")
    process.close_output()
    expect process.wait_for_exit(1m) == 141
  })
}

test "the largest limits are accepted" with scenarios {
  with_files(() => {
    most = Int.max_value()
    expect run_command("report squares.asm -i in --top {most} --max-steps {most} --memory 32768")
      == run_command("report squares.asm -i in")
  })
}
