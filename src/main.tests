// These tests run the real main on a simulated computer.
import server/scenarios { CommandResult, run_command }

const echo = """
  fn main()
  next:
    c = input
    if c < 0 goto done
    output c
    goto next
  done:
  end
  """

fn with_files(scene: fn()) {
  files = [
    ("echo.asm", echo),
    ("typo.asm", "fn main()\n  output x\nend"),
    ("fault.asm", "fn main()\n  output 33\n  x = 1 / 0\nend"),
    ("in", "hello"),
  ]

  scenarios.run(main, autostart: false, files: files.map(x => (x.0, x.1.bytes)), scene)
}

test "run gives a program its input and prints its output" with scenarios {
  with_files(() => {
    expect run_command("run echo.asm -i in") == CommandResult { stdout: "hello" }
    expect run_command("run echo.asm -i -", input: "piped") == CommandResult { stdout: "piped" }
    expect run_command("run echo.asm") == CommandResult {}
    expect run_command("run echo.asm -i in --max-steps 7") == CommandResult { stdout: "he" }
  })
}

test "each kind of failure has its message and exit code" with scenarios {
  with_files(() => {
    expect run_command("run fault.asm") == CommandResult {
      exit_code: 1,
      stdout: "!",
      stderr: "spotter: fault.asm:3: division by zero\n",
    }

    expect run_command("run typo.asm")
      == CommandResult { exit_code: 2, stderr: "spotter: typo.asm:2: x isn't defined\n" }
    expect run_command("run x")
      == CommandResult { exit_code: 2, stderr: "spotter: \"x\": no such file or folder\n" }
    expect run_command("run echo.asm --max-steps 0").exit_code == 2
  })
}

test "calls prints a summary of each call" with scenarios {
  with_files(() => {
    expect run_command("calls main echo.asm -i in")
      == CommandResult { stdout: "main() did I/O; returned 0; 23 steps\n" }
    expect run_command("calls other echo.asm")
      == CommandResult { exit_code: 2, stderr: "spotter: there's no function other\n" }
  })
}
