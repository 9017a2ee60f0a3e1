// The tests in this folder run the real main on a simulated computer, which has two files: `source`
// as p.asm, and `job` as job.
import server/scenarios { CommandResult, HostProcess, run_command, start_command }
import /src/main

// Runs a command to its end. `input` is its standard input.
pub fn spotter(arguments: Str, source: [u8], job: [u8] = [], input: [u8] = []) -> CommandResult {
  var result = CommandResult {}
  on_computer(source, job, () => { result = run_command(arguments, input) })
  result
}

// Starts a command, for a test that has to act while it's running.
pub fn while_running(arguments: Str, source: [u8], job: [u8] = [], act: fn(HostProcess)) {
  on_computer(source, job, () => act(start_command(arguments)))
}

fn on_computer(source: [u8], job: [u8], scene: fn()) {
  scenarios.run(main.main, autostart: false, files: [("p.asm", source), ("job", job)], scene)
}
