// The command line. This is the only module that reads files or prints.
import cli
import io
import system
import ./assembler
import ./call_log { CallLog }
import ./choices { ListError }
import ./machine { Fault, Machine, Unwatched, Watcher, default_stack_bytes }
import ./program { Program }
import ./report { Report, caches_text }
import ./spotter { Spotter }
import ./summary { Recorder }
import ./tokens { SourceError }
import ./trial { Plan }
import ./experiment { Experiment }

// Finds functions that are called again with the same effective inputs.
// Without -i, PROGRAM reads standard input. If it never asks for input, it never waits for it.
type Command =
  | report(Job, Analysis)       // rank a program's functions by repeated work
  | try(caches: Text, Job)      // try caches together, listed as NAME=SIZE,NAME
  | calls(function: Text, Job)  // print the summary of each call to one function
  | run(Job)                    // run a program unwatched, and print its output

data Job {
  program: cli.File,
  // what the program reads; by default standard input, waited for only if the program asks
  input: cli.FileOrDash?,
  max_steps: Positive?,  // stop the program after N steps
}

data Analysis {
  top: Positive = 20,       // how many rows to show in each table
  memory: Mebibytes = 256,  // keep about N MiB of earlier calls' summaries
  overlook: Text?,          // say what being rid of these variables would gain, listed as NAME,NAME
}

type Positive = Int where it >= 1

// A summary's position is a u32, which is enough for 32 GiB of them.
type Mebibytes = Int where 1 <= it <= 32_768

Command is cli.Cli
Job is cli.Cli { program as "PROGRAM", input as "-i --input FILE" }
Analysis is cli.Cli { overlook as "--overlook LIST" }

// Output is passed on between slices of steps, so that it doesn't pile up.
const steps_per_slice = 1 << 16

fn main() -> u8 {
  command = cli.read<Command>("spotter") catch e { return cli.report(e) }
  job = match command {
    :report(job, _) | :try(_, job) | :calls(_, job) | :run(job) => job
  }

  fault = match command {
    :report(_, analysis) => print_report(job, analysis)
    :try(list, _) => try_caches(job, list)
    :calls(function, _) => print_calls(job, function)
    :run(_) => run(job)
  } catch e {
    return match e {
      UnknownFunction(error) => io.report(2, "spotter: there's no function {error.name}")
      ListError(error) => io.report(2, "spotter: {system.unquoted_line(error.message)}")
      SourceError(error) => report_at(2, job, error.line, error.message)
      io.Error { reason: :closed, .. } => 141  // The reader has gone, as after `| head`.
      io.Error(error) => io.report(2, "spotter: {error}")
    }
  }

  if fault is some(found) { report_at(1, job, found.line, found.problem.message()) } else { 0 }
}

fn report_at(exit_code: u8, job: Job, line: Int, message: Str) -> u8 {
  io.report(exit_code, "spotter: {system.unquoted_line("{job.program.text()}:{line}: {message}")}")
}

fn print_report(job: Job, analysis: Analysis) -> Fault? {
  program = load(job)
  overlooked = if analysis.overlook is some(list) {
    choices.parse_variables(list, program.variables)
  } else {
    []
  }

  budget_bytes = analysis.memory << 20
  max_stack_bytes = max(budget_bytes, default_stack_bytes)
  var recorder = Recorder.new(Spotter.new(program, budget_bytes, overlooked))
  ending = execute(job, program, edit recorder, (_, edit _) => {}, max_stack_bytes)
  report = Report {
    program,
    findings: recorder.listener.into_findings(),
    steps: ending.steps,
    is_complete: ending.is_complete,
    top: analysis.top,
    overlooked,
  }

  io.write_stdout(report.text())
  ending.fault
}

fn try_caches(job: Job, list: Str) -> Fault? {
  chosen = choices.parse(list)
  program = load(job)
  plans =
    chosen.map(choice => Plan { function: find_function(program, choice.name), size: choice.size })
  var recorder = Recorder.new(Experiment.new(plans, program.functions.size))
  ending = execute(job, program, edit recorder, (_, edit _) => {})
  names = chosen.map(choice => choice.name)
  io.write_stdout(caches_text(names, recorder.listener.outcome(), ending.steps, ending.is_complete))
  ending.fault
}

data UnknownFunction { name: Text }

fn find_function(program: Program, name: Str) -> Size {
  program.functions.find_where(each => each.name == name) else fail UnknownFunction { name }
}

fn print_calls(job: Job, name: Str) -> Fault? {
  program = load(job)
  function = find_function(program, name)
  var recorder = Recorder.new(CallLog { program, function })
  var fault: Fault? = none
  io.with_stdout(print => {
    ending = execute(job, program, edit recorder, (_, edit watcher) => {
      if watcher.listener.line.take() is some(line) { print(line) }
    })

    fault = ending.fault
  })

  fault
}

fn run(job: Job) -> Fault? {
  var watcher = Unwatched {}
  execute(job, load(job), edit watcher, (output, edit _) => io.write_stdout(output)).fault
}

// A byte that isn't UTF-8 is left for the assembler to refuse, since it can name the line.
fn load(job: Job) -> Program { assembler.assemble(io.read(job.program.path()).utf8_lossy()) }

data Ending { steps: Size, is_complete: Bool, fault: Fault? }

// Runs the program, and calls `after_slice` now and then with what it has written since.
fn execute<W: Watcher>(
  job: Job,
  program: Program,
  edit watcher: W,
  after_slice: fn([u8], edit W) fails io.Error,
  max_stack_bytes: Size = default_stack_bytes,
) -> Ending {
  var reader = io.reader_or_stdin(job.input?.path())
  var machine = Machine.start(program, edit watcher, max_stack_bytes)
  machine.is_input_open = true
  while not machine.has_stopped() and machine.steps != job.max_steps {
    if machine.needs_input() { feed(edit machine, edit reader) }
    slice_end = machine.steps + steps_per_slice
    machine.run(edit watcher, until: min(slice_end, job.max_steps else slice_end))
    after_slice(machine.output, edit watcher)
    machine.output.clear()
  }

  Ending { steps: machine.steps, is_complete: machine.has_returned(), fault: machine.fault }
}

// Waits for the next piece of input, or for its end.
fn feed(edit machine: Machine, edit reader: io.Reader) {
  if reader.next() is some(chunk) {
    for byte in chunk { machine.input.push_back(byte) }
  } else {
    machine.is_input_open = false
  }
}
