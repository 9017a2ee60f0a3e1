// Runs a program with a listener attached, for the tests that look behind the command line.
import ./assembler { assemble }
import ./machine { Fault, Machine, default_stack_bytes }
import ./model { Sketch }
import ./program { Program }
import ./summary { Listener, Recorder }

pub data Setup {
  input: [u8] = [],
  max_steps: Size = 100_000,
  pause_every: Size = 1 << 16,  // The machine also pauses whenever the listener is full.
  max_stack_bytes: Size = default_stack_bytes,
}

pub fn Setup.of(sketch: Sketch) -> Setup {
  Setup { input: sketch.input, max_steps: sketch.max_steps }
}

pub data Watched<L> {
  listener: L,
  steps: Size,
  output: List<u8>,
  has_returned: Bool,
  fault: Fault?,
}

// A semicolon and a space can stand for the end of a line in the source.
pub fn watch<L: Listener>(
  source: Str,
  new_listener: fn(Program) -> L,
  setup: Setup = Setup {},
  at_pause: fn(edit L) = do_nothing,
) -> Watched<L> {
  program = assemble(source.replace("; ", "\n"))
  var recorder = Recorder.new(new_listener(program))
  var machine = Machine.start(program, edit recorder, setup.max_stack_bytes)
  for byte in setup.input { machine.input.push_back(byte) }
  while not machine.has_stopped() and machine.steps < setup.max_steps {
    machine.run(edit recorder, until: min(machine.steps + setup.pause_every, setup.max_steps))
    at_pause(edit recorder.listener)
  }

  Watched {
    listener: take recorder.listener,
    steps: machine.steps,
    output: machine.output,
    has_returned: machine.has_returned(),
    fault: machine.fault,
  }
}

pub fn do_nothing<L>(edit _listener: L) {}
