import ./call_log { CallLog }
import ./model { Hazard, Record, Stop, random_sketch }
import ./watching { Setup, watch }

// Runs a program whose lines have semicolons between them, and describes the calls of its first
// function.
fn calls(source: Str) -> Text {
  var text = ""
  run = watch(source, program => CallLog { program, function: 0 }, at_pause: (edit log) => {
    if log.line.take() is some(line) { text.add(line) }
  })

  if run.fault is some(fault) { fail fault }
  text.trim()
}

fn call_of(body: Str, callee: Str = "return") -> Text {
  calls(
    "var v = 0x04030201, 9; fn f(a, b); {body}; end; fn g(p); {callee}; end; fn main(); f(5, 6); end"
  )
}

test "an unused argument isn't an input" {
  expect call_of("return b") == "f(_, b=6) returned 6; 1 step"
}

test "only the bytes that were read are inputs" {
  expect call_of("x = byte[v + 2]; x = word[v + 4]")
    == "f(_, _) read byte[v+2]=3 word[v+4]=9; returned 0; 3 steps"
}

test "a byte that was written first isn't an input, and one that was read first is" {
  expect call_of("byte[v] = 7; x = word[v]; word[v] = -1")
    == "f(_, _) read byte[v+1]=2 byte[v+2]=3 byte[v+3]=4; wrote word[v]=-1; returned 0; 4 steps"
}

test "a callee's reads and writes fold into its caller" {
  expect call_of("word[v] = 1; g(v)", callee: "x = word[p]; y = word[p + 4]; word[p + 4] = x")
    == "f(_, _) read word[v+4]=9; wrote word[v]=1 word[v+4]=1; returned 0; 7 steps"
}

test "scratch memory is outside a callee, but not outside its owner" {
  expect call_of("scratch s[4]; g(s); x = word[s]; return x", callee: "x = word[p]; word[p] = 8")
    == "f(_, _) returned 8; 6 steps"
  expect calls("fn g(p); x = word[p]; word[p] = 8; end; fn main(); scratch s[8]; g(4); end")
    == "g(p=4) read word[scratch+4]=0; wrote word[scratch+4]=8; returned 0; 3 steps"
}

test "a callee's input or output counts as its caller's" {
  expect call_of("g(0)", callee: each("output 1", "x = input"))
    == "f(_, _) did I/O; returned 0; 4 steps"
}

// Keeps each summary in the model's form.
data Records { calls: List<Record> = [], starts: List<Size> = [] }

Records is Listener {
  fn started(edit self, _function: Size, step: Size) { @starts.push(step) }
  fn stack_bytes(self) -> Int { 0 }

  fn finished(edit self, summary: Summary) {
    var record = Record { function: summary.function, steps: summary.steps, did_io: summary.did_io }
    for fact in summary.facts {
      match fact.kind {
        :argument => record.arguments[fact.place] = fact.value
        :read => add_bytes(edit record.reads, fact)
        :wrote => add_bytes(edit record.writes, fact)
        :returned => record.returned = fact.value
      }
    }

    record.started_at = @starts.remove(@starts.size - 1)
    @calls.push(record)
  }
}

fn add_bytes(edit by_address: Map<Int, u8>, fact: Fact) {
  for position, byte in fact.value.le_bytes() {
    if (fact.bytes >> position) & 1 == 1 { by_address[4 * Int(fact.place) + position] = byte }
  }
}

test "each summary and the run's end agree with the model, however it's paused" (
  seed: u64,
  pause: u8,
) {
  sketch = random_sketch(seed, each(Hazard.all))
  setup = Setup { ..Setup.of(sketch), pause_every: 1 + Int(pause) }
  run = watch(sketch.source(), _ => Records {}, setup)
  stop: Stop? = match run.fault {
    some(fault) => :fault(fault.line, "{fault.problem}")
    none => if run.has_returned { none } else { :out_of_steps }
  }

  plain = sketch.run(remembered: [])
  expect (stop, run.steps, run.output) == (plain.stop, plain.steps, plain.output)
  expect run.listener.calls == plain.finished
}
