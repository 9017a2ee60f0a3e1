// Writes out the summary of each call to one function.
import ./machine { whole_word }
import ./program { Program }
import ./summary { Fact, Kind, Listener, Summary }

// A summary can be very long, so there's room for just one to wait in `line` until it's printed.
pub data CallLog { program: Program, function: Size, line: Text? = none }

pub CallLog is Listener {
  fn started(edit self, _function: Size, _step: Size) {}
  fn stack_bytes(self) -> Int { 0 }
  fn is_full(self) -> Bool { @line is not none }

  fn finished(edit self, summary: Summary) {
    if summary.function != @function { return }
    if @line is not none { panic("each line is taken before the next call finishes") }
    @line = describe(@program, summary)
  }
}

// An example is `move(to=3, _) read word[x]=1; wrote word[x]=3; returned 0; 4 steps`, where the _
// is an argument that wasn't read.
fn describe(program: Program, summary: Summary) -> Text {
  function = program.functions[summary.function]
  var arguments = List.filled(function.parameters.size, Text("_"))
  var reads = List<Text>(), writes = List<Text>(), returned = i32(0)
  for fact in summary.facts {
    match fact.kind {
      :argument =>
        arguments[fact.place] = "{function.parameters[fact.place]}={i32.wrap(fact.value)}"
      :read => reads.append(describe_memory(program, fact))
      :wrote => writes.append(describe_memory(program, fact))
      :returned => returned = i32.wrap(fact.value)
    }
  }

  var line = "{function.name}({arguments.join(", ")}) "
  if not reads.is_empty() { line.add("read {reads.join(" ")}; ") }
  if not writes.is_empty() { line.add("wrote {writes.join(" ")}; ") }
  if summary.did_io { line.add("did I/O; ") }
  line + "returned {returned}; {summary.steps.with_noun("step", "steps")}\n"
}

fn describe_memory(program: Program, fact: Fact) -> List<Text> {
  address = 4 * Int(fact.place)
  if fact.bytes == whole_word {
    return ["word[{program.address_name(address)}]={i32.wrap(fact.value)}"]
  }

  var parts = List<Text>()
  for position, byte in fact.value.le_bytes() {
    if (fact.bytes >> position) & 1 == 0 { continue }
    parts.push("byte[{program.address_name(address + position)}]={byte}")
  }

  parts
}
