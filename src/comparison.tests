// Words 0 and 1 are one variable, word 2 is another, and the rest is the callers' scratch memory.
// Each read is a word, its set of bytes and their value.
fn compared(earlier: [(u32, u8, u32)], later: [(u32, u8, u32)]) -> Text {
  variables = [
    Variable { name: "a", first_word: 0, end_word: 2 },
    Variable { name: "b", first_word: 2, end_word: 3 },
  ]

  var comparer = Comparer.new()
  match comparer.find_difference(facts_of(earlier), facts_of(later), variables) {
    :nothing => "nothing"
    :one_input(number, example) => "{inputs.input_numbered(number)}: {example.was} -> {example.now}"
    :several_inputs => "several"
  }
}

fn facts_of(reads: [(u32, u8, u32)]) -> List<Fact> {
  reads.map(((place, bytes, value)) => Fact { kind: :read, place, bytes, value })
}

test compared {
  [], [(0, 15, 1)]                                   => "nothing"
  [(0, 15, 1)], [(1, 15, 2)]                         => "nothing"
  [(0, 0b01, 1)], [(0, 0b10, 0x200)]                 => "nothing"
  [(0, 0b11, 0x301)], [(0, 0b10, 0x200)]             => "variable(0): 3 -> 2"
  [(0, 15, 1), (1, 15, 2)], [(1, 15, 3), (0, 15, 4)] => "variable(0): 2 -> 3"
  [(2, 15, 0), (0, 0b01, 1)], [(2, 15, 1), (0, 0b10, 0x200)] => "variable(1): 0 -> 1"
  [(3, 15, 1), (9, 15, 2)], [(3, 15, 3), (9, 15, 4)] => "callers_scratch: 1 -> 3"
  [(1, 15, 1), (2, 15, 2)], [(1, 15, 3), (2, 15, 4)] => "several"
  [(2, 15, 1), (3, 15, 2)], [(2, 15, 3), (3, 15, 4)] => "several"
}
