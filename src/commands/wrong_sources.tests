// Gives the commands drawn programs, damaged copies of the planner and arbitrary bytes.
import random
import server/scenarios
import ./helpers { spotter }
import ./programs { planner }

// Gives any source to all four commands, which have to end alike: quietly, or with one message
// that names a line of code. Returns the exit code and that line.
fn run_or_refuse(source: [u8]) -> (Int, Int?) {
  job = "30 3 10 20 15 47 26 40 10 6 15"
  results = ["run", "report", "calls main", "try main"].map(command => {
    spotter("{command} p.asm -i job --max-steps 5000", source, job)
  })

  (code, errors) = (results[0].exit_code, results[0].stderr)
  expect results.all(other => (other.exit_code, other.stderr) == (code, errors))
  expect code is 0..=2 and errors.lines().size == Int(code != 0)
  expect results[1].stdout.starts_with("The run") == (code != 2)
  expect results[3].stdout.cut('\n').0 == results[1].stdout.cut('\n').0
  if code == 0 { return (0, none) }

  (number, message) = errors.trim_prefix("spotter: p.asm:").cut_text(": ")
  line = number.to_int() else panic("the message has no line")
  expect message is some(text) and not text.is_blank()
  has_code =
    source.utf8_lossy().lines().map(each => not each.cut('#').0.trim_chars(blanks).is_empty())
  expect if has_code.has(true) { has_code.get(line - 1) == true } else { line == 1 }
  (code, line)
}

const blanks = ascii_set(" \t")

const odd_words = "main f a x v s top word byte input output end fn var scratch if goto return "
  + "0 -1 3 0x 0x4000000 0x7fffffff -2147483648 4294967296 99999999999999999999 1a "
  + "= + - / % << >> < == ( ) [ ] , : # é"

fn pick(edit rng: random.Rng, words: Str) -> Text {
  rng.choice(words.words().list()) else panic("there are words to pick from")
}

// V stands for a value, O for an operator and ? for any word at all.
const forms: List<Text> = [
  "x = V", "x = V O V", "x = word [ V + V ]", "x = byte [ V ]", "word [ V ] = V",
  "byte [ V + V ] = V", "if V < V goto top", "x = f ( V )", "f ( V )", "main ( )", "return V",
  "x = input", "output V",
]

const odd_forms: List<Text> = [
  "?", "? ?", "? ? ?", "? = ? ? ?", "? ( ? , ? )", "? = ? ( ? )", "word [ ? ? ] = ?", "? :",
  "if ? ? ? goto ?", "scratch t [ ? ]", "var w [ ? ]", "var w = ? ? ?", "const ? = ?", "fn ? ( ? )",
]

fn draw_lines(edit rng: random.Rng, count: Int, odd_share: F64) -> Text {
  var lines = ""
  for _ in 0..count {
    choices = if rng.chance(odd_share) { odd_forms } else { forms }
    for word in choices[rng.below(choices.size)].words() {
      lines.add(
        " " + match word {
          "V" => pick(edit rng, "x x v s 0 1 4 -1 33 0x7fffffff 0x80000000")
          "O" => pick(edit rng, "+ - * / % & | ^ << >>")
          "?" => pick(edit rng, odd_words)
          else => word
        }
      )
    }

    lines.add("\n")
  }

  lines
}

fn draw_source(seed: u64) -> Text {
  var rng = random.new(seed), source = "var v[8]\n"
  if rng.chance(0.2) { source.add(draw_lines(edit rng, 1, odd_share: 1.0)) }
  for heading in ["main()", "f(a)"] {
    body = draw_lines(edit rng, 4, odd_share: 0.05)
    source.add("fn {heading}\nscratch s[8]\nx = 0\ntop:\n{body}end\n")
  }

  source
}

test "a drawn program runs, or gets a message with its line" (seed: u64) with scenarios {
  _ = run_or_refuse(draw_source(seed))
}

test "some drawn programs run, some fault and some are refused" with scenarios {
  var codes = Set<Int>()
  for seed in 0..30 { codes.add(run_or_refuse(draw_source(u64(seed))).0) }
  expect codes.size == 3
}

test "any bytes at all run, or get a message with their line" (source: List<u8>) with scenarios {
  _ = run_or_refuse(source)
}

// Drops, copies or moves a line, changes one of its words, or cuts off the rest.
fn damage(edit lines: List<Text>, edit rng: random.Rng) {
  (at, other) = (rng.below(lines.size), rng.below(lines.size))
  match rng.below(10) {
    0..=1 => lines[at] = ""
    2..=3 => lines.insert(at, lines[other])
    4 => lines.swap(at, other)
    5 => lines.truncate(at + 1)
    else => {
      var words = lines[at].split(' ').map(word => Text(word))
      position = rng.below(words.size)
      words[position] = pick(edit rng, odd_words)
      lines[at] = words.join(" ")
    }
  }
}

test "a damaged planner runs, or gets a message with its line" (seed: u64) with scenarios {
  var rng = random.new(seed), lines = planner.utf8_lossy().lines().map(line => Text(line))
  for _ in 0..1 + rng.below(2) { damage(edit lines, edit rng) }
  _ = run_or_refuse(lines.join("\n"))
}

test "one wrong line anywhere in the planner is the one that's named" (place: u16) with scenarios {
  var lines = planner.split('\n').map(line => copy line)
  at = Int(place) % lines.size
  wrong: List<List<u8>> =
    ["x = $", "x = nowhere", "goto 1", "var z[0]"].map(line => copy line.bytes) + [[0xe9]]
  lines.insert(at, each(wrong))
  expect run_or_refuse(lines.join("\r\n")) == (2, at + 1)
}

test "a byte that isn't UTF-8 is refused with its line, unless it's in a comment" with scenarios {
  expect run_or_refuse([0x80]) == (2, 1)
  expect run_or_refuse(concat(["fn main()\nend # caf", [0xe9]])) == (0, none)
}
