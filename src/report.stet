// Lays out the findings for a person to read.
import printf
import unicode { Align }
import ./near_misses { Spoiler }
import ./program { Program }
import ./savings { Tally }
import ./spotter { Findings }
import ./experiment { Outcome }

pub data Report {
  program: Program,
  findings: Findings,
  steps: Size,
  is_complete: Bool,       // This is false after a fault, or at the limit on steps.
  top: Int,                // A table shows at most this many rows.
  overlooked: List<Size>,  // These are the variables that --overlook lists.
}

pub fn Report.text(self) -> Text {
  calls = @findings.tallies.sum(tally => tally.calls)
  saved = @findings.total_steps_saved()
  first_line(@steps, calls, @is_complete)
    + "Remembering results would skip {counted(saved, "step")} ({percent(saved, @steps)}).\n"
    + @overlooking()
    + @memory_warning()
    + (if @findings.has_more_spoilers { spoilers_warning } else { "" })
    + @ranking()
    + @near_misses()
}

fn first_line(steps: Size, calls: Int, is_complete: Bool) -> Text {
  verb = if is_complete { "took" } else { "stopped early, after" }
  "The run {verb} {counted(steps, "step")} and {counted(calls, "finished call")}.\n"
}

fn Report.overlooking(self) -> Text {
  saved = @findings.saved_by_overlooking else return ""
  names = @overlooked.map(index => @program.variables[index].name).join(", ")
  "Overlooking {names} would make that {counted(saved, "step")} ({percent(saved, @steps)}).\n"
}

const spoilers_warning = "More inputs spoil near misses than could be counted within --memory.\n"

fn Report.memory_warning(self) -> Text {
  warned_of = @findings.warned_of[..]
  if warned_of.is_empty() { return "" }
  var names = warned_of.first_items(@top).map(index => @program.functions[index].name).join(", ")
  if warned_of.size > @top { names.add(" and {counted(warned_of.size - @top, "other")}") }
  "There may be more: earlier calls of {names} were forgotten to stay within --memory.\n"
    + "Their cache sizes, near misses and gains from --overlook may be too high, "
    + "and their advice may be wrong.\n"
}

fn Report.ranking(self) -> Text {
  var ranked = List<(Str, Tally)>()
  for index, tally in @findings.tallies {
    if tally.calls > 0 { ranked.push((@program.functions[index].name, tally)) }
  }

  ranked.sort_by(((name, tally)) => (-tally.alone.skipped_steps, name))
  rows = ranked.map(((name, tally)) => {
    has_repeats = tally.repeats > 0
    cells: List<Text> = [
      name,
      tally.calls.with_commas(),
      tally.repeats.with_commas(),
      tally.alone.skipped_steps.with_commas(),
      percent(tally.alone.skipped_steps, @steps),
      percent(tally.steps_in_total, @steps),
      if has_repeats { tally.alone.net_steps().with_commas() } else { "-" },
      if has_repeats { printf.format_size(tally.cache_bytes, :binary) } else { "-" },
      advice_text(tally),
    ]

    cells
  })

  @section(
    "Functions, by repeated work",
    ["function", "calls", "repeats", "steps", "alone", "in total", "net saving", "cache", "advice"],
    [:left, :right, :right, :right, :right, :right, :right, :right, :left],
    rows,
  )
}

fn advice_text(tally: Tally) -> Text {
  advice = tally.advice()
  if advice is :remember and tally.io_calls > 0 {
    return "{advice.text}, except {counted(tally.io_calls, "call")} with I/O"
  }

  advice.text
}

// An input that changes without changing the result comes first, since it's the easiest to be rid
// of.
fn Report.near_misses(self) -> Text {
  ranked = @findings.spoilers.sorted_by(spoiler => (-spoiler.same_result_steps, -spoiler.steps))
  @section(
    "Near misses, by the one input that changed",
    ["function", "spoiled by", "calls", "steps each", "same result", "for example"],
    [:left, :left, :right, :right, :right, :left],
    ranked.map(spoiler => @spoiler_row(spoiler)),
  )
}

fn Report.spoiler_row(self, spoiler: Spoiler) -> List<Text> {
  function = @program.functions[spoiler.function]
  input = match spoiler.input {
    :argument(position) => "argument {function.parameters[position]}"
    :callers_scratch => "a caller's scratch"
    :variable(index) => "variable {@program.variables[index].name}"
  }

  change = spoiler.example
  place = if change.address is some(address) { "{@program.address_name(address)}: " } else { "" }
  [
    function.name,
    if spoiler.is_written { "{input}, which it writes" } else { input },
    spoiler.near_misses.with_commas(),
    (spoiler.steps / spoiler.near_misses).with_commas(),
    spoiler.same_results.with_commas(),
    "{place}{change.was} -> {change.now}",
  ]
}

fn Report.section(self, title: Str, headings: [Str], sides: [Align], rows: [List<Text>]) -> Text {
  if rows.is_empty() { return "" }
  var shown: List<List<Text>> = [headings.map(heading => Text(heading))]
  shown.extend(rows.first_items(@top))
  var text = "\n{title}\n{unicode.format_table(shown, sides)}"
  if rows.size > @top {
    text.add("... and {rows.size - @top} more, which --top can show\n")
  }

  text
}

// The answer of `try`. There's a name for each row.
pub fn caches_text(names: [Text], outcome: Outcome, steps: Size, is_complete: Bool) -> Text {
  cached = steps - outcome.net_saving
  var text = first_line(steps, outcome.finished_calls, is_complete)
    + "With these caches it would take {counted(cached, "step")} ({percent(cached, steps)}).\n"
  var rows: List<List<Text>> = [
    ["function", "lookups", "hits", "skipped", "lookup cost", "dropped", "peak", "worth"],
  ]
  for at, row in outcome.rows {
    figures = row.figures
    if figures.has_leak {
      text.add("Unsafe: {names[at]} depends on a scratch address.\n")
    }

    rows.push([
      names[at],
      figures.lookups.with_commas(),
      figures.hits.with_commas(),
      figures.skipped_steps.with_commas(),
      figures.lookup_steps.with_commas(),
      figures.dropped.with_commas(),
      printf.format_size(figures.peak_bytes, :binary),
      row.worth.with_commas(),
    ])
  }

  sides = [Align.left, :right, :right, :right, :right, :right, :right, :right]
  text + "\nCaches\n{unicode.format_table(rows, sides)}"
}

fn counted(count: Int, noun: Str) -> Text {
  "{count.with_commas()} {noun}{if count == 1 { "" } else { "s" }}"
}

// A program can fault before its first step, and then `whole` is 0.
fn percent(part: Int, whole: Int) -> Text {
  if whole == 0 { "0.0%" } else { "{(100.0 * F64(part) / F64(whole)).to_fixed(1)}%" }
}
