// Judges each call as it returns, and collects what the report needs.
import ./fingerprints
import ./history { History }
import ./near_misses { NearMisses, Spoiler }
import ./program { Program }
import ./savings { Savings, Tally }
import ./summary { Listener, Summary }

pub type Spotter { histories: List<History>, savings: Savings, near_misses: NearMisses }

pub data Findings { tallies: List<Tally>, spoilers: List<Spoiler> }

pub fn Spotter.new(program: Program) -> Spotter {
  count = program.functions.size
  Spotter {
    histories: List.filled(count, History.new()),
    savings: Savings.new(count),
    near_misses: NearMisses.new(program.variables),
  }
}

pub Spotter is Listener {
  fn started(edit self, function: Size) { @savings.start(function) }

  fn finished(edit self, summary: Summary) {
    fingerprint = fingerprints.of_facts(summary.inputs())
    edit history = @histories[summary.function]
    verdict = history.record(summary, fingerprint)
    if verdict is :first { @near_misses.check(summary, edit history) }
    @savings.finish(summary, verdict)
  }
}

pub fn Spotter.into_findings(take self) -> Findings {
  Findings { tallies: @savings.into_tallies(), spoilers: @near_misses.list() }
}

pub fn Findings.total_steps_saved(self) -> Int { @tallies.sum(tally => tally.steps_in_total) }
