// A short way to write a pipeline in a test.
import stepaudit { Milliseconds, Report, Rewiring, Step, Trace, audit, rewire }

// Each row is "name | needs | reads | writes", and may end with "| milliseconds". The rows are in
// the order of the traces. A step declares what it touched, and a resource that ends in "?" is
// declared but wasn't touched. A name that ends in "!" is a gate's.
pub fn parse_rows(rows: [Str]) -> (List<Step>, List<Trace>) {
  var steps = List<Step>(), traces = List<Trace>()
  for row in rows {
    cells = row.split('|').map(cell => cell.words().map(word => "{word}"))
    [[title], needs, inputs, outputs, ..] = cells else panic("a row has a name and three lists")
    name = "{title.trim_suffix("!")}"
    is_gate = title.ends_with("!")
    steps.push(Step { name, needs, inputs: declared(inputs), outputs: declared(outputs), is_gate })
    milliseconds = cells.get(4).map(words => parse_time(words[0]))
    traces.push(Trace {
      step: name,
      reads: touched(inputs),
      writes: touched(outputs),
      milliseconds,
    })
  }

  (steps, traces)
}

// Each is written as "site wins cfg".
pub fn parse_winners(winners: [Str]) -> Map<Text, Text> {
  Map.of(winners, winner => {
    [step, "wins", resource] = winner.words().list() else panic("a winner has three words")
    ("{resource}", "{step}")
  })
}

pub fn audit_rows(rows: [Str], sources: [Text] = [], winners: [Str] = []) -> Report {
  (steps, traces) = parse_rows(rows)
  audit(steps, traces, sources, parse_winners(winners))
}

pub fn rewire_rows(rows: [Str], sources: [Text] = [], winners: [Str] = []) -> Rewiring {
  (steps, traces) = parse_rows(rows)
  rewire(steps, traces, sources, parse_winners(winners))
}

fn parse_time(word: Str) -> Milliseconds { word.to_int() else panic("a time is a number") }
fn declared(words: [Text]) -> List<Text> { words.map(word => "{word.trim_suffix("?")}") }
fn touched(words: [Text]) -> List<Text> { words.filter(word => not word.ends_with("?")) }

pub fn shown<T: Shown>(findings: [T]) -> List<Text> { findings.map(finding => "{finding}") }

// Every finding in the report, as it prints, without the headings.
pub fn all_findings(report: Report) -> List<Text> {
  "{report}".lines().filter_map(line => line.strip_prefix("  ").map(finding => "{finding}"))
}
