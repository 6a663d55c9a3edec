// A short way to write a pipeline in a test.
import stepaudit { Report, Step, Trace, audit }

// Each row is "name | needs | reads | writes". The rows are in the order of the traces.
pub fn audit_rows(rows: [Str], sources: [Text] = []) -> Report {
  var steps = List<Step>(), traces = List<Trace>()
  for row in rows {
    cells = row.split('|').map(cell => cell.words().map(word => "{word}"))
    [[name], needs, reads, writes] = cells else panic("a row has a name and three lists")
    steps.push(Step { name, needs, inputs: reads, outputs: writes })
    traces.push(Trace { step: name, reads, writes })
  }

  audit(steps, traces, sources)
}

pub fn shown<T: Shown>(findings: [T]) -> List<Text> { findings.map(finding => "{finding}") }
