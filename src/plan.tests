import ./input { Step, Trace }
import ./sharing { find_partners }

// Each step is given as what it reads and writes, with a letter for each resource.
fn plan_of(accesses: [(Str, Str)], sources: [Text] = []) -> Plan {
  var steps = List<Step>(), traces = List<Trace>()
  for number, (reads, writes) in accesses {
    steps.push(Step { name: "{number}" })
    traces.push(Trace { step: "{number}", reads: letters(reads), writes: letters(writes) })
  }

  pipeline = Pipeline(steps, traces, sources)
  Plan(pipeline, find_partners(pipeline))
}

fn letters(text: Str) -> List<Text> { text.char_list().map(letter => "{letter}") }

test "a reader waits for its producer, and the rest keep their order" {
  plan = plan_of([("x", "l"), ("", "x"), ("", "l")])
  expect plan.order == [1, 0, 2] and plan.unmet.is_empty()
}

test "a source, or a step's own write, needs no producer" {
  expect plan_of([("x", ""), ("", "x")], sources: ["x"]).order == [0, 1]
  expect plan_of([("x", "x"), ("", "x")]).order == [0, 1]
}

test "a second writer is used if the first would close a cycle" {
  plan = plan_of([("y", "x"), ("x", "y"), ("", "x")])
  expect plan.order == [2, 1, 0] and plan.unmet.is_empty()
}

test "of two steps that feed each other, the one that ran first goes without" {
  plan = plan_of([("y", "x"), ("x", "y")])
  expect plan.order == [0, 1] and plan.unmet.keys() == [Demand { reader: 0, resource: 0 }]
}

test "steps that are only held up by a cycle aren't blamed for it" {
  plan = plan_of([("a", "q"), ("q", "a"), ("y", "x"), ("x", "yq")])
  expect plan.order == [2, 3, 1, 0] and plan.unmet.map(demand => demand.reader) == [2]
}
