// The audit would panic if the graph package were wrong about a cycle, so that's tested here.
import stepaudit { Step, Trace, audit }

const names: List<Text> = ["a", "b", "c", "d"]

// Each bit says whether one step needs another, or itself.
fn steps_of(bits: Int) -> List<Step> {
  List.filled_by(names.size, from => {
    var step = Step { name: names[from] }
    for to, name in names {
      if (bits >> (from * names.size + to)) & 1 == 1 { step.needs.push(name) }
    }

    step
  })
}

fn can_all_run(steps: [Step]) -> Bool {
  var done = Set<Text>()
  for _ in steps {
    for step in steps {
      if step.needs.all(need => done.has(need)) { done.add(step.name) }
    }
  }

  done.size == steps.size
}

fn is_cycle(steps: [Step], cycle: [Text]) -> Bool {
  cycle.size > 0 and Set.of(cycle).size == cycle.size and every at, name in cycle {
    steps.any(step => step.name == name and step.needs.has(cycle[(at + 1) % cycle.size]))
  }
}

test "of all graphs of four steps, exactly those with a cycle are refused, and one is named" {
  set_time_limit(120s)
  traces = names.map(step => Trace { step })
  for bits in 0..(1 << (names.size * names.size)) {
    steps = steps_of(bits)
    _ = audit(steps, traces) catch e {
      expect e is :declared_cycle(cycle) and is_cycle(steps, cycle)
      continue
    }

    expect can_all_run(steps)
  }
}
