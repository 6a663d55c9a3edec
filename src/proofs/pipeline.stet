// What it means for the numbers to stand for the caller's names.
part of pipeline

spec fn has_all_accesses(
  traces: [Trace],
  steps: Map<Text, Size>,
  touched: [Touched],
  resources: [Text],
) -> Bool {
  every trace in traces {
    steps.get(trace.step) is some(step)
      and step < touched.size
      and has_named(touched[step].reads, resources, trace.reads)
      and has_named(touched[step].writes, resources, trace.writes)
  }
}

spec fn has_named(numbers: Set<Size>, names: [Text], wanted: [Text]) -> Bool {
  every name in wanted {
    any number in 0..names.size { names[number] == name and numbers.has(number) }
  }
}

spec fn has_only_accesses(
  traces: [Trace],
  steps: [Text],
  touched: [Touched],
  resources: [Text],
) -> Bool {
  touched.size == steps.size and every step, name in steps {
    (every resource in touched[step].reads {
      resource < resources.size and terms.reads(traces, name, resources[resource])
    })
      and every resource in touched[step].writes {
        resource < resources.size and terms.writes(traces, name, resources[resource])
      }
  }
}

// Each resource is listed once, with exactly the steps that touched it.
spec fn is_index(touched: [Touched], resources: [Resource]) -> Bool {
  (every step in touched {
    (every resource in step.reads { resource < resources.size })
      and every resource in step.writes { resource < resources.size }
  })
    and (every number, resource in resources {
      every other in 0..number { resources[other].name != resource.name }
    })
    and every number, resource in resources {
      every step: Size {
        resource.readers.has(step) == (step < touched.size and touched[step].reads.has(number))
          and resource.writers.has(step)
            == (step < touched.size and touched[step].writes.has(number))
      }
    }
}

spec fn is_numbering(names: [Text], numbers: Map<Text, Size>) -> Bool {
  numbers.size == names.size
    and (every number, name in names { numbers.get(name) == number })
    and every name, number in numbers { number < names.size and names[number] == name }
}

spec fn has_all_needs(steps: [Step], numbers: Map<Text, Size>, needs: [List<Size>]) -> Bool {
  every step in steps {
    numbers.get(step.name) is some(number)
      and number < needs.size
      and every name in step.needs { numbers.get(name) is some(need) and needs[number].has(need) }
  }
}

spec fn has_each_need_once(needs: [List<Size>]) -> Bool {
  every direct in needs { orders.has_no_repeats(direct) }
}

spec fn has_only_needs(steps: [Step], names: [Text], needs: [List<Size>]) -> Bool {
  needs.size == names.size and every step, direct in needs {
    every need in direct {
      need < names.size and terms.declares_need(steps, names[step], names[need])
    }
  }
}

spec fn is_listed(declarers: Map<Text, List<Size>>, output: Str, step: Size) -> Bool {
  declarers.get(output) is some(steps) and steps.has(step)
}
