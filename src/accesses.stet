// Numbers the resources, and lists what each step touched and who touched each resource.
import ./input { Step, Trace }
import ./numbering { is_numbering }
import ./terms

// A resource that some step touched. A source is one that exists before the pipeline starts.
pub data Resource {
  name: Text,
  is_source: Bool,
  // These two are in order of number.
  readers: List<Size> = [],
  writers: List<Size> = [],
  // The steps that declare it as an output, but didn't write it in this run.
  skippers: List<Size> = [],
}

// The numbers of the resources that one step touched.
pub data Touched { reads: Set<Size> = Set(), writes: Set<Size> = Set() }

// Returns what each step touched, and the resources' names by number.
pub fn number_traces(
  traces: [Trace],
  names: [Text],
  steps: Map<Text, Size>,
) -> (List<Touched>, List<Text>) {
  proved require is_numbering(names, steps)
  claim has_all_accesses(traces, steps, result.0, result.1)
  claim has_only_accesses(traces, names, result.0, result.1)
  claim every number, name in result.1 {
    every other in 0..number { result.1[other] != name }
  }

  var touched = List.filled(names.size, Touched {}), resources = Numbering {}
  for at, trace in traces {
    invariant has_all_accesses(traces[..at], steps, touched, resources.names)
    invariant has_only_accesses(traces, names, touched, resources.names)

    edit step = touched[steps[trace.step]]
    resources.add_numbers(trace.reads, edit step.reads)
    resources.add_numbers(trace.writes, edit step.writes)
  }

  (touched, resources.names)
}

// Numbers names in the order that they're first seen.
type Numbering { names: List<Text> = [], numbers: Map<Text, Size> = Map() }
  claim is_numbering(@names, @numbers)

fn Numbering.number(edit self, name: Str) -> Size {
  claim (old @names).is_prefix_of(@names) and @names.get(result) == name

  number = @numbers.get_or_insert(name, @names.size)
  if number == @names.size { @names.push(name) }
  number
}

fn Numbering.add_numbers(edit self, names: [Text], edit numbers: Set<Size>) {
  claim (old @names).is_prefix_of(@names)
  claim has_named(numbers, @names, names) and every number in old numbers { numbers.has(number) }
  claim every number in numbers {
    (old numbers).has(number) or (number < @names.size and names.has(@names[number]))
  }

  for name in names { numbers.add(@number(name)) }
}

// For each output, the steps that declare it.
pub fn index_outputs(steps: [Step], numbers: Map<Text, Size>) -> Map<Text, List<Size>> {
  claim every output: Text {
    every number: Size {
      is_listed(result, output, number) == any step in steps {
        numbers.get(step.name) == number and step.outputs.has(output)
      }
    }
  }

  var declarers = Map<Text, List<Size>>()
  for at, step in steps {
    invariant every output: Text {
      every other: Size {
        is_listed(declarers, output, other) == any done in steps[..at] {
          numbers.get(done.name) == other and done.outputs.has(output)
        }
      }
    }

    add_declarer(edit declarers, step.outputs, numbers[step.name])
  }

  declarers
}

fn add_declarer(edit declarers: Map<Text, List<Size>>, outputs: [Text], step: Size) {
  claim every output: Text {
    every other: Size {
      is_listed(declarers, output, other)
        == (is_listed(old declarers, output, other) or (other == step and outputs.has(output)))
    }
  }

  for output in outputs { declarers.get_or_insert(output, []).push(step) }
}

pub fn index_resources(
  touched: [Touched],
  names: [Text],
  sources: [Text],
  declarers: Map<Text, List<Size>>,
) -> List<Resource> {
  claim result.size == names.size
  claim every number, resource in result {
    resource.name == names[number] and resource.is_source == sources.has(resource.name)
  }

  claim every number, resource in result {
    every step: Size {
      resource.readers.has(step) == (step < touched.size and touched[step].reads.has(number))
        and resource.writers.has(step) == (step < touched.size and touched[step].writes.has(number))
    }
  }

  claim every resource in result {
    every step: Size {
      resource.skippers.has(step)
        == (is_listed(declarers, resource.name, step) and not resource.writers.has(step))
    }
  }

  claim every resource in result { starts_with_lowest(resource.writers) }

  var readers = List.filled(names.size, List<Size>())
  var writers = List.filled(names.size, List<Size>())
  for at, step in touched {
    invariant every steps in writers {
      starts_with_lowest(steps) and every writer in steps { writer < at }
    }

    add_user(edit readers, step.reads, at)
    add_user(edit writers, step.writes, at)
  }

  known = Set.of(sources)
  List.filled_by(names.size, number => Resource {
    name: names[number],
    is_source: known.has(names[number]),
    readers: readers[number],
    writers: writers[number],
    skippers: match declarers.get(names[number]) {
      some(steps) => steps.filter(step => not touched[step].writes.has(number))
      none => []
    },
  })
}

fn add_user(edit users: [List<Size>], resources: Set<Size>, step: Size) {
  claim every resource, steps in users {
    (old users)[resource].is_prefix_of(steps) and every user: Size {
      steps.has(user)
        == ((old users)[resource].has(user) or (user == step and resources.has(resource)))
    }
  }

  for resource in resources {
    invariant every number, steps in users {
      (old users)[number].is_prefix_of(steps) and every user: Size {
        steps.has(user)
          == ((old users)[number].has(user)
            or (user == step and resources.has(number) and not _rest.has(number)))
      }
    }

    users[resource].push(step)
  }
}

pub spec fn has_all_accesses(
  traces: [Trace],
  steps: Map<Text, Size>,
  touched: [Touched],
  resources: [Text],
) -> Bool {
  every trace in traces {
    steps.get(trace.step) is some(step)
      and step < touched.size
      and has_named(touched[step].reads, resources, trace.reads)
      and has_named(touched[step].writes, resources, trace.writes)
  }
}

pub spec fn has_only_accesses(
  traces: [Trace],
  steps: [Text],
  touched: [Touched],
  resources: [Text],
) -> Bool {
  touched.size == steps.size and every step, name in steps {
    (every resource in touched[step].reads {
      resource < resources.size and terms.reads(traces, name, resources[resource])
    })
      and every resource in touched[step].writes {
        resource < resources.size and terms.writes(traces, name, resources[resource])
      }
  }
}

// Each resource is listed once, with exactly the steps that touched it.
pub spec fn is_index(touched: [Touched], resources: [Resource]) -> Bool {
  (every step in touched {
    (every resource in step.reads { resource < resources.size })
      and every resource in step.writes { resource < resources.size }
  })
    and (every number, resource in resources {
      every other in 0..number { resources[other].name != resource.name }
    })
    and every number, resource in resources {
      every step: Size {
        resource.readers.has(step) == (step < touched.size and touched[step].reads.has(number))
          and resource.writers.has(step)
            == (step < touched.size and touched[step].writes.has(number))
      }
    }
}

pub spec fn starts_with_lowest(steps: [Size]) -> Bool {
  every step in steps { steps[0] <= step }
}

spec fn has_named(numbers: Set<Size>, names: [Text], wanted: [Text]) -> Bool {
  every name in wanted {
    any number in 0..names.size { names[number] == name and numbers.has(number) }
  }
}

spec fn is_listed(declarers: Map<Text, List<Size>>, output: Str, step: Size) -> Bool {
  declarers.get(output) is some(steps) and steps.has(step)
}
