// What the caller gave, once it's been checked, with a number for each step and resource.
import bitset { BitSet }
import ./accesses {
  Resource, Touched, has_all_accesses, has_only_accesses, is_index, starts_with_lowest,
}
import ./dag { Dag }
import ./input { Dependency, Step, Trace }
import ./numbering { has_all_needs, has_each_need_once, has_only_needs, is_numbering }
import ./refusals { InputError, check_names, legal_order }
import ./terms
import ./updates

// Steps are numbered in the order of their traces, as far as the dependencies allow.
pub type Pipeline {
  pub readonly names: List<Text>,
  pub readonly numbers: Map<Text, Size>,
  // Where each step's first trace is among the traces.
  pub readonly first_traces: List<Size>,
  pub readonly dag: Dag,
  pub readonly gates: BitSet,
  pub readonly touched: List<Touched>,
  pub readonly resources: List<Resource>,
  // For each step, the inputs that it reads and rewrites, and that another step makes.
  pub readonly updated: List<Set<Size>>,
} where names.size == dag.needs.size
  claim is_numbering(@names, @numbers)
  claim has_each_need_once(@dag.needs)
  claim @touched.size == @names.size and is_index(@touched, @resources)
  claim every resource in @resources { starts_with_lowest(resource.writers) }
  claim @updated.size == @names.size and @first_traces.size == @names.size

pub fn Pipeline.new(steps: [Step], traces: [Trace], sources: [Text]) -> Pipeline fails InputError {
  claim if succeeds { terms.names_match(steps, traces) and result.has_steps(steps) }
  claim if succeeds {
    result.has_traces(traces, sources) and result.has_updates(steps)
  }

  claim if succeeds { result.has_outputs(steps) and result.has_gates(steps) }
  claim if terms.names_match(steps, traces) { succeeds or fails :declared_cycle(_) }
  claim if fails InputError(error) { terms.has_fault(steps, traces, error) }

  check_names(steps, traces)
  names = legal_order(steps, traces)
  numbers = numbering.number_steps(steps, names)
  (touched, resource_names) = accesses.number_traces(traces, names, numbers)
  declarers = accesses.index_outputs(steps, numbers)
  resources = accesses.index_resources(touched, resource_names, sources, declarers)
  updated = updates.find_updates(steps, names, touched, resources)
  needs = numbering.number_needs(steps, names, numbers)
  first_traces = numbering.find_first_traces(traces, numbers)
  gates = numbering.find_gates(steps, numbers)
  Pipeline { dag: Dag(needs), gates, names, numbers, first_traces, touched, resources, updated }
}

pub spec fn Pipeline.stands_for(self, steps: [Step], traces: [Trace], sources: [Text]) -> Bool {
  @has_steps(steps) and @has_outputs(steps) and @has_traces(traces, sources)
}

// It has exactly these steps, with exactly their needs.
pub spec fn Pipeline.has_steps(self, steps: [Step]) -> Bool {
  (every name in @names { terms.is_declared(steps, name) })
    and has_all_needs(steps, @numbers, @dag.needs)
    and has_only_needs(steps, @names, @dag.needs)
}

pub spec fn Pipeline.has_gates(self, steps: [Step]) -> Bool {
  every number, name in @names { @gates.has(number) == terms.is_gate(steps, name) }
}

// It has exactly the reads and writes of these traces.
pub spec fn Pipeline.has_traces(self, traces: [Trace], sources: [Text]) -> Bool {
  resource_names = @resources.map(resource => resource.name)
  has_all_accesses(traces, @numbers, @touched, resource_names)
    and has_only_accesses(traces, @names, @touched, resource_names)
    and every resource in @resources { resource.is_source == sources.has(resource.name) }
}

pub spec fn Pipeline.has_updates(self, steps: [Step]) -> Bool {
  updates.are_the_updates(steps, @names, @touched, @resources, @updated)
}

// It has exactly the outputs that these steps skipped, of those that some step touched.
pub spec fn Pipeline.has_outputs(self, steps: [Step]) -> Bool {
  every number, resource in @resources {
    every step: Size {
      resource.skippers.has(step)
        == (step < @names.size
          and terms.declares_output(steps, @names[step], resource.name)
          and not @writes(step, number))
    }
  }
}

// Whether a step that reads this resource needs another step to write it first.
pub fn Pipeline.needs_producer(self, reader: Size, number: Size) -> Bool {
  resource = @resources[number]
  not resource.is_source
    and resource.writers.size > 0
    and (not @touched[reader].writes.has(number) or @updated[reader].has(number))
}

// The writer with the lowest number, of a resource that has one.
pub fn Pipeline.lowest_writer(self, number: Size) -> Size {
  claim @resources[number].writers.has(result)
  claim every writer in @resources[number].writers { result <= writer }

  @resources[number].writers[0]
}

pub fn Pipeline.names_of(self, steps: [Size]) -> List<Text> {
  claim result.size == steps.size and every at, step in steps { result[at] == @names[step] }

  steps.map(step => @names[step])
}

// Names the dependencies in a list of what each step needs.
pub fn Pipeline.dependencies(self, needs: [List<Size>]) -> List<Dependency> {
  proved require needs.size == @names.size
  claim @has_dependencies(needs, result)

  var named = List<Dependency>()
  for step, direct in needs {
    named.append(direct.map(need => Dependency { step: @names[step], needs: @names[need] }))
  }

  named
}

// `named` has exactly the dependencies in `needs`.
pub spec fn Pipeline.has_dependencies(self, needs: [List<Size>], named: [Dependency]) -> Bool {
  needs.size <= @names.size
    and (every step, direct in needs {
      every need in direct {
        need < @names.size and terms.lists(named, @names[step], @names[need])
      }
    })
    and every dependency in named {
      @numbers.get(dependency.step) is some(step)
        and @numbers.get(dependency.needs) is some(need)
        and step < needs.size
        and needs[step].has(need)
    }
}

pub spec fn Pipeline.reads(self, step: Size, resource: Size) -> Bool {
  step < @touched.size and @touched[step].reads.has(resource)
}

pub spec fn Pipeline.writes(self, step: Size, resource: Size) -> Bool {
  step < @touched.size and @touched[step].writes.has(resource)
}
