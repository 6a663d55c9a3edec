// Turns the steps' names into numbers.
import bitset { BitSet }
import ./input { Step, Trace }
import ./orders
import ./terms

// The graph package claims nothing of its sort, so this and `Dag.new` check what it returned.
pub fn number_steps(steps: [Step], names: [Text]) -> Map<Text, Size> {
  claim is_numbering(names, result)
  claim every name in names { terms.is_declared(steps, name) }

  declared = Set.of(steps.map(step => step.name))
  var numbers = Map<Text, Size>()
  for number, name in names {
    if numbers.has(name) or not declared.has(name) { panic("a sort only reorders the steps") }
    numbers[name] = number
  }

  numbers
}

pub fn number_needs(steps: [Step], names: [Text], numbers: Map<Text, Size>) -> List<List<Size>> {
  proved require is_numbering(names, numbers)
  proved require every at, step in steps { not terms.is_declared(steps[..at], step.name) }
  claim has_all_needs(steps, numbers, result)
  claim has_only_needs(steps, names, result) and has_each_need_once(result)

  var needs = List.filled(names.size, List<Size>())
  for at, step in steps {
    invariant has_all_needs(steps[..at], numbers, needs)
    invariant has_only_needs(steps, names, needs) and has_each_need_once(needs)

    needs[numbers[step.name]] = Set.of(step.needs).map(name => numbers[name])
  }

  needs
}

pub fn find_gates(steps: [Step], numbers: Map<Text, Size>) -> BitSet {
  claim every number: Size {
    result.has(number) == any step in steps { step.is_gate and numbers.get(step.name) == number }
  }

  var gates = BitSet.new()
  for step in steps {
    if step.is_gate { gates.add(numbers[step.name]) }
  }

  gates
}

pub fn find_first_traces(traces: [Trace], numbers: Map<Text, Size>) -> List<Size> {
  var first_traces = List.filled(numbers.size, Size(0))
  for at, trace in reverse traces { first_traces[numbers[trace.step]] = at }

  first_traces
}

pub spec fn is_numbering(names: [Text], numbers: Map<Text, Size>) -> Bool {
  numbers.size == names.size
    and (every number, name in names { numbers.get(name) == number })
    and every name, number in numbers { number < names.size and names[number] == name }
}

pub spec fn has_all_needs(steps: [Step], numbers: Map<Text, Size>, needs: [List<Size>]) -> Bool {
  every step in steps {
    numbers.get(step.name) is some(number)
      and number < needs.size
      and every name in step.needs { numbers.get(name) is some(need) and needs[number].has(need) }
  }
}

pub spec fn has_only_needs(steps: [Step], names: [Text], needs: [List<Size>]) -> Bool {
  needs.size == names.size and every step, direct in needs {
    every need in direct {
      need < names.size and terms.declares_need(steps, names[step], names[need])
    }
  }
}

pub spec fn has_each_need_once(needs: [List<Size>]) -> Bool {
  every direct in needs { orders.has_no_repeats(direct) }
}
