// Finds the steps that change another step's output in place.
//
// A trace doesn't say whether a step read a resource before it wrote it, or read back its own
// write. So the declaration decides: a step that lists the resource as an input read it first.
import ./accesses { Resource, Touched }
import ./input { Step, places_in }
import ./terms

// For each step, the inputs that it reads and rewrites, and that another step makes from scratch.
pub fn find_updates(
  steps: [Step],
  names: [Text],
  touched: [Touched],
  resources: [Resource],
) -> List<Set<Size>> {
  proved require every at, step in steps { not terms.is_declared(steps[..at], step.name) }
  claim are_the_updates(steps, names, touched, resources, result)

  places = places_in(steps)
  rewritten = List.filled_by(names.size, step => {
    rewritten_inputs(steps[places[names[step]]].inputs, touched[step], resources)
  })

  prove every step, numbers in rewritten {
    every number: Size {
      numbers.has(number) == rewrites(steps, names, touched, resources, step, number)
    }
  }

  is_made = List.filled_by(resources.size, number => {
    resources[number].writers.any(writer => not rewritten[writer].has(number))
  })

  prove every number, resource in resources {
    is_made[number] == any maker in resource.writers {
      not rewrites(steps, names, touched, resources, maker, number)
    }
  }

  rewritten.map(numbers => only_marked(numbers, is_made))
}

fn only_marked(numbers: Set<Size>, marks: [Bool]) -> Set<Size> {
  claim every number in 0..marks.size {
    result.has(number) == (numbers.has(number) and marks[number])
  }

  var marked = copy numbers
  marked.retain(number => marks[number])
  marked
}

pub fn rewritten_inputs(inputs: [Text], touched: Touched, resources: [Resource]) -> Set<Size> {
  claim every number: Size {
    result.has(number)
      == (touched.reads.has(number)
        and touched.writes.has(number)
        and number < resources.size
        and inputs.has(resources[number].name))
  }

  var both = touched.writes.intersection(touched.reads)
  if both.is_empty() { return both }
  declared = Set.of(inputs)
  both.retain(number => declared.has(resources[number].name))
  both
}

pub spec fn are_the_updates(
  steps: [Step],
  names: [Text],
  touched: [Touched],
  resources: [Resource],
  updated: [Set<Size>],
) -> Bool {
  updated.size == names.size and every step, numbers in updated {
    every number, resource in resources {
      numbers.has(number)
        == (rewrites(steps, names, touched, resources, step, number)
          and any maker in resource.writers {
            not rewrites(steps, names, touched, resources, maker, number)
          })
    }
  }
}

spec fn rewrites(
  steps: [Step],
  names: [Text],
  touched: [Touched],
  resources: [Resource],
  step: Int,
  number: Int,
) -> Bool {
  0 <= step < min(names.size, touched.size)
    and 0 <= number < resources.size
    and touched[step].reads.has(number)
    and touched[step].writes.has(number)
    and terms.declares_input(steps, names[step], resources[number].name)
}
