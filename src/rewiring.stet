// Gives each step the needs that make it wait for just what it must.
import bitset { BitSet }
import ./input { Dependency, Step, places_in }
import ./links { missing_links }
import ./naming
import ./orders { are_earlier }
import ./pipeline { Pipeline }
import ./plan { Plan }
import ./terms

// `reader` can't wait for any writer of `resource`. This is the first conflict that an audit lists.
pub data ConflictError { reader: Text, resource: Text }

pub ConflictError is Shown {
  fn text(self) -> Text {
    "can't rewire a pipeline with a conflict: {@reader} reads {@resource} before any step writes it"
  }
}

// Rewiring a conflict would make its wrong order permanent.
pub fn refuse_conflicts(pipeline: Pipeline, plan: Plan) fails ConflictError {
  claim succeeds == plan.unmet.is_empty()

  if plan.unmet.keys().first() is some(demand) {
    fail ConflictError {
      reader: pipeline.names[demand.reader],
      resource: pipeline.resources[demand.resource].name,
    }
  }
}

// Each step keeps the needs that it must wait for. After those come the fewest others that make it
// wait for the rest, in the order of `steps`.
pub fn rewired_steps(steps: [Step], pipeline: Pipeline, waits: [BitSet], plan: Plan) -> List<Step> {
  proved require pipeline.has_steps(steps), plan.fits(pipeline), are_earlier(waits, plan.positions)
  claim terms.differ_only_in_needs(steps, result)
  claim follow_the_waits(steps, pipeline, waits, result)

  dag = pipeline.dag
  kept = List.filled_by(dag.size(), step => dag.needs[step].filter(need => waits[step].has(need)))
  added = missing_links(kept, waits, plan)
  places = places_in(steps)
  var rewired = List<Step>()
  for at, step in steps {
    invariant terms.differ_only_in_needs(steps[..at], rewired)
    invariant every done in 0..at {
      has_new_needs(pipeline, waits, added, steps[done], rewired[done].needs)
    }

    number = pipeline.numbers[step.name]
    staying = step.needs.filter(need => waits[number].has(pipeline.numbers[need]))
    needs = staying + in_order(pipeline.names_of(added[number]), places)
    prove has_new_needs(pipeline, waits, added, step, needs)
    rewired.push(Step { ..step, needs })
  }

  prove every later, name in pipeline.names {
    every need in kept[later] {
      terms.declares_need(steps, name, pipeline.names[need])
        and is_awaited(pipeline, waits, name, pipeline.names[need])
    }
  }

  prove every later, name in pipeline.names {
    every need in kept[later] { terms.declares_need(rewired, name, pipeline.names[need]) }
  }

  prove every later, name in pipeline.names {
    every need in added[later] { terms.declares_need(rewired, name, pipeline.names[need]) }
  }

  prove every started: [Bool] {
    if naming.allows(pipeline, rewired, started) {
      orders.respects(started, kept) and orders.respects(started, added)
    }
  }

  rewired
}

// The dependencies that `steps` have and `others`, the same steps with other needs, don't. They're
// in the order of the steps, by the waiting one and then by the one that it needs.
pub fn difference(steps: [Step], others: [Step]) -> List<Dependency> {
  proved require terms.differ_only_in_needs(steps, others), terms.has_each_step_once(steps)
  claim terms.is_difference(steps, others, result)

  places = places_in(steps)
  var found = List<Dependency>()
  for at, step in steps {
    invariant terms.is_difference(steps[..at], others[..at], found)

    missing = Set.of(step.needs).difference(Set.of(others[at].needs)).keys()
    found.append(in_order(missing, places).map(needs => Dependency { step: step.name, needs }))
  }

  found
}

fn in_order(take names: List<Text>, places: Map<Text, Size>) -> List<Text> {
  claim every name: Text { result.has(name) == (old names).has(name) }

  names.sort_by_int(name => places[name])
  names
}

// The rewired steps need only what they must wait for, keep each such need that was declared, and
// wait for the rest through chains.
pub spec fn follow_the_waits(
  steps: [Step],
  pipeline: Pipeline,
  waits: [BitSet],
  rewired: [Step],
) -> Bool {
  (every step in rewired {
    every need in step.needs { is_awaited(pipeline, waits, step.name, need) }
  })
    and (every step in steps {
      every need in step.needs {
        if is_awaited(pipeline, waits, step.name, need) {
          terms.declares_need(rewired, step.name, need)
        }
      }
    })
    and every started: [Bool] {
      if naming.allows(pipeline, rewired, started) { orders.respects_sets(started, waits) }
    }
}

pub spec fn is_awaited(pipeline: Pipeline, waits: [BitSet], name: Str, need: Str) -> Bool {
  pipeline.numbers.get(name) is some(later)
    and pipeline.numbers.get(need) is some(earlier)
    and later < waits.size
    and waits[later].has(earlier)
}

spec fn has_new_needs(
  pipeline: Pipeline,
  waits: [BitSet],
  added: [List<Size>],
  step: Step,
  needs: [Text],
) -> Bool {
  (every need in needs { is_awaited(pipeline, waits, step.name, need) })
    and (every need in step.needs {
      if is_awaited(pipeline, waits, step.name, need) { needs.has(need) }
    })
    and pipeline.numbers.get(step.name) is some(number)
    and number < added.size
    and every need in added[number] {
      need < pipeline.names.size and needs.has(pipeline.names[need])
    }
}
