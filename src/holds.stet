// Keeps each conflict forced while dependencies are dropped.
//
// A chain from a conflict's reader to a writer isn't enough, since a step on it may have another
// producer. A reader only *holds up* a step that needs one that it holds up, or that has to read
// something whose writers it all holds up. A conflict is forced if it holds up each of the writers.
import bitset { BitSet }
import ./pipeline { Pipeline }
import ./plan { Demand, Plan }

pub type Holds { waits: Waits, holds: List<Hold> }

type Waits {
  // For each step, the needs that haven't been dropped.
  needs: List<List<Size>>,
  // For each step, the resources that it needs a producer for, apart from its conflicts.
  inputs: List<List<Size>>,
  // For each step, all that might be waiting for it in either way.
  neighbors: List<BitSet>,
}

// `held` has the reader and steps that it holds up, among which `writers` have to stay.
data Hold { reader: Size, writers: BitSet, held: BitSet }

// `awaited` has all that the causes make each step wait for, which is all that can hold it up.
pub fn Holds.new(pipeline: Pipeline, sharers: [BitSet], awaited: [BitSet], plan: Plan) -> Holds {
  waits = Waits(pipeline, sharers, plan)
  var holds = List<Hold>()
  for reader, writers in unordered_writers(pipeline, plan) {
    if writers.is_empty() { continue }
    var held = BitSet.of([reader])
    for step, steps in awaited {
      if steps.has(reader) { held.add(step) }
    }

    hold = waits.release(pipeline, Hold { reader, writers, held }, held)
    holds.push(hold else panic("the declared dependencies force each conflict"))
  }

  Holds { waits, holds }
}

// Drops the dependency and returns true, unless a conflict would no longer be forced.
pub fn Holds.try_drop(edit self, pipeline: Pipeline, step: Size, need: Size) -> Bool {
  @waits.needs[step].retain(it => it != need)
  var changes = List<(Size, Hold)>()
  for at, hold in @holds {
    if not hold.held.has(need) or @waits.is_settled(pipeline, hold, step) { continue }
    released = @waits.release(pipeline, hold, BitSet.of([step])) else {
      @waits.needs[step].push(need)
      return false
    }

    changes.push((at, released))
  }

  for (at, hold) in take changes { @holds[at] = hold }

  true
}

// For each conflict's reader, the writers that aren't declared to wait for it. The others share
// something with it, so they go on waiting anyway.
fn unordered_writers(pipeline: Pipeline, plan: Plan) -> List<BitSet> {
  var found = List.filled(pipeline.names.size, BitSet.new())
  for Demand { reader, resource } in plan.unmet {
    writers = pipeline.resources[resource].writers
    found[reader].add_all(BitSet.of(writers.filter(it => pipeline.dag.are_unordered(reader, it))))
  }

  found
}

fn Waits.new(pipeline: Pipeline, sharers: [BitSet], plan: Plan) -> Waits {
  inputs = List.filled_by(pipeline.names.size, reader => {
    pipeline.touched[reader].reads.keys().filter(resource => {
      pipeline.needs_producer(reader, resource) and not plan.unmet.has(Demand { reader, resource })
    })
  })

  var neighbors = copy sharers
  for step, needs in pipeline.dag.needs {
    for need in needs { neighbors[need].add(step) }
  }

  Waits { needs: pipeline.dag.needs, inputs, neighbors }
}

// Lets go of the doubtful steps that nothing holds up, and of those that only they held up. Returns
// none if that frees one of the writers.
fn Waits.release(self, pipeline: Pipeline, take hold: Hold, take doubtful: BitSet) -> Hold? {
  while doubtful.first_from(0) is some(step) {
    doubtful.remove(step)
    if @is_settled(pipeline, hold, step) { continue }
    if hold.writers.has(step) { return none }
    hold.held.remove(step)
    doubtful.add_all(@neighbors[step])
    doubtful.retain_all(hold.held)
  }

  hold
}

// Whether the step is free already, or has a reason to stay held.
fn Waits.is_settled(self, pipeline: Pipeline, hold: Hold, step: Size) -> Bool {
  not hold.held.has(step)
    or step == hold.reader
    or @needs[step].any(need => hold.held.has(need))
    or @inputs[step].any(input => pipeline.resources[input].writers.all(it => hold.held.has(it)))
}
