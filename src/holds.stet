// Keeps each conflict forced while dependencies are dropped.
//
// A chain from a conflict's reader to a writer isn't enough, since a step on it may have another
// producer. A reader only *holds up* a step that needs one that it holds up, or that has to read
// something whose writers it all holds up. A conflict is forced if it holds up each of the writers.
part proofs/holds

import bitset { BitSet }
import ./orders
import ./pipeline { Pipeline }
import ./plan { Demand, Plan, feeds_as_planned, is_fed, is_met }
import ./sets
import ./sharing { are_the_sharers }

pub type Holds { reasons: Reasons, holds: List<Hold> }

// What can hold each step up.
type Reasons {
  // For each step, the needs that haven't been dropped.
  needs: List<List<Size>>,
  // For each step, the resources that it needs a producer for, apart from its conflicts.
  inputs: List<List<Size>>,
  // For each step, all that might be waiting for it in either way.
  neighbors: List<BitSet>,
}

// `held` has the reader and steps that it holds up, among which `writers` have to stay.
data Hold { reader: Size, writers: BitSet, held: BitSet }

data Link { step: Size, need: Size }

// A dependency that can go, and the holds that change if it does, by their places.
pub type Cut { link: Link, changes: Map<Size, Hold> }

// `ancestors` are those that the causes give each step, which are all that can hold it up.
pub fn Holds.new(pipeline: Pipeline, sharers: [BitSet], ancestors: [BitSet], plan: Plan) -> Holds {
  proved require are_the_sharers(pipeline, sharers)
  claim result.is_sound(pipeline) and result.is_for(pipeline, plan)

  reasons = Reasons(pipeline, sharers, plan)
  unordered = unordered_writers(pipeline, plan)
  var holds = List<Hold>()
  for reader, writers in unordered {
    invariant every done in 0..reader {
      every writer: Size {
        if unordered[done].has(writer) { has_hold(holds, done, writer) }
      }
    }

    if writers.is_empty() { continue }
    var held = copy writers
    held.add(reader)
    for step, steps in ancestors {
      if steps.has(reader) { held.add(step) }
    }

    hold = reasons.release(pipeline, Hold { reader, writers, held }, held, none)
    holds.push(hold else panic("the declared dependencies force each conflict"))
  }

  Holds { reasons, holds }
}

// Works out what dropping the dependency would change, or returns none if a conflict would no
// longer be forced.
pub fn Holds.find_cut(self, pipeline: Pipeline, step: Size, need: Size) -> Cut? {
  proved require @is_sound(pipeline)
  claim if result is some(cut) { cut.drops(step, need) and @allows(pipeline, cut) }

  link = Link { step, need }
  Cut { link, changes: try @reasons.release_all(pipeline, @holds, link) }
}

pub fn Holds.drop_need(edit self, pipeline: ProofOnly<Pipeline>, cut: Cut) {
  proved require @is_sound(pipeline), @allows(pipeline, cut)
  claim @is_sound(pipeline) and @has_same_task(old self)
  claim every step: Size {
    every need: Size {
      @has_need(step, need) == ((old self).has_need(step, need) and not cut.drops(step, need))
    }
  }

  @reasons.needs[cut.link.step].retain(it => it != cut.link.need)
  changes = cut.changes
  for place, changed in changes {
    invariant @holds.size == old @holds.size and every at, hold in @holds {
      identical(
        hold,
        if changes.has(at) and not _rest.has(at) { changes[at] } else { (old @holds)[at] },
      )
    }

    @holds[place] = changed
  }
}

// For each conflict's reader, the writers that aren't declared to wait for it. The others share
// something with it, so they go on waiting anyway.
fn unordered_writers(pipeline: Pipeline, plan: Plan) -> List<BitSet> {
  claim every demand in plan.unmet { has_unordered_writers(pipeline, result, demand) }

  var found = List.filled(pipeline.names.size, BitSet.new())
  for next in plan.unmet { found[next.reader].add_all(writers_beside(pipeline, next)) }

  found
}

fn writers_beside(pipeline: Pipeline, demand: Demand) -> BitSet {
  claim every writer: Size {
    result.has(writer) == is_unordered_writer(pipeline, demand, writer)
  }

  writers = pipeline.resources[demand.resource].writers
  BitSet.of(writers.filter(writer => pipeline.dag.are_unordered(demand.reader, writer)))
}

fn Reasons.new(pipeline: Pipeline, sharers: [BitSet], plan: Plan) -> Reasons {
  proved require are_the_sharers(pipeline, sharers)
  claim result.fit(pipeline) and are_met_demands(pipeline, plan, result.inputs)

  var neighbors = copy sharers
  for step, needs in pipeline.dag.needs {
    invariant sets.are_within(sharers, neighbors)
    invariant every done in 0..step {
      every need in pipeline.dag.needs[done] { neighbors[need].has(done) }
    }

    sets.add_member(edit neighbors, needs, step)
  }

  inputs = List.filled_by(pipeline.names.size, reader => fed_inputs(pipeline, plan, reader))
  Reasons { needs: pipeline.dag.needs, inputs, neighbors }
}

fn fed_inputs(pipeline: Pipeline, plan: Plan, reader: Size) -> List<Size> {
  claim every resource in result { is_met(pipeline, plan, Demand { reader, resource }) }

  pipeline.touched[reader].reads.keys().filter(resource => {
    pipeline.needs_producer(reader, resource) and not plan.unmet.has(Demand { reader, resource })
  })
}

// Returns the holds that change without this link, by their places, or none if that frees a writer.
fn Reasons.release_all(self, pipeline: Pipeline, holds: [Hold], link: Link) -> Map<Size, Hold>? {
  proved require @fit(pipeline), every hold in holds { @support_all_but(pipeline, hold, link) }
  claim if result is some(changes) { @mend(pipeline, holds, changes, link) }

  var changes = Map<Size, Hold>()
  for at, hold in holds {
    invariant @mend(pipeline, holds[..at], changes, link)

    if not hold.held.has(link.need) or @is_settled(pipeline, hold, link.step, link) { continue }
    changes[at] = try @release(pipeline, hold, BitSet.of([link.step]), link)
  }

  changes
}

// Lets go of the doubtful steps that nothing but the `ignored` link holds up, and of those that
// only they held up. Returns none if that frees one of the writers.
fn Reasons.release(
  self,
  pipeline: Pipeline,
  take hold: Hold,
  take doubtful: BitSet,
  ignored: Link?,
) -> Hold? {
  proved require @fit(pipeline), @support_the_rest(pipeline, hold, doubtful, ignored)
  claim if result is some(released) {
    @support(pipeline, released, ignored) and released.has_same_task(old hold)
  }

  while doubtful.first_from(0) is some(step) {
    invariant @support_the_rest(pipeline, hold, doubtful, ignored) and hold.has_same_task(old hold)

    doubtful.remove(step)
    if @is_settled(pipeline, hold, step, ignored) { continue }
    if hold.writers.has(step) { return none }
    spec before = hold
    hold.held.remove(step)
    proof only_neighbors_are_freed(pipeline, self, before, hold, step, ignored)
    doubtful.add_all(@neighbors[step])
    doubtful.retain_all(hold.held)
  }

  hold
}

// Whether the step is free already, or has a reason to stay held other than the `ignored` link.
fn Reasons.is_settled(self, pipeline: Pipeline, hold: Hold, step: Size, ignored: Link?) -> Bool {
  claim if result { @explain(pipeline, hold, step, ignored) }

  not hold.held.has(step)
    or step == hold.reader
    or @needs[step].any(need => hold.held.has(need) and ignored != Link { step, need })
    or @inputs[step].any(input => pipeline.resources[input].writers.all(it => hold.held.has(it)))
}
