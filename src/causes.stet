// Finds what forces the conflicts: the declared dependencies, and readers that have to follow their
// producers. Any other race could be ended either way round, so it never forces one.
import bitset { BitSet }
import ./links { missing_links }
import ./orders
import ./pipeline { Pipeline }
import ./plan as planning { Demand, Plan }
import ./races
import ./sets

// For each step, its declared needs, and then the producers that it races with, apart from those
// that it follows by way of other such producers.
pub fn find_causes(pipeline: Pipeline, rivals: [BitSet], plan: Plan) -> List<List<Size>> {
  proved require races.are_the_rivals(pipeline, plan, rivals)
  proved require plan.fits(pipeline), planning.are_forced(pipeline, plan.unmet)
  claim are_the_causes(pipeline, rivals, plan, result)

  dag = pipeline.dag
  producers = List.filled_by(dag.size(), step => producers_among(pipeline, rivals[step], step))
  links = missing_links(List.filled(dag.size(), List<Size>()), producers, plan)
  causes = List.filled_by(dag.size(), step => dag.needs[step] + links[step])
  prove every started: [Bool] {
    if orders.respects(started, causes) {
      planning.serves(pipeline, plan.unmet, started, plan.positions)
    }
  } by {
    prove orders.respects(started, links)
    producers_serve_the_plan(pipeline, plan, rivals, producers, started)
  }

  causes
}

fn producers_among(pipeline: Pipeline, steps: BitSet, reader: Size) -> BitSet {
  claim are_producers(pipeline, steps, reader, result)

  var producers = BitSet.new()
  candidates = steps.list()
  for at, step in candidates {
    invariant every other: Size {
      producers.has(other) == (candidates[..at].has(other) and feeds(pipeline, other, reader))
    }

    passed = sets.in_both(pipeline.touched[step].writes, pipeline.touched[reader].reads)
    if passed.any(resource => pipeline.needs_producer(reader, resource)) { producers.add(step) }
  }

  producers
}

// They add only rivals to the declared needs, and put each conflict's reader before its writers.
pub spec fn are_the_causes(
  pipeline: Pipeline,
  rivals: [BitSet],
  plan: Plan,
  causes: [List<Size>],
) -> Bool {
  causes.size == pipeline.names.size
    and rivals.size == causes.size
    and (every step, direct in pipeline.dag.needs {
      direct.is_prefix_of(causes[step])
        and every link in causes[step][direct.size..] { rivals[step].has(link) }
    })
    and put_readers_first(pipeline, plan, causes)
}

pub spec fn put_readers_first(pipeline: Pipeline, plan: Plan, causes: [List<Size>]) -> Bool {
  orders.points_back(causes, plan.positions) and every started: [Bool] {
    if orders.respects(started, causes) {
      every demand in plan.unmet { planning.reader_is_first(pipeline, started, demand) }
    }
  }
}

spec fn are_producers(pipeline: Pipeline, steps: BitSet, reader: Size, producers: BitSet) -> Bool {
  every step: Size {
    producers.has(step) == (steps.has(step) and feeds(pipeline, step, reader))
  }
}

spec fn feeds(pipeline: Pipeline, writer: Size, reader: Size) -> Bool {
  any resource: Size {
    pipeline.writes(writer, resource) and planning.is_demand(pipeline, Demand { reader, resource })
  }
}

// If readers wait for the producers that they race with, each demand that the plan meets is served.
proof fn producers_serve_the_plan(
  pipeline: Pipeline,
  plan: Plan,
  rivals: [BitSet],
  producers: [BitSet],
  started: [Bool],
) {
  require plan.fits(pipeline), races.are_the_rivals(pipeline, plan, rivals)
  require orders.respects(started, pipeline.dag.needs), orders.respects_sets(started, producers)
  require every step in 0..rivals.size {
    are_producers(pipeline, rivals[step], step, producers[step])
  }

  claim planning.serves(pipeline, plan.unmet, started, plan.positions)

  prove orders.respects_sets(started, pipeline.dag.ancestors)
  prove every demand: Demand {
    every writer in 0..started.size {
      if planning.is_demand(pipeline, demand)
          and pipeline.writes(writer, demand.resource)
          and plan.positions[writer] < plan.positions[demand.reader] {
        pipeline.dag.is_before(writer, demand.reader) or producers[demand.reader].has(writer)
      }
    }
  } by {
    orders.ancestors_come_first(pipeline.dag, plan.positions, writer)
    prove feeds(pipeline, writer, demand.reader)
    prove pipeline.dag.is_before(writer, demand.reader)
      or races.is_race(pipeline, plan, writer, demand.reader)
  }
}
