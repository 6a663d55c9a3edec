// Works out the order that the pipeline was meant to run in: a legal one in which readers follow
// their producers. Every suggestion points forward in this one order, so they can't form a cycle.
import bitset { BitSet }
import ./dag { Dag }
import ./orders
import ./pipeline { Pipeline }
import ./scheduler { Scheduler }

// A read that only works if another step has written the resource first. Any writer will do.
pub data Demand { reader: Size, resource: Size }

pub type Plan {
  pub readonly order: List<Size>,
  // Where each step is in `order`.
  pub readonly positions: List<Size>,
  // None of these can be met without giving up a declared dependency or another demand.
  pub readonly unmet: Set<Demand>,
}

pub fn Plan.new(pipeline: Pipeline) -> Plan {
  claim orders.is_legal(pipeline.dag, result.order)
  claim orders.is_ranking(pipeline.dag, result.positions)

  demands = List.filled_by(pipeline.dag.size(), reader => demands_of(pipeline, reader))
  var strict = Scheduler(pipeline)
  for wanted in demands {
    for demand in wanted { strict.wait_for(demand.reader, demand.resource) }
  }

  // These can all be met together, by running the steps that don't get stuck, and then the others
  // by number. Usually that leaves none.
  unstuck = BitSet.of(strict.run(pipeline))
  var scheduler = Scheduler(pipeline), doubtful = List<Demand>()
  for reader, wanted in demands {
    for demand in wanted {
      if unstuck.has(reader) or pipeline.resources[demand.resource].writers[0] < reader {
        scheduler.wait_for(demand.reader, demand.resource)
      } else {
        doubtful.push(demand)
      }
    }
  }

  // A reader can wait for exactly the writers that can run without it.
  var unmet = Set<Demand>()
  for reader, wanted in doubtful.group_by(demand => demand.reader) {
    independent = BitSet.of(scheduler.run(pipeline, withheld: reader))
    for demand in wanted {
      if pipeline.resources[demand.resource].writers.any(writer => independent.has(writer)) {
        scheduler.wait_for(demand.reader, demand.resource)
      } else {
        unmet.add(demand)
      }
    }
  }

  order = scheduler.run(pipeline)
  Plan { positions: orders.checked_positions(pipeline.dag, order), order, unmet }
}

fn demands_of(pipeline: Pipeline, reader: Size) -> List<Demand> {
  touched = pipeline.touched[reader]
  touched.reads.filter_map(number => {
    resource = pipeline.resources[number]
    if resource.is_source or resource.writers.is_empty() or touched.writes.has(number) {
      return none
    }

    Demand { reader, resource: number }
  })
}
