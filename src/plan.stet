// Works out the order that the pipeline was meant to run in: a legal one in which readers follow
// their producers. Every suggestion points forward in this one order, so they can't form a cycle.
import bitset { BitSet }
import ./dag { Dag }
import ./orders
import ./pipeline { Pipeline }

// A read that only works if another step has written the resource first. Any writer will do.
pub data Demand { reader: Size, resource: Size }

pub type Plan {
  pub readonly order: List<Size>,
  // Where each step is in `order`.
  pub readonly positions: List<Size>,
  // None of these can be met without giving up a declared dependency or another demand.
  pub readonly unmet: Set<Demand>,
}

pub fn Plan.new(pipeline: Pipeline) -> Plan {
  claim orders.is_legal(pipeline.dag, result.order)
  claim orders.is_ranking(pipeline.dag, result.positions)

  demands = List.filled_by(pipeline.dag.size(), reader => demands_of(pipeline, reader))
  var strict = Scheduler(pipeline)
  for wanted in demands {
    for demand in wanted { strict.wait_for(demand) }
  }

  // These can all be met together, by running the steps that don't get stuck, and then the others
  // by number. Usually that leaves none.
  unstuck = BitSet.of(strict.run(pipeline))
  var scheduler = Scheduler(pipeline), doubtful = List<Demand>()
  for reader, wanted in demands {
    for demand in wanted {
      if unstuck.has(reader) or pipeline.resources[demand.resource].writers[0] < reader {
        scheduler.wait_for(demand)
      } else {
        doubtful.push(demand)
      }
    }
  }

  // A reader can wait for exactly the writers that can run without it.
  var unmet = Set<Demand>()
  for reader, wanted in doubtful.group_by(demand => demand.reader) {
    independent = BitSet.of(scheduler.run(pipeline, withheld: reader))
    for demand in wanted {
      if pipeline.resources[demand.resource].writers.any(writer => independent.has(writer)) {
        scheduler.wait_for(demand)
      } else {
        unmet.add(demand)
      }
    }
  }

  order = scheduler.run(pipeline)
  Plan { positions: orders.checked_positions(pipeline.dag, order), order, unmet }
}

fn demands_of(pipeline: Pipeline, reader: Size) -> List<Demand> {
  touched = pipeline.touched[reader]
  touched.reads.filter_map(number => {
    resource = pipeline.resources[number]
    if resource.is_source or resource.writers.is_empty() or touched.writes.has(number) {
      return none
    }

    Demand { reader, resource: number }
  })
}

// Runs a step once all that it needs has run, and each resource that it waits for has been written.
type Scheduler {
  dependents: List<List<Size>>,
  // For each resource, the steps that wait for its first write.
  waiting_readers: List<List<Size>>,
  // For each step, how many steps and resources it waits for.
  wait_counts: List<Int>,
}

fn Scheduler.new(pipeline: Pipeline) -> Scheduler {
  Scheduler {
    dependents: pipeline.dag.dependents(),
    waiting_readers: List.filled(pipeline.resources.size, List<Size>()),
    wait_counts: pipeline.dag.needs.map(direct => Int(direct.size)),
  }
}

fn Scheduler.wait_for(edit self, demand: Demand) {
  @waiting_readers[demand.resource].push(demand.reader)
  @wait_counts[demand.reader] += 1
}

// Returns the steps that get to run, always choosing the lowest number that's ready.
fn Scheduler.run(self, pipeline: Pipeline, withheld: Size? = none) -> List<Size> {
  var wait_counts = copy @wait_counts, is_written = List.filled(@waiting_readers.size, false)
  var ready = Heap<Size>(), order = List<Size>()
  for step, count in wait_counts {
    if count == 0 { ready.push(step, is_lower) }
  }

  while ready.pop(is_lower) is some(step) {
    if step == withheld { continue }
    order.push(step)
    release(@dependents[step], edit wait_counts, edit ready)
    for resource in pipeline.touched[step].writes {
      if is_written[resource] { continue }
      is_written[resource] = true
      release(@waiting_readers[resource], edit wait_counts, edit ready)
    }
  }

  order
}

fn release(steps: [Size], edit wait_counts: [Int], edit ready: Heap<Size>) {
  for step in steps {
    wait_counts[step] -= 1
    if wait_counts[step] == 0 { ready.push(step, is_lower) }
  }
}

fn is_lower(a: Size, b: Size) -> Bool { a < b }
