// Runs a step once all that it needs has run, and each resource that it waits for has been written.
part proofs/scheduler

import ./ancestry { are_dependents, dependents_of }
import ./orders
import ./pipeline { Pipeline }

pub type Scheduler {
  dependents: List<List<Size>>,
  // For each resource, the steps that wait for its first write.
  pub readonly waiting_readers: List<List<Size>>,
  // For each step, how many steps and resources it waits for.
  wait_counts: List<Int>,
}
  claim counts_waits(@wait_counts, @dependents, @waiting_readers)

pub fn Scheduler.new(pipeline: Pipeline) -> Scheduler {
  claim result.is_for(pipeline)
  claim every readers in result.waiting_readers { readers.is_empty() }

  dependents = dependents_of(pipeline.dag.needs)
  var wait_counts = List.filled(dependents.size, 0)
  for need, steps in dependents {
    invariant every step, count in wait_counts { count == mentions(dependents[..need], step) }

    for at, dependent in steps {
      invariant every step, count in wait_counts {
        count == mentions(dependents[..need], step) + steps[..at].count_of(step)
      }

      wait_counts[dependent] += 1
    }
  }

  Scheduler {
    dependents,
    waiting_readers: List.filled(pipeline.resources.size, List<Size>()),
    wait_counts,
  }
}

pub fn Scheduler.wait_for(edit self, reader: Size, resource: Size) {
  claim @dependents == old @dependents and @wait_counts.size == old @wait_counts.size
  claim @waiting_readers
    == (old @waiting_readers).with_item_at(resource, (old @waiting_readers)[resource] + [reader])

  @waiting_readers[resource].push(reader)
  @wait_counts[reader] += 1
}

// Returns the steps that get to run, in order. `preferred` gives each step a position, and of those
// that are ready, the lowest runs next.
pub fn Scheduler.run(
  self,
  pipeline: Pipeline,
  preferred: [Size],
  withheld: Size? = none,
) -> List<Size> {
  proved require @is_for(pipeline)
  claim is_feasible(pipeline, @waiting_readers, result)
  claim is_finished(pipeline, @waiting_readers, result, withheld)
  claim orders.has_no_repeats(result) and every step in result { step != withheld }

  var wait_counts = copy @wait_counts, is_written = List.filled(@waiting_readers.size, false)
  var ready = Heap<Size>(), order = List<Size>()
  for step, count in wait_counts {
    invariant every other: Size {
      ready.items().count_of(other) == if other < step and wait_counts[other] == 0 { 1 } else { 0 }
    }

    if count == 0 { ready.push(step, (a, b) => preferred[a] < preferred[b]) }
  }

  // Who is still waiting for each step and resource, and which steps have left the heap.
  spec var for_step = @dependents
  spec var for_resource = @waiting_readers
  spec var is_taken = range_list(0, wait_counts.size).map(_ => false)
  while ready.pop((a, b) => preferred[a] < preferred[b]) is some(step) {
    invariant wait_counts.size == @dependents.size
      and is_taken.size == @dependents.size
      and for_step.size == @dependents.size
    invariant is_written.size == @waiting_readers.size and for_resource.size == is_written.size
    invariant counts_waits(wait_counts, for_step, for_resource)
    invariant every other: Size {
      ready.items().count_of(other)
        == if other < wait_counts.size and wait_counts[other] == 0 and not is_taken[other] {
          1
        } else {
          0
        }
    }

    invariant every other, count in wait_counts {
      (if is_taken[other] { count == 0 })
        and order.has(other) == (is_taken[other] and other != withheld)
    }

    invariant every need, steps in for_step {
      steps == if order.has(need) { [] } else { @dependents[need] }
    }

    invariant every resource, steps in for_resource {
      steps == if is_written[resource] { [] } else { @waiting_readers[resource] }
    }

    invariant every resource, is_done in is_written {
      is_done == has_writer(pipeline, order, resource)
    }

    invariant is_feasible(pipeline, @waiting_readers, order) and orders.has_no_repeats(order)

    prove step < wait_counts.size and wait_counts[step] == 0 and not is_taken[step]
    prove is_ready(pipeline, @waiting_readers, order, step)
    spec is_taken = is_taken.with_item_at(step, true)
    if step == withheld { continue }
    spec was_written = is_written
    proof feasible_with_one_more(pipeline, @waiting_readers, order, step)
    order.push(step)
    proof emptying(for_step, step)
    release(@dependents[step], preferred, edit wait_counts, edit ready)
    spec for_step = for_step.with_item_at(step, [])
    writes = pipeline.touched[step].writes
    for resource in writes {
      invariant wait_counts.size == @dependents.size
      invariant is_written.size == @waiting_readers.size and for_resource.size == is_written.size
      invariant counts_waits(wait_counts, for_step, for_resource)
      invariant every other: Size {
        ready.items().count_of(other)
          == if other < wait_counts.size and wait_counts[other] == 0 and not is_taken[other] {
            1
          } else {
            0
          }
      }

      invariant every other, count in wait_counts {
        if is_taken[other] { count == 0 }
      }

      invariant every other, steps in for_resource {
        steps == if is_written[other] { [] } else { @waiting_readers[other] }
      }

      invariant every other, is_done in is_written {
        is_done == (was_written[other] or (writes.has(other) and not _rest.has(other)))
      }

      if is_written[resource] { continue }
      is_written[resource] = true
      proof emptying(for_resource, resource)
      release(@waiting_readers[resource], preferred, edit wait_counts, edit ready)
      spec for_resource = for_resource.with_item_at(resource, [])
    }
  }

  order
}

fn release(steps: [Size], preferred: [Size], edit wait_counts: [Int], edit ready: Heap<Size>) {
  claim is_released(steps, old wait_counts, wait_counts, (old ready).items(), ready.items())

  for step in steps {
    wait_counts[step] -= 1
    if wait_counts[step] == 0 { ready.push(step, (a, b) => preferred[a] < preferred[b]) }
  }
}

pub spec fn Scheduler.is_for(self, pipeline: Pipeline) -> Bool {
  are_dependents(pipeline.dag.needs, @dependents)
    and @wait_counts.size == @dependents.size
    and @waiting_readers.size == pipeline.resources.size
}

pub spec fn has_writer(pipeline: Pipeline, steps: [Size], resource: Int) -> Bool {
  0 <= resource < pipeline.resources.size
    and any writer in pipeline.resources[resource].writers { steps.has(writer) }
}

// The step has nothing left to wait for, once those in `done` have run.
pub spec fn is_ready(pipeline: Pipeline, waiting: [List<Size>], done: [Size], step: Size) -> Bool {
  step < pipeline.dag.needs.size
    and (every need in pipeline.dag.needs[step] { done.has(need) })
    and every resource, readers in waiting {
      if readers.has(step) { has_writer(pipeline, done, resource) }
    }
}

// Each step is ready when its turn comes. Steps may be left out, or repeated.
pub spec fn is_feasible(pipeline: Pipeline, waiting: [List<Size>], order: [Size]) -> Bool {
  every at, step in order { is_ready(pipeline, waiting, order[..at], step) }
}

// No further step is ready, apart from the one that's withheld.
pub spec fn is_finished(
  pipeline: Pipeline,
  waiting: [List<Size>],
  done: [Size],
  withheld: Size?,
) -> Bool {
  every step: Size {
    if step != withheld and is_ready(pipeline, waiting, done, step) { done.has(step) }
  }
}
