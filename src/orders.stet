// Orders in which the steps may run. An `order` lists the steps, and `positions` says where each
// step is in one.
import bitset { BitSet }
import ./dag { Dag }

// Every step runs exactly once, after all that it needs.
pub spec fn is_legal(needs: [List<Size>], order: [Size]) -> Bool {
  is_legal_start(needs, order) and every step in 0..needs.size { order.has(step) }
}

spec fn is_legal_start(needs: [List<Size>], order: [Size]) -> Bool {
  (every step in order { step < needs.size })
    and has_no_repeats(order)
    and every at in 0..order.size {
      every need in needs[order[at]] { order[..at].has(need) }
    }
}

pub spec fn has_no_repeats(steps: [Size]) -> Bool {
  every at in 0..steps.size {
    every earlier in 0..at { steps[earlier] != steps[at] }
  }
}

pub spec fn runs_just_before(order: [Size], a: Size, b: Size) -> Bool {
  any at in 1..order.size { order[at - 1] == a and order[at] == b }
}

// The order in which each step's position is its number.
pub fn by_number(count: Size) -> List<Size> {
  claim result.size == count and every at, step in result { step == at }
  claim every step: Size { result.has(step) == (step < count) }

  List.filled_by(count, step => Size(step))
}

// Returns a legal order in which `second` runs just before `first`. With nothing between the two,
// no other writer can cover up the difference before the later one runs.
pub fn reversing(dag: Dag, first: Size, second: Size) -> List<Size> {
  require dag.are_unordered(first, second)
  claim is_legal(dag.needs, result)
  claim runs_just_before(result, second, first)

  var early = copy dag.ancestors[first]
  early.add_all(dag.ancestors[second])

  var order = List<Size>()
  for step in 0..dag.size() {
    invariant is_legal_start(dag.needs, order)
    invariant every done in order { done < step and early.has(done) }
    invariant every done in 0..step {
      if early.has(done) { order.has(done) }
    }

    if early.has(step) { order.push(step) }
  }

  order.push(second)
  order.push(first)
  for step in 0..dag.size() {
    invariant is_legal_start(dag.needs, order)
    invariant every done in order {
      done < step or early.has(done) or done == first or done == second
    }

    invariant every done in 0..dag.size() {
      if done < step or early.has(done) { order.has(done) }
    }

    if not early.has(step) and step != first and step != second { order.push(step) }
  }

  order
}

// Each step has a higher position than all that it needs.
pub spec fn are_legal_positions(dag: Dag, positions: [Size]) -> Bool {
  points_back(dag.needs, positions)
}

pub spec fn points_back(needs: [List<Size>], positions: [Size]) -> Bool {
  needs.size == positions.size and every step, direct in needs {
    every need in direct { need < needs.size and positions[need] < positions[step] }
  }
}

// The same, where each step has a set of steps to follow.
pub spec fn are_earlier(sets: [BitSet], positions: [Size]) -> Bool {
  sets.size == positions.size and every step in 0..sets.size {
    every other: Size {
      if sets[step].has(other) { other < sets.size and positions[other] < positions[step] }
    }
  }
}

// `started` marks the steps that have started at some moment of a run. None of them has started
// without all that it needs. One step waits for another if no such moment has it without the other.
pub spec fn respects(started: [Bool], needs: [List<Size>]) -> Bool {
  started.size == needs.size and every step, direct in needs {
    if started[step] {
      every need in direct { need < started.size and started[need] }
    }
  }
}

// The same, where each step has a set of steps to wait for.
pub spec fn respects_sets(started: [Bool], awaited: [BitSet]) -> Bool {
  started.size == awaited.size and every step in 0..started.size {
    if started[step] { have_started(started, awaited[step]) }
  }
}

pub spec fn have_started(started: [Bool], steps: BitSet) -> Bool {
  every step in 0..started.size {
    if steps.has(step) { started[step] }
  }
}

// These needs make each step wait for all of its set, directly or through others.
pub spec fn ensures(needs: [List<Size>], awaited: [BitSet]) -> Bool {
  every started: [Bool] {
    if respects(started, needs) { respects_sets(started, awaited) }
  }
}

pub proof fn ancestors_come_first(dag: Dag, positions: [Size], step: Size) {
  require are_legal_positions(dag, positions), step < positions.size
  claim every other in 0..positions.size {
    if dag.is_before(other, step) { positions[other] <= positions[step] }
  }

  started = positions.map(position => position <= positions[step])
  prove respects(started, dag.needs)
  prove respects_sets(started, dag.ancestors)
}

// `positions` says where each step is in `order`.
pub spec fn are_positions(positions: [Size], order: [Size]) -> Bool {
  (every at, step in order { step < positions.size and positions[step] == at })
    and every step, at in positions { at < order.size and order[at] == step }
}

pub fn positions_in(dag: Dag, order: [Size]) -> List<Size> {
  claim if is_legal(dag.needs, order) {
    are_positions(result, order) and are_legal_positions(dag, result)
  }

  var positions = List.filled(dag.size(), Size(0))
  for at, step in order { positions[step] = at }

  positions
}
