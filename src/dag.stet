// The declared dependencies, and which steps they put before which.
import bitset { BitSet }
import ./orders

// Steps are numbered so that each comes after all that it needs, which rules out a cycle.
pub type Dag {
  pub readonly needs: List<List<Size>>,
  // For each step, the steps that are sure to have finished before it starts.
  pub readonly ancestors: List<BitSet>,
} where ancestors.size == needs.size
  claim points_back(@needs)
  claim every step in 0..@needs.size { has_ancestry(@needs, @ancestors[step], step) }
  claim orders.ensures(@needs, @ancestors)

pub fn Dag.new(take needs: List<List<Size>>) -> Dag {
  require every step, direct in needs {
    every need in direct { need < step }
  }

  claim result.needs == old needs

  var ancestors = List<BitSet>()
  for step, direct in needs {
    invariant ancestors.size == step
    invariant every done in 0..step { has_ancestry(needs, ancestors[done], done) }
    invariant every started: [Bool] {
      every done in 0..step {
        if orders.respects(started, needs) and started[done] {
          orders.have_started(started, ancestors[done])
        }
      }
    }

    var found = BitSet.new()
    for at, need in direct {
      invariant is_closed(needs, found)
      invariant every done in 0..at { found.has(direct[done]) }
      invariant every other: Size {
        if found.has(other) { other < step }
      }

      found.add_all(ancestors[need])
      found.add(need)
    }

    ancestors.push(found)
  }

  Dag { needs, ancestors }
}

pub fn Dag.size(self) -> Size { @needs.size }

pub fn Dag.is_before(self, earlier: Size, later: Size) -> Bool { @ancestors[later].has(earlier) }

// Whether these are two steps that may run in either order.
pub fn Dag.are_unordered(self, a: Size, b: Size) -> Bool {
  a < @size() and b < @size() and a != b and not @is_before(a, b) and not @is_before(b, a)
}

// For each step, the steps that directly need it.
pub fn dependents_of(needs: [List<Size>]) -> List<List<Size>> {
  claim are_dependents(needs, result)

  var dependents = List.filled(needs.size, List<Size>())
  for step, direct in needs {
    for at, next in direct {
      invariant every need, steps in dependents {
        every other: Size {
          steps.has(other)
            == ((other < step and needs[other].has(need))
              or (other == step and direct[..at].has(need)))
        }
      }

      dependents[next].push(step)
    }
  }

  dependents
}

pub spec fn are_dependents(needs: [List<Size>], dependents: [List<Size>]) -> Bool {
  dependents.size == needs.size and every need in 0..needs.size {
    every step: Size {
      dependents[need].has(step) == (step < needs.size and needs[step].has(need))
    }
  }
}

spec fn points_back(needs: [List<Size>]) -> Bool {
  every step, direct in needs {
    every need in direct { need < step }
  }
}

// Whatever a step in the set needs is in the set too.
pub spec fn is_closed(needs: [List<Size>], steps: BitSet) -> Bool {
  every step, direct in needs {
    if steps.has(step) {
      every need in direct { steps.has(need) }
    }
  }
}

spec fn has_ancestry(needs: [List<Size>], ancestors: BitSet, step: Int) -> Bool {
  0 <= step < needs.size
    and is_closed(needs, ancestors)
    and (every need in needs[step] { ancestors.has(need) })
    and every other: Size {
      if ancestors.has(other) { other < step }
    }
}
