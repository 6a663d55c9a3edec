// The declared dependencies, and which steps they put before which.
import bitset { BitSet }
import ./ancestry { ancestors_of, are_ancestors }
import ./orders

// Steps are numbered so that each comes after all that it needs, which rules out a cycle.
pub type Dag {
  pub readonly needs: List<List<Size>>,
  // For each step, the steps that are sure to have finished before it starts.
  pub readonly ancestors: List<BitSet>,
} where ancestors.size == needs.size
  claim every step, direct in @needs {
    every need in direct { need < step }
  }
  claim are_ancestors(@needs, @ancestors)
  claim every step, steps in @ancestors {
    every other: Size {
      if steps.has(other) { other < step }
    }
  }

pub fn Dag.new(take needs: List<List<Size>>) -> Dag {
  require every step, direct in needs {
    every need in direct { need < step }
  }

  claim result.needs == old needs

  order = orders.by_number(needs.size)
  prove orders.points_back(needs, order)
  Dag { ancestors: ancestors_of(needs, order), needs }
}

pub fn Dag.size(self) -> Size { @needs.size }

pub fn Dag.is_before(self, earlier: Size, later: Size) -> Bool { @ancestors[later].has(earlier) }

// Whether these are two steps that may run in either order.
pub fn Dag.are_unordered(self, a: Size, b: Size) -> Bool {
  a < @size() and b < @size() and a != b and not @is_before(a, b) and not @is_before(b, a)
}
