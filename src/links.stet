// Finds the links that steps are missing, given which others each is required to wait for.
import bitset { BitSet }
import ./orders
import ./plan { Plan }

// Returns, for each step, what it has to need besides `needs`, so that it waits for all that it's
// `required` to. None of those links is implied by the rest and `needs`.
pub fn missing_links(needs: [List<Size>], required: [BitSet], plan: Plan) -> List<List<Size>> {
  proved require orders.are_earlier(required, plan.positions)
  claim result.size == required.size
  claim are_required(result, required)
  claim are_enough(needs, result, required)

  var added = List.filled(required.size, List<Size>())

  // For each step that's done, itself and its ancestors, which is what a link to it would cover.
  var covered = List.filled(required.size, BitSet.new())
  for position, step in plan.order {
    invariant are_required(added, required)
    invariant every later, direct in added {
      if plan.positions[later] >= position { direct.is_empty() }
    }

    invariant every started: [Bool] {
      if orders.respects(started, needs) and orders.respects(started, added) {
        orders.respects_sets(started, covered)
      }
    }

    invariant every done in 0..required.size {
      every other: Size {
        if plan.positions[done] < position and required[done].has(other) {
          covered[done].has(other)
        }
      }
    }

    spec earlier = added
    (added[step], covered[step]) = choose_links(needs[step], required[step], covered, plan)
    covered[step].add(step)
    prove every started: [Bool] {
      if orders.respects(started, added) { orders.respects(started, earlier) }
    }
  }

  added
}

// Returns the links that one step is missing, and all that it then waits for.
fn choose_links(
  needs: [Size],
  required: BitSet,
  covered: [BitSet],
  plan: Plan,
) -> (List<Size>, BitSet) {
  claim every other in result.0 { required.has(other) }
  claim every other: Size {
    if required.has(other) { result.1.has(other) }
  }

  claim every step: Size {
    if result.1.has(step) {
      is_implied(step, needs, covered) or is_implied(step, result.0, covered)
    }
  }

  var before = BitSet.new(), chosen = List<Size>()
  for need in needs { before.add_all(covered[need]) }

  var missing = copy required
  missing.remove_all(before)

  // The latest comes first, since waiting for it may cover the earlier ones.
  latest_first = missing.list().sorted_by(it => -plan.positions[it])
  for at, other in latest_first {
    invariant every step: Size {
      if required.has(step) { before.has(step) or latest_first[at..].has(step) }
    }

    if before.add(other) {
      chosen.push(other)
      before.add_all(covered[other])
    }
  }

  (chosen, before)
}

// With both lists of needs, each step waits for all that it's required to.
pub spec fn are_enough(needs: [List<Size>], added: [List<Size>], required: [BitSet]) -> Bool {
  every started: [Bool] {
    if orders.respects(started, needs) and orders.respects(started, added) {
      orders.respects_sets(started, required)
    }
  }
}

pub spec fn are_required(added: [List<Size>], required: [BitSet]) -> Bool {
  added.size == required.size and every step, direct in added {
    every need in direct { required[step].has(need) }
  }
}

spec fn is_implied(step: Size, needs: [Size], covered: [BitSet]) -> Bool {
  any need in needs {
    need == step or (need < covered.size and covered[need].has(step))
  }
}
