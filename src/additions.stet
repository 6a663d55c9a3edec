// Chooses the dependencies to add.
import bitset { BitSet }
import ./dag { Dag }
import ./orders
import ./plan { Plan }

// Returns, for each step, what else it has to need so that it follows its rivals. Of the declared
// needs, it only relies on those in `kept`, so that no race comes back when the others are removed.
// None of the additions is implied by the rest and `kept`.
pub fn find_additions(
  dag: Dag,
  kept: [List<Size>],
  rivals: [BitSet],
  plan: Plan,
) -> List<List<Size>> {
  proved require orders.is_ranking(dag, plan.positions)
  proved require orders.are_earlier(rivals, plan.positions)
  claim result.size == dag.needs.size
  claim are_rivals(result, rivals)
  claim end_the_races(kept, result, rivals)

  var added = List.filled(dag.size(), List<Size>())
  var ancestors = List.filled(dag.size(), BitSet.new())
  for position, step in plan.order {
    invariant are_rivals(added, rivals)
    invariant every later, direct in added {
      if plan.positions[later] >= position { direct.is_empty() }
    }

    invariant every started: [Bool] {
      if orders.respects(started, kept) and orders.respects(started, added) {
        orders.respects_sets(started, ancestors)
      }
    }

    invariant every done in 0..dag.size() {
      every rival: Size {
        if plan.positions[done] < position and rivals[done].has(rival) {
          ancestors[done].has(rival)
        }
      }
    }

    spec earlier = added
    (added[step], ancestors[step]) = choose_rivals(kept[step], rivals[step], ancestors, plan)
    ancestors[step].add(step)  // Whatever waits for this step waits for the step itself too.
    prove every started: [Bool] {
      if orders.respects(started, added) { orders.respects(started, earlier) }
    }
  }

  added
}

// Returns the rivals that one step has to be told to need, and all that it then waits for.
fn choose_rivals(
  needs: [Size],
  rivals: BitSet,
  ancestors: [BitSet],
  plan: Plan,
) -> (List<Size>, BitSet) {
  claim every rival in result.0 { rivals.has(rival) }
  claim every rival: Size {
    if rivals.has(rival) { result.1.has(rival) }
  }

  claim every step: Size {
    if result.1.has(step) {
      is_implied(step, needs, ancestors) or is_implied(step, result.0, ancestors)
    }
  }

  var before = BitSet.new(), chosen = List<Size>()
  for need in needs { before.add_all(ancestors[need]) }

  var racing = copy rivals
  racing.remove_all(before)

  // The latest comes first, since waiting for it may cover the earlier ones.
  latest_first = racing.list().sorted_by(it => -plan.positions[it])
  for at, rival in latest_first {
    invariant every step: Size {
      if rivals.has(step) { before.has(step) or latest_first[at..].has(step) }
    }

    if before.add(rival) {
      chosen.push(rival)
      before.add_all(ancestors[rival])
    }
  }

  (chosen, before)
}

// With the kept and the added needs, each step waits for all its rivals.
pub spec fn end_the_races(kept: [List<Size>], added: [List<Size>], rivals: [BitSet]) -> Bool {
  every started: [Bool] {
    if orders.respects(started, kept) and orders.respects(started, added) {
      orders.respects_sets(started, rivals)
    }
  }
}

pub spec fn are_rivals(added: [List<Size>], rivals: [BitSet]) -> Bool {
  added.size == rivals.size and every step, direct in added {
    every need in direct { rivals[step].has(need) }
  }
}

spec fn is_implied(step: Size, needs: [Size], ancestors: [BitSet]) -> Bool {
  any need in needs {
    need == step or (need < ancestors.size and ancestors[need].has(step))
  }
}
