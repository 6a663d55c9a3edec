// Chooses the dependencies to add.
import bitset { BitSet }
import ./dag { Dag }
import ./orders
import ./plan { Plan }

// Returns, for each step, what else it has to need so that it follows its rivals. Of the declared
// needs, it only relies on those in `kept`, so that no race comes back when the others are removed.
// None of the additions is implied by the rest and `kept`.
pub fn find_additions(
  dag: Dag,
  kept: [List<Size>],
  rivals: [BitSet],
  plan: Plan,
) -> List<List<Size>> {
  proved require orders.is_ranking(dag, plan.positions)
  claim result.size == dag.needs.size
  claim every walk: [Size] {
    if is_walk(dag, result, walk) { walk[0] != walk[walk.size - 1] }
  } by {
    walk_descends(dag, result, plan.positions, walk)
  }

  var added = List.filled(dag.size(), List<Size>())
  var ancestors = List.filled(dag.size(), BitSet.new())
  for step in plan.order {
    invariant points_back(added, plan.positions)

    var before = BitSet.new()
    for need in kept[step] { before.add_all(ancestors[need]) }

    var racing = copy rivals[step]
    racing.remove_all(before)

    // The latest comes first, since waiting for it may cover the earlier ones.
    for rival in racing.list().sorted_by(it => -plan.positions[it]) {
      if plan.positions[rival] < plan.positions[step] and not before.has(rival) {
        added[step].push(rival)
        before.add_all(ancestors[rival])
      }
    }

    before.add(step)  // Whatever waits for this step waits for the step itself too.
    ancestors[step] = before
  }

  added
}

spec fn points_back(added: [List<Size>], positions: [Size]) -> Bool {
  added.size == positions.size and every step, direct in added {
    every need in direct { need < added.size and positions[need] < positions[step] }
  }
}

// Each step needs the next, by a declared dependency or an added one.
pub spec fn is_walk(dag: Dag, added: [List<Size>], walk: [Size]) -> Bool {
  walk.size >= 2
    and (every step in walk { step < dag.needs.size and step < added.size })
    and every at in 1..walk.size {
      dag.needs[walk[at - 1]].has(walk[at]) or added[walk[at - 1]].has(walk[at])
    }
}

proof fn walk_descends(dag: Dag, added: [List<Size>], positions: [Size], walk: [Size]) {
  require orders.is_ranking(dag, positions),
    points_back(added, positions),
    is_walk(dag, added, walk)
  claim positions[walk[walk.size - 1]] < positions[walk[0]]

  if walk.size > 2 { walk_descends(dag, added, positions, walk[..walk.size - 1]) }
}
