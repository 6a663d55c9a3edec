// Why no step stops waiting for one that it requires.
part of pruner

// The dependencies that aren't decided yet, from need number `at` of the step at `position` on,
// allow this moment.
spec fn respects_rest(
  started: [Bool],
  needs: [List<Size>],
  positions: [Size],
  position: Int,
  at: Int,
) -> Bool {
  started.size == needs.size and positions.size == needs.size and every step, direct in needs {
    every number, need in direct {
      if started[step]
          and (positions[step] > position or (positions[step] == position and number >= at)) {
        need < started.size and started[need]
      }
    }
  }
}

// This moment could come about if the next dependency were dropped.
spec fn Pruner.would_allow(self, started: [Bool]) -> Bool {
  orders.respects(started, @kept) and respects_rest(started, @needs, @positions, @position, @at + 1)
}

spec fn is_gathered(gathered: [BitSet], required: [BitSet], needs: [List<Size>]) -> Bool {
  gathered.size == needs.size and required.size == needs.size and every step, direct in needs {
    is_subset(required[step], gathered[step]) and every need in direct {
      need < needs.size and is_subset(gathered[step], gathered[need])
    }
  }
}

spec fn is_subset(part: BitSet, whole: BitSet) -> Bool {
  every step: Size {
    if part.has(step) { whole.has(step) }
  }
}

// Each set has its own step and otherwise only finished ones, along with all that those still need.
spec fn are_closed(
  covered: [BitSet],
  kept: [List<Size>],
  positions: [Size],
  position: Int,
) -> Bool {
  covered.size == positions.size and kept.size == positions.size and every step, steps in covered {
    steps.has(step) and every other in 0..kept.size {
      if steps.has(other) {
        (other == step or positions[other] < position)
          and every need in kept[other] { steps.has(need) }
      }
    }
  }
}

spec fn are_from_suffixes(unions: [BitSet], steps: [Size], sets: [BitSet]) -> Bool {
  every at, union in unions {
    every member: Size {
      if union.has(member) {
        any from in at..steps.size { steps[from] < sets.size and sets[steps[from]].has(member) }
      }
    }
  }
}

spec fn Pruner.is_at_risk(self, other: Size) -> Bool {
  @has_next()
    and @at + 1 < @by_later_needs.size
    and @relied_on[@order[@position]].has(other)
    and @covered[@needs[@order[@position]][@at]].has(other)
    and not @covered[@order[@position]].has(other)
    and not @by_later_needs[@at + 1].has(other)
}

// Suppose that dropping the dependency lets `later` start without `lost`. Then take only the
// started steps that `later` may be waiting for, and put the dependency back. That has to bring in
// `lost`.
proof fn only_steps_at_risk_are_lost(pruner: Pruner, started: [Bool], later: Size, lost: Size) {
  require pruner.has_next(), pruner.at + 1 < pruner.by_later_needs.size, pruner.would_allow(started)
  require later < started.size, lost < started.size
  require started[later], not started[lost], pruner.required[later].has(lost)
  claim pruner.is_at_risk(lost) and pruner.positions[later] >= pruner.position
  claim pruner.positions[later] == pruner.position
    or pruner.detours.followers[pruner.position].has(pruner.positions[later])

  step = pruner.order[pruner.position]
  dropped = pruner.covered[pruner.needs[step][pruner.at]]
  fewer = range_list(0, started.size).map(it => {
    started[it]
      and pruner.relied_on[it].has(lost)
      and pruner.positions[it] <= pruner.positions[later]
      and (it == later
        or pruner.detours.followers[pruner.positions[it]].has(pruner.positions[later]))
  })

  restored = range_list(0, started.size).map(it => fewer[it] or (fewer[step] and dropped.has(it)))
  prove pruner.would_allow(fewer)
  prove orders.respects(restored, pruner.kept)
  prove respects_rest(restored, pruner.needs, pruner.positions, pruner.position, pruner.at)
  prove orders.respects_sets(restored, pruner.required)
  prove restored[later] and restored[lost]
  prove orders.respects_sets(started, pruner.covered)
}

// `later` still waits for an entrance, which still has the need that covers the target.
proof fn a_detour_is_enough(pruner: Pruner, started: [Bool], later: Size, target: Size) {
  require pruner.would_allow(started), pruner.detours.avoid(pruner.position, target)
  require later < started.size, started[later], pruner.required[later].has(target)
  require pruner.positions[later] > pruner.position
  require pruner.detours.followers[pruner.position].has(pruner.positions[later])
  claim started[target]

  prove respects_after(started, pruner.needs, pruner.positions, pruner.position)
  prove orders.respects_sets(started, pruner.covered)
  prove any step, at in pruner.positions {
    started[step] and at > pruner.position and pruner.detours.entrances[target].has(at)
  }
}

spec fn are_entrances(
  entrances: [BitSet],
  needs: [List<Size>],
  order: [Size],
  covered: [BitSet],
) -> Bool {
  every target, positions in entrances {
    every at: Size {
      if positions.has(at) {
        at < order.size
          and order[at] < needs.size
          and any need in needs[order[at]] { need < covered.size and covered[need].has(target) }
      }
    }
  }
}
