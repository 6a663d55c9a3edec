// What it means for a detour to be real.
part of detours

pub spec fn Detours.has_same_task(self, other: Detours) -> Bool {
  identical(@followers, other.followers) and identical(@requirers, other.requirers)
}

// Each of the target's requirers that follows `position` is an entrance, or follows a later one.
pub spec fn Detours.avoid(self, position: Size, target: Size) -> Bool {
  position < @followers.size and target < @requirers.size and every requirer: Size {
    if @requirers[target].has(requirer)
        and @followers[position].has(requirer)
        and requirer > position {
      has_entrance(@entrances[target], @followers, position + 1, requirer)
    }
  }
}

// Each position has exactly the positions of the steps that wait for it.
pub spec fn are_renumbered_followers(
  needs: [List<Size>],
  positions: [Size],
  followers: [BitSet],
) -> Bool {
  only_follow(needs, positions, followers)
    and every step, direct in needs { has_passed_on(positions, followers, step, direct) }
}

// Each of the first `count` positions is a requirer of all that it requires.
pub spec fn has_requirers(
  required: [BitSet],
  positions: [Size],
  requirers: [BitSet],
  count: Int,
) -> Bool {
  positions.size == required.size
    and requirers.size == required.size
    and every step, at in positions {
      every target in 0..required.size {
        if at < count and required[step].has(target) { requirers[target].has(at) }
      }
    }
}

// No step after this position has started without all that it needs.
pub spec fn respects_after(
  started: [Bool],
  needs: [List<Size>],
  positions: [Size],
  position: Size,
) -> Bool {
  started.size == needs.size and positions.size == needs.size and every step, direct in needs {
    if started[step] and positions[step] > position {
      every need in direct { need < started.size and started[need] }
    }
  }
}

spec fn is_renumbered(needs: [List<Size>], plan: Plan, renumbered: [List<Size>]) -> Bool {
  orders.points_back(needs, plan.positions)
    and renumbered.size == plan.order.size
    and every position, step in plan.order {
      renumbered[position].size == needs[step].size
        and every at, need in needs[step] { renumbered[position][at] == plan.positions[need] }
    }
}

proof fn renumbering_keeps_followers(
  needs: [List<Size>],
  plan: Plan,
  renumbered: [List<Size>],
  followers: [BitSet],
) {
  require is_renumbered(needs, plan, renumbered), are_followers(renumbered, followers)
  claim are_renumbered_followers(needs, plan.positions, followers)

  prove every started: [Bool] {
    every step, at in plan.positions {
      every later, later_at in plan.positions {
        if respects_after(started, needs, plan.positions, at)
            and followers[at].has(later_at)
            and started[later] {
          started[step]
        }
      }
    }
  } by {
    moment = plan.order.map(it => started[it] or plan.positions[it] < at)
    prove orders.respects(moment, renumbered)
    prove moment[later_at] and moment[at]
  }
}

spec fn only_follow(needs: [List<Size>], positions: [Size], followers: [BitSet]) -> Bool {
  every step, at in positions {
    at < followers.size and every later, later_at in positions {
      if followers[at].has(later_at) { waits_for(needs, positions, later, step) }
    }
  }
}

// `later` waits for `earlier`, whatever becomes of the needs of `earlier` and the steps before it.
spec fn waits_for(needs: [List<Size>], positions: [Size], later: Int, earlier: Int) -> Bool {
  0 <= later < needs.size and 0 <= earlier < needs.size and every started: [Bool] {
    every position: Size {
      if respects_after(started, needs, positions, position)
          and position <= positions[earlier]
          and started[later] {
        started[earlier]
      }
    }
  }
}

// Whatever follows the step follows these needs too.
spec fn has_passed_on(positions: [Size], followers: [BitSet], step: Int, needs: [Size]) -> Bool {
  0 <= step < positions.size and positions[step] < followers.size and every need in needs {
    need < positions.size
      and positions[need] < followers.size
      and followers[positions[need]].has(positions[step])
      and every later_at: Size {
        if followers[positions[step]].has(later_at) { followers[positions[need]].has(later_at) }
      }
  }
}

spec fn is_right(
  search: Search,
  requirers: BitSet,
  entrances: BitSet,
  followers: [BitSet],
) -> Bool {
  every requirer: Size {
    if requirers.has(requirer) and not search.doubtful.has(requirer) {
      has_entrance(entrances, followers, search.expiry, requirer)
    }
  }
}

spec fn has_entrance(entrances: BitSet, followers: [BitSet], from: Int, requirer: Size) -> Bool {
  entrances.has(requirer)
    or any at, steps in followers { at >= from and entrances.has(at) and steps.has(requirer) }
}
