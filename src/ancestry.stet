// Works out who waits for whom, from a list of what each step directly needs.
//
// A step's *ancestors* are all that it waits for through any chain, and its *followers* are all
// that wait for it. Wherever the package uses those words, it means a list with a set for each
// step, numbered as the needs were, and no step is in its own set.
import bitset { BitSet }
import ./orders { are_earlier, ensures, is_legal, points_back, respects }

// `order` is any order that obeys the needs.
pub fn ancestors_of(needs: [List<Size>], order: [Size]) -> List<BitSet> {
  proved require is_legal(needs, order)
  claim are_ancestors(needs, result)
  claim every positions: [Size] {
    if points_back(needs, positions) { are_earlier(result, positions) }
  }

  var ancestors = List.filled(needs.size, BitSet.new())
  for position, step in order {
    invariant ancestors.size == needs.size and ensures(needs, ancestors)
    invariant every done in order[..position] { has_all_ancestors(needs, ancestors[done], done) }
    invariant every positions: [Size] {
      if points_back(needs, positions) { are_earlier(ancestors, positions) }
    }

    var found = BitSet.new()
    for at, need in needs[step] {
      invariant every done in 0..at { found.has(needs[step][done]) }
      invariant is_closed(needs, found)

      found.add_all(ancestors[need])
      found.add(need)
    }

    ancestors[step] = found
  }

  ancestors
}

// `order` is any order that obeys the needs.
pub fn followers_of(needs: [List<Size>], order: [Size]) -> List<BitSet> {
  spec is_sound = is_legal(needs, order)
  claim if is_sound { are_followers(needs, result) }

  var followers = List.filled(needs.size, BitSet.new())
  for position, step in reverse order {
    invariant only_follow(needs, followers)
    invariant if is_sound {
      every done in order[position..] { has_passed_on(followers, done, needs[done]) }
    }

    for at, need in needs[step] {
      invariant only_follow(needs, followers)
      invariant has_passed_on(followers, step, needs[step][..at])
      invariant if is_sound {
        every done in order[position + 1..] { has_passed_on(followers, done, needs[done]) }
      }

      followers.edit_two(need, step, (to, from) => to.add_all(from))
      followers[need].add(step)
    }
  }

  followers
}

// For each step, the steps that directly need it.
pub fn dependents_of(needs: [List<Size>]) -> List<List<Size>> {
  claim are_dependents(needs, result)

  var dependents = List.filled(needs.size, List<Size>())
  for step, direct in needs {
    for at, next in direct {
      invariant every need, steps in dependents {
        every other: Size {
          steps.has(other)
            == ((other < step and needs[other].has(need))
              or (other == step and direct[..at].has(need)))
        }
      }

      dependents[next].push(step)
    }
  }

  dependents
}

// Each step has exactly the steps that it waits for.
pub spec fn are_ancestors(needs: [List<Size>], ancestors: [BitSet]) -> Bool {
  ancestors.size == needs.size
    and ensures(needs, ancestors)
    and every step, steps in ancestors { has_all_ancestors(needs, steps, step) }
}

// The set has the step's needs, and theirs, and so on.
spec fn has_all_ancestors(needs: [List<Size>], steps: BitSet, step: Int) -> Bool {
  0 <= step < needs.size
    and is_closed(needs, steps)
    and every need in needs[step] { steps.has(need) }
}

// Whatever a step in the set needs is in the set too.
spec fn is_closed(needs: [List<Size>], steps: BitSet) -> Bool {
  every step, direct in needs {
    if steps.has(step) {
      every need in direct { steps.has(need) }
    }
  }
}

// Each step has exactly the steps that wait for it.
pub spec fn are_followers(needs: [List<Size>], followers: [BitSet]) -> Bool {
  only_follow(needs, followers)
    and every step, direct in needs { has_passed_on(followers, step, direct) }
}

spec fn only_follow(needs: [List<Size>], followers: [BitSet]) -> Bool {
  followers.size == needs.size and every started: [Bool] {
    every step, steps in followers {
      every later in 0..needs.size {
        if respects(started, needs) and steps.has(later) and started[later] { started[step] }
      }
    }
  }
}

// The step follows these needs, and so does whatever follows it.
spec fn has_passed_on(followers: [BitSet], step: Int, needs: [Size]) -> Bool {
  0 <= step < followers.size and every need in needs {
    need < followers.size and followers[need].has(step) and every later: Size {
      if followers[step].has(later) { followers[need].has(later) }
    }
  }
}

pub spec fn are_dependents(needs: [List<Size>], dependents: [List<Size>]) -> Bool {
  dependents.size == needs.size and every need in 0..needs.size {
    every step: Size {
      dependents[need].has(step) == (step < needs.size and needs[step].has(need))
    }
  }
}
