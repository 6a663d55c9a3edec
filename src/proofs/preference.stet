// Why each step gets one place, after all that it needs.
part of preference

pub spec fn is_arranged(needs: [BitSet], order: [Size]) -> Bool {
  is_good_start(needs, order) and every step in 0..needs.size { order.has(step) }
}

spec fn is_good_start(needs: [BitSet], order: [Size]) -> Bool {
  orders.has_no_repeats(order) and every at, step in order {
    step < needs.size and every need: Size {
      if needs[step].has(need) { order[..at].has(need) }
    }
  }
}

spec fn has_placed(needs: [BitSet], order: [Size], placed: BitSet) -> Bool {
  is_good_start(needs, order) and every step: Size { placed.has(step) == order.has(step) }
}

// Each visit awaits all its needs, and blocks itself and those below it, so no step is there twice.
spec fn are_open(needs: [BitSet], stack: [Visit], placed: BitSet) -> Bool {
  every at, open in stack {
    is_sound_visit(needs, open) and not placed.has(open.step) and every below in 0..at {
      stack[below].step != open.step and open.blocked.has(stack[below].step)
    }
  }
}

spec fn is_sound_visit(needs: [BitSet], open: Visit) -> Bool {
  open.step < needs.size
    and open.blocked.has(open.step)
    and has_dependents(needs, open.blocked)
    and every other: Size {
      (if needs[open.step].has(other) { open.awaited.has(other) })
        and not (open.awaited.has(other) and open.blocked.has(other))
    }
}

// A step's followers have all that need it through any chain, and none of its own needs.
spec fn can_block(needs: [BitSet], followers: [BitSet]) -> Bool {
  followers.size == needs.size and every step, steps in followers {
    has_dependents(needs, steps) and every need: Size {
      if needs[step].has(need) {
        need < needs.size and followers[need].has(step) and not steps.has(need)
      }
    }
  }
}

// Whatever needs a step in the set is in the set too.
spec fn has_dependents(needs: [BitSet], steps: BitSet) -> Bool {
  every later, direct in needs {
    every need: Size {
      if direct.has(need) and steps.has(need) { steps.has(later) }
    }
  }
}
