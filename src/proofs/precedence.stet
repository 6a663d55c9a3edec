// Why the ancestors stay complete, and never come to have a cycle.
part of precedence

spec fn is_strict_order(ancestors: [BitSet]) -> Bool {
  every step, steps in ancestors {
    not steps.has(step) and every earlier: Size {
      if steps.has(earlier) {
        earlier < ancestors.size and every first: Size {
          if ancestors[earlier].has(first) { steps.has(first) }
        }
      }
    }
  }
}

// A step counts as following itself.
spec fn follows(ancestors: [BitSet], later: Size, earlier: Size) -> Bool {
  later == earlier or (later < ancestors.size and ancestors[later].has(earlier))
}

spec fn any_follows(ancestors: [BitSet], steps: [Size], earlier: Size) -> Bool {
  any step in steps { follows(ancestors, step, earlier) }
}

spec fn is_gain(ancestors: [BitSet], later: Size, steps: [Size], gained: BitSet) -> Bool {
  later < ancestors.size and every other: Size {
    if any_follows(ancestors, steps, other) {
      gained.has(other) or ancestors[later].has(other)
    } else {
      not gained.has(other)
    }
  }
}

spec fn has_passed_on(
  gained: BitSet,
  start: Size,
  before: [BitSet],
  after: [BitSet],
  count: Int,
) -> Bool {
  after.size == before.size and every step, steps in after {
    every other: Size {
      steps.has(other)
        == (before[step].has(other)
          or (step < count and follows(before, step, start) and gained.has(other)))
    }
  }
}

proof fn order_stays_strict(before: [BitSet], later: Size, allowed: [Size], after: [BitSet]) {
  require is_strict_order(before), later < before.size, after.size == before.size
  require every step in allowed { step < before.size and not follows(before, step, later) }
  require every step, steps in after {
    every other: Size {
      steps.has(other)
        == (before[step].has(other)
          or (follows(before, step, later) and any_follows(before, allowed, other)))
    }
  }

  claim is_strict_order(after)
  claim every positions: [Size] {
    if are_earlier(before, positions)
        and (every step in allowed { positions[step] < positions[later] }) {
      are_earlier(after, positions)
    }
  }
}

spec fn Precedence.adds_only(self, needs: [BitSet], wishes: [Wish]) -> Bool {
  are_within(needs, @needs) and every later, steps in @needs {
    every earlier: Size {
      if steps.has(earlier) { needs[later].has(earlier) or asks(wishes, earlier, later) }
    }
  }
}

spec fn Precedence.has_decided(self, wish: Wish) -> Bool {
  wish.later < @needs.size
    and (@needs[wish.later].has(wish.earlier) or follows(@ancestors, wish.earlier, wish.later))
}
