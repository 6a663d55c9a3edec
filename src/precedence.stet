// Which steps have been put before which. It refuses whatever would close a cycle.
part proofs/precedence

import bitset { BitSet }
import ./orders { are_earlier }
import ./plan { Plan }
import ./sets { are_within }
import ./wishes { Wish, asks }

pub type Precedence {
  // For each step, those that it was put after.
  pub readonly needs: List<BitSet>,
  // For each step, all that it follows through any chain.
  pub readonly ancestors: List<BitSet>,
}
  claim are_within(@needs, @ancestors) and is_strict_order(@ancestors)
  claim every positions: [Size] {
    if are_earlier(@needs, positions) { are_earlier(@ancestors, positions) }
  }

pub fn Precedence.new(needs: [BitSet], plan: Plan) -> Precedence {
  proved require are_earlier(needs, plan.positions)
  claim are_within(needs, result.needs) and are_within(result.needs, needs)

  empty = List.filled(needs.size, BitSet.new())
  var made = Precedence { needs: empty, ancestors: empty }
  for position, step in plan.order {
    invariant made.needs.size == needs.size and every later, steps in made.needs {
      every earlier: Size {
        steps.has(earlier) == (plan.positions[later] < position and needs[later].has(earlier))
      }
    }

    prove are_earlier(made.needs, plan.positions) and are_earlier(made.ancestors, plan.positions)
    made.put_after(step, needs[step].list())
  }

  made
}

// Grants each wish that it can. All that one step has to follow is settled at its first wish.
pub fn Precedence.grant(edit self, wishes: [Wish]) {
  claim @settles(old @needs, wishes)

  by_step = wishes.group_by(wish => wish.later)
  for step, wanted in by_step {
    invariant every wish in wishes { _rest.has(wish.later) or @has_decided(wish) }

    prove every wish: Wish {
      wanted.has(wish) == (wishes.has(wish) and wish.later == step)
    }

    earlier = wanted.map(wish => wish.earlier)
    prove every other: Size { earlier.has(other) == asks(wishes, other, step) }
    @put_after(step, earlier)
  }
}

pub fn Precedence.has_granted_any(self, wishes: [Wish]) -> Bool {
  wishes.any(wish => @needs[wish.later].has(wish.earlier))
}

// Puts `later` after each of these steps, apart from those that already follow it.
fn Precedence.put_after(edit self, later: Size, steps: [Size]) {
  require later < @needs.size
  claim are_within(old @ancestors, @ancestors) and every step in steps { step < @needs.size }
  claim every step, needs in @needs {
    every other: Size {
      needs.has(other)
        == ((old @needs)[step].has(other)
          or (step == later and steps.has(other) and not follows(old @ancestors, other, later)))
    }
  }

  allowed = steps.filter(step => not @ancestors[step].has(later) and step != later)
  gained = new_ancestors(@ancestors, later, allowed)
  @needs[later].add_all(BitSet.of(allowed))
  pass_on(gained, later, edit @ancestors)
  proof order_stays_strict(old @ancestors, later, allowed, @ancestors)
}

// What `later` would come to follow through these steps. It may leave out what it follows already.
fn new_ancestors(ancestors: [BitSet], later: Size, steps: [Size]) -> BitSet {
  proved require is_strict_order(ancestors), later < ancestors.size
  proved require every step in steps { step < ancestors.size }
  claim is_gain(ancestors, later, steps, result)

  // The last comes first, since following it often covers the others.
  var gained = BitSet.new()
  for step in reverse steps {
    if not ancestors[later].has(step) and gained.add(step) { gained.add_all(ancestors[step]) }
  }

  gained
}

// Gives new ancestors to `start` and all that follow it.
fn pass_on(gained: BitSet, start: Size, edit ancestors: [BitSet]) {
  claim has_passed_on(gained, start, old ancestors, ancestors, ancestors.size)

  listed = gained.list()
  if listed.is_empty() { return }
  for step in 0..ancestors.size {
    if step == start or ancestors[step].has(start) {
      add_listed(edit ancestors[step], gained, listed)
    }
  }
}

// A union goes through every word, however few members it adds.
fn add_listed(edit set: BitSet, members: BitSet, listed: [Size]) {
  proved require every member: Size { listed.has(member) == members.has(member) }
  claim every member: Size {
    set.has(member) == ((old set).has(member) or members.has(member))
  }

  if listed.size > 8 {
    set.add_all(members)
  } else {
    for next in listed { set.add(next) }
  }
}

// It has these needs and some of the wishes, and each other wish would close a cycle.
pub spec fn Precedence.settles(self, needs: [BitSet], wishes: [Wish]) -> Bool {
  @adds_only(needs, wishes) and every wish in wishes { @has_decided(wish) }
}
