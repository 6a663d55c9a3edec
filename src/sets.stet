// Helpers for sets of numbers, and for lists that have a set for each step.
import bitset { BitSet }

// Adds one member to each of the sets at these places.
pub fn add_member(edit sets: [BitSet], places: [Size], member: Size) {
  claim every place, set in sets {
    every other: Size {
      set.has(other) == ((old sets)[place].has(other) or (other == member and places.has(place)))
    }
  }

  for next in places { sets[next].add(member) }
}

// Adds all of `others` to the set of each of these steps.
pub fn add_to_each(edit sets: [BitSet], steps: [Size], others: BitSet) {
  claim every step, set in sets {
    every other: Int {
      set.has(other) == ((old sets)[step].has(other) or (steps.has(step) and others.has(other)))
    }
  }

  for next in steps { sets[next].add_all(others) }
}

// For each step, the steps whose sets have it. The inverse of the ancestors is the followers.
pub fn inverse(sets: [BitSet]) -> List<BitSet> {
  claim is_inverse(sets, result, 0)

  var owners = List.filled(sets.size, BitSet.new())

  // The highest step comes first, so that no set has to grow twice.
  for step, members in reverse sets {
    invariant is_inverse(sets, owners, step)

    add_member(edit owners, members.list(), step)
  }

  owners
}

// Looks through the smaller set, since one step may read the outputs of thousands of others.
pub fn in_both(a: Set<Size>, b: Set<Size>) -> List<Size> {
  claim every number: Size { result.has(number) == (a.has(number) and b.has(number)) }

  if a.size <= b.size { a.keys().filter(it => b.has(it)) } else { b.keys().filter(it => a.has(it)) }
}

// The least member of both sets, given that none is below `from`.
pub fn first_shared(a: BitSet, b: BitSet, from: Size) -> Size? {
  claim every member: Size {
    if member >= from and a.has(member) and b.has(member) { result is not none }
  }

  (left, right) = (a.key(), b.key())
  for index in from / 64..min(left.size, right.size) {
    invariant every member in from..64 * index { not (a.has(member) and b.has(member)) }

    both = left[index] & right[index]
    if both != 0 { return 64 * index + both.trailing_zeros() }
  }

  none
}

// The greatest member of both sets, if it's above `after`.
pub fn last_shared(a: BitSet, b: BitSet, after: Size) -> Size? {
  claim if result is some(member) { member > after and a.has(member) }

  (left, right) = (a.key(), b.key())
  for index in reverse after / 64..min(left.size, right.size) {
    both = left[index] & right[index]
    if both != 0 {
      last = 64 * index + top_bit(both)
      return if last > after { last } else { none }
    }
  }

  none
}

fn top_bit(word: u64) -> Int {
  require word != 0
  claim 0 <= result < 64 and (word >> result) & 1 == 1

  63 - word.leading_zeros()
}

pub spec fn are_within(parts: [BitSet], wholes: [BitSet]) -> Bool {
  parts.size == wholes.size and every place, part in parts {
    every member: Size {
      if part.has(member) { wholes[place].has(member) }
    }
  }
}

// Only the sets from number `first` on are counted.
spec fn is_inverse(sets: [BitSet], owners: [BitSet], first: Int) -> Bool {
  owners.size == sets.size and every member, steps in owners {
    every step: Size {
      steps.has(step) == (first <= step < sets.size and sets[step].has(member))
    }
  }
}
