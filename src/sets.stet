// Lists that have a set of steps for each step.
import bitset { BitSet }

// Adds one member to each of the sets at these places.
pub fn add_member(edit sets: [BitSet], places: [Size], member: Size) {
  claim every place, set in sets {
    every other: Size {
      set.has(other) == ((old sets)[place].has(other) or (other == member and places.has(place)))
    }
  }

  for next in places { sets[next].add(member) }
}

pub spec fn are_within(parts: [BitSet], wholes: [BitSet]) -> Bool {
  parts.size == wholes.size and every place, part in parts {
    every member: Size {
      if part.has(member) { wholes[place].has(member) }
    }
  }
}
