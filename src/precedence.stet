// Which steps have been put before which. It refuses whatever would close a cycle.
import bitset { BitSet }
import ./orders

pub type Precedence {
  // For each step, those that it was put after.
  pub readonly needs: List<BitSet>,
  // For each step, all that it follows through any chain.
  pub readonly ancestors: List<BitSet>,
}

pub fn Precedence.new(step_count: Size) -> Precedence {
  empty = List.filled(step_count, BitSet.new())
  Precedence { needs: empty, ancestors: empty }
}

// Puts `later` after each of these steps, apart from those that already follow it.
pub fn Precedence.put_after(edit self, later: Size, steps: [Size]) {
  var gained = BitSet.new()

  // The last comes first, since following it often covers the others.
  for step in reverse steps {
    if step == later or @ancestors[step].has(later) { continue }
    @needs[later].add(step)
    if not @ancestors[later].has(step) and gained.add(step) { gained.add_all(@ancestors[step]) }
  }

  if not gained.is_empty() { pass_on(gained, later, edit @ancestors) }
}

// Gives new ancestors to `start` and all that follow it.
fn pass_on(gained: BitSet, start: Size, edit ancestors: [BitSet]) {
  listed = gained.list()
  for step in 0..ancestors.size {
    if step != start and not ancestors[step].has(start) { continue }

    // A union goes through every word, however few members it adds.
    if listed.size > 8 {
      ancestors[step].add_all(gained)
    } else {
      for ancestor in listed { ancestors[step].add(ancestor) }
    }
  }
}

// For each step, itself and all that follow it through any chain.
pub fn Precedence.followers(self) -> List<BitSet> {
  var followers = List.filled_by(@ancestors.size, step => BitSet.of([step]))
  for step, ancestors in @ancestors { add_to_each(edit followers, ancestors.list(), step) }

  followers
}

fn add_to_each(edit sets: [BitSet], places: [Size], member: Size) {
  for place in places { sets[place].add(member) }
}
