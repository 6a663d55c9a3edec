// Says whether the steps that follow the pruner's current one can get round it.
//
// The steps before the current one are finished, and those after it still have all their needs. So
// a chain that gets round it goes through later steps, and then enters the finished ones. The last
// of those later steps is an *entrance* to all that its finished need covers.
//
// A *target* is a step that others have to go on waiting for, and goes by its number. Every other
// step here goes by its position in the plan.
import bitset { BitSet }
import ./plan { Plan }
import ./sets

pub type Detours {
  // For each position, itself and all that wait for it, and itself and all that it waits for.
  pub readonly followers: List<BitSet>,
  ancestors: List<BitSet>,
  // For each target, those that have to wait for it, and its entrances.
  pub readonly requirers: List<BitSet>,
  pub readonly entrances: List<BitSet>,
  // For each position, the targets that it's an entrance to.
  entered: List<BitSet>,
  searches: List<Search>,
}

// What's known of a target's requirers. All but the `doubtful` are entrances themselves, or follow
// one that's at `expiry` or later.
data Search { doubtful: BitSet, expiry: Size }

pub fn Detours.new(needs: [List<Size>], required: [BitSet], plan: Plan) -> Detours {
  empty = List.filled(needs.size, BitSet.new())
  var requirers = copy empty
  for position, step in plan.order {
    sets.add_member(edit requirers, required[step].list(), position)
  }

  by_position = plan.order.map(step => needs[step].map(need => plan.positions[need]))
  Detours {
    followers: find_followers(by_position),
    ancestors: find_ancestors(by_position),
    searches: requirers.map(doubtful => Search { doubtful, expiry: 0 }),
    requirers,
    entrances: empty,
    entered: empty,
  }
}

fn find_followers(needs: [List<Size>]) -> List<BitSet> {
  var followers = List.filled_by(needs.size, position => BitSet.of([position]))
  for position, direct in reverse needs {
    for need in direct {
      followers.edit_two(need, position, (to, from) => to.add_all(from))
    }
  }

  followers
}

fn find_ancestors(needs: [List<Size>]) -> List<BitSet> {
  var ancestors = List<BitSet>()
  for position, direct in needs {
    var found = BitSet.of([position])
    for need in direct { found.add_all(ancestors[need]) }

    ancestors.push(found)
  }

  ancestors
}

pub fn Detours.add_entrance(edit self, position: Size, take targets: BitSet) {
  targets.remove_all(@entered[position])
  @entered[position].add_all(targets)
  sets.add_member(edit @entrances, targets.list(), position)
}

// Whether each of the target's requirers that follows `position` has an entrance after it. The
// latest entrance is taken, so that the answer can be used again for as long as possible.
pub fn Detours.get_round(edit self, position: Size, target: Size) -> Bool {
  edit search = @searches[target]
  if search.expiry <= position {
    search = Search { doubtful: @requirers[target], expiry: @followers.size }
    search.doubtful.remove_all(@entrances[target])
  }

  while first_shared(search.doubtful, @followers[position], position) is some(requirer) {
    entrance = last_shared(@entrances[target], @ancestors[requirer], position) else return false
    search.doubtful.remove_all(@followers[entrance])
    search.expiry = min(search.expiry, entrance)
  }

  true
}

// The least member of both sets, given that none is below `from`.
fn first_shared(a: BitSet, b: BitSet, from: Size) -> Size? {
  (left, right) = (a.key(), b.key())
  for index in from / 64..min(left.size, right.size) {
    both = left[index] & right[index]
    if both != 0 { return 64 * index + both.trailing_zeros() }
  }

  none
}

// The greatest member of both sets, if it's above `after`.
fn last_shared(a: BitSet, b: BitSet, after: Size) -> Size? {
  (left, right) = (a.key(), b.key())
  for index in reverse after / 64..min(left.size, right.size) {
    both = left[index] & right[index]
    if both != 0 {
      last = 64 * index + 63 - both.leading_zeros()
      return if last > after { last } else { none }
    }
  }

  none
}
