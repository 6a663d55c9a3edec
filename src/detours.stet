// Says whether the steps that follow the pruner's current one can get round it.
//
// The steps before the current one are finished, and those after it still have all their needs. So
// a chain that gets round it goes through later steps, and then enters the finished ones. The last
// of those later steps is an *entrance* to all that its finished need covers.
//
// A *target* is a step that others have to go on waiting for, and goes by its number. Every other
// step here goes by its position in the plan.
part proofs/detours

import bitset { BitSet }
import ./orders
import ./plan { Plan }
import ./sets { first_shared, last_shared }

pub type Detours {
  // For each position, itself and all that wait for it, and itself and all that it waits for.
  pub readonly followers: List<BitSet>,
  ancestors: List<BitSet>,
  // For each target, those that have to wait for it, and its entrances.
  pub readonly requirers: List<BitSet>,
  pub readonly entrances: List<BitSet>,
  // For each position, the targets that it's an entrance to.
  entered: List<BitSet>,
  searches: List<Search>,
}
  claim @requirers.size == @searches.size and @entrances.size == @searches.size
  claim every target, search in @searches {
    is_right(search, @requirers[target], @entrances[target], @followers)
  }

// What's known of a target's requirers. All but the `doubtful` are entrances themselves, or follow
// one that's at `expiry` or later.
data Search { doubtful: BitSet, expiry: Size }

pub fn Detours.new(needs: [List<Size>], required: [BitSet], plan: Plan) -> Detours {
  proved require orders.points_back(needs, plan.positions), required.size == needs.size
  claim are_followers(needs, plan.positions, result.followers)
  claim has_requirers(required, plan.positions, result.requirers, plan.order.size)
  claim every positions in result.entrances { positions.is_empty() }

  empty = List.filled(needs.size, BitSet.new())
  var requirers = copy empty
  for position, step in plan.order {
    sets.add_member(edit requirers, required[step].list(), position)
  }

  Detours {
    followers: find_followers(needs, plan),
    ancestors: find_ancestors(needs, plan),
    searches: requirers.map(doubtful => Search { doubtful, expiry: 0 }),
    requirers,
    entrances: empty,
    entered: empty,
  }
}

pub fn Detours.add_entrance(edit self, position: Size, targets: BitSet) {
  claim @has_same_task(old self) and every target, positions in @entrances {
    every other: Size {
      if positions.has(other) {
        (old @entrances)[target].has(other) or (other == position and targets.has(target))
      }
    }
  }

  var fresh = copy targets
  fresh.remove_all(@entered[position])
  @entered[position].add_all(fresh)
  sets.add_member(edit @entrances, fresh.list(), position)
}

// Whether each requirer of these targets that follows `position` has an entrance after it.
pub fn Detours.get_round(edit self, position: Size, targets: [Size]) -> Bool {
  claim @has_same_task(old self) and identical(@entrances, old @entrances)
  claim if result {
    every target in targets { @avoid(position, target) }
  }

  // The last target is the likeliest to have no other chain.
  for next in reverse targets {
    if not @search(position, next) { return false }
  }

  true
}

// The latest entrance is taken, so that the answer can be used again for as long as possible.
fn Detours.search(edit self, position: Size, target: Size) -> Bool {
  require position < @followers.size
  claim @has_same_task(old self) and identical(@entrances, old @entrances)
  claim if result { @avoid(position, target) }

  edit search = @searches[target]
  if search.expiry <= position {
    search = Search { doubtful: @requirers[target], expiry: @followers.size }
    search.doubtful.remove_all(@entrances[target])
  }

  while first_shared(search.doubtful, @followers[position], position) is some(requirer) {
    invariant position < search.expiry

    entrance = last_shared(@entrances[target], @ancestors[requirer], position) else return false
    search.doubtful.remove_all(@followers[entrance])
    search.expiry = min(search.expiry, entrance)
  }

  true
}

fn find_followers(needs: [List<Size>], plan: Plan) -> List<BitSet> {
  proved require orders.points_back(needs, plan.positions)
  claim are_followers(needs, plan.positions, result)

  var followers = List.filled_by(plan.order.size, position => BitSet.of([position]))
  for position, step in reverse plan.order {
    invariant only_follow(needs, plan.positions, followers)

    for at, need in needs[step] {
      invariant only_follow(needs, plan.positions, followers)
      invariant has_passed_on(plan.positions, followers, step, needs[step][..at])
      invariant every done, direct in needs {
        if plan.positions[done] > position {
          has_passed_on(plan.positions, followers, done, direct)
        }
      }

      followers.edit_two(plan.positions[need], position, (to, from) => to.add_all(from))
    }
  }

  followers
}

fn find_ancestors(needs: [List<Size>], plan: Plan) -> List<BitSet> {
  var ancestors = List<BitSet>()
  for position, step in plan.order {
    var found = BitSet.of([position])
    for need in needs[step] { found.add_all(ancestors[plan.positions[need]]) }

    ancestors.push(found)
  }

  ancestors
}
