// Says whether the steps that follow the pruner's current one can get round it.
//
// The steps before the current one are finished, and those after it still have all their needs. So
// a chain that gets round it goes through later steps, and then enters the finished ones. The last
// of those later steps is an *entrance* to all that its finished need covers.
//
// A *target* is a step that others have to go on waiting for, and goes by its number. Every other
// step here is renumbered by its position in the plan, so that a set's last member is its latest.
part proofs/detours

import bitset { BitSet }
import ./ancestry { ancestors_of, are_followers, followers_of }
import ./orders
import ./plan { Plan }
import ./sets { first_shared, last_shared }

pub type Detours {
  pub readonly followers: List<BitSet>,
  ancestors: List<BitSet>,
  // For each target, those that have to wait for it, and its entrances.
  pub readonly requirers: List<BitSet>,
  pub readonly entrances: List<BitSet>,
  // For each position, the targets that it's an entrance to.
  entered: List<BitSet>,
  searches: List<Search>,
}
  claim @requirers.size == @searches.size and @entrances.size == @searches.size
  claim every target, search in @searches {
    is_right(search, @requirers[target], @entrances[target], @followers)
  }

// What's known of a target's requirers. All but the `doubtful` are entrances themselves, or follow
// one that's at `expiry` or later.
data Search { doubtful: BitSet, expiry: Size }

pub fn Detours.new(needs: [List<Size>], required: [BitSet], plan: Plan) -> Detours {
  proved require orders.points_back(needs, plan.positions), required.size == needs.size
  claim are_renumbered_followers(needs, plan.positions, result.followers)
  claim has_requirers(required, plan.positions, result.requirers, plan.order.size)
  claim every positions in result.entrances { positions.is_empty() }

  empty = List.filled(needs.size, BitSet.new())
  var requirers = copy empty
  for position, step in plan.order {
    sets.add_member(edit requirers, required[step].list(), position)
  }

  renumbered = renumber(needs, plan)
  order = orders.by_number(renumbered.size)
  followers = followers_of(renumbered, order)
  proof renumbering_keeps_followers(needs, plan, renumbered, followers)
  Detours {
    followers,
    ancestors: ancestors_of(renumbered, order),
    searches: requirers.map(doubtful => Search { doubtful, expiry: 0 }),
    requirers,
    entrances: empty,
    entered: empty,
  }
}

// The same needs, with each step's position for its number.
fn renumber(needs: [List<Size>], plan: Plan) -> List<List<Size>> {
  proved require orders.points_back(needs, plan.positions)
  claim is_renumbered(needs, plan, result)

  plan.order.map(step => needs[step].map(need => plan.positions[need]))
}

pub fn Detours.add_entrance(edit self, position: Size, targets: BitSet) {
  claim @has_same_task(old self) and every target, positions in @entrances {
    every other: Size {
      if positions.has(other) {
        (old @entrances)[target].has(other) or (other == position and targets.has(target))
      }
    }
  }

  var fresh = copy targets
  fresh.remove_all(@entered[position])
  @entered[position].add_all(fresh)
  sets.add_member(edit @entrances, fresh.list(), position)
}

// Whether each requirer of these targets that follows `position` has an entrance after it.
pub fn Detours.get_round(edit self, position: Size, targets: [Size]) -> Bool {
  claim @has_same_task(old self) and identical(@entrances, old @entrances)
  claim if result {
    every target in targets { @avoid(position, target) }
  }

  // The last target is the likeliest to have no other chain.
  for next in reverse targets {
    if not @search(position, next) { return false }
  }

  true
}

// The latest entrance is taken, so that the answer can be used again for as long as possible.
fn Detours.search(edit self, position: Size, target: Size) -> Bool {
  require position < @followers.size
  claim @has_same_task(old self) and identical(@entrances, old @entrances)
  claim if result { @avoid(position, target) }

  edit search = @searches[target]
  if search.expiry <= position {
    search = Search { doubtful: @requirers[target], expiry: @followers.size }
    search.doubtful.remove_all(@entrances[target])
  }

  while first_shared(search.doubtful, @followers[position], position) is some(requirer) {
    invariant position < search.expiry

    entrance =
      last_entrance(@entrances[target], requirer, @ancestors[requirer], position) else return false
    search.doubtful.remove(entrance)
    search.doubtful.remove_all(@followers[entrance])
    search.expiry = min(search.expiry, entrance)
  }

  true
}

// The latest entrance after `position` that is the requirer, or one of its ancestors.
fn last_entrance(entrances: BitSet, requirer: Size, ancestors: BitSet, position: Size) -> Size? {
  if requirer > position and entrances.has(requirer) { return requirer }
  last_shared(entrances, ancestors, position)
}
