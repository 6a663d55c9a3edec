// Goes through a graph's dependencies one at a time, and says which can be dropped.
//
// It isn't enough that two steps share nothing, since their dependency may be a link in the only
// chain between two steps that do. So one can only be dropped if every step still waits for all
// that it's required to. Of two chains that do the same job, one stays.
part proofs/pruner

import bitset { BitSet }
import ./ancestry { are_dependents, dependents_of }
import ./detours { Detours, are_renumbered_followers, has_requirers, respects_after }
import ./orders
import ./plan { Plan }

pub type Pruner {
  pub readonly needs: List<List<Size>>,
  // For each step, the steps that it has to go on waiting for.
  pub readonly required: List<BitSet>,
  pub readonly order: List<Size>,
  positions: List<Size>,
  // The next dependency to decide is need number `at` of the step at `position` in the order.
  pub readonly position: Size = 0,
  pub readonly at: Size = 0,
  // For each step, what's required by it, or by any step that waits for it.
  relied_on: List<BitSet>,
  // For each step, itself and all that it waits for by the dependencies that were kept so far.
  covered: List<BitSet>,
  // Item i is what the current step waits for by its needs from number i on.
  by_later_needs: List<BitSet> = [],
  // For each step, those that directly need it.
  dependents: List<List<Size>>,
  detours: Detours,
  // How many finished steps' entrances the detours have been given.
  recorded: Size = 0,
  // For each step, the needs that were kept so far.
  pub readonly kept: ProofOnly<List<List<Size>>>,
}
  // The dependencies that haven't been dropped make every step wait for all that it requires.
  claim every started: [Bool] {
    if orders.respects(started, @kept)
        and respects_rest(started, @needs, @positions, @position, @at) {
      orders.respects_sets(started, @required)
    }
  }
  claim orders.are_positions(@positions, @order) and orders.points_back(@needs, @positions)
  claim @kept.size == @needs.size and every step, direct in @kept {
    every need in direct { @needs[step].has(need) }
  }
  claim is_gathered(@relied_on, @required, @needs) and are_dependents(@needs, @dependents)
  claim are_renumbered_followers(@needs, @positions, @detours.followers)
  claim has_requirers(@required, @positions, @detours.requirers, @order.size)
  claim are_entrances(@detours.entrances, @needs, @order, @covered)
  claim are_closed(@covered, @kept, @positions, @position)
  claim every started: [Bool] {
    if orders.respects(started, @kept) { orders.respects_sets(started, @covered) }
  }
  claim if @order.get(@position) is some(step) and step < @needs.size {
    are_from_suffixes(@by_later_needs, @needs[step], @covered)
  }

pub fn Pruner.new(take needs: List<List<Size>>, take required: List<BitSet>, plan: Plan) -> Pruner {
  proved require orders.points_back(needs, plan.positions), required.size == needs.size
  proved require orders.ensures(needs, required)
  claim result.needs == old needs and identical(result.required, old required)
  claim result.order == plan.order and result.position == 0 and result.at == 0
  claim every direct in result.kept { direct.is_empty() }

  Pruner {
    order: plan.order,
    positions: plan.positions,
    relied_on: required_at_or_after(needs, required, plan),
    covered: List.filled_by(needs.size, step => BitSet.of([step])),
    dependents: dependents_of(needs),
    detours: Detours(needs, required, plan),
    kept: proof_only(needs.map(_ => List<Size>())),
    needs,
    required,
  }
}

pub fn Pruner.can_drop(edit self) -> Bool {
  proved require @has_next()
  claim @has_only_searched(old self) and if result { @is_droppable() }

  step = @order[@position]
  var at_risk = copy @relied_on[step]
  at_risk.retain_all(@covered[@needs[step][@at]])
  at_risk.remove_all(@covered[step])
  at_risk.remove_all(@by_later_needs[@at + 1])
  if not at_risk.is_empty() and @breaks_an_order(at_risk) { return false }

  prove every started: [Bool] {
    every later in 0..started.size {
      every lost in 0..started.size {
        if @would_allow(started) and started[later] and @required[later].has(lost) { started[lost] }
      }
    }
  } by {
    if not started[lost] {
      only_steps_at_risk_are_lost(self, started, later, lost)
      a_detour_is_enough(self, started, later, lost)
    }
  }

  true
}

pub fn Pruner.drop_need(edit self) {
  proved require @is_droppable()
  claim @has_same_task(old self) and @position == old @position and @at == old @at + 1
  claim @kept == old @kept

  @at += 1
}

pub fn Pruner.keep_need(edit self) {
  proved require @has_next()
  spec current = (old @order)[old @position]
  claim @has_same_task(old self) and @position == old @position and @at == old @at + 1
  claim @kept
    == (old @kept).with_item_at(current, (old @kept)[current] + [@needs[current][old @at]])

  step = @order[@position]
  need = @needs[step][@at]
  @covered.edit_two(step, need, (to, from) => to.add_all(from))
  @kept = proof_only(@kept.with_item_at(step, @kept[step] + [need]))
  @at += 1
}

// Keeps the rest of the current step's needs, and goes on to the next step.
pub fn Pruner.finish_step(edit self) {
  proved require @position < @order.size and @at <= @needs[@order[@position]].size
  spec current = (old @order)[old @position]
  claim @has_same_task(old self) and @position == old @position + 1 and @at == 0
  claim @kept
    == (old @kept).with_item_at(current, (old @kept)[current] + @needs[current][old @at..])

  while @at < @needs[@order[@position]].size {
    invariant @has_same_task(old self)
      and @position == old @position
      and old @at <= @at <= @needs[current].size

    @keep_need()
  }

  @position += 1
  @at = 0
  if @order.get(@position) is some(step) { @by_later_needs = suffix_unions(@needs[step], @covered) }
}

// Once every step is finished, the dependencies that were kept are enough.
pub proof fn kept_needs_are_enough(pruner: Pruner) {
  require pruner.position == pruner.order.size
  claim orders.ensures(pruner.kept, pruner.required)
}

pub spec fn Pruner.has_next(self) -> Bool {
  @position < @order.size and @at < @needs[@order[@position]].size
}

pub spec fn Pruner.is_droppable(self) -> Bool {
  every started: [Bool] {
    if @would_allow(started) { orders.respects_sets(started, @required) }
  }
}

pub spec fn Pruner.has_same_task(self, other: Pruner) -> Bool {
  @needs == other.needs and identical(@required, other.required) and @order == other.order
}

// Nothing was decided in between.
pub spec fn Pruner.has_only_searched(self, earlier: Pruner) -> Bool {
  @has_same_task(earlier)
    and (@position, @at) == (earlier.position, earlier.at)
    and @kept == earlier.kept
    and identical(@relied_on, earlier.relied_on)
    and identical(@covered, earlier.covered)
    and identical(@by_later_needs, earlier.by_later_needs)
}

fn required_at_or_after(needs: [List<Size>], required: [BitSet], plan: Plan) -> List<BitSet> {
  proved require orders.points_back(needs, plan.positions), required.size == needs.size
  claim is_gathered(result, required, needs)

  var gathered = copy required
  for position, step in reverse plan.order {
    invariant every other, steps in required { is_subset(steps, gathered[other]) }

    // Each step that's done has passed all that it gathered on to its needs.
    invariant every done, direct in needs {
      if plan.positions[done] >= position {
        every need in direct { is_subset(gathered[done], gathered[need]) }
      }
    }

    for at, next in needs[step] {
      invariant every done, direct in needs {
        every number, need in direct {
          if plan.positions[done] > position or (done == step and number < at) {
            is_subset(gathered[done], gathered[need])
          }
        }
      }

      gathered.edit_two(next, step, (to, from) => to.add_all(from))
    }
  }

  gathered
}

// Item i is the union of the sets of steps[i..], so the last item is empty.
fn suffix_unions(steps: [Size], sets: [BitSet]) -> List<BitSet> {
  claim are_from_suffixes(result, steps, sets)

  var unions = List.filled(steps.size + 1, BitSet.new())
  for at, step in reverse steps {
    unions[at] = unions[at + 1]
    unions[at].add_all(sets[step])
  }

  unions
}

// Says whether some step would stop waiting for one that it requires, if the current step stopped
// waiting for those in `at_risk`.
fn Pruner.breaks_an_order(edit self, at_risk: BitSet) -> Bool {
  claim @has_only_searched(old self)
  claim result or every target: Size {
    if at_risk.has(target) {
      not @required[@order[@position]].has(target) and @detours.avoid(@position, target)
    }
  }

  if @required[@order[@position]].has_any(at_risk) { return true }

  @record_entrances()
  not @detours.get_round(@position, at_risk.list())
}

// This waits until it's needed, since many audits never look for a detour.
fn Pruner.record_entrances(edit self) {
  claim @has_only_searched(old self)

  for position in @recorded..@position {
    finished = @order[position]
    for dependent in @dependents[finished] {
      invariant are_entrances(@detours.entrances, @needs, @order, @covered)

      var targets = copy @covered[finished]
      targets.retain_all(@relied_on[dependent])
      @detours.add_entrance(@positions[dependent], targets)
    }
  }

  @recorded = @position
}
