// Finds the declared dependencies that no observed access needed.
part proofs/unneeded

import bitset { BitSet }
import ./additions
import ./dag { Dag }
import ./orders
import ./pipeline { Pipeline }
import ./plan as planning { Demand, Plan }
import ./pruner { Pruner }
import ./races

// Each step's declared needs, divided in two.
pub data Division { kept: List<List<Size>>, unneeded: List<List<Size>> }

// A dependency is unneeded if the pipeline can do without it both as it was declared, and once its
// races have been mended.
pub fn divide_needs(
  pipeline: Pipeline,
  partners: [BitSet],
  rivals: [BitSet],
  plan: Plan,
) -> Division {
  proved require pipeline.has_partners(partners), races.are_the_rivals(pipeline, plan, rivals)
  proved require plan.fits(pipeline), planning.are_forced(pipeline, plan.unmet)
  claim divides(pipeline.dag.needs, result)
  claim keeps_partners_ordered(pipeline, result.kept)
  claim every started: [Bool] {
    if orders.respects(started, result.kept) and orders.respects_sets(started, rivals) {
      follows_plan(pipeline, plan, started)
    }
  }

  dag = pipeline.dag
  ordered = ordered_partners(dag, partners)
  extended = mended_needs(dag, rivals, plan)
  held = held_readers(dag, partners, rivals, plan)
  prove every started: [Bool] {
    if orders.respects(started, extended) { orders.respects_sets(started, held) }
  } by {
    mending_orders_all_partners(pipeline, plan, rivals, started)
  }

  var declared = Pruner(dag.needs, ordered, plan), mended = Pruner(extended, held, plan)
  spec first_declared = declared
  spec first_mended = mended
  var kept = List.filled(dag.size(), List<Size>()), unneeded = List.filled(dag.size(), List<Size>())
  for position, step in plan.order {
    invariant declared.has_same_task(first_declared) and mended.has_same_task(first_mended)
    invariant are_in_step(declared, mended)
      and declared.order == plan.order
      and declared.position == position
      and declared.at == 0
    invariant kept == declared.kept and unneeded.size == kept.size and mended.kept.size == kept.size
    invariant every done, direct in dag.needs {
      if plan.positions[done] < position {
        is_split(direct, kept[done], unneeded[done])
          and mended.kept[done] == kept[done] + mended.needs[done][direct.size..]
      } else {
        kept[done].is_empty() and mended.kept[done].is_empty()
      }
    }

    prove kept[step] == [] and mended.kept[step] == []
    (kept[step], unneeded[step]) =
      divide_step(dag.needs[step], partners[step], edit declared, edit mended)
    declared.finish_step()
    mended.finish_step()
  }

  proof pruner.kept_needs_are_enough(declared)
  proof pruner.kept_needs_are_enough(mended)
  prove every started: [Bool] {
    if orders.respects(started, kept) and orders.respects_sets(started, rivals) {
      orders.respects(started, mended.kept)
    }
  }

  prove every step in 0..dag.size() {
    every other in 0..dag.size() {
      if dag.is_before(other, step) { plan.positions[other] <= plan.positions[step] }
    }
  } by {
    orders.ancestors_rank_lower(dag, plan.positions, step)
  }

  Division { kept, unneeded }
}

// Returns the needs of the pruners' current step that are kept, and those that aren't.
fn divide_step(
  needs: [Size],
  partners: BitSet,
  edit declared: Pruner,
  edit mended: Pruner,
) -> (List<Size>, List<Size>) {
  proved require are_in_step(declared, mended),
    declared.position < declared.order.size,
    declared.at == 0
  proved require needs == declared.needs[declared.order[declared.position]]
  proved require needs.is_prefix_of(mended.needs[mended.order[mended.position]])
  claim is_split(needs, result.0, result.1)
  claim has_decided(old declared, declared, needs.size, result.0)
  claim has_decided(old mended, mended, needs.size, result.0)

  var kept = List<Size>(), unneeded = List<Size>()
  for at, need in needs {
    invariant is_split(needs[..at], kept, unneeded)
    invariant has_decided(old declared, declared, at, kept)
    invariant has_decided(old mended, mended, at, kept)

    if not partners.has(need) and declared.can_drop() and mended.can_drop() {
      unneeded.push(need)
      declared.drop_need()
      mended.drop_need()
    } else {
      kept.push(need)
      declared.keep_need()
      mended.keep_need()
    }
  }

  (kept, unneeded)
}

// For each step, the partners that it's declared to wait for.
fn ordered_partners(dag: Dag, partners: [BitSet]) -> List<BitSet> {
  claim result.size == dag.needs.size and every later, steps in result {
    every earlier: Size {
      steps.has(earlier) == (dag.is_before(earlier, later) and partners[later].has(earlier))
    }
  }

  var ordered = copy dag.ancestors
  for step in 0..dag.size() { ordered[step].retain_all(partners[step]) }
  ordered
}

// For each step, its declared needs, and then others that would end the races by themselves.
fn mended_needs(dag: Dag, rivals: [BitSet], plan: Plan) -> List<List<Size>> {
  proved require orders.is_ranking(dag, plan.positions)
  proved require additions.are_earlier(rivals, plan.positions)
  claim result.size == dag.needs.size and every step, direct in dag.needs {
    direct.is_prefix_of(result[step])
      and every link in result[step][direct.size..] { rivals[step].has(link) }
  }

  claim orders.points_back(result, plan.positions)
  claim every started: [Bool] {
    if orders.respects(started, result) {
      orders.respects(started, dag.needs) and orders.respects_sets(started, rivals)
    }
  }

  links = additions.find_additions(dag, List.filled(dag.size(), List<Size>()), rivals, plan)
  joined = List.filled_by(dag.size(), step => dag.needs[step] + links[step])
  prove every started: [Bool] {
    if orders.respects(started, joined) { orders.respects(started, links) }
  }

  joined
}

// For each step, the partners that the plan puts before it, but that it neither waits for nor races
// with. Those are readers in conflict over what it writes, which only come to be ordered as other
// steps' races are mended. An addition would tell a producer to wait for a reader of its output.
fn held_readers(dag: Dag, partners: [BitSet], rivals: [BitSet], plan: Plan) -> List<BitSet> {
  proved require partners.size == plan.positions.size
  claim result.size == partners.size
    and every step, held in result { are_held(dag, partners, rivals, plan, step, held) }

  var readers = copy partners, earlier = BitSet.new()
  for position, step in plan.order {
    invariant every other: Size {
      earlier.has(other) == (other < partners.size and plan.positions[other] < position)
    }

    invariant every other, held in readers {
      if earlier.has(other) {
        are_held(dag, partners, rivals, plan, other, held)
      } else {
        identical(held, partners[other])
      }
    }

    readers[step].retain_all(earlier)
    readers[step].remove_all(dag.ancestors[step])
    readers[step].remove_all(rivals[step])
    earlier.add(step)
  }

  readers
}

// Partners that the declared needs put in order are still in that order with just these.
pub spec fn keeps_partners_ordered(pipeline: Pipeline, kept: [List<Size>]) -> Bool {
  kept.size == pipeline.names.size and every started: [Bool] {
    every later in 0..kept.size {
      every earlier in 0..kept.size {
        if orders.respects(started, kept)
            and pipeline.are_partners(later, earlier)
            and pipeline.dag.is_before(earlier, later)
            and started[later] {
          started[earlier]
        }
      }
    }
  }
}

// No step has started without a partner that the plan puts before it.
pub spec fn follows_plan(pipeline: Pipeline, plan: Plan, started: [Bool]) -> Bool {
  started.size == plan.positions.size and every later in 0..started.size {
    every earlier in 0..started.size {
      if pipeline.are_partners(later, earlier)
          and plan.positions[earlier] < plan.positions[later]
          and started[later] {
        started[earlier]
      }
    }
  }
}

pub spec fn divides(needs: [List<Size>], division: Division) -> Bool {
  division.kept.size == needs.size
    and division.unneeded.size == needs.size
    and every step, direct in needs {
      is_split(direct, division.kept[step], division.unneeded[step])
    }
}
