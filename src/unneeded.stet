// Finds the declared dependencies that no observed access needed. A step that skipped one of its
// outputs may write it next time, so here it counts as a writer. A gate counts as sharing something
// with every step that it's declared to wait for.
part proofs/unneeded

import bitset { BitSet }
import ./ancestry { ancestors_of, are_ancestors }
import ./causes { are_the_causes, put_readers_first }
import ./holds { Holds, writers_stay_held }
import ./orders
import ./pipeline { Pipeline }
import ./plan { Demand, Plan, feeds_as_planned, follows_plan, is_fed, reader_is_first }
import ./pruner { Pruner }
import ./races
import ./sets
import ./sharing { are_partners, are_sharers, are_the_sharers }

// Each step's declared needs, divided in two.
pub data Division { kept: List<List<Size>>, unneeded: List<List<Size>> }

// A dependency is unneeded if the pipeline can do without it as it was declared, and it isn't the
// cause of a conflict. If a cause were removed, an addition would take its place and hide it. Nor
// is it unneeded if a conflict could be avoided without it.
pub fn divide_needs(
  pipeline: Pipeline,
  sharers: [BitSet],
  rivals: [BitSet],
  causes: [List<Size>],
  plan: Plan,
) -> Division {
  proved require are_the_sharers(pipeline, sharers), races.are_the_rivals(pipeline, plan, rivals)
  proved require plan.fits(pipeline), are_the_causes(pipeline, rivals, plan, causes)
  claim divides(pipeline.dag.needs, result)
  claim keeps_sharers_ordered(pipeline, result.kept)
  claim keeps_conflicts_forced(pipeline, plan, result.kept)
  claim every started: [Bool] {
    if orders.respects(started, result.kept) and orders.respects_sets(started, rivals) {
      follows_plan(pipeline, plan, started)
    }
  }

  dag = pipeline.dag
  ordered = ordered_sharers(pipeline, sharers)
  ancestors = ancestors_of(causes, plan.order)
  proof causes_make_writers_wait(pipeline, plan, causes, ancestors)
  awaited = awaited_readers(pipeline, plan, ancestors)
  var holds = Holds(pipeline, sharers, ancestors, plan)
  var declared = Pruner(dag.needs, ordered, plan), causal = Pruner(causes, awaited, plan)
  spec first_declared = declared
  spec first_causal = causal
  spec first_holds = holds
  var kept = List.filled(dag.size(), List<Size>()), unneeded = List.filled(dag.size(), List<Size>())
  for position, step in plan.order {
    invariant declared.has_same_task(first_declared) and causal.has_same_task(first_causal)
    invariant holds.is_sound(pipeline) and holds.has_same_task(first_holds)
    invariant every done, dropped in unneeded { has_dropped(holds, done, dropped) }
    invariant are_in_step(declared, causal)
      and declared.order == plan.order
      and declared.position == position
      and declared.at == 0
    invariant kept == declared.kept and unneeded.size == kept.size and causal.kept.size == kept.size
    invariant every done, direct in dag.needs {
      if plan.positions[done] < position {
        is_split(direct, kept[done], unneeded[done])
          and causal.kept[done] == kept[done] + causal.needs[done][direct.size..]
      } else {
        kept[done].is_empty() and causal.kept[done].is_empty()
      }
    }

    prove kept[step] == [] and causal.kept[step] == []
    (kept[step], unneeded[step]) =
      divide_step(pipeline, step, ordered[step], edit declared, edit causal, edit holds)
    declared.finish_step()
    causal.finish_step()
  }

  proof pruner.kept_needs_are_enough(declared)
  proof pruner.kept_needs_are_enough(causal)
  proof conflicts_stay_forced(pipeline, plan, first_holds, holds, kept, unneeded)
  prove every started: [Bool] {
    if orders.respects(started, kept) and orders.respects_sets(started, rivals) {
      orders.respects(started, causal.kept)
    }
  }

  prove every started: [Bool] {
    if orders.respects(started, kept) and orders.respects_sets(started, rivals) {
      follows_plan(pipeline, plan, started)
    }
  } by {
    all_partners_are_ordered(pipeline, plan, kept, rivals, causal.required, started)
  }

  Division { kept, unneeded }
}

// Returns the needs of the pruners' current step that are kept, and those that aren't.
fn divide_step(
  pipeline: Pipeline,
  step: Size,
  sharers: BitSet,
  edit declared: Pruner,
  edit causal: Pruner,
  edit holds: Holds,
) -> (List<Size>, List<Size>) {
  proved require step < pipeline.names.size
  spec needs = pipeline.dag.needs[step]
  proved require are_in_step(declared, causal),
    declared.position < declared.order.size,
    declared.at == 0
  proved require needs == declared.needs[declared.order[declared.position]]
  proved require needs.is_prefix_of(causal.needs[causal.order[causal.position]])
  proved require holds.is_sound(pipeline)
  claim is_split(needs, result.0, result.1)
  claim holds.is_sound(pipeline) and has_moved_on(old holds, holds, step, result.1)
  claim has_decided(old declared, declared, needs.size, result.0)
  claim has_decided(old causal, causal, needs.size, result.0)

  var kept = List<Size>(), unneeded = List<Size>()
  for at, need in pipeline.dag.needs[step] {
    invariant has_decided(old declared, declared, at, kept)
    invariant has_decided(old causal, causal, at, kept)

    // All three are asked before any is told, since a dependency only goes if they all agree.
    if not sharers.has(need)
        and declared.can_drop()
        and causal.can_drop()
        and holds.find_cut(pipeline, step, need) is some(cut) {
      unneeded.push(need)
      declared.drop_need()
      causal.drop_need()
      holds.drop_need(proof_only(pipeline), cut)
    } else {
      kept.push(need)
      declared.keep_need()
      causal.keep_need()
    }
  }

  (kept, unneeded)
}

// For each step, the sharers that it's declared to wait for. For a gate, that's all its ancestors.
fn ordered_sharers(pipeline: Pipeline, sharers: [BitSet]) -> List<BitSet> {
  claim result.size == pipeline.names.size and every later, steps in result {
    every earlier: Size {
      steps.has(earlier)
        == (pipeline.dag.is_before(earlier, later)
          and (pipeline.gates.has(later) or sharers[later].has(earlier)))
    }
  }

  var ordered = copy pipeline.dag.ancestors
  for step in 0..ordered.size {
    if not pipeline.gates.has(step) { ordered[step].retain_all(sharers[step]) }
  }

  ordered
}

// For each step, the readers in conflict over what it writes or declares as an output, if the
// causes make it wait for them and the declared needs alone don't.
fn awaited_readers(pipeline: Pipeline, plan: Plan, ancestors: [BitSet]) -> List<BitSet> {
  proved require plan.fits(pipeline), writers_await_readers(pipeline, plan, ancestors)
  claim writers_await_readers(pipeline, plan, result) and every step, readers in result {
    every reader: Size {
      if readers.has(reader) { ancestors[step].has(reader) }
    }
  }

  var awaited = List.filled(pipeline.names.size, BitSet.new())
  for demand in plan.unmet {
    invariant awaited.size == pipeline.names.size
    invariant every done in plan.unmet {
      every writer in 0..awaited.size {
        if not _rest.has(done) and pipeline.writes(writer, done.resource) {
          awaited[writer].has(done.reader)
        }
      }
    }

    resource = pipeline.resources[demand.resource]
    sets.add_member(edit awaited, resource.writers, demand.reader)
    sets.add_member(edit awaited, resource.skippers, demand.reader)
  }

  for step in 0..awaited.size {
    invariant writers_await_readers(pipeline, plan, awaited)
    invariant every done in 0..step {
      every reader: Size {
        if awaited[done].has(reader) { ancestors[done].has(reader) }
      }
    }

    awaited[step].retain_all(ancestors[step])
    awaited[step].remove_all(pipeline.dag.ancestors[step])
  }

  awaited
}

// Sharers that the declared needs put in order are still in that order with just these, and each
// gate still waits for all that it did.
pub spec fn keeps_sharers_ordered(pipeline: Pipeline, kept: [List<Size>]) -> Bool {
  kept.size == pipeline.names.size and every started: [Bool] {
    every later in 0..kept.size {
      every earlier in 0..kept.size {
        if orders.respects(started, kept)
            and (are_sharers(pipeline, later, earlier) or pipeline.gates.has(later))
            and pipeline.dag.is_before(earlier, later)
            and started[later] {
          started[earlier]
        }
      }
    }
  }
}

// No order that obeys just these needs feeds a conflict's read, unless it starves another.
pub spec fn keeps_conflicts_forced(pipeline: Pipeline, plan: Plan, kept: [List<Size>]) -> Bool {
  every positions: [Size] {
    if orders.points_back(kept, positions) and feeds_as_planned(pipeline, plan, positions) {
      every demand in plan.unmet { not is_fed(pipeline, positions, demand) }
    }
  }
}

pub spec fn divides(needs: [List<Size>], division: Division) -> Bool {
  division.kept.size == needs.size
    and division.unneeded.size == needs.size
    and every step, direct in needs {
      is_split(direct, division.kept[step], division.unneeded[step])
    }
}
