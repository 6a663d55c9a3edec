// Works out which steps must wait for which, in a pipeline that has no conflict.
import bitset { BitSet }
import ./ancestry { ancestors_of }
import ./links { missing_links }
import ./orders { are_earlier }
import ./pipeline { Pipeline }
import ./plan { Plan, follows_plan }
import ./sharing { are_sharers, are_the_partners, find_sharers }

// For each step, those that it must wait for: the sharers that the declared needs and the audit's
// additions put before it, and if it's a gate, all that the declared needs alone do.
pub fn find_waits(pipeline: Pipeline, partners: [BitSet], plan: Plan) -> List<BitSet> {
  proved require are_the_partners(pipeline, partners), plan.fits(pipeline)
  claim are_the_waits(pipeline, plan, result) and are_earlier(result, plan.positions)

  sharers = find_sharers(pipeline, partners)
  var waits = mended_ancestors(pipeline, partners, plan)
  spec ancestors = waits
  for step in 0..waits.size {
    invariant waits.size == ancestors.size and every later, steps in waits {
      every earlier: Size {
        steps.has(earlier)
          == if later < step {
            must_wait(pipeline, plan, later, earlier)
          } else {
            ancestors[later].has(earlier)
          }
      }
    }

    proof orders.ancestors_come_first(pipeline.dag, plan.positions, step)
    waits[step].retain_all(sharers[step])
    if pipeline.gates.has(step) { waits[step].add_all(pipeline.dag.ancestors[step]) }
  }

  waits
}

// For each step, all that it waits for once the audit's additions are made.
fn mended_ancestors(pipeline: Pipeline, partners: [BitSet], plan: Plan) -> List<BitSet> {
  proved require are_the_partners(pipeline, partners), plan.fits(pipeline)
  claim are_earlier(result, plan.positions)
  claim every later, steps in result {
    every earlier: Size {
      steps.has(earlier) == is_put_before(pipeline, plan, earlier, later)
    }
  }

  needs = mended_needs(pipeline, partners, plan)
  ancestors = ancestors_of(needs, plan.order)
  prove every later, steps in ancestors {
    every earlier: Size {
      if is_put_before(pipeline, plan, earlier, later) { steps.has(earlier) }
    }
  } by {
    started = range_list(0, needs.size).map(step => step == later or steps.has(step))
    prove orders.respects(started, needs)
    prove is_mended_moment(pipeline, plan, started)
  }

  ancestors
}

// The declared needs, and enough others to put all partners in the planned order. The audit's
// additions order the very same steps, but finding those means listing every race and every
// unneeded dependency, which is most of what an audit costs.
fn mended_needs(pipeline: Pipeline, partners: [BitSet], plan: Plan) -> List<List<Size>> {
  proved require are_the_partners(pipeline, partners), plan.fits(pipeline)
  claim orders.points_back(result, plan.positions)
  claim every started: [Bool] {
    orders.respects(started, result) == is_mended_moment(pipeline, plan, started)
  }

  dag = pipeline.dag
  earlier = plan.earlier_among(partners)
  added = missing_links(dag.needs, earlier, plan)
  needs = List.filled_by(dag.size(), step => dag.needs[step] + added[step])

  prove every started: [Bool] {
    orders.respects_sets(started, earlier) == follows_plan(pipeline, plan, started)
  }

  needs
}

pub spec fn are_the_waits(pipeline: Pipeline, plan: Plan, waits: [BitSet]) -> Bool {
  waits.size == pipeline.names.size and every later, steps in waits {
    every earlier: Size {
      steps.has(earlier) == must_wait(pipeline, plan, later, earlier)
    }
  }
}

pub spec fn must_wait(pipeline: Pipeline, plan: Plan, later: Size, earlier: Size) -> Bool {
  later < pipeline.names.size
    and ((is_put_before(pipeline, plan, earlier, later) and are_sharers(pipeline, later, earlier))
      or (pipeline.gates.has(later) and pipeline.dag.is_before(earlier, later)))
}

// Once the audit's additions are made, `later` never starts without `earlier`.
pub spec fn is_put_before(pipeline: Pipeline, plan: Plan, earlier: Size, later: Size) -> Bool {
  earlier < pipeline.names.size
    and later < pipeline.names.size
    and earlier != later
    and every started: [Bool] {
      if is_mended_moment(pipeline, plan, started) and started[later] { started[earlier] }
    }
}

pub spec fn is_mended_moment(pipeline: Pipeline, plan: Plan, started: [Bool]) -> Bool {
  orders.respects(started, pipeline.dag.needs) and follows_plan(pipeline, plan, started)
}
