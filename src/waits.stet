// Works out which steps must wait for which, in a pipeline that has no conflict.
import bitset { BitSet }
import ./additions { find_additions }
import ./causes { awaited_through }
import ./pipeline { Pipeline }
import ./plan { Plan }

// For each step, those that it must wait for: the sharers that the declared needs and the audit's
// additions put before it, and if it's a gate, all that the declared needs alone do.
pub fn find_waits(pipeline: Pipeline, partners: [BitSet], plan: Plan) -> List<BitSet> {
  sharers = pipeline.sharers(partners)
  var waits = awaited_through(mended_needs(pipeline, partners, plan), plan)
  for step in 0..waits.size {
    waits[step].retain_all(sharers[step])
    if pipeline.gates.has(step) { waits[step].add_all(pipeline.dag.ancestors[step]) }
  }

  waits
}

// The declared needs, and enough others to put all partners in the planned order. The audit's
// additions order the very same steps, but finding those means listing every race and every
// unneeded dependency, which is most of what an audit costs.
fn mended_needs(pipeline: Pipeline, partners: [BitSet], plan: Plan) -> List<List<Size>> {
  dag = pipeline.dag
  added = find_additions(dag, dag.needs, planned_earlier(partners, plan), plan)
  List.filled_by(dag.size(), step => dag.needs[step] + added[step])
}

// For each step, its partners that the plan puts before it.
fn planned_earlier(partners: [BitSet], plan: Plan) -> List<BitSet> {
  var earlier = copy partners, done = BitSet.new()
  for step in plan.order {
    earlier[step].retain_all(done)
    done.add(step)
  }

  earlier
}
