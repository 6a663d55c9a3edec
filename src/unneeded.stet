// Finds the declared dependencies that no observed access needed.
import bitset { BitSet }
import ./additions
import ./dag { Dag }
import ./orders
import ./pipeline { Pipeline }
import ./plan { Plan }
import ./pruner { Pruner }

// Each step's declared needs, divided in two.
pub data Division { kept: List<List<Size>>, unneeded: List<List<Size>> }

// A dependency is unneeded if the pipeline can do without it both as it was declared, and once its
// races have been mended.
pub fn divide_needs(
  pipeline: Pipeline,
  partners: [BitSet],
  rivals: [BitSet],
  plan: Plan,
) -> Division {
  proved require orders.is_ranking(pipeline.dag, plan.positions)
  proved require additions.are_earlier(rivals, plan.positions)

  dag = pipeline.dag
  var declared = Pruner(dag.needs, ordered_partners(dag, partners), plan)
  var mended = Pruner(mended_needs(dag, rivals, plan), held_readers(pipeline, rivals, plan), plan)
  var kept = List.filled(dag.size(), List<Size>()), unneeded = List.filled(dag.size(), List<Size>())
  for step in plan.order {
    for need in dag.needs[step] {
      if not partners[step].has(need) and declared.can_drop() and mended.can_drop() {
        unneeded[step].push(need)
        declared.drop_need()
        mended.drop_need()
      } else {
        kept[step].push(need)
        declared.keep_need()
        mended.keep_need()
      }
    }

    declared.finish_step()
    mended.finish_step()
  }

  Division { kept, unneeded }
}

// For each step, the partners that it's declared to wait for.
fn ordered_partners(dag: Dag, partners: [BitSet]) -> List<BitSet> {
  var ordered = copy dag.ancestors
  for step in 0..dag.size() { ordered[step].retain_all(partners[step]) }
  ordered
}

// For each step, its declared needs, and then others that would end the races by themselves.
fn mended_needs(dag: Dag, rivals: [BitSet], plan: Plan) -> List<List<Size>> {
  proved require orders.is_ranking(dag, plan.positions)
  proved require additions.are_earlier(rivals, plan.positions)

  links = additions.find_additions(dag, List.filled(dag.size(), List<Size>()), rivals, plan)
  List.filled_by(dag.size(), step => dag.needs[step] + links[step])
}

// For each step, the readers that are in conflict over what it writes, and that it only waits for
// as a side effect of mending other steps' races. No addition is made for such a pair, since that
// would tell a producer to wait for a reader that only wants its output.
fn held_readers(pipeline: Pipeline, rivals: [BitSet], plan: Plan) -> List<BitSet> {
  var readers = List.filled(rivals.size, BitSet.new())
  for demand in plan.unmet {
    for writer in pipeline.resources[demand.resource].writers {
      if not pipeline.dag.is_before(demand.reader, writer)
          and not rivals[writer].has(demand.reader) {
        readers[writer].add(demand.reader)
      }
    }
  }

  readers
}
