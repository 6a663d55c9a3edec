// Finds the declared dependencies that no observed access needed.
//
// It isn't enough that two steps share nothing, since their dependency may be a link in the only
// chain between two steps that do. So dependencies are dropped one at a time, each only if all the
// partners that were ordered still are. Of two chains that do the same job, one stays.
import bitset { BitSet }
import ./dag { Dag }

// Each step's declared needs, divided in two.
pub data Division { kept: List<List<Size>>, unneeded: List<List<Size>> }

pub fn divide_needs(dag: Dag, partners: [BitSet]) -> Division {
  relied_on = partners_at_or_after(dag, partners)
  var kept = List.filled(dag.size(), List<Size>()), unneeded = List.filled(dag.size(), List<Size>())

  // For each step so far, itself and all that it waits for by the dependencies that are kept.
  var covered = List<BitSet>()
  for step, direct in dag.needs {
    by_later_needs = suffix_unions(direct, covered)
    var by_kept_needs = BitSet.new()
    for at, need in direct {
      var by_others = copy by_kept_needs
      by_others.add_all(by_later_needs[at + 1])

      var at_risk = copy covered[need]
      at_risk.remove_all(by_others)
      at_risk.retain_all(relied_on[step])
      if partners[step].has(need) or breaks_an_order(dag, partners, covered, at_risk) {
        kept[step].push(need)
        by_kept_needs.add_all(covered[need])
      } else {
        unneeded[step].push(need)
      }
    }

    by_kept_needs.add(step)
    covered.push(by_kept_needs)
  }

  Division { kept, unneeded }
}

// For each step, its own partners and those of every step that waits for it.
fn partners_at_or_after(dag: Dag, partners: [BitSet]) -> List<BitSet> {
  var gathered = copy partners
  for step in reverse 0..dag.size() {
    for need in dag.needs[step] {
      gathered.edit_two(need, step, (to, from) => to.add_all(from))
    }
  }

  gathered
}

// Item i is the union of the sets of steps[i..], so the last item is empty.
fn suffix_unions(steps: [Size], sets: [BitSet]) -> List<BitSet> {
  var unions = List.filled(steps.size + 1, BitSet.new())
  for at, step in reverse steps {
    unions[at] = unions[at + 1]
    unions[at].add_all(sets[step])
  }

  unions
}

// Says whether some step would stop waiting for a partner, if the step that comes after those in
// `covered` stopped waiting for those in `at_risk`. It follows 64 of them at a time.
fn breaks_an_order(dag: Dag, partners: [BitSet], covered: [BitSet], at_risk: BitSet) -> Bool {
  step = covered.size
  if partners[step].has_any(at_risk) { return true }
  for index, mask in at_risk.key() {
    if mask == 0 { continue }
    var awaited = List.filled(dag.size() - step, u64(0))
    for later in step + 1..dag.size() {
      var bits: u64 = 0
      for need in reverse dag.needs[later] {
        bits |= if need < step { word(covered[need], index) } else { awaited[need - step] }
        if bits & mask == mask { break }
      }

      awaited[later - step] = bits
      missing = mask & ~bits
      if missing == 0 { continue }
      if missing & word(partners[later], index) & word(dag.ancestors[later], index) != 0 {
        return true
      }
    }
  }

  false
}

// A set stores no words past its greatest member.
fn word(steps: BitSet, index: Size) -> u64 { steps.key().get(index) else 0 }
