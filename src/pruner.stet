// Goes through a graph's dependencies one at a time, and says which can be dropped.
//
// It isn't enough that two steps share nothing, since their dependency may be a link in the only
// chain between two steps that do. So one can only be dropped if every step still waits for all
// that it's required to. Of two chains that do the same job, one stays.
import bitset { BitSet }
import ./plan { Plan }

pub type Pruner {
  needs: List<List<Size>>,
  // For each step, the steps that it has to go on waiting for.
  required: List<BitSet>,
  order: List<Size>,
  positions: List<Size>,
  // The next dependency to decide is need number `at` of the step at `position` in the order.
  position: Size = 0,
  at: Size = 0,
  // For each step, what's required by it, or by any step that waits for it.
  relied_on: List<BitSet>,
  // For each step, itself and all that it waits for by the dependencies that were kept so far.
  covered: List<BitSet>,
  // Item i is what the current step waits for by its needs from number i on.
  by_later_needs: List<BitSet> = [],
}

pub fn Pruner.new(take needs: List<List<Size>>, take required: List<BitSet>, plan: Plan) -> Pruner {
  Pruner {
    order: plan.order,
    positions: plan.positions,
    relied_on: required_at_or_after(needs, required, plan),
    covered: List.filled_by(needs.size, step => BitSet.of([step])),
    needs,
    required,
  }
}

pub fn Pruner.can_drop(self) -> Bool {
  step = @order[@position]
  var at_risk = copy @relied_on[step]
  at_risk.retain_all(@covered[@needs[step][@at]])
  at_risk.remove_all(@covered[step])
  at_risk.remove_all(@by_later_needs[@at + 1])
  not @breaks_an_order(at_risk)
}

pub fn Pruner.drop_need(edit self) { @at += 1 }

pub fn Pruner.keep_need(edit self) {
  step = @order[@position]
  @covered.edit_two(step, @needs[step][@at], (to, from) => to.add_all(from))
  @at += 1
}

// Keeps the rest of the current step's needs, and goes on to the next step.
pub fn Pruner.finish_step(edit self) {
  while @at < @needs[@order[@position]].size { @keep_need() }
  @position += 1
  @at = 0
  if @order.get(@position) is some(step) { @by_later_needs = suffix_unions(@needs[step], @covered) }
}

fn required_at_or_after(needs: [List<Size>], required: [BitSet], plan: Plan) -> List<BitSet> {
  var gathered = copy required
  for step in reverse plan.order {
    for need in needs[step] {
      gathered.edit_two(need, step, (to, from) => to.add_all(from))
    }
  }

  gathered
}

// Item i is the union of the sets of steps[i..], so the last item is empty.
fn suffix_unions(steps: [Size], sets: [BitSet]) -> List<BitSet> {
  var unions = List.filled(steps.size + 1, BitSet.new())
  for at, step in reverse steps {
    unions[at] = unions[at + 1]
    unions[at].add_all(sets[step])
  }

  unions
}

// Says whether some step would stop waiting for one that it requires, if the current step stopped
// waiting for those in `at_risk`. It follows 64 of them at a time.
fn Pruner.breaks_an_order(self, at_risk: BitSet) -> Bool {
  if @required[@order[@position]].has_any(at_risk) { return true }
  if at_risk.is_empty() { return false }

  for index, mask in at_risk.key() {
    if mask != 0 and @breaks_a_later_order(index, mask) { return true }
  }

  false
}

// The same for the steps after the current one, where `mask` is word number `index` of `at_risk`.
fn Pruner.breaks_a_later_order(self, index: Size, mask: u64) -> Bool {
  rest = @order[@position..]
  var awaited = List.filled(rest.size, u64(0))
  for offset in 1..rest.size {
    later = rest[offset]
    var bits: u64 = 0
    for need in reverse @needs[later] {
      distance = @positions[need] - @position
      bits |= if distance < 0 { word(@covered[need], index) } else { awaited[distance] }
      if bits & mask == mask { break }
    }

    awaited[offset] = bits
    missing = mask & ~bits
    if missing != 0 and missing & word(@required[later], index) != 0 { return true }
  }

  false
}

// A set stores no words past its greatest member.
fn word(steps: BitSet, index: Size) -> u64 { steps.key().get(index) else 0 }
