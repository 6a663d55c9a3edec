// Of the orders that feed the readers, chooses one that keeps to the traces: two partners only swap
// if one has to wait for the other, directly or by way of other steps.
//
// It isn't enough to run the first step that's ready, since a step that's waiting for a producer
// would be overtaken by partners that could have waited too.
part proofs/preference

import bitset { BitSet }
import ./ancestry { followers_of }
import ./orders
import ./pipeline { Pipeline }
import ./precedence { Precedence }
import ./sets

// Returns where each step should be in the order. `waiting` has the readers that wait for each
// resource, and `draft` is a legal order that feeds them all.
pub fn preferred_positions(
  pipeline: Pipeline,
  partners: [BitSet],
  waiting: [List<Size>],
  take draft: List<Size>,
) -> List<Size> {
  earlier = earlier_partners(pipeline, partners)
  var order = draft, producers = List<Size?>()

  // A new order may let an earlier writer be a producer. None ever gets later, so this ends.
  loop {
    positions = orders.positions_in(pipeline.dag, order)
    chosen = List.filled_by(waiting.size, resource => {
      choose_producer(pipeline, resource, waiting[resource], positions)
    })

    if chosen == producers { return positions }
    producers = chosen
    needs = needs_with_producers(pipeline, waiting, producers)
    followers = followers_of(needs, order)
    order = arrange(needs.map(it => BitSet.of(it)), followers, earlier, pipeline.first_traces)
  }
}

// The same choice, where it's already settled which steps each one has to follow.
pub fn preferred_order(pipeline: Pipeline, partners: [BitSet], settled: Precedence) -> List<Size> {
  proved require settled.needs.size == pipeline.names.size
  claim is_arranged(settled.needs, result)

  // There may be a need for each pair of steps, so this is faster than going through them all.
  followers = sets.inverse(settled.ancestors)
  arrange(settled.needs, followers, earlier_partners(pipeline, partners), pipeline.first_traces)
}

// For each step, its partners that were traced before it.
fn earlier_partners(pipeline: Pipeline, partners: [BitSet]) -> List<BitSet> {
  var earlier = copy partners, traced = BitSet.new()
  for step in by_position(pipeline.first_traces) {
    earlier[step].retain_all(traced)
    traced.add(step)
  }

  earlier
}

// Of the writers that come before all these readers, the one that was traced first.
fn choose_producer(
  pipeline: Pipeline,
  resource: Size,
  readers: [Size],
  positions: [Size],
) -> Size? {
  first_reader = try readers.min_by(reader => positions[reader])
  in_time =
    pipeline.resources[resource].writers.filter(it => positions[it] < positions[first_reader])
  in_time.min_by(writer => pipeline.first_traces[writer])
    else panic("the order feeds these readers")
}

// For each step, its declared needs and its producers.
fn needs_with_producers(
  pipeline: Pipeline,
  waiting: [List<Size>],
  producers: [Size?],
) -> List<List<Size>> {
  var needs = copy pipeline.dag.needs
  for resource, readers in waiting {
    producer = producers[resource] else continue
    for reader in readers { needs[reader].push(producer) }
  }

  needs
}

// A step that gets its place once those in `awaited` have theirs. Those in `blocked` can't go
// before it, as they need it or a step that's waiting for it.
data Visit { step: Size, awaited: BitSet, blocked: BitSet }

// Puts each step after its needs, and after each earlier partner that wouldn't close a cycle.
fn arrange(
  needs: [BitSet],
  followers: [BitSet],
  earlier: [BitSet],
  first_traces: [Size],
) -> List<Size> {
  spec is_sound = can_block(needs, followers) and first_traces.size == needs.size
  claim if is_sound { is_arranged(needs, result) }

  var order = List<Size>(), placed = BitSet.new(), stack = List<Visit>()
  starts = by_position(first_traces)
  for at, start in starts {
    invariant stack.is_empty()
      and if is_sound {
        has_placed(needs, order, placed) and every done in starts[..at] { placed.has(done) }
      }

    if placed.has(start) { continue }
    stack.push(visit(start, needs[start], earlier[start], followers[start]))
    while stack.pop() is some(top) {
      invariant if is_sound { has_placed(needs, order, placed) }
      invariant if is_sound { are_open(needs, stack, placed) }
      invariant if is_sound {
        every done in starts[..at] { placed.has(done) }
      }

      invariant placed.has(start) or (stack.size > 0 and stack[0].step == start)

      var awaited = copy top.awaited
      awaited.remove_all(placed)
      if awaited.first_from(0) is some(next) {
        var blocked = copy top.blocked
        blocked.add_all(followers[next])
        stack.push(top)
        stack.push(visit(next, needs[next], earlier[next], blocked))
      } else {
        placed.add(top.step)
        order.push(top.step)
      }
    }
  }

  order
}

fn visit(step: Size, needs: BitSet, earlier: BitSet, take blocked: BitSet) -> Visit {
  blocked.add(step)
  var awaited = copy needs
  awaited.add_all(earlier)
  awaited.remove_all(blocked)
  Visit { step, awaited, blocked }
}

fn by_position(positions: [Size]) -> List<Size> {
  claim every step: Size { result.has(step) == (step < positions.size) }

  orders.by_number(positions.size).sorted_by(step => positions[step])
}
