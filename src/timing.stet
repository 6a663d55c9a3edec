// Works out how long a pipeline takes, if it never runs out of workers.
part proofs/timing

import ./input { Milliseconds, Step, Trace }
import ./terms { Chain, is_path, time_along, time_of }

pub data RunTime {
  // The largest sum of times along a chain. It's wider than a time, so that no sum overflows.
  milliseconds: i128,
  // A chain that takes that long, in running order, from a step that needs nothing to one that
  // nothing needs.
  chain: List<Text>,
}

pub RunTime is Shown {
  fn text(self) -> Text { "{@milliseconds} ms ({@chain.join(", ")})" }
}

// `order` is any legal order of the steps.
pub fn run_time(steps: [Step], traces: [Trace], order: [Text]) -> RunTime {
  proved require terms.has_each_step_once(steps), terms.is_legal(steps, order)
  claim is_run_time(steps, traces, result)

  needs = needs_by_name(steps)
  finishes = finish_times(needs, traces, order)
  prove is_schedule(needs, traces, finishes)
    and every name: Text { finishes.has(name) == terms.is_declared(steps, name) }
  if order.is_empty() { return RunTime { milliseconds: 0, chain: [] } }

  last = last_to_finish(finishes, order)
  backward = chain_back_from(last, needs, proof_only(traces), finishes)
  proof no_path_ends_later(steps, traces, needs, finishes, finishes[last])
  prove every step in steps { not step.needs.has(last) } by {
    prove if step.needs.has(last) {
      terms.precedes(order, last, step.name) and finishes[last] <= finishes[step.name]
    }
  }

  prove backward.reversed().reversed() == backward
  RunTime { milliseconds: finishes[last], chain: backward.reversed() }
}

fn needs_by_name(steps: [Step]) -> Map<Text, List<Text>> {
  proved require terms.has_each_step_once(steps)
  claim are_the_needs(steps, result)

  var needs = Map<Text, List<Text>>()
  for step in steps { needs[step.name] = step.needs }

  needs
}

// When each step finishes, if it starts as soon as all that it needs have.
fn finish_times(needs: Map<Text, List<Text>>, traces: [Trace], order: [Text]) -> Map<Text, i128> {
  proved require every at, name in order { terms.position(order, name) == at }
  claim is_schedule(needs, traces, result)
  claim every name: Text { result.has(name) == order.has(name) }

  times = longest_times(traces)
  var finishes = Map<Text, i128>()
  for at, name in order {
    invariant is_schedule(needs, traces, finishes)
    invariant every other: Text { finishes.has(other) == order[..at].has(other) }

    start = needs[name].map(need => finishes[need]).max() else 0
    finishes[name] = start + (times.get(name) else 0)
  }

  finishes
}

// For each step that has a time, its longest.
fn longest_times(traces: [Trace]) -> Map<Text, Milliseconds> {
  claim every name: Text { (result.get(name) else 0) == time_of(traces, name) }

  var times = Map<Text, Milliseconds>()
  for trace in traces {
    if trace.milliseconds is some(time) {
      times[trace.step] = max(time, times.get(trace.step) else 0)
    }
  }

  times
}

// In a tie, it's the one that's latest in the order, since nothing can need that one.
fn last_to_finish(finishes: Map<Text, i128>, order: [Text]) -> Text {
  proved require order.size > 0, every name in order { finishes.has(name) }
  claim any last in 0..order.size {
    order[last] == result and finishes_last(finishes, order, last)
  }

  var last: Size = 0
  for at in 1..order.size {
    invariant last < at and finishes_last(finishes, order[..at], last)

    if finishes[order[at]] >= finishes[order[last]] { last = at }
  }

  order[last]
}

// Goes from each step to the need that held it up, until one has none.
fn chain_back_from(
  last: Text,
  needs: Map<Text, List<Text>>,
  traces: ProofOnly<[Trace]>,
  finishes: Map<Text, i128>,
) -> List<Text> {
  proved require is_schedule(needs, traces, finishes), finishes.has(last)
  claim follows_needs(needs, result)
    and result[0] == last
    and needs[result[result.size - 1]].is_empty()
  claim time_along(traces, result) == finishes[last]

  var chain: List<Text> = [last], current = last
  while needs[current].max_by(need => finishes[need]) is some(need) {
    invariant follows_needs(needs, chain)
      and chain[0] == last
      and chain[chain.size - 1] == current
      and finishes.has(current)
    invariant time_along(traces, chain) + finishes[current] - time_of(traces, current)
      == finishes[last]

    chain.push(need)
    current = need
  }

  chain
}

// No chain takes longer, and this one takes just that long, and goes from end to end.
pub spec fn is_run_time(steps: [Step], traces: [Trace], run: RunTime) -> Bool {
  path = run.chain.reversed()
  terms.takes_at_most(steps, traces, run.milliseconds)
    and time_along(traces, path) == run.milliseconds
    and if steps.size == 0 {
      path.size == 0
    } else {
      is_path(steps, path) and terms.is_end_to_end(steps, path)
    }
}
