// Why no chain takes longer than the last step takes to finish.
part of timing

spec fn are_the_needs(steps: [Step], needs: Map<Text, List<Text>>) -> Bool {
  (every step in steps { needs.get(step.name) == step.needs })
    and every name, _ in needs { terms.is_declared(steps, name) }
}

// Each step that has a finish starts just when the last of its needs finishes, or else at 0.
spec fn is_schedule(
  needs: Map<Text, List<Text>>,
  traces: [Trace],
  finishes: Map<Text, i128>,
) -> Bool {
  every name, finish in finishes {
    needs.get(name) is some(direct) and is_start(direct, finishes, finish - time_of(traces, name))
  }
}

spec fn is_start(needs: [Text], finishes: Map<Text, i128>, start: Int) -> Bool {
  start >= 0
    and (every need in needs { finishes.get(need) is some(finish) and finish <= start })
    and if needs.size == 0 {
      start == 0
    } else {
      any need in needs { finishes.get(need) is some(finish) and finish == start }
    }
}

spec fn finishes_last(finishes: Map<Text, i128>, order: [Text], last: Int) -> Bool {
  0 <= last < order.size and finishes.get(order[last]) is some(latest) and every at, name in order {
    finishes.get(name) is some(finish) and (finish < latest or (finish == latest and at <= last))
  }
}

spec fn follows_needs(needs: Map<Text, List<Text>>, chain: [Text]) -> Bool {
  chain.size > 0
    and (every name in chain { needs.has(name) })
    and every at in 1..chain.size { needs[chain[at - 1]].has(chain[at]) }
}

proof fn no_path_ends_later(
  steps: [Step],
  traces: [Trace],
  needs: Map<Text, List<Text>>,
  finishes: Map<Text, i128>,
  limit: Int,
) {
  require are_the_needs(steps, needs), is_schedule(needs, traces, finishes)
  require every step in steps { finishes.get(step.name) is some(finish) and finish <= limit }
  require limit >= 0
  claim terms.takes_at_most(steps, traces, limit)

  prove every path: Chain {
    if is_path(steps, path.names) { time_along(traces, path.names) <= limit }
  } by {
    path_fits_the_schedule(steps, traces, needs, finishes, path.names, 0)
  }
}

proof fn path_fits_the_schedule(
  steps: [Step],
  traces: [Trace],
  needs: Map<Text, List<Text>>,
  finishes: Map<Text, i128>,
  path: [Text],
  at: Int,
) {
  require are_the_needs(steps, needs), is_schedule(needs, traces, finishes)
  require is_path(steps, path), 0 <= at < path.size, finishes.has(path[at])
  claim time_along(traces, path[at..]) <= finishes[path[at]]
  decreases path.size - at

  if at + 1 < path.size {
    prove terms.declares_need(steps, path[at], path[at + 1])
    path_fits_the_schedule(steps, traces, needs, finishes, path, at + 1)
  }
}
