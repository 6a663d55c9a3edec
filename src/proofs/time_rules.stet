// Why a rewiring is never slower: each of its links stands for a whole chain of the mended steps.
part of rules

pub proof fn rewiring_is_never_slower(steps: [Step], traces: [Trace], rewired: [Step]) {
  require terms.differ_only_in_needs(steps, rewired)
  claim every mended: [Step] {
    every additions: [Dependency] {
      if terms.is_mended(steps, additions, mended)
          and waits_as_it_must(steps, mended, traces, rewired) {
        is_never_slower(mended, traces, rewired)
      }
    }
  } by {
    must_waits_are_never_slower(steps, mended, traces, additions, rewired)
  }
}

proof fn must_waits_are_never_slower(
  steps: [Step],
  mended: [Step],
  traces: [Trace],
  additions: [Dependency],
  rewired: [Step],
) {
  require terms.is_mended(steps, additions, mended), terms.differ_only_in_needs(steps, rewired)
  require waits_as_it_must(steps, mended, traces, rewired)
  claim is_never_slower(mended, traces, rewired)

  prove every a: Text {
    every b: Text {
      if is_chained(steps, a, b) { is_chained(mended, a, b) }
    }
  }

  prove every limit: i128 {
    every path: Chain {
      if takes_at_most(mended, traces, limit) and terms.is_path(rewired, path.names) {
        time_along(traces, path.names) <= limit
      }
    }
  } by {
    rest_of_path_fits(
      mended,
      traces,
      rewired,
      limit,
      Chain { names: path.names[..1] },
      path.names,
      0,
    )
  }
}

spec fn stands_for_chains(rewired: [Step], mended: [Step]) -> Bool {
  every step in rewired {
    every need in step.needs { is_chained(mended, need, step.name) }
  }
}

// `start` is a path of the mended steps that has got as far as `path[at]`.
proof fn rest_of_path_fits(
  mended: [Step],
  traces: [Trace],
  rewired: [Step],
  limit: Int,
  start: Chain,
  path: [Text],
  at: Int,
) {
  require stands_for_chains(rewired, mended), takes_at_most(mended, traces, limit)
  require terms.is_path(rewired, path),
    terms.is_path(mended, start.names),
    0 <= at < path.size,
    start.names[start.names.size - 1] == path[at]
  claim time_along(traces, start.names) + time_along(traces, path[at + 1..]) <= limit
  decreases path.size - at

  if at + 1 < path.size {
    prove every chain: Chain {
      if terms.leads(mended, chain.names, path[at + 1], path[at]) {
        time_along(traces, start.names) + time_along(traces, path[at + 1..]) <= limit
      }
    } by {
      longer = Chain { names: start.names + chain.names[1..] }

      // The chain ends at the next step, and no step that it goes through takes less than 0.
      prove time_along(traces, chain.names[1..]) >= terms.time_of(traces, path[at + 1])
      rest_of_path_fits(mended, traces, rewired, limit, longer, path, at + 1)
    }
  }
}
