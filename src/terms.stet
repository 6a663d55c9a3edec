// The words that the audit's claims use. They only speak of what the caller gave, by name, and use
// none of the package's code.
import ./input { Dependency, Step, Trace }
import ./refusals { InputError }

pub spec fn is_declared(steps: [Step], name: Str) -> Bool {
  any step in steps { step.name == name }
}

pub spec fn declares_need(steps: [Step], name: Str, need: Str) -> Bool {
  any step in steps { step.name == name and step.needs.has(need) }
}

pub spec fn declares_input(steps: [Step], name: Str, resource: Str) -> Bool {
  any step in steps { step.name == name and step.inputs.has(resource) }
}

pub spec fn declares_output(steps: [Step], name: Str, resource: Str) -> Bool {
  any step in steps { step.name == name and step.outputs.has(resource) }
}

pub spec fn is_gate(steps: [Step], name: Str) -> Bool {
  any step in steps { step.name == name and step.is_gate }
}

pub spec fn reads(traces: [Trace], name: Str, resource: Str) -> Bool {
  any trace in traces { trace.step == name and trace.reads.has(resource) }
}

pub spec fn writes(traces: [Trace], name: Str, resource: Str) -> Bool {
  any trace in traces { trace.step == name and trace.writes.has(resource) }
}

pub spec fn has_each_step_once(steps: [Step]) -> Bool {
  every at, step in steps { not is_declared(steps[..at], step.name) }
}

// Each step is declared once and has a trace, and nothing names a step that isn't declared.
pub spec fn names_match(steps: [Step], traces: [Trace]) -> Bool {
  has_each_step_once(steps)
    and (every trace in traces { is_declared(steps, trace.step) })
    and (every step in steps {
      any trace in traces { trace.step == step.name }
    })
    and every step in steps {
      every need in step.needs { is_declared(steps, need) }
    }
}

// Each winner is a declared step that wrote its resource.
pub spec fn can_all_win(steps: [Step], traces: [Trace], winners: Map<Text, Text>) -> Bool {
  every resource, name in winners { is_declared(steps, name) and writes(traces, name, resource) }
}

// These are the same steps in the same order, and only their needs may differ.
pub spec fn differ_only_in_needs(steps: [Step], others: [Step]) -> Bool {
  others.size == steps.size
    and every at, step in steps { others[at] == Step { ..step, needs: others[at].needs } }
}

// Each step is declared to need the next, and the last to need the first.
pub spec fn is_cycle(steps: [Step], names: [Text]) -> Bool {
  names.size > 0 and every at, name in names {
    declares_need(steps, name, names[if at + 1 < names.size { at + 1 } else { 0 }])
  }
}

// What the error says is true.
pub spec fn has_fault(steps: [Step], traces: [Trace], error: InputError) -> Bool {
  match error {
    :duplicate_step(name) => any at, step in steps {
      step.name == name and is_declared(steps[..at], name)
    }
    :unknown_need(it) =>
      declares_need(steps, it.step, it.needs) and not is_declared(steps, it.needs)
    :declared_cycle(names) => is_cycle(steps, names)
    :undeclared_step(name) => is_traced(traces, name) and not is_declared(steps, name)
    :untraced_step(name) => is_declared(steps, name) and not is_traced(traces, name)
    :undeclared_winner(it) => not is_declared(steps, it.step)
    :winner_did_not_write(it) =>
      is_declared(steps, it.step) and not writes(traces, it.step, it.resource)
  }
}

// The fault is real. A winner is only blamed if it was named, and the other names all match.
pub spec fn is_right_refusal(
  steps: [Step],
  traces: [Trace],
  winners: Map<Text, Text>,
  error: InputError,
) -> Bool {
  has_fault(steps, traces, error) and match error {
    :undeclared_winner(it) | :winner_did_not_write(it) =>
      winners.get(it.resource) == it.step and names_match(steps, traces)
    else => true
  }
}

spec fn is_traced(traces: [Trace], name: Str) -> Bool {
  any trace in traces { trace.step == name }
}

// Where a step is in an order. One that isn't there counts as coming after the end.
pub spec fn position(order: [Text], name: Str) -> Int {
  claim 0 <= result <= order.size
  claim result == order.size or order[result] == name
  claim every at in 0..result { order[at] != name }

  order.find_where(other => other == name) else order.size
}

pub spec fn precedes(order: [Text], a: Str, b: Str) -> Bool {
  position(order, a) < position(order, b) < order.size
}

pub spec fn just_precedes(order: [Text], a: Str, b: Str) -> Bool {
  precedes(order, a, b) and position(order, b) == position(order, a) + 1
}

// The order has each step once, and nothing else.
pub spec fn is_order_of(steps: [Step], order: [Text]) -> Bool {
  (every at, name in order { is_declared(steps, name) and position(order, name) == at })
    and every step in steps { position(order, step.name) < order.size }
}

// The order obeys every declared dependency.
pub spec fn is_legal(steps: [Step], order: [Text]) -> Bool {
  is_order_of(steps, order) and every step in steps {
    every need in step.needs { precedes(order, need, step.name) }
  }
}

// The order obeys every declared dependency that hasn't been removed.
pub spec fn is_legal_without(steps: [Step], removed: [Dependency], order: [Text]) -> Bool {
  is_order_of(steps, order) and every step in steps {
    every need in step.needs {
      lists(removed, step.name, need) or precedes(order, need, step.name)
    }
  }
}

pub spec fn lists(dependencies: [Dependency], step: Str, need: Str) -> Bool {
  any dependency in dependencies { dependency.step == step and dependency.needs == need }
}

// The list has exactly the dependencies that `steps` declare and `others` don't.
pub spec fn is_difference(steps: [Step], others: [Step], dependencies: [Dependency]) -> Bool {
  every name: Text {
    every need: Text {
      lists(dependencies, name, need)
        == (declares_need(steps, name, need) and not declares_need(others, name, need))
    }
  }
}

pub spec fn obeys(order: [Text], dependencies: [Dependency]) -> Bool {
  every dependency in dependencies { precedes(order, dependency.needs, dependency.step) }
}

// Only this step can have made the resource.
pub spec fn is_own_work(traces: [Trace], sources: [Text], name: Str, resource: Str) -> Bool {
  writes(traces, name, resource) and not sources.has(resource) and every other: Text {
    if writes(traces, other, resource) { other == name }
  }
}

// The step read one of its declared inputs, so it wasn't just reading back its own write.
pub spec fn takes_in(steps: [Step], traces: [Trace], name: Str, resource: Str) -> Bool {
  reads(traces, name, resource) and declares_input(steps, name, resource)
}

// The step takes in and rewrites something that another step makes from scratch.
pub spec fn updates(steps: [Step], traces: [Trace], name: Str, resource: Str) -> Bool {
  takes_in(steps, traces, name, resource) and writes(traces, name, resource) and any maker: Text {
    writes(traces, maker, resource) and not takes_in(steps, traces, maker, resource)
  }
}

// The step reads something that another step has to make first.
pub spec fn wants(
  steps: [Step],
  traces: [Trace],
  sources: [Text],
  reader: Str,
  resource: Str,
) -> Bool {
  reads(traces, reader, resource)
    and (not writes(traces, reader, resource) or updates(steps, traces, reader, resource))
    and not sources.has(resource)
    and any trace in traces { trace.writes.has(resource) }
}

// If these two steps race, a winner means `a` to go first. Either `b` wins what `a` writes, or `a`
// wins what `b` only reads, and that isn't a source.
pub spec fn is_meant_before(
  traces: [Trace],
  sources: [Text],
  winners: Map<Text, Text>,
  a: Str,
  b: Str,
) -> Bool {
  any resource: Text {
    (winners.get(resource) == b and writes(traces, a, resource))
      or (winners.get(resource) == a
        and reads(traces, b, resource)
        and not writes(traces, b, resource)
        and not sources.has(resource))
  }
}

// The `mended` dependencies put `writer` after the resource's winner, and it doesn't just edit it.
pub spec fn overwrites(
  steps: [Step],
  mended: [Step],
  traces: [Trace],
  writer: Str,
  winner: Str,
  resource: Str,
) -> Bool {
  writer != winner
    and writes(traces, writer, resource)
    and not takes_in(steps, traces, writer, resource)
    and is_chained(mended, winner, writer)
}

// The order runs some writer of the resource before this reader.
pub spec fn feeds(order: [Text], traces: [Trace], reader: Str, resource: Str) -> Bool {
  any writer in order {
    writes(traces, writer, resource) and precedes(order, writer, reader)
  }
}

// Each step of the chain is declared to need the next.
pub spec fn is_chain(steps: [Step], chain: [Text]) -> Bool {
  chain.size >= 2 and every at in 1..chain.size { declares_need(steps, chain[at - 1], chain[at]) }
}

// A claim about any or every list only covers those that fit in memory. This has no such limit, so
// a proof can always make a chain longer.
pub spec data Chain { names: List<Text> }

// Some chain of declared dependencies, of any length, makes `later` wait for `earlier`.
pub spec fn is_chained(steps: [Step], earlier: Str, later: Str) -> Bool {
  any chain: Chain { leads(steps, chain.names, earlier, later) }
}

pub spec fn leads(steps: [Step], chain: [Text], earlier: Str, later: Str) -> Bool {
  is_chain(steps, chain) and chain[0] == later and chain[chain.size - 1] == earlier
}

pub spec fn may_precede(steps: [Step], a: Str, b: Str) -> Bool {
  any order: [Text] { is_legal(steps, order) and precedes(order, a, b) }
}

// These are two steps, and the first reads something that the second writes.
pub spec fn reads_from(traces: [Trace], reader: Str, writer: Str) -> Bool {
  reader != writer and any resource: Text {
    reads(traces, reader, resource) and writes(traces, writer, resource)
  }
}

// These are two steps, and one writes something that the other reads or writes.
pub spec fn contend(traces: [Trace], a: Str, b: Str) -> Bool {
  a != b and any resource: Text {
    (writes(traces, a, resource) and (reads(traces, b, resource) or writes(traces, b, resource)))
      or (reads(traces, a, resource) and writes(traces, b, resource))
  }
}

// These are two steps, and one writes, or declares as an output, what the other reads or writes.
pub spec fn share(steps: [Step], traces: [Trace], a: Str, b: Str) -> Bool {
  a != b and any resource: Text {
    affects(steps, traces, a, b, resource) or affects(steps, traces, b, a, resource)
  }
}

spec fn affects(steps: [Step], traces: [Trace], writer: Str, user: Str, resource: Str) -> Bool {
  (writes(traces, writer, resource) or declares_output(steps, writer, resource))
    and (reads(traces, user, resource) or writes(traces, user, resource))
}

// `mended` are these steps with just the additions made.
pub spec fn is_mended(steps: [Step], additions: [Dependency], mended: [Step]) -> Bool {
  differ_only_in_needs(steps, mended) and every name: Text {
    every need: Text {
      declares_need(mended, name, need)
        == (declares_need(steps, name, need) or lists(additions, name, need))
    }
  }
}

pub spec fn must_wait(
  steps: [Step],
  mended: [Step],
  traces: [Trace],
  later: Str,
  earlier: Str,
) -> Bool {
  (is_chained(mended, earlier, later) and share(steps, traces, earlier, later))
    or (is_gate(steps, later) and is_chained(steps, earlier, later))
}

// `links` are the declared dependencies in this cycle whose two steps share nothing, in the cycle's
// order. If this built the list, a program that calls `rewire` couldn't prove that the names fit.
pub spec fn are_idle_links(
  steps: [Step],
  traces: [Trace],
  cycle: [Text],
  links: [Dependency],
) -> Bool {
  if cycle.size < 2 { return links.size == 0 }
  (name, need) = (cycle[cycle.size - 2], cycle[cycle.size - 1])
  rest = cycle[..cycle.size - 1]
  if not is_idle(steps, traces, name, need) { return are_idle_links(steps, traces, rest, links) }
  links.last() is some(last)
    and last.step == name
    and last.needs == need
    and are_idle_links(steps, traces, rest, links[..links.size - 1])
}

pub spec fn is_idle(steps: [Step], traces: [Trace], name: Str, need: Str) -> Bool {
  declares_need(steps, name, need) and not share(steps, traces, name, need)
}

// The longest time that the step's traces give, or else 0.
pub spec fn time_of(traces: [Trace], name: Str) -> Int {
  claim result >= 0

  last = traces.last() else return 0
  earlier = time_of(traces[..traces.size - 1], name)
  if last.step == name and last.milliseconds is some(time) { max(time, earlier) } else { earlier }
}

pub spec fn time_along(traces: [Trace], path: [Text]) -> Int {
  path.sum(name => time_of(traces, name))
}

// It's a chain, or a single step.
pub spec fn is_path(steps: [Step], path: [Text]) -> Bool {
  path.size > 0
    and is_declared(steps, path[0])
    and every at in 1..path.size { declares_need(steps, path[at - 1], path[at]) }
}

// Nothing needs its first step, and its last needs nothing.
pub spec fn is_end_to_end(steps: [Step], path: [Text]) -> Bool {
  path.size > 0 and every step in steps {
    not step.needs.has(path[0]) and (step.name != path[path.size - 1] or step.needs.is_empty())
  }
}

pub spec fn takes_at_most(steps: [Step], traces: [Trace], limit: Int) -> Bool {
  limit >= 0 and every path: Chain {
    if is_path(steps, path.names) { time_along(traces, path.names) <= limit }
  }
}
