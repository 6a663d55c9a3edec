// Lemmas that carry orders, chains and accesses between numbers and names.
import ./orders
import ./pipeline { Pipeline, Step, Trace }
import ./terms

// A legal order of numbers is a legal order of names, with each step in the same place.
pub proof fn naming_keeps_an_order(pipeline: Pipeline, order: [Size], named: [Text]) {
  require orders.is_legal(pipeline.dag, order)
  require named.size == order.size, every at, step in order { named[at] == pipeline.names[step] }
  claim every at, step in order { terms.place(named, pipeline.names[step]) == at }
  claim every steps: [Step] {
    if pipeline.has_steps(steps) { terms.is_legal(steps, named) }
  }

  prove every at, step in order { terms.place(named, pipeline.names[step]) == at }
  prove every name in pipeline.names { terms.place(named, name) < named.size }
  prove every step, direct in pipeline.dag.needs {
    every need in direct {
      terms.precedes(named, pipeline.names[need], pipeline.names[step])
    }
  }
}

// The steps that have started once `step` has, if they run in this order.
pub spec fn moment_of(pipeline: Pipeline, order: [Text], step: Str) -> [Bool] {
  pipeline.names.map(name => terms.place(order, name) <= terms.place(order, step))
}

// This order of names obeys these numbered needs.
pub spec fn obeys(pipeline: Pipeline, order: [Text], needs: [List<Size>]) -> Bool {
  needs.size == pipeline.names.size and every step, direct in needs {
    every need in direct {
      need < needs.size and terms.precedes(order, pipeline.names[need], pipeline.names[step])
    }
  }
}

// No step has started without all that `steps` say it needs, which may not be what the pipeline's
// do.
pub spec fn allows(pipeline: Pipeline, steps: [Step], started: [Bool]) -> Bool {
  started.size == pipeline.names.size and every later, name in pipeline.names {
    every earlier, need in pipeline.names {
      if terms.declares_need(steps, name, need) and started[later] { started[earlier] }
    }
  }
}

pub proof fn legal_orders_keep_ancestors_first(
  pipeline: Pipeline,
  steps: [Step],
  earlier: Size,
  later: Size,
) {
  require pipeline.has_steps(steps), earlier < pipeline.names.size, later < pipeline.names.size
  require terms.may_precede(steps, pipeline.names[later], pipeline.names[earlier])
  claim not pipeline.dag.is_before(earlier, later)

  prove every order: [Text] {
    if terms.is_legal(steps, order)
        and terms.precedes(order, pipeline.names[later], pipeline.names[earlier]) {
      not pipeline.dag.is_before(earlier, later)
    }
  } by {
    started = moment_of(pipeline, order, pipeline.names[later])
    prove orders.respects(started, pipeline.dag.needs)
  }
}

pub proof fn chains_lead_to_ancestors(pipeline: Pipeline, steps: [Step], earlier: Str, later: Str) {
  require pipeline.has_steps(steps)
  claim if terms.is_chained(steps, earlier, later) { is_ancestor(pipeline, earlier, later) }

  prove every chain: [Text] {
    if terms.is_chain(steps, chain) { is_ancestor(pipeline, chain[chain.size - 1], chain[0]) }
  } by {
    chain_leads_to_an_ancestor(pipeline, steps, chain, chain.size - 1)
  }
}

proof fn chain_leads_to_an_ancestor(pipeline: Pipeline, steps: [Step], chain: [Text], at: Size) {
  require pipeline.has_steps(steps), terms.is_chain(steps, chain), 1 <= at < chain.size
  claim is_ancestor(pipeline, chain[at], chain[0])

  if at > 1 { chain_leads_to_an_ancestor(pipeline, steps, chain, at - 1) }
}

pub spec fn is_ancestor(pipeline: Pipeline, earlier: Str, later: Str) -> Bool {
  pipeline.numbers.get(earlier) is some(a)
    and pipeline.numbers.get(later) is some(b)
    and pipeline.dag.is_before(a, b)
}

pub proof fn accesses_match(pipeline: Pipeline, traces: [Trace], sources: [Text]) {
  require pipeline.has_traces(traces, sources)
  claim every step, name in pipeline.names {
    every number, resource in pipeline.resources {
      terms.reads(traces, name, resource.name) == pipeline.reads(step, number)
        and terms.writes(traces, name, resource.name) == pipeline.writes(step, number)
    }
  }

  claim every step: Text {
    every name: Text {
      if terms.reads(traces, step, name) or terms.writes(traces, step, name) {
        pipeline.numbers.has(step) and any resource in pipeline.resources { resource.name == name }
      }
    }
  }
}

pub proof fn partners_match(
  pipeline: Pipeline,
  traces: [Trace],
  sources: [Text],
  a: Text,
  b: Text,
) {
  require pipeline.has_traces(traces, sources)
  claim terms.contend(traces, a, b)
    == (pipeline.numbers.get(a) is some(one)
      and pipeline.numbers.get(b) is some(other)
      and pipeline.are_partners(one, other))

  accesses_match(pipeline, traces, sources)
}

pub proof fn sharers_match(
  pipeline: Pipeline,
  steps: [Step],
  traces: [Trace],
  sources: [Text],
  a: Text,
  b: Text,
) {
  require pipeline.has_steps(steps),
    pipeline.has_traces(traces, sources),
    pipeline.has_outputs(steps)
  claim terms.share(steps, traces, a, b)
    == (pipeline.numbers.get(a) is some(one)
      and pipeline.numbers.get(b) is some(other)
      and pipeline.share(one, other))

  accesses_match(pipeline, traces, sources)
  partners_match(pipeline, traces, sources, a, b)
}
