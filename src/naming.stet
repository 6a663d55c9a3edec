// Lemmas that carry orders, chains and accesses between numbers and names.
import ./input { Step, Trace }
import ./orders
import ./pipeline { Pipeline }
import ./sharing { are_partners, are_sharers }
import ./terms { Chain }

// A legal order of numbers is a legal order of names, with each step in the same place.
pub proof fn naming_keeps_an_order(pipeline: Pipeline, order: [Size], named: [Text]) {
  require orders.is_legal(pipeline.dag.needs, order)
  require named.size == order.size, every at, step in order { named[at] == pipeline.names[step] }
  claim every at, step in order { terms.position(named, pipeline.names[step]) == at }
  claim every steps: [Step] {
    if pipeline.has_steps(steps) { terms.is_legal(steps, named) }
  }

  prove every at, step in order { terms.position(named, pipeline.names[step]) == at }
  prove every name in pipeline.names { terms.position(named, name) < named.size }
  prove every step, direct in pipeline.dag.needs {
    every need in direct {
      terms.precedes(named, pipeline.names[need], pipeline.names[step])
    }
  }
}

// The steps that have started once `step` has, if they run in this order.
pub spec fn moment_of(pipeline: Pipeline, order: [Text], step: Str) -> [Bool] {
  pipeline.names.map(name => terms.position(order, name) <= terms.position(order, step))
}

// This order of names obeys these numbered needs.
pub spec fn obeys(pipeline: Pipeline, order: [Text], needs: [List<Size>]) -> Bool {
  needs.size == pipeline.names.size and every step, direct in needs {
    every need in direct {
      need < needs.size and terms.precedes(order, pipeline.names[need], pipeline.names[step])
    }
  }
}

// No step has started without all that `steps` say it needs, which may not be what the pipeline's
// do.
pub spec fn allows(pipeline: Pipeline, steps: [Step], started: [Bool]) -> Bool {
  started.size == pipeline.names.size and every later, name in pipeline.names {
    every earlier, need in pipeline.names {
      if terms.declares_need(steps, name, need) and started[later] { started[earlier] }
    }
  }
}

pub proof fn legal_orders_keep_ancestors_first(
  pipeline: Pipeline,
  steps: [Step],
  earlier: Size,
  later: Size,
) {
  require pipeline.has_steps(steps), earlier < pipeline.names.size, later < pipeline.names.size
  require terms.may_precede(steps, pipeline.names[later], pipeline.names[earlier])
  claim not pipeline.dag.is_before(earlier, later)

  prove every order: [Text] {
    if terms.is_legal(steps, order)
        and terms.precedes(order, pipeline.names[later], pipeline.names[earlier]) {
      not pipeline.dag.is_before(earlier, later)
    }
  } by {
    started = moment_of(pipeline, order, pipeline.names[later])
    prove orders.respects(started, pipeline.dag.needs)
  }
}

pub proof fn chains_lead_to_ancestors(pipeline: Pipeline, steps: [Step], earlier: Str, later: Str) {
  require pipeline.has_steps(steps)
  claim if terms.is_chained(steps, earlier, later) { is_ancestor(pipeline, earlier, later) }

  prove every chain: Chain {
    if terms.leads(steps, chain.names, earlier, later) { is_ancestor(pipeline, earlier, later) }
  } by {
    chain_leads_to_an_ancestor(pipeline, steps, chain.names, chain.names.size - 1)
  }
}

proof fn chain_leads_to_an_ancestor(pipeline: Pipeline, steps: [Step], chain: [Text], at: Int) {
  require pipeline.has_steps(steps), terms.is_chain(steps, chain), 1 <= at < chain.size
  claim is_ancestor(pipeline, chain[at], chain[0])

  if at > 1 { chain_leads_to_an_ancestor(pipeline, steps, chain, at - 1) }
}

// These steps only have dependencies between the pipeline's.
pub spec fn has_known_needs(pipeline: Pipeline, steps: [Step]) -> Bool {
  every name: Text {
    every need: Text {
      if terms.declares_need(steps, name, need) {
        pipeline.numbers.has(name) and pipeline.numbers.has(need)
      }
    }
  }
}

// A chain of these steps' needs makes `later` wait for `earlier`, and they're the pipeline's steps.
pub proof fn chained_steps_wait(pipeline: Pipeline, steps: [Step], earlier: Text, later: Text) {
  require has_known_needs(pipeline, steps)
  claim if terms.is_chained(steps, earlier, later) { always_waits(pipeline, steps, earlier, later) }

  prove every chain: Chain {
    if terms.leads(steps, chain.names, earlier, later) {
      always_waits(pipeline, steps, earlier, later)
    }
  } by {
    chain_waits(pipeline, steps, chain.names, chain.names.size - 1)
  }
}

proof fn chain_waits(pipeline: Pipeline, steps: [Step], chain: [Text], at: Int) {
  require has_known_needs(pipeline, steps), terms.is_chain(steps, chain), 1 <= at < chain.size
  claim always_waits(pipeline, steps, chain[at], chain[0])

  if at > 1 { chain_waits(pipeline, steps, chain, at - 1) }
}

// Only a chain can make one step wait for another, since `later` may start as soon as all the steps
// that it's chained to have.
pub proof fn waiting_steps_are_chained(
  pipeline: Pipeline,
  steps: [Step],
  earlier: Text,
  later: Text,
) {
  claim if earlier != later and always_waits(pipeline, steps, earlier, later) {
    terms.is_chained(steps, earlier, later)
  }

  started = pipeline.names.map(name => name == later or terms.is_chained(steps, name, later))
  prove every step, name in pipeline.names {
    every other, need in pipeline.names {
      if terms.declares_need(steps, name, need) and started[step] { started[other] }
    }
  } by {
    chain_grows(steps, later, name, need)
  }
}

proof fn chain_grows(steps: [Step], later: Text, name: Text, need: Text) {
  require terms.declares_need(steps, name, need)
  claim if name == later or terms.is_chained(steps, name, later) {
    terms.is_chained(steps, need, later)
  }

  link = Chain { names: [name, need] }
  prove terms.leads(steps, link.names, need, name)
  prove every chain: Chain {
    if terms.leads(steps, chain.names, name, later) { terms.is_chained(steps, need, later) }
  } by {
    longer = Chain { names: chain.names + [need] }
    prove terms.leads(steps, longer.names, need, later)
  }
}

pub spec fn always_waits(pipeline: Pipeline, steps: [Step], earlier: Str, later: Str) -> Bool {
  pipeline.numbers.get(earlier) is some(a)
    and pipeline.numbers.get(later) is some(b)
    and every started: [Bool] {
      if allows(pipeline, steps, started) and started[b] { started[a] }
    }
}

pub spec fn is_ancestor(pipeline: Pipeline, earlier: Str, later: Str) -> Bool {
  pipeline.numbers.get(earlier) is some(a)
    and pipeline.numbers.get(later) is some(b)
    and pipeline.dag.is_before(a, b)
}

pub proof fn accesses_match(pipeline: Pipeline, traces: [Trace], sources: [Text]) {
  require pipeline.has_traces(traces, sources)
  claim every step, name in pipeline.names {
    every number, resource in pipeline.resources {
      terms.reads(traces, name, resource.name) == pipeline.reads(step, number)
        and terms.writes(traces, name, resource.name) == pipeline.writes(step, number)
    }
  }

  claim every step: Text {
    every name: Text {
      if terms.reads(traces, step, name) or terms.writes(traces, step, name) {
        pipeline.numbers.has(step) and any resource in pipeline.resources { resource.name == name }
      }
    }
  }
}

pub proof fn partners_match(
  pipeline: Pipeline,
  traces: [Trace],
  sources: [Text],
  a: Text,
  b: Text,
) {
  require pipeline.has_traces(traces, sources)
  claim terms.contend(traces, a, b)
    == (pipeline.numbers.get(a) is some(one)
      and pipeline.numbers.get(b) is some(other)
      and are_partners(pipeline, one, other))

  accesses_match(pipeline, traces, sources)
}

pub proof fn sharers_match(
  pipeline: Pipeline,
  steps: [Step],
  traces: [Trace],
  sources: [Text],
  a: Text,
  b: Text,
) {
  require pipeline.has_steps(steps),
    pipeline.has_traces(traces, sources),
    pipeline.has_outputs(steps)
  claim terms.share(steps, traces, a, b)
    == (pipeline.numbers.get(a) is some(one)
      and pipeline.numbers.get(b) is some(other)
      and are_sharers(pipeline, one, other))

  accesses_match(pipeline, traces, sources)
  partners_match(pipeline, traces, sources, a, b)
}
