// Refuses input that can't be audited: names that don't match, a declared cycle or a bad winner.
import graph
import ./input { Dependency, Step, Trace }
import ./terms

// A step that was named as a resource's winner.
pub data Winner { step: Text, resource: Text }

pub type InputError =
  | duplicate_step(Text)
  | unknown_need(Dependency)
  // Each step needs the next, and the last needs the first.
  | declared_cycle(List<Text>)
  | undeclared_step(Text)
  | untraced_step(Text)
  | undeclared_winner(Winner)
  | winner_did_not_write(Winner)

pub InputError is Shown {
  fn text(self) -> Text {
    match self {
      :duplicate_step(name) => "{name} is declared twice"
      :unknown_need(dependency) => "{dependency}, which isn't declared"
      :declared_cycle(names) => "these steps need each other in a cycle: {names.join(", ")}"
      :undeclared_step(name) => "{name} has a trace, but isn't declared"
      :untraced_step(name) => "{name} has no trace (give it an empty one if it touched nothing)"
      :undeclared_winner(it) => "{it.step} can't win {it.resource}, as it isn't a declared step"
      :winner_did_not_write(it) =>
        "{it.step} can't win {it.resource}, as no trace shows it writing that"
    }
  }
}

pub fn check_names(steps: [Step], traces: [Trace]) fails InputError {
  claim succeeds == terms.names_match(steps, traces)
  claim if fails InputError(error) { terms.has_fault(steps, traces, error) }

  var declared = Set<Text>(), traced = Set<Text>()
  for at, step in steps {
    invariant every name: Text { declared.has(name) == terms.is_declared(steps[..at], name) }

    if not declared.add(step.name) { fail :duplicate_step(step.name) }
  }

  for at, trace in traces {
    invariant every name: Text {
      traced.has(name) == any done in traces[..at] { done.step == name }
    }

    if not declared.has(trace.step) { fail :undeclared_step(trace.step) }
    traced.add(trace.step)
  }

  for step in steps {
    for needs in step.needs {
      if not declared.has(needs) { fail :unknown_need(Dependency { step: step.name, needs }) }
    }

    // A step that was skipped would look idle, and its dependencies would be called unneeded.
    if not traced.has(step.name) { fail :untraced_step(step.name) }
  }
}

pub fn check_winners(steps: [Step], traces: [Trace], winners: Map<Text, Text>) fails InputError {
  proved require terms.names_match(steps, traces)
  claim succeeds == terms.can_all_win(steps, traces, winners)
  claim if fails InputError(error) { terms.is_right_refusal(steps, traces, winners, error) }

  var written = Set<Text>()
  for at, trace in traces {
    invariant every resource, step in winners {
      written.has(resource) == terms.writes(traces[..at], step, resource)
    }

    written.extend(trace.writes.filter(resource => winners.get(resource) == trace.step))
  }

  for resource, step in winners {
    if written.has(resource) { continue }
    winner = Winner { step, resource }
    if steps.any(it => it.name == step) { fail :winner_did_not_write(winner) }
    fail :undeclared_winner(winner)
  }
}

// The steps' names in the order of their traces, as far as the dependencies allow.
pub fn legal_order(steps: [Step], traces: [Trace]) -> List<Text> fails InputError {
  claim succeeds or fails :declared_cycle(_)
  claim if fails InputError(error) { terms.has_fault(steps, traces, error) }

  var edges = List<(Text, Text)>()
  for step in steps {
    for need in step.needs { edges.push((step.name, need)) }
  }

  match take graph.dependency_order(traces.map(trace => trace.step), edges) {
    :sorted(names) => names
    :cycle(names) => {
      check_cycle(steps, names)
      fail :declared_cycle(names)
    }
  }
}

// The graph package doesn't claim that its cycle is real.
fn check_cycle(steps: [Step], names: [Text]) {
  claim terms.is_cycle(steps, names)

  if names.is_empty() { panic("a cycle has a step") }
  for at, name in names {
    next = names[if at + 1 < names.size { at + 1 } else { 0 }]
    if not steps.any(step => step.name == name and step.needs.has(next)) {
      panic("each step of a cycle needs the next")
    }
  }
}
