// The words that the audit's claims use. They only speak of what the caller gave, by name, and use
// none of the package's code.
import ./pipeline { Step, Trace }

pub spec fn is_declared(steps: [Step], name: Str) -> Bool {
  any step in steps { step.name == name }
}

pub spec fn declares_need(steps: [Step], name: Str, need: Str) -> Bool {
  any step in steps { step.name == name and step.needs.has(need) }
}

pub spec fn reads(traces: [Trace], name: Str, resource: Str) -> Bool {
  any trace in traces { trace.step == name and trace.reads.has(resource) }
}

pub spec fn writes(traces: [Trace], name: Str, resource: Str) -> Bool {
  any trace in traces { trace.step == name and trace.writes.has(resource) }
}

// Each step is declared once and has a trace, and nothing names a step that isn't declared.
pub spec fn names_match(steps: [Step], traces: [Trace]) -> Bool {
  (every at, step in steps { not is_declared(steps[..at], step.name) })
    and (every trace in traces { is_declared(steps, trace.step) })
    and (every step in steps {
      any trace in traces { trace.step == step.name }
    })
    and every step in steps {
      every need in step.needs { is_declared(steps, need) }
    }
}
