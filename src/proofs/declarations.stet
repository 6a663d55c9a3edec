// Why the differences that are found by number are the mismatches by name.
part of declarations

spec fn are_the_differences(pipeline: Pipeline, steps: [Step], mismatches: [Mismatch]) -> Bool {
  every mismatch: Mismatch {
    mismatches.has(mismatch) == any step in steps { is_difference(pipeline, step, mismatch) }
  }
}

spec fn is_difference(pipeline: Pipeline, step: Step, mismatch: Mismatch) -> Bool {
  number = pipeline.numbers.get(step.name) else return false
  name = mismatch.resource
  is_read = any at, resource in pipeline.resources {
    resource.name == name and pipeline.reads(number, at)
  }

  is_written = any at, resource in pipeline.resources {
    resource.name == name and pipeline.writes(number, at)
  }

  is_needed = any at, resource in pipeline.resources {
    resource.name == name and pipeline.reads(number, at) and not is_own_work(resource, number)
  }

  mismatch.step == step.name and match mismatch.kind {
    :undeclared_read => is_needed and not step.inputs.has(name)
    :undeclared_write => is_written and not step.outputs.has(name)
    :unread_input => step.inputs.has(name) and not is_read
    :unwritten_output => step.outputs.has(name) and not is_written
  }
}

pub proof fn mismatches_keep_the_rules(
  steps: [Step],
  traces: [Trace],
  sources: [Text],
  pipeline: Pipeline,
  mismatches: [Mismatch],
) {
  require pipeline.has_steps(steps), pipeline.has_traces(traces, sources)
  require are_the_differences(pipeline, steps, mismatches)
  claim are_the_mismatches(steps, traces, sources, mismatches)

  prove every step in steps {
    every mismatch: Mismatch {
      is_difference(pipeline, step, mismatch) == is_mismatch(step, traces, sources, mismatch)
    }
  } by {
    naming.accesses_match(pipeline, traces, sources)
    if pipeline.resources.find_where(it => it.name == mismatch.resource) is some(resource) {
      own_work_matches(pipeline, traces, sources, pipeline.numbers[step.name], resource)
    }
  }
}

proof fn own_work_matches(
  pipeline: Pipeline,
  traces: [Trace],
  sources: [Text],
  step: Size,
  resource: Size,
) {
  require pipeline.has_traces(traces, sources),
    step < pipeline.names.size,
    resource < pipeline.resources.size
  claim is_own_work(pipeline.resources[resource], step)
    == terms.is_own_work(traces, sources, pipeline.names[step], pipeline.resources[resource].name)

  prove every writer in pipeline.resources[resource].writers {
    writer < pipeline.names.size
      and terms.writes(traces, pipeline.names[writer], pipeline.resources[resource].name)
  }
}
