// Compares each step's declared inputs and outputs with what it touched.
part proofs/declarations

import ./accesses { Resource }
import ./input { Step, Trace }
import ./naming
import ./pipeline { Pipeline }
import ./terms

pub data Mismatch { step: Text, resource: Text, kind: MismatchKind }
pub type MismatchKind = undeclared_read | undeclared_write | unread_input | unwritten_output

pub Mismatch is Shown {
  fn text(self) -> Text {
    match @kind {
      :undeclared_read => "{@step} read {@resource}, which isn't one of its inputs"
      :undeclared_write => "{@step} wrote {@resource}, which isn't one of its outputs"
      :unread_input => "{@step} never read its input {@resource}"
      :unwritten_output => "{@step} never wrote its output {@resource}"
    }
  }
}

pub fn find_mismatches(pipeline: Pipeline, steps: [Step]) -> List<Mismatch> {
  claim are_the_differences(pipeline, steps, result)

  var found = List<Mismatch>()
  for step in steps { found.append(mismatches_of(pipeline, step)) }

  found
}

fn mismatches_of(pipeline: Pipeline, step: Step) -> List<Mismatch> {
  claim every mismatch: Mismatch {
    result.has(mismatch) == is_difference(pipeline, step, mismatch)
  }

  number = pipeline.numbers[step.name]
  reads = pipeline.touched[number].reads.keys()
  read_names = names_of(pipeline, reads)
  needed_names = names_of(
    pipeline,
    reads.filter(resource => not is_own_work(pipeline.resources[resource], number)),
  )
  written_names = names_of(pipeline, pipeline.touched[number].writes.keys())

  missing_from(step.inputs, needed_names, step.name, :undeclared_read)
    + missing_from(step.outputs, written_names, step.name, :undeclared_write)
    + missing_from(read_names, step.inputs, step.name, :unread_input)
    + missing_from(written_names, step.outputs, step.name, :unwritten_output)
}

fn names_of(pipeline: Pipeline, resources: [Size]) -> List<Text> {
  claim every name: Text {
    result.has(name) == any resource in resources { pipeline.resources[resource].name == name }
  }

  resources.map(resource => pipeline.resources[resource].name)
}

// A step that reads back what only it can have made doesn't have a hidden input.
fn is_own_work(resource: Resource, step: Size) -> Bool {
  not resource.is_source
    and resource.writers.first() == step
    and resource.writers.all(it => it == step)
}

fn missing_from(known: [Text], resources: [Text], step: Str, kind: MismatchKind) -> List<Mismatch> {
  claim every mismatch: Mismatch {
    result.has(mismatch)
      == (mismatch.step == step
        and mismatch.kind == kind
        and resources.has(mismatch.resource)
        and not known.has(mismatch.resource))
  }

  Set.of(resources).difference(Set.of(known)).map(resource => Mismatch { step, resource, kind })
}

pub spec fn are_the_mismatches(
  steps: [Step],
  traces: [Trace],
  sources: [Text],
  mismatches: [Mismatch],
) -> Bool {
  every mismatch: Mismatch {
    mismatches.has(mismatch) == any step in steps { is_mismatch(step, traces, sources, mismatch) }
  }
}

spec fn is_mismatch(step: Step, traces: [Trace], sources: [Text], mismatch: Mismatch) -> Bool {
  name = mismatch.resource
  mismatch.step == step.name and match mismatch.kind {
    :undeclared_read => terms.reads(traces, step.name, name)
      and not step.inputs.has(name)
      and not terms.is_own_work(traces, sources, step.name, name)
    :undeclared_write => terms.writes(traces, step.name, name) and not step.outputs.has(name)
    :unread_input => step.inputs.has(name) and not terms.reads(traces, step.name, name)
    :unwritten_output => step.outputs.has(name) and not terms.writes(traces, step.name, name)
  }
}
