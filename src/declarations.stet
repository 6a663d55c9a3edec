// Compares each step's declared inputs and outputs with what it touched.
import ./pipeline { Pipeline, Resource, Step }

pub data Mismatch { step: Text, resource: Text, kind: MismatchKind }
pub type MismatchKind = undeclared_read | undeclared_write | unread_input | unwritten_output

pub Mismatch is Shown {
  fn text(self) -> Text {
    match @kind {
      :undeclared_read => "{@step} read {@resource}, which isn't one of its inputs"
      :undeclared_write => "{@step} wrote {@resource}, which isn't one of its outputs"
      :unread_input => "{@step} never read its input {@resource}"
      :unwritten_output => "{@step} never wrote its output {@resource}"
    }
  }
}

pub fn find_mismatches(pipeline: Pipeline, step: Step) -> List<Mismatch> {
  number = pipeline.numbers[step.name]
  reads = pipeline.touched[number].reads.keys()
  read_names = reads.map(resource => pipeline.resources[resource].name)
  needed_names = reads
    .filter(resource => not is_own_work(pipeline.resources[resource], number))
    .map(resource => pipeline.resources[resource].name)
  written_names = pipeline.touched[number].writes.map(resource => pipeline.resources[resource].name)

  missing_from(step.inputs, needed_names, step.name, :undeclared_read)
    + missing_from(step.outputs, written_names, step.name, :undeclared_write)
    + missing_from(read_names, step.inputs, step.name, :unread_input)
    + missing_from(written_names, step.outputs, step.name, :unwritten_output)
}

// A step that reads back what only it can have made doesn't have a hidden input.
fn is_own_work(resource: Resource, step: Size) -> Bool {
  not resource.is_source and resource.writers == [step]
}

fn missing_from(known: [Text], resources: [Text], step: Str, kind: MismatchKind) -> List<Mismatch> {
  Set.of(resources).difference(Set.of(known)).map(resource => Mismatch { step, resource, kind })
}
