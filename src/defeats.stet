// Finds the winners whose version is overwritten, even once the advice is taken.
import ./pipeline { Pipeline, Step }
import ./plan { Plan }
import ./updates { rewritten_inputs }

// The dependencies and the audit's additions put `later_writer` after `winner`.
pub data Defeat { resource: Text, winner: Text, later_writer: Text }

pub Defeat is Shown {
  fn text(self) -> Text {
    "{@winner} should win {@resource}, but {@later_writer} writes it later"
  }
}

// They're in the order of `winners`, and then of `steps`.
pub fn find_defeats(
  steps: [Step],
  winners: Map<Text, Text>,
  pipeline: Pipeline,
  plan: Plan,
) -> List<Defeat> {
  var found = List<Defeat>(), places = Map<Text, Size>()
  for step in steps { found.append(defeats_by(step, winners, pipeline, plan)) }
  for at, resource in winners.keys() { places[resource] = at }

  found.sort_by_int(defeat => places[defeat.resource])
  found
}

// A step that reads a resource as one of its declared inputs only edits the winner's version.
fn defeats_by(
  step: Step,
  winners: Map<Text, Text>,
  pipeline: Pipeline,
  plan: Plan,
) -> List<Defeat> {
  writer = pipeline.numbers[step.name]
  touched = pipeline.touched[writer]
  edited = rewritten_inputs(step.inputs, touched, pipeline.resources)
  var found = List<Defeat>()
  for number in touched.writes {
    resource = pipeline.resources[number].name
    winner = winners.get(resource) else continue
    if plan.positions[pipeline.numbers[winner]] < plan.positions[writer]
        and not edited.has(number) {
      found.push(Defeat { resource, winner, later_writer: step.name })
    }
  }

  found
}
