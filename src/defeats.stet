// Finds the winners whose version is overwritten, even once the advice is taken.
import ./input { Step }
import ./pipeline { Pipeline }
import ./plan { Plan }
import ./updates { rewritten_inputs }

// The dependencies and the audit's additions put `later_writer` after `winner`.
pub data Defeat { resource: Text, winner: Text, later_writer: Text }

pub Defeat is Shown {
  fn text(self) -> Text {
    "{@winner} should win {@resource}, but {@later_writer} writes it later"
  }
}

// They're in the order of `winners`, and then of `steps`.
pub fn find_defeats(
  steps: [Step],
  winners: Map<Text, Text>,
  pipeline: Pipeline,
  plan: Plan,
) -> List<Defeat> {
  claim are_the_defeats(steps, winners, pipeline, plan, result)

  var found = List<Defeat>(), places = Map<Text, Size>()
  for at, step in steps {
    invariant are_the_defeats(steps[..at], winners, pipeline, plan, found)

    found.append(defeats_by(step, winners, pipeline, plan))
  }

  for at, resource in winners.keys() { places[resource] = at }

  found.sort_by_int(defeat => places[defeat.resource])
  found
}

// A step that reads a resource as one of its declared inputs only edits the winner's version.
fn defeats_by(
  step: Step,
  winners: Map<Text, Text>,
  pipeline: Pipeline,
  plan: Plan,
) -> List<Defeat> {
  claim every defeat: Defeat {
    result.has(defeat) == is_defeat_by(step, winners, pipeline, plan, defeat)
  }

  writer = pipeline.numbers[step.name]
  touched = pipeline.touched[writer]
  edited = rewritten_inputs(step.inputs, touched, pipeline.resources)
  var found = List<Defeat>()
  for number in touched.writes {
    invariant every defeat: Defeat {
      found.has(defeat) == any done in 0..pipeline.resources.size {
        not _rest.has(done) and is_defeat_over(step, winners, pipeline, plan, done, defeat)
      }
    }

    resource = pipeline.resources[number].name
    winner = winners.get(resource) else continue
    if plan.positions[pipeline.numbers[winner]] < plan.positions[writer]
        and not edited.has(number) {
      found.push(Defeat { resource, winner, later_writer: step.name })
    }
  }

  found
}

pub spec fn are_the_defeats(
  steps: [Step],
  winners: Map<Text, Text>,
  pipeline: Pipeline,
  plan: Plan,
  defeats: [Defeat],
) -> Bool {
  every defeat: Defeat {
    defeats.has(defeat) == any step in steps { is_defeat_by(step, winners, pipeline, plan, defeat) }
  }
}

pub spec fn is_defeat_by(
  step: Step,
  winners: Map<Text, Text>,
  pipeline: Pipeline,
  plan: Plan,
  defeat: Defeat,
) -> Bool {
  any number in 0..pipeline.resources.size {
    is_defeat_over(step, winners, pipeline, plan, number, defeat)
  }
}

spec fn is_defeat_over(
  step: Step,
  winners: Map<Text, Text>,
  pipeline: Pipeline,
  plan: Plan,
  number: Size,
  defeat: Defeat,
) -> Bool {
  pipeline.resources.get(number) is some(resource)
    and resource.name == defeat.resource
    and winners.get(defeat.resource) == defeat.winner
    and defeat.later_writer == step.name
    and pipeline.numbers.get(step.name) is some(writer)
    and pipeline.numbers.get(defeat.winner) is some(winner)
    and pipeline.writes(writer, number)
    and not (pipeline.reads(writer, number) and step.inputs.has(defeat.resource))
    and max(winner, writer) < plan.positions.size
    and plan.positions[winner] < plan.positions[writer]
}
