// Gives each step the needs that make it wait for just what it must.
import bitset { BitSet }
import ./additions { find_additions }
import ./pipeline { Dependency, Pipeline, Step }
import ./plan { Plan }

// `reader` can't wait for any writer of `resource`. This is the first conflict that an audit lists.
pub data ConflictError { reader: Text, resource: Text }

pub ConflictError is Shown {
  fn text(self) -> Text {
    "can't rewire a pipeline with a conflict: {@reader} reads {@resource} before any step writes it"
  }
}

// Rewiring a conflict would make its wrong order permanent.
pub fn refuse_conflicts(pipeline: Pipeline, plan: Plan) fails ConflictError {
  if plan.unmet.keys().first() is some(demand) {
    fail ConflictError {
      reader: pipeline.names[demand.reader],
      resource: pipeline.resources[demand.resource].name,
    }
  }
}

// Each step keeps the needs that it must wait for. After those come the fewest others that make it
// wait for the rest, in the order of `steps`.
pub fn rewired_steps(steps: [Step], pipeline: Pipeline, waits: [BitSet], plan: Plan) -> List<Step> {
  dag = pipeline.dag
  kept = List.filled_by(dag.size(), step => dag.needs[step].filter(need => waits[step].has(need)))
  added = find_additions(dag, kept, waits, plan)
  places = places_in(steps)
  steps.map(step => {
    number = pipeline.numbers[step.name]
    staying = step.needs.filter(need => waits[number].has(pipeline.numbers[need]))
    Step { ..step, needs: staying + in_order(pipeline.names_of(added[number]), places) }
  })
}

// The dependencies that `steps` have and `others`, the same steps with other needs, don't. They're
// in the order of the steps, by the waiting one and then by the one that it needs.
pub fn difference(steps: [Step], others: [Step]) -> List<Dependency> {
  places = places_in(steps)
  var found = List<Dependency>()
  for at, step in steps {
    missing = Set.of(step.needs).difference(Set.of(others[at].needs)).keys()
    found.append(in_order(missing, places).map(needs => Dependency { step: step.name, needs }))
  }

  found
}

// Where each step was declared.
fn places_in(steps: [Step]) -> Map<Text, Size> {
  var places = Map<Text, Size>()
  for at, step in steps { places[step.name] = at }

  places
}

fn in_order(take names: List<Text>, places: Map<Text, Size>) -> List<Text> {
  names.sort_by_int(name => places[name])
  names
}
