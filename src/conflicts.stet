// Explains the reads that no added dependency can mend.
import graph { Graph }
import ./orders
import ./pipeline { Pipeline }
import ./plan { Plan }

// `reader` reads `resource`, but making it wait for `producer`, or for any other writer, would
// close a cycle among the declared dependencies and the suggested additions.
pub type Conflict {
  pub readonly reader: Text,
  pub readonly resource: Text,
  pub readonly producer: Text,
  // The shortest such cycle. It goes from the producer to the reader, and each step needs the next.
  pub readonly cycle: List<Text>,
  pipeline: Frozen<Pipeline>,
  order: Frozen<List<Size>>,
}
  claim orders.is_legal(@pipeline.dag, @order.value)

// Returns all the steps, in an order that obeys every declared dependency and runs `reader` before
// anything has written `resource`.
pub fn Conflict.example_order(self) -> List<Text> {
  claim result == @pipeline.names_of(@order.value)

  @pipeline.names_of(@order.value)
}

pub Conflict is Shown {
  fn text(self) -> Text {
    "{@reader} reads {@resource}, but can't wait for {@producer}: {@cycle.join(" needs ")}"
  }
}

pub fn find_conflicts(
  pipeline: Frozen<Pipeline>,
  plan: Plan,
  added: [List<Size>],
) -> List<Conflict> {
  proved require orders.is_legal(pipeline.dag, plan.order)

  var dependents = pipeline.dag.dependents()
  for step, direct in added {
    for need in direct { dependents[need].push(step) }
  }

  mended = Graph.of(dependents, (edges, steps) => {
    for step in steps { edges.add(step) }
  })

  order = Frozen.of(plan.order)
  plan.unmet.map(demand => {
    path = mended.shortest_path(
      demand.reader,
      step => pipeline.touched[step].writes.has(demand.resource),
    ) else panic("a demand is only unmet if its writers have to wait for its reader")
    cycle = path.reversed().map(step => pipeline.names[step])
    Conflict {
      reader: pipeline.names[demand.reader],
      resource: pipeline.resources[demand.resource].name,
      producer: cycle[0],
      cycle,
      pipeline,
      order,
    }
  })
}
