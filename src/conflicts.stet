// Explains the reads that no added dependency can mend.
import bitset { BitSet }
import graph { Graph }
import ./input { Dependency, Step, Trace }
import ./naming
import ./pipeline { Pipeline }
import ./plan { Demand, Plan }
import ./sharing { are_sharers, are_the_sharers }
import ./terms

// `reader` reads `resource`, but making it wait for `producer`, or for any other writer, would
// close a cycle among the declared dependencies and the suggested additions.
pub type Conflict {
  pub readonly reader: Text,
  pub readonly resource: Text,
  pub readonly producer: Text,
  // Why it can't wait. This goes from the producer to the reader, and each step is declared to need
  // the next, or reads what the next produces.
  pub readonly cycle: List<Text>,
  pipeline: Frozen<Pipeline>,
  sharers: Frozen<List<BitSet>>,
  plan: Frozen<Plan>,
  demand: Demand,
}
  claim @plan.fits(@pipeline.value) and @plan.unmet.has(@demand)
  claim are_the_sharers(@pipeline.value, @sharers.value)
  claim @pipeline.names.get(@demand.reader) == @reader
  claim @pipeline.resources.get(@demand.resource) is some(wanted) and wanted.name == @resource
  claim @pipeline.numbers.get(@producer) is some(writer)
    and writer != @demand.reader
    and @pipeline.writes(writer, @demand.resource)

// Returns all the steps, in an order that obeys every declared dependency and runs `reader` before
// anything has written `resource`.
pub fn Conflict.example_order(self) -> List<Text> {
  claim every steps: [Step] {
    if @pipeline.has_steps(steps) { terms.is_legal(steps, result) }
  }

  claim terms.precedes(result, @reader, @producer)
  claim every traces: [Trace] {
    every sources: [Text] {
      if @pipeline.has_traces(traces, sources) {
        terms.writes(traces, @producer, @resource)
          and not terms.feeds(result, traces, @reader, @resource)
      }
    }
  } by {
    naming.accesses_match(@pipeline.value, traces, sources)
  }

  named = @pipeline.names_of(@plan.order)
  proof naming.naming_keeps_an_order(@pipeline.value, @plan.order, named)
  prove every step, name in @pipeline.names { terms.position(named, name) == @plan.positions[step] }
  named
}

// Returns the declared dependencies in `cycle` along which nothing passes, in the cycle's order:
// neither step writes, or declares as an output, what the other touches. They show where to look,
// but cutting one may not be safe, or enough. They're built on request, since a cycle can be long.
pub fn Conflict.idle_links(self) -> List<Dependency> {
  claim are_the_idle_links(@pipeline.value, @cycle, result)

  numbers = @cycle.map(name => @pipeline.numbers[name])
  var links = List<Dependency>()
  for at in 1..@cycle.size {
    invariant are_the_idle_links(@pipeline.value, @cycle[..min(at, @cycle.size)], links)

    (step, need) = (numbers[at - 1], numbers[at])
    proof idle_link_matches(@pipeline.value, step, need)
    if not @sharers[step].has(need) and @pipeline.dag.needs[step].has(need) {
      links.push(Dependency { step: @cycle[at - 1], needs: @cycle[at] })
    }
  }

  links
}

pub Conflict is Shown {
  fn text(self) -> Text {
    line = "{@reader} reads {@resource}, but can't wait for {@producer}: {@cycle.join(" needs ")}"
    links = @idle_links().map(link => "{link}")
    if links.is_empty() { line } else { "{line} (nothing passes along: {links.join(", ")})" }
  }
}

pub fn find_conflicts(
  pipeline: Frozen<Pipeline>,
  sharers: Frozen<List<BitSet>>,
  plan: Plan,
  causes: [List<Size>],
) -> List<Conflict> {
  proved require plan.fits(pipeline.value), are_the_sharers(pipeline.value, sharers.value)
  claim are_the_conflicts(pipeline.value, plan, result)

  dependents = Graph
    .of(causes, (edges, needs) => {
      for need in needs { edges.add(need) }
    })
    .reversed()

  shared_plan = Frozen.of(plan)
  var found = List<Conflict>()

  // With `map` in place of this loop, a program that imports us can't prove Conflict's claims.
  for demand in plan.unmet {
    path = dependents.shortest_path(
      demand.reader,
      step => step != demand.reader and pipeline.touched[step].writes.has(demand.resource),
    ) else panic("a demand is only unmet if its writers have to wait for its reader")

    // The graph package claims nothing of its search, and the example order relies on this.
    producer = path[path.size - 1]
    if producer == demand.reader or not pipeline.touched[producer].writes.has(demand.resource) {
      panic("a path ends at its goal")
    }

    cycle = path.reversed().map(step => pipeline.names[step])
    found.push(Conflict {
      reader: pipeline.names[demand.reader],
      resource: pipeline.resources[demand.resource].name,
      producer: pipeline.names[producer],
      cycle,
      pipeline,
      sharers,
      plan: shared_plan,
      demand,
    })
  }

  found
}

pub spec fn are_the_conflicts(pipeline: Pipeline, plan: Plan, conflicts: [Conflict]) -> Bool {
  (every conflict in conflicts {
    identical(conflict.pipeline.value, pipeline) and plan.unmet.has(conflict.demand)
  })
    and every demand in plan.unmet {
      any conflict in conflicts { conflict.demand == demand }
    }
}

// These are the idle links of whichever steps and traces the pipeline was made from.
spec fn are_the_idle_links(pipeline: Pipeline, cycle: [Text], links: [Dependency]) -> Bool {
  every steps: [Step] {
    every traces: [Trace] {
      every sources: [Text] {
        if pipeline.stands_for(steps, traces, sources) {
          terms.are_idle_links(steps, traces, cycle, links)
        }
      }
    }
  }
}

proof fn idle_link_matches(pipeline: Pipeline, step: Size, need: Size) {
  require step < pipeline.names.size, need < pipeline.names.size
  claim every steps: [Step] {
    every traces: [Trace] {
      every sources: [Text] {
        if pipeline.stands_for(steps, traces, sources) {
          terms.is_idle(steps, traces, pipeline.names[step], pipeline.names[need])
            == (pipeline.dag.needs[step].has(need) and not are_sharers(pipeline, step, need))
        }
      }
    }
  } by {
    naming.sharers_match(
      pipeline,
      steps,
      traces,
      sources,
      pipeline.names[step],
      pipeline.names[need],
    )
  }
}
