// Finds the pairs of steps whose order matters, but isn't guaranteed.
import bitset { BitSet }
import ./input { Step }
import ./naming
import ./orders
import ./pipeline { Pipeline }
import ./plan { Demand, Plan }
import ./sets { in_both }
import ./sharing { are_the_partners, contend_for }
import ./terms

// What goes wrong with a resource if a race's second step runs before its first.
pub type Hazard =
  // The second step reads it before the first has written it.
  | early_read(Text)
  // Both write it, and the wrong one wins.
  | competing_writes(Text)
  // The second step overwrites it before the first has read it.
  | early_overwrite(Text)

// Two steps that may run in either order, though `first` is meant to run before `second`.
pub type Race {
  pub readonly first: Text,
  pub readonly second: Text,
  pub readonly hazards: List<Hazard>,
  pipeline: Frozen<Pipeline>,
  first_number: Size,
  second_number: Size,
}
  claim @pipeline.dag.are_unordered(@first_number, @second_number)
  claim @hazards.size > 0
  claim @first == @pipeline.names[@first_number] and @second == @pipeline.names[@second_number]

// Returns all the steps, in an order that obeys every declared dependency and runs `second` just
// before `first`. It's built on request, since there can be a race for every pair of steps.
pub fn Race.example_order(self) -> List<Text> {
  claim every steps: [Step] {
    if @pipeline.has_steps(steps) { terms.is_legal(steps, result) }
  }

  claim terms.just_precedes(result, @second, @first)

  order = orders.reversing(@pipeline.dag, @first_number, @second_number)
  named = @pipeline.names_of(order)
  proof naming.naming_keeps_an_order(@pipeline.value, order, named)
  named
}

pub Race is Shown {
  fn text(self) -> Text {
    effects = @hazards.map(hazard => match hazard {
      :early_read(resource) => "read {resource} too early"
      :competing_writes(resource) => "lose its write to {resource}"
      :early_overwrite(resource) => "overwrite {resource} too early"
    })

    "{@second} may run before {@first}, and {effects.join(", and ")}"
  }
}

pub fn find_races(pipeline: Frozen<Pipeline>, partners: [BitSet], plan: Plan) -> List<Race> {
  proved require are_the_partners(pipeline.value, partners),
    plan.positions.size == pipeline.names.size
  claim are_the_races(pipeline.value, plan, result)

  var races = List<Race>()
  for position, second in plan.order {
    invariant every a: Size {
      every b: Size {
        if is_race(pipeline.value, plan, a, b) and plan.positions[b] < position {
          lists(races, a, b)
        }
      }
    }

    var rivals = copy partners[second]
    rivals.remove_all(pipeline.dag.ancestors[second])
    candidates = rivals.list()

    for at, first in candidates {
      invariant every race in races { is_real(race, pipeline.value, plan) }
      invariant every a: Size {
        every b: Size {
          if is_race(pipeline.value, plan, a, b)
              and (plan.positions[b] < position or (b == second and candidates[..at].has(a))) {
            lists(races, a, b)
          }
        }
      }

      if plan.positions[first] > plan.positions[second] { continue }
      if not pipeline.dag.are_unordered(first, second) { continue }
      hazards = hazards_between(pipeline, plan, first, second)
      if hazards.is_empty() { continue }
      races.push(Race {
        first: pipeline.names[first],
        second: pipeline.names[second],
        hazards,
        pipeline,
        first_number: first,
        second_number: second,
      })
    }
  }

  races
}

// For each step, the steps that it races with and is meant to follow.
pub fn rivals(races: [Race], step_count: Size) -> List<BitSet> {
  claim result.size == step_count
  claim every second, firsts in result {
    every first: Size { firsts.has(first) == lists(races, first, second) }
  }

  var found = List.filled(step_count, BitSet.new())
  for at, race in races {
    invariant every second, firsts in found {
      every first: Size { firsts.has(first) == lists(races[..at], first, second) }
    }

    found[race.second_number].add(race.first_number)
  }

  found
}

fn hazards_between(pipeline: Pipeline, plan: Plan, first: Size, second: Size) -> List<Hazard> {
  claim are_the_hazards(pipeline, plan, first, second, result)
  claim result.is_empty() != has_hazard(pipeline, plan, first, second)

  earlier = pipeline.touched[first]
  later = pipeline.touched[second]
  read = in_both(earlier.writes, later.reads)
  written = in_both(earlier.writes, later.writes)

  // A reader that wants the write and can't have it is a conflict, and is reported as one.
  overwritten = in_both(earlier.reads, later.writes)
    .filter(resource => not plan.unmet.has(Demand { reader: first, resource }))
  reads = read.map(it => Hazard.early_read(pipeline.resources[it].name))
  writes = written.map(it => Hazard.competing_writes(pipeline.resources[it].name))
  overwrites = overwritten.map(it => Hazard.early_overwrite(pipeline.resources[it].name))
  prove every at, hazard in reads { is_hazard(pipeline, plan, first, second, read[at], hazard) }
  prove every at, hazard in writes {
    is_hazard(pipeline, plan, first, second, written[at], hazard)
  }

  prove every at, hazard in overwrites {
    is_hazard(pipeline, plan, first, second, overwritten[at], hazard)
  }

  reads + writes + overwrites
}

pub spec fn are_the_races(pipeline: Pipeline, plan: Plan, races: [Race]) -> Bool {
  (every race in races { is_real(race, pipeline, plan) }) and every first: Size {
    every second: Size {
      if is_race(pipeline, plan, first, second) { lists(races, first, second) }
    }
  }
}

pub spec fn are_the_rivals(pipeline: Pipeline, plan: Plan, found: [BitSet]) -> Bool {
  found.size == pipeline.names.size and every second in 0..pipeline.names.size {
    every first: Size {
      found[second].has(first) == is_race(pipeline, plan, first, second)
    }
  }
}

pub spec fn lists(races: [Race], first: Size, second: Size) -> Bool {
  any race in races { race.first_number == first and race.second_number == second }
}

pub spec fn is_real(race: Race, pipeline: Pipeline, plan: Plan) -> Bool {
  identical(race.pipeline.value, pipeline)
    and is_race(pipeline, plan, race.first_number, race.second_number)
    and are_the_hazards(pipeline, plan, race.first_number, race.second_number, race.hazards)
}

pub spec fn is_race(pipeline: Pipeline, plan: Plan, first: Size, second: Size) -> Bool {
  plan.positions.size == pipeline.names.size
    and pipeline.dag.are_unordered(first, second)
    and plan.positions[first] < plan.positions[second]
    and has_hazard(pipeline, plan, first, second)
}

pub spec fn has_hazard(pipeline: Pipeline, plan: Plan, first: Size, second: Size) -> Bool {
  any resource in 0..pipeline.resources.size {
    contend_for(pipeline, resource, first, second)
      and (pipeline.writes(first, resource)
        or not plan.unmet.has(Demand { reader: first, resource }))
  }
}

pub spec fn are_the_hazards(
  pipeline: Pipeline,
  plan: Plan,
  first: Size,
  second: Size,
  hazards: [Hazard],
) -> Bool {
  opaque
  (every hazard in hazards {
    any resource in 0..pipeline.resources.size {
      is_hazard(pipeline, plan, first, second, resource, hazard)
    }
  })
    and every resource in 0..pipeline.resources.size {
      every hazard: Hazard {
        if is_hazard(pipeline, plan, first, second, resource, hazard) { hazards.has(hazard) }
      }
    }
}

pub spec fn is_hazard(
  pipeline: Pipeline,
  plan: Plan,
  first: Size,
  second: Size,
  resource: Size,
  hazard: Hazard,
) -> Bool {
  resource < pipeline.resources.size and match hazard {
    :early_read(name) => name == pipeline.resources[resource].name
      and pipeline.writes(first, resource)
      and pipeline.reads(second, resource)
    :competing_writes(name) => name == pipeline.resources[resource].name
      and pipeline.writes(first, resource)
      and pipeline.writes(second, resource)
    :early_overwrite(name) => name == pipeline.resources[resource].name
      and pipeline.reads(first, resource)
      and pipeline.writes(second, resource)
      and not plan.unmet.has(Demand { reader: first, resource })
  }
}
