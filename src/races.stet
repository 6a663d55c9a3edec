// Finds the pairs of steps whose order matters, but isn't guaranteed.
import bitset { BitSet }
import ./dag
import ./orders
import ./pipeline { Pipeline }
import ./plan { Demand, Plan }

// What goes wrong with a resource if a race's second step runs before its first.
pub type Hazard =
  // The second step reads it before the first has written it.
  | early_read(Text)
  // Both write it, and the wrong one wins.
  | competing_writes(Text)
  // The second step overwrites it before the first has read it.
  | early_overwrite(Text)

// Two steps that may run in either order, though `first` is meant to run before `second`.
pub type Race {
  pub readonly first: Text,
  pub readonly second: Text,
  pub readonly hazards: List<Hazard>,
  pipeline: Frozen<Pipeline>,
  first_number: Size,
  second_number: Size,
}
  claim @pipeline.dag.are_unordered(@first_number, @second_number)
  claim @first == @pipeline.names[@first_number] and @second == @pipeline.names[@second_number]

// No chain of dependencies, of any length, leads from one step of a race to the other.
pub proof fn ordered_steps_never_race(race: Race, chain: [Size]) {
  require dag.is_chain(race.pipeline.dag.needs, chain)

  spec ends = (chain[0], chain[chain.size - 1])
  claim ends != (race.first_number, race.second_number)
  claim ends != (race.second_number, race.first_number)

  dag.chain_orders_its_ends(race.pipeline.dag, chain)
}

// Returns all the steps, in an order that obeys every declared dependency and runs `second` just
// before `first`. It's built on request, since there can be a race for every pair of steps.
pub fn Race.example_order(self) -> List<Text> {
  spec order = orders.reversing(@pipeline.dag, @first_number, @second_number)
  claim orders.is_legal(@pipeline.dag, order)
  claim orders.runs_just_before(order, @second_number, @first_number)
  claim result == @pipeline.names_of(order)

  @pipeline.names_of(orders.reversing(@pipeline.dag, @first_number, @second_number))
}

pub Race is Shown {
  fn text(self) -> Text {
    effects = @hazards.map(hazard => match hazard {
      :early_read(resource) => "read {resource} too early"
      :competing_writes(resource) => "lose its write to {resource}"
      :early_overwrite(resource) => "overwrite {resource} too early"
    })

    "{@second} may run before {@first}, and {effects.join(", and ")}"
  }
}

pub fn find_races(pipeline: Frozen<Pipeline>, partners: [BitSet], plan: Plan) -> List<Race> {
  var races = List<Race>()
  for second in plan.order {
    var rivals = copy partners[second]
    rivals.remove_all(pipeline.dag.ancestors[second])
    for first in rivals.iter() {
      if plan.positions[first] > plan.positions[second] { continue }
      if not pipeline.dag.are_unordered(first, second) { continue }
      hazards = hazards_between(pipeline, plan, first, second)
      if hazards.is_empty() { continue }
      races.push(Race {
        first: pipeline.names[first],
        second: pipeline.names[second],
        hazards,
        pipeline,
        first_number: first,
        second_number: second,
      })
    }
  }

  races
}

// For each step, the steps that it races with and is meant to follow.
pub fn rivals(races: [Race], step_count: Size) -> List<BitSet> {
  var firsts = List.filled(step_count, BitSet.new())
  for race in races { firsts[race.second_number].add(race.first_number) }
  firsts
}

fn hazards_between(pipeline: Pipeline, plan: Plan, first: Size, second: Size) -> List<Hazard> {
  earlier = pipeline.touched[first]
  later = pipeline.touched[second]
  var hazards = List<Hazard>()
  for resource in in_both(earlier.writes, later.reads) {
    hazards.push(:early_read(pipeline.resources[resource].name))
  }

  for resource in in_both(earlier.writes, later.writes) {
    hazards.push(:competing_writes(pipeline.resources[resource].name))
  }

  for resource in in_both(earlier.reads, later.writes) {
    // Such a reader wants the write and can't have it. That's a conflict, and is reported as one.
    if plan.unmet.has(Demand { reader: first, resource }) { continue }
    hazards.push(:early_overwrite(pipeline.resources[resource].name))
  }

  hazards
}

// Looks through the smaller set, since one step may read the outputs of thousands of others.
fn in_both(a: Set<Size>, b: Set<Size>) -> List<Size> {
  if a.size <= b.size { a.keys().filter(it => b.has(it)) } else { b.keys().filter(it => a.has(it)) }
}
