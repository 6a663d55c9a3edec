// Makes the pipelines that the package is compared with the model on.
import random
import stepaudit { Step, Trace, audit }
import ./world { World }

// How many of each a step has at most.
pub data Shape { needs: Int, reads: Int, writes: Int }

pub fn random_world(seed: u64, step_count: Size, resource_count: Size, shape: Shape) -> World {
  var rng = random.new(seed), steps = List<Step>(), traces = List<Trace>()
  for number in 0..step_count {
    name = "s{number}"
    needs = pick(edit rng, "s", number, shape.needs)
    inputs = pick(edit rng, "r", resource_count, shape.reads)
    outputs = pick(edit rng, "r", resource_count, shape.writes)
    reads = pick(edit rng, "r", resource_count, shape.reads)
    writes = pick(edit rng, "r", resource_count, shape.writes)
    steps.push(Step { name, needs, inputs, outputs })
    traces.push(Trace { step: name, reads, writes })
  }

  rng.shuffle(edit steps)
  if rng.below(2) == 0 { rng.shuffle(edit traces) }
  World { steps, traces, sources: pick(edit rng, "r", resource_count, 1) }
}

fn pick(edit rng: random.Rng, prefix: Str, choices: Size, most: Int) -> List<Text> {
  if choices == 0 { return [] }
  count = rng.below(most + 1)
  List.filled_by(count, _ => "{prefix}{rng.below(choices)}")
}

// Reads `code` as digits, which say what each of three steps needs, and does with two resources.
pub fn tiny_world(code: Int) -> World {
  var digits = code, world = World { steps: [], traces: [], sources: [] }
  for name in ["a", "b", "c"] {
    var step = Step { name }, trace = Trace { step: name }
    for earlier in world.steps {
      if digits % 2 == 1 { step.needs.push(earlier.name) }
      digits /= 2
    }

    for resource in ["x", "y"] {
      if digits % 3 == 1 { trace.reads.push(resource) }
      if digits % 3 == 2 { trace.writes.push(resource) }
      digits /= 3
    }

    world.steps.push(step)
    world.traces.push(trace)
  }

  world
}

// Makes about a quarter of the steps gates.
pub fn with_gates(world: World, seed: u64) -> World {
  var rng = random.new(seed)
  World { ..world, steps: world.steps.map(step => Step { ..step, is_gate: rng.below(4) == 0 }) }
}

// Gives most of the resources that are written a winner.
pub fn with_winners(given: World, seed: u64) -> World {
  var rng = random.new(seed), world = copy given
  for resource in Set.of(given.traces.flat_map(trace => trace.writes)) {
    writers = given.writers(resource)
    if rng.below(3) > 0 { world.winners[resource] = writers[rng.below(writers.size)] }
  }

  world
}

// Most random pipelines have a conflict, and so aren't rewired. A source never makes one.
pub fn without_conflicts(given: World) -> World {
  var world = copy given
  while audit(world.steps, world.traces, world.sources).conflicts.first() is some(conflict) {
    world.sources.push(conflict.resource)
  }

  world
}
