// Turns the winners into wishes, each of which is that one step should run before another.
import ./pipeline { Pipeline }

pub data Wish { resource: Size, winner: Size, earlier: Size, later: Size }

pub fn find_wishes(pipeline: Pipeline, winners: Map<Text, Text>) -> List<Wish> {
  claim every wish: Wish { result.has(wish) == is_real(pipeline, winners, wish) }

  var wishes = List<Wish>()
  for number in 0..pipeline.resources.size {
    invariant every wish: Wish {
      wishes.has(wish) == (wish.resource < number and is_real(pipeline, winners, wish))
    }

    wishes.append(wishes_over(pipeline, winners, number))
  }

  wishes
}

fn wishes_over(pipeline: Pipeline, winners: Map<Text, Text>, number: Size) -> List<Wish> {
  claim every wish: Wish {
    result.has(wish) == (wish.resource == number and is_real(pipeline, winners, wish))
  }

  resource = pipeline.resources[number]
  name = winners.get(resource.name) else return []
  winner = pipeline.numbers[name]
  var wishes =
    resource.writers.map(it => Wish { resource: number, winner, earlier: it, later: winner })

  // A source's reader may want what was there before the run.
  if not resource.is_source {
    readers = resource.readers.filter(it => not pipeline.touched[it].writes.has(number))
    wishes.append(readers.map(it => Wish { resource: number, winner, earlier: winner, later: it }))
  }

  prove every wish: Wish {
    if wish.resource == number and is_real(pipeline, winners, wish) { wishes.has(wish) }
  } by {
    prove wish.winner == winner
  }

  wishes.filter(wish => pipeline.dag.are_unordered(wish.earlier, wish.later))
}

// Where wishes clash, the resource that was touched first has its way, and then the winner that was
// traced first. A winner follows the other writers before its readers follow it.
pub fn by_priority(pipeline: Pipeline, take wishes: List<Wish>) -> List<Wish> {
  claim every wish: Wish { result.has(wish) == (old wishes).has(wish) }

  uses = Map.of(Set.of(wishes.map(it => it.resource)).keys(), it => (it, first_use(pipeline, it)))
  wishes.sort_by(wish => {
    (uses[wish.resource], pipeline.first_traces[wish.winner], wish.later != wish.winner, wish.later)
  })

  wishes
}

// Where the first step to touch the resource was traced, and whether it only wrote it. The
// resource's number won't do, as it depends on the order in which a trace lists its files.
fn first_use(pipeline: Pipeline, number: Size) -> (Size, Bool) {
  resource = pipeline.resources[number]
  uses = resource.readers.map(it => (pipeline.first_traces[it], false))
    + resource.writers.map(it => (pipeline.first_traces[it], true))
  uses.min() else panic("some step touched each resource")
}

pub spec fn asks(wishes: [Wish], earlier: Size, later: Size) -> Bool {
  any wish in wishes { wish.earlier == earlier and wish.later == later }
}

pub spec fn is_wish(
  pipeline: Pipeline,
  winners: Map<Text, Text>,
  earlier: Size,
  later: Size,
) -> Bool {
  any wish: Wish {
    is_real(pipeline, winners, wish) and wish.earlier == earlier and wish.later == later
  }
}

pub spec fn is_real(pipeline: Pipeline, winners: Map<Text, Text>, wish: Wish) -> Bool {
  pipeline.resources.get(wish.resource) is some(resource)
    and pipeline.dag.are_unordered(wish.earlier, wish.later)
    and ((wish.winner == wish.later and pipeline.writes(wish.earlier, wish.resource))
      or (wish.winner == wish.earlier
        and pipeline.reads(wish.later, wish.resource)
        and not pipeline.writes(wish.later, wish.resource)
        and not resource.is_source))
    and winners.get(resource.name) == pipeline.names[wish.winner]
}
