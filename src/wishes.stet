// Turns the winners into wishes, each of which is that one step should run before another.
import ./pipeline { Pipeline }

pub data Wish { resource: Size, earlier: Size, later: Size }

pub fn find_wishes(pipeline: Pipeline) -> List<Wish> {
  claim every wish: Wish { result.has(wish) == is_real(pipeline, wish) }

  var wishes = List<Wish>()
  for number in 0..pipeline.resources.size {
    invariant every wish: Wish {
      wishes.has(wish) == (wish.resource < number and is_real(pipeline, wish))
    }

    wishes.append(wishes_over(pipeline, number))
  }

  wishes
}

fn wishes_over(pipeline: Pipeline, number: Size) -> List<Wish> {
  claim every wish: Wish {
    result.has(wish) == (wish.resource == number and is_real(pipeline, wish))
  }

  resource = pipeline.resources[number]
  winner = resource.winner else return []
  var wishes = resource.writers.map(it => Wish { resource: number, earlier: it, later: winner })

  // A source's reader may want what was there before the run.
  if not resource.is_source {
    readers = resource.readers.filter(it => not pipeline.touched[it].writes.has(number))
    wishes.append(readers.map(it => Wish { resource: number, earlier: winner, later: it }))
  }

  wishes.filter(wish => pipeline.dag.are_unordered(wish.earlier, wish.later))
}

// Where wishes clash, the resource that was touched first has its way, and then the winner that was
// traced first. A winner follows the other writers before its readers follow it.
pub fn by_priority(pipeline: Pipeline, take wishes: List<Wish>) -> List<Wish> {
  claim every wish: Wish { result.has(wish) == (old wishes).has(wish) }

  uses = Map.of(Set.of(wishes.map(it => it.resource)).keys(), it => (it, first_use(pipeline, it)))
  wishes.sort_by(wish => {
    winner = pipeline.resources[wish.resource].winner else panic("only a winner has wishes")
    (uses[wish.resource], pipeline.turns[winner], wish.later != winner, wish.later)
  })

  wishes
}

// The turn of the first step to touch the resource, and whether that step only wrote it. The
// resource's number won't do, as it depends on the order in which a trace lists its files.
fn first_use(pipeline: Pipeline, number: Size) -> (Size, Bool) {
  resource = pipeline.resources[number]
  uses = resource.readers.map(it => (pipeline.turns[it], false))
    + resource.writers.map(it => (pipeline.turns[it], true))
  uses.min() else panic("some step touched each resource")
}

pub spec fn is_wish(pipeline: Pipeline, earlier: Size, later: Size) -> Bool {
  any resource in 0..pipeline.resources.size {
    is_real(pipeline, Wish { resource, earlier, later })
  }
}

pub spec fn is_real(pipeline: Pipeline, wish: Wish) -> Bool {
  pipeline.resources.get(wish.resource) is some(resource)
    and pipeline.dag.are_unordered(wish.earlier, wish.later)
    and ((resource.winner == wish.later and pipeline.writes(wish.earlier, wish.resource))
      or (resource.winner == wish.earlier
        and pipeline.reads(wish.later, wish.resource)
        and not pipeline.writes(wish.later, wish.resource)
        and not resource.is_source))
}
