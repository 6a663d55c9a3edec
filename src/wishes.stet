// Turns the winners into wishes, each of which is that one step should run before another.
import ./pipeline { Pipeline }

pub data Wish { resource: Size, earlier: Size, later: Size }

pub fn find_wishes(pipeline: Pipeline) -> List<Wish> {
  claim every wish: Wish { result.has(wish) == is_real(pipeline, wish) }

  var wishes = List<Wish>()
  for number in 0..pipeline.resources.size {
    invariant every wish: Wish {
      wishes.has(wish) == (wish.resource < number and is_real(pipeline, wish))
    }

    wishes.append(wishes_over(pipeline, number))
  }

  wishes
}

fn wishes_over(pipeline: Pipeline, number: Size) -> List<Wish> {
  claim every wish: Wish {
    result.has(wish) == (wish.resource == number and is_real(pipeline, wish))
  }

  resource = pipeline.resources[number]
  winner = resource.winner else return []
  var wishes = resource.writers.map(it => Wish { resource: number, earlier: it, later: winner })

  // A source's reader may want what was there before the run.
  if not resource.is_source {
    readers = resource.readers.filter(it => not pipeline.touched[it].writes.has(number))
    wishes.append(readers.map(it => Wish { resource: number, earlier: winner, later: it }))
  }

  wishes.filter(wish => pipeline.dag.are_unordered(wish.earlier, wish.later))
}

pub spec fn is_wish(pipeline: Pipeline, earlier: Size, later: Size) -> Bool {
  any resource in 0..pipeline.resources.size {
    is_real(pipeline, Wish { resource, earlier, later })
  }
}

pub spec fn is_real(pipeline: Pipeline, wish: Wish) -> Bool {
  pipeline.resources.get(wish.resource) is some(resource)
    and pipeline.dag.are_unordered(wish.earlier, wish.later)
    and ((resource.winner == wish.later and pipeline.writes(wish.earlier, wish.resource))
      or (resource.winner == wish.earlier
        and pipeline.reads(wish.later, wish.resource)
        and not pipeline.writes(wish.later, wish.resource)
        and not resource.is_source))
}
