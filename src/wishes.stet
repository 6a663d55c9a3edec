// Turns the winners into wishes, each of which is that one step should run before another.
import ./pipeline { Pipeline }
import ./plan { Demand }

// Each wish is returned as the later step's demand for the earlier one's stamp. Some may repeat.
pub fn find_wishes(pipeline: Pipeline) -> List<Demand> {
  claim are_the_wishes(pipeline, result)

  var wishes = List<Demand>()
  for number in 0..pipeline.resources.size {
    invariant every wish: Demand {
      wishes.has(wish) == any done in 0..number {
        is_wish_over(pipeline, done, wish.resource - pipeline.resources.size, wish.reader)
      }
    }

    wishes.append(wishes_over(pipeline, number))
  }

  wishes
}

fn wishes_over(pipeline: Pipeline, number: Size) -> List<Demand> {
  claim every wish: Demand {
    result.has(wish)
      == is_wish_over(pipeline, number, wish.resource - pipeline.resources.size, wish.reader)
  }

  resource = pipeline.resources[number]
  winner = resource.winner else return []
  var wishes = List<Demand>()
  for at, writer in resource.writers {
    invariant every wish: Demand {
      wishes.has(wish) == any done in resource.writers[..at] { asks(pipeline, wish, done, winner) }
    }

    if pipeline.dag.are_unordered(writer, winner) {
      wishes.push(Demand { reader: winner, resource: pipeline.stamp(writer) })
    }
  }

  // A source's reader may want what was there before the run.
  if resource.is_source { return wishes }
  spec for_writers = wishes
  for at, reader in resource.readers {
    invariant every wish: Demand {
      wishes.has(wish)
        == (for_writers.has(wish) or any done in resource.readers[..at] {
          asks(pipeline, wish, winner, done) and not pipeline.writes(done, number)
        })
    }

    if pipeline.dag.are_unordered(winner, reader)
        and not pipeline.touched[reader].writes.has(number) {
      wishes.push(Demand { reader, resource: pipeline.stamp(winner) })
    }
  }

  wishes
}

pub spec fn are_the_wishes(pipeline: Pipeline, wishes: [Demand]) -> Bool {
  every wish: Demand {
    wishes.has(wish) == is_wish(pipeline, wish.resource - pipeline.resources.size, wish.reader)
  }
}

pub spec fn is_wish(pipeline: Pipeline, earlier: Int, later: Int) -> Bool {
  any number in 0..pipeline.resources.size { is_wish_over(pipeline, number, earlier, later) }
}

spec fn is_wish_over(pipeline: Pipeline, number: Int, earlier: Int, later: Int) -> Bool {
  pipeline.resources.get(number) is some(resource)
    and 0 <= earlier < pipeline.names.size
    and 0 <= later < pipeline.names.size
    and pipeline.dag.are_unordered(earlier, later)
    and ((resource.winner == later and pipeline.writes(earlier, number))
      or (resource.winner == earlier
        and pipeline.reads(later, number)
        and not pipeline.writes(later, number)
        and not resource.is_source))
}

spec fn asks(pipeline: Pipeline, wish: Demand, earlier: Size, later: Size) -> Bool {
  pipeline.dag.are_unordered(earlier, later)
    and wish.reader == later
    and wish.resource == pipeline.resources.size + earlier
}
