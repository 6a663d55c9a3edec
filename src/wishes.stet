// Turns the winners into wishes, each of which is that one step should run before another.
import ./pipeline { Pipeline }
import ./plan { Demand }

// Each wish is returned as the later step's demand for the earlier one's stamp. Some may repeat.
pub fn find_wishes(pipeline: Pipeline) -> List<Demand> {
  var wishes = List<Demand>()
  for number in 0..pipeline.resources.size { wishes.append(wishes_over(pipeline, number)) }

  wishes
}

fn wishes_over(pipeline: Pipeline, number: Size) -> List<Demand> {
  resource = pipeline.resources[number]
  winner = resource.winner else return []
  var wishes = List<Demand>()
  for writer in resource.writers {
    if pipeline.dag.are_unordered(writer, winner) {
      wishes.push(Demand { reader: winner, resource: pipeline.stamp(writer) })
    }
  }

  // A source's reader may want what was there before the run.
  if resource.is_source { return wishes }
  for reader in resource.readers {
    if pipeline.dag.are_unordered(winner, reader)
        and not pipeline.touched[reader].writes.has(number) {
      wishes.push(Demand { reader, resource: pipeline.stamp(winner) })
    }
  }

  wishes
}
