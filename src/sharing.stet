// Finds the pairs of steps whose order matters.
//
// Two steps are *partners* if one writes what the other touches. They're *sharers* if they're
// partners, or would be if either of the two had written all its outputs.
import bitset { BitSet }
import ./pipeline { Pipeline }
import ./sets { add_to_each }

// For each step, its partners.
pub fn find_partners(pipeline: Pipeline) -> List<BitSet> {
  claim are_the_partners(pipeline, result)

  var partners = List.filled(pipeline.names.size, BitSet.new())
  for number, resource in pipeline.resources {
    invariant partners.size == pipeline.names.size
    invariant every a, others in partners {
      every b: Size {
        others.has(b) == any done in 0..number { contend_for(pipeline, done, a, b) }
      }
    }

    if resource.writers.is_empty() { continue }
    add_to_each(edit partners, resource.readers, BitSet.of(resource.writers))
    add_to_each(edit partners, resource.writers, BitSet.of(resource.readers + resource.writers))
  }

  for step in 0..partners.size {
    invariant every a, others in partners {
      every b: Size {
        others.has(b)
          == ((a >= step or a != b) and any resource in 0..pipeline.resources.size {
            contend_for(pipeline, resource, a, b)
          })
      }
    }

    partners[step].remove(step)
  }

  partners
}

// For each step, its sharers.
pub fn find_sharers(pipeline: Pipeline, partners: [BitSet]) -> List<BitSet> {
  proved require are_the_partners(pipeline, partners)
  claim are_the_sharers(pipeline, result)

  var sharers = copy partners
  for number, resource in pipeline.resources {
    invariant sharers.size == pipeline.names.size
    invariant every a, others in sharers {
      every b: Size {
        others.has(b)
          == (partners[a].has(b)
            or any done in 0..number { would_contend_for(pipeline, done, a, b) })
      }
    }

    if resource.skippers.is_empty() { continue }
    users = resource.readers + resource.writers
    add_to_each(edit sharers, users, BitSet.of(resource.skippers))
    add_to_each(edit sharers, resource.skippers, BitSet.of(users))
  }

  sharers
}

// For each step, the writers of all that it reads, which may include the step itself.
pub fn writers_of_reads(pipeline: Pipeline) -> List<BitSet> {
  claim result.size == pipeline.names.size and every reader, steps in result {
    every writer: Size { steps.has(writer) == reads_from(pipeline, reader, writer) }
  }

  var writers = List.filled(pipeline.names.size, BitSet.new())
  for number, resource in pipeline.resources {
    invariant writers.size == pipeline.names.size and every reader, steps in writers {
      every writer: Size {
        steps.has(writer) == any done in 0..number {
          pipeline.reads(reader, done) and pipeline.writes(writer, done)
        }
      }
    }

    if resource.readers.is_empty() { continue }
    add_to_each(edit writers, resource.readers, BitSet.of(resource.writers))
  }

  writers
}

pub spec fn reads_from(pipeline: Pipeline, reader: Size, writer: Size) -> Bool {
  any resource in 0..pipeline.resources.size {
    pipeline.reads(reader, resource) and pipeline.writes(writer, resource)
  }
}

// One of the steps writes the resource, and the other touches it.
pub spec fn contend_for(pipeline: Pipeline, resource: Size, a: Size, b: Size) -> Bool {
  (pipeline.writes(a, resource) and (pipeline.reads(b, resource) or pipeline.writes(b, resource)))
    or (pipeline.reads(a, resource) and pipeline.writes(b, resource))
}

pub spec fn are_partners(pipeline: Pipeline, a: Size, b: Size) -> Bool {
  a != b and any resource in 0..pipeline.resources.size { contend_for(pipeline, resource, a, b) }
}

pub spec fn are_the_partners(pipeline: Pipeline, partners: [BitSet]) -> Bool {
  partners.size == pipeline.names.size and every a in 0..pipeline.names.size {
    every b: Size { partners[a].has(b) == are_partners(pipeline, a, b) }
  }
}

// One of the steps skipped writing the resource, and the other touches it.
spec fn would_contend_for(pipeline: Pipeline, resource: Size, a: Size, b: Size) -> Bool {
  resource < pipeline.resources.size
    and ((pipeline.resources[resource].skippers.has(a)
        and (pipeline.reads(b, resource) or pipeline.writes(b, resource)))
      or (pipeline.resources[resource].skippers.has(b)
        and (pipeline.reads(a, resource) or pipeline.writes(a, resource))))
}

pub spec fn are_sharers(pipeline: Pipeline, a: Size, b: Size) -> Bool {
  are_partners(pipeline, a, b)
    or (a != b and any resource in 0..pipeline.resources.size {
      would_contend_for(pipeline, resource, a, b)
    })
}

pub spec fn are_the_sharers(pipeline: Pipeline, sharers: [BitSet]) -> Bool {
  sharers.size == pipeline.names.size and every a in 0..pipeline.names.size {
    every b: Size {
      if a != b { sharers[a].has(b) == are_sharers(pipeline, a, b) }
    }
  }
}
