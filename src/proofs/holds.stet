// Why a step that's held can't run before the conflict's reader.
part of holds

pub spec fn Holds.is_sound(self, pipeline: Pipeline) -> Bool {
  @reasons.fit(pipeline) and every hold in @holds { @reasons.support(pipeline, hold, none) }
}

// It only relies on reads that the plan feeds, and covers all the plan's conflicts.
pub spec fn Holds.is_for(self, pipeline: Pipeline, plan: Plan) -> Bool {
  are_met_demands(pipeline, plan, @reasons.inputs) and every demand in plan.unmet {
    every writer: Size {
      if is_unordered_writer(pipeline, demand, writer) { has_hold(@holds, demand.reader, writer) }
    }
  }
}

pub spec fn Holds.has_same_task(self, other: Holds) -> Bool {
  @reasons.inputs == other.reasons.inputs
    and @holds.size == other.holds.size
    and every at, hold in @holds { hold.has_same_task(other.holds[at]) }
}

pub spec fn Holds.allows(self, pipeline: Pipeline, cut: Cut) -> Bool {
  @reasons.mend(pipeline, @holds, cut.changes, cut.link)
}

pub spec fn Cut.drops(self, step: Size, need: Size) -> Bool { @link == Link { step, need } }

pub spec fn Holds.has_need(self, step: Size, need: Size) -> Bool {
  step < @reasons.needs.size and @reasons.needs[step].has(need)
}

pub spec fn is_unordered_writer(pipeline: Pipeline, demand: Demand, writer: Size) -> Bool {
  pipeline.writes(writer, demand.resource) and pipeline.dag.are_unordered(demand.reader, writer)
}

pub proof fn writers_stay_held(
  pipeline: Pipeline,
  plan: Plan,
  holds: Holds,
  kept: [List<Size>],
  positions: [Size],
) {
  require holds.is_sound(pipeline), holds.is_for(pipeline, plan), kept.size == pipeline.names.size
  require every step, needs in kept {
    every need: Size {
      if holds.has_need(step, need) { needs.has(need) }
    }
  }

  require orders.points_back(kept, positions), feeds_as_planned(pipeline, plan, positions)
  claim every demand in plan.unmet {
    every writer in 0..positions.size {
      if is_unordered_writer(pipeline, demand, writer) {
        positions[demand.reader] <= positions[writer]
      }
    }
  }

  prove every hold in holds.holds {
    every step in 0..positions.size {
      if hold.held.has(step) and hold.reader < positions.size {
        positions[hold.reader] <= positions[step]
      }
    }
  } by {
    held_steps_come_later(pipeline, plan, holds.reasons, hold, positions, positions[step])
  }
}

proof fn held_steps_come_later(
  pipeline: Pipeline,
  plan: Plan,
  reasons: Reasons,
  hold: Hold,
  positions: [Size],
  position: Size,
) {
  require reasons.support(pipeline, hold, none), are_met_demands(pipeline, plan, reasons.inputs)
  require orders.points_back(reasons.needs, positions), feeds_as_planned(pipeline, plan, positions)
  require hold.reader < positions.size
  claim every step in 0..positions.size {
    if hold.held.has(step) and positions[step] <= position {
      positions[hold.reader] <= positions[step]
    }
  }

  if position > 0 {
    held_steps_come_later(pipeline, plan, reasons, hold, positions, position - 1)
  }

  prove every reader, inputs in reasons.inputs {
    every resource in inputs { is_fed(pipeline, positions, Demand { reader, resource }) }
  }
}

proof fn only_neighbors_are_freed(
  pipeline: Pipeline,
  reasons: Reasons,
  before: Hold,
  after: Hold,
  freed: Size,
  ignored: Link?,
) {
  require reasons.fit(pipeline), after.reader == before.reader
  require every step: Size {
    after.held.has(step) == (before.held.has(step) and step != freed)
  }

  claim every step: Size {
    if reasons.explain(pipeline, before, step, ignored) {
      reasons.explain(pipeline, after, step, ignored)
        or (freed < reasons.neighbors.size and reasons.neighbors[freed].has(step))
    }
  }
}

// Its needs were declared, and each step is a neighbor of all that it may wait for.
spec fn Reasons.fit(self, pipeline: Pipeline) -> Bool {
  @needs.size == pipeline.names.size
    and @inputs.size == @needs.size
    and @neighbors.size == @needs.size
    and every step, declared in pipeline.dag.needs {
      (every need in @needs[step] { declared.has(need) })
        and (every need in declared { @neighbors[need].has(step) })
        and every input in @inputs[step] {
          every writer in 0..@needs.size {
            if pipeline.writes(writer, input) and writer != step { @neighbors[writer].has(step) }
          }
        }
    }
}

spec fn Reasons.explain(self, pipeline: Pipeline, hold: Hold, step: Size, ignored: Link?) -> Bool {
  not hold.held.has(step)
    or step == hold.reader
    or (step < @needs.size
      and any need in @needs[step] { hold.held.has(need) and ignored != Link { step, need } })
    or (step < @inputs.size and any input in @inputs[step] {
      every writer: Size {
        if pipeline.writes(writer, input) { hold.held.has(writer) }
      }
    })
}

spec fn Reasons.support(self, pipeline: Pipeline, hold: Hold, ignored: Link?) -> Bool {
  hold.has_its_writers() and every step: Size { @explain(pipeline, hold, step, ignored) }
}

spec fn Reasons.support_the_rest(
  self,
  pipeline: Pipeline,
  hold: Hold,
  doubtful: BitSet,
  ignored: Link?,
) -> Bool {
  hold.has_its_writers() and every step: Size {
    doubtful.has(step) or @explain(pipeline, hold, step, ignored)
  }
}

// Without the link, only its step may have lost its reason, and only if its need is held.
spec fn Reasons.support_all_but(self, pipeline: Pipeline, hold: Hold, link: Link) -> Bool {
  hold.has_its_writers() and every step: Size {
    (step == link.step and hold.held.has(link.need)) or @explain(pipeline, hold, step, link)
  }
}

spec fn Reasons.mend(
  self,
  pipeline: Pipeline,
  holds: [Hold],
  changes: Map<Size, Hold>,
  link: Link,
) -> Bool {
  (every at, _ in changes { at < holds.size }) and every at, hold in holds {
    if changes.get(at) is some(changed) {
      @support(pipeline, changed, link) and changed.has_same_task(hold)
    } else {
      @support(pipeline, hold, link)
    }
  }
}

spec fn Hold.has_its_writers(self) -> Bool {
  every step: Size {
    if @writers.has(step) { @held.has(step) }
  }
}

spec fn Hold.has_same_task(self, other: Hold) -> Bool {
  @reader == other.reader and identical(@writers, other.writers)
}

spec fn has_hold(holds: [Hold], reader: Size, writer: Size) -> Bool {
  any hold in holds { hold.reader == reader and hold.writers.has(writer) }
}

spec fn has_unordered_writers(pipeline: Pipeline, found: [BitSet], demand: Demand) -> Bool {
  demand.reader < found.size and every writer: Size {
    if is_unordered_writer(pipeline, demand, writer) { found[demand.reader].has(writer) }
  }
}

spec fn are_met_demands(pipeline: Pipeline, plan: Plan, inputs: [List<Size>]) -> Bool {
  every reader, resources in inputs {
    every resource in resources { is_met(pipeline, plan, Demand { reader, resource }) }
  }
}
