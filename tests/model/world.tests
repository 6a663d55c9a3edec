// A plain model of the rules in NOTES.md. Its searches use none of the package's code.
import stepaudit { Dependency, Hazard, Report, Step, Trace, audit }

// Each step has exactly one trace.
pub data World {
  steps: List<Step>,
  traces: List<Trace>,
  sources: List<Text>,
  winners: Map<Text, Text> = Map(),
}

pub fn World.declared(self) -> List<Dependency> {
  @steps.flat_map(step => Set.of(step.needs).map(needs => Dependency { step: step.name, needs }))
}

pub fn World.is_gate(self, name: Str) -> Bool {
  @steps.any(step => step.name == name and step.is_gate)
}

pub fn World.writers(self, resource: Str) -> List<Text> {
  @traces.filter(trace => trace.writes.has(resource)).map(trace => trace.step)
}

// The writers that don't also read it as one of their declared inputs.
pub fn World.makers(self, resource: Str) -> List<Text> {
  @writers(resource).filter(name => {
    not @steps.any(step => step.name == name and step.inputs.has(resource))
      or not @traces.any(trace => trace.step == name and trace.reads.has(resource))
  })
}

// The (reader, resource) pairs that need some other step to write first.
pub fn World.demands(self) -> List<(Text, Text)> {
  var demands = List<(Text, Text)>()
  for trace in @traces {
    for resource in trace.reads {
      producers = if trace.writes.has(resource) { @makers(resource) } else { @writers(resource) }
      if @sources.has(resource) or producers.is_empty() or producers.has(trace.step) { continue }
      demands.push_unique((trace.step, resource))
    }
  }

  demands
}

pub fn hazards_of(first: Trace, second: Trace) -> Set<Hazard> {
  var hazards = Set<Hazard>()
  if first.step == second.step { return hazards }
  for resource in first.writes {
    if second.reads.has(resource) { hazards.add(:early_read(resource)) }
    if second.writes.has(resource) { hazards.add(:competing_writes(resource)) }
  }

  for resource in first.reads {
    if second.writes.has(resource) { hazards.add(:early_overwrite(resource)) }
  }

  hazards
}

// A read that's a conflict isn't also a race's hazard.
pub fn reported_hazards(
  take hazards: Set<Hazard>,
  first: Text,
  starved: Set<(Text, Text)>,
) -> Set<Hazard> {
  hazards.retain(hazard => not (hazard is :early_overwrite(name) and starved.has((first, name))))
  hazards
}

pub fn contend(a: Trace, b: Trace) -> Bool { not hazards_of(a, b).is_empty() }

// What the step would have touched if it had written all its outputs.
pub fn World.in_full(self, trace: Trace) -> Trace {
  step = @steps.first_where(it => it.name == trace.step) else panic("each trace has a step")
  Trace { ..trace, writes: trace.writes + step.outputs }
}

// Either step would contend with what the other really did, if it wrote all its outputs.
pub fn World.share(self, a: Trace, b: Trace) -> Bool {
  contend(@in_full(a), b) or contend(a, @in_full(b))
}

// For each step, all that it waits for through any chain.
pub data Chains { awaited: Map<Text, Set<Text>> }

pub fn World.chains(self, dependencies: [Dependency]) -> Chains {
  direct = dependencies.group_by(dependency => dependency.step)
  var awaited = Map<Text, Set<Text>>()
  for step in @steps {
    var seen = Set<Text>(), todo: List<Text> = [step.name]
    while todo.pop() is some(name) {
      next = direct.get(name) else continue
      for dependency in next {
        if seen.add(dependency.needs) { todo.push(dependency.needs) }
      }
    }

    awaited[step.name] = seen
  }

  Chains { awaited }
}

pub fn Chains.is_before(self, a: Str, b: Str) -> Bool { @awaited[b].has(a) }

pub fn Chains.orders(self, a: Str, b: Str) -> Bool { @is_before(a, b) or @is_before(b, a) }

// The pairs that these dependencies put in order, and whose order matters.
pub fn World.relied_on(
  self,
  dependencies: [Dependency],
  matters: fn(Trace, Trace) -> Bool,
) -> List<(Text, Text)> {
  chains = @chains(dependencies)
  var pairs = List<(Text, Text)>()
  for a in @traces {
    for b in @traces {
      if chains.is_before(a.step, b.step) and matters(a, b) { pairs.push((a.step, b.step)) }
    }
  }

  pairs
}

pub fn World.orders_all(self, dependencies: [Dependency], pairs: [(Text, Text)]) -> Bool {
  chains = @chains(dependencies)
  pairs.all(((a, b)) => chains.is_before(a, b))
}

pub fn precedes(order: [Text], a: Str, b: Str) -> Bool {
  order.find(a) is some(i) and order.find(b) is some(j) and i < j
}

pub fn World.is_legal(self, order: [Text]) -> Bool {
  order.sorted() == @steps.map(step => step.name).sorted()
    and @steps.all(step => step.needs.all(need => precedes(order, need, step.name)))
}

pub fn World.legal_orders(self, start: [Text]) -> List<List<Text>> {
  if start.size == @steps.size { return [copy start] }
  @steps
    .filter(step => not start.has(step.name) and step.needs.all(need => start.has(need)))
    .flat_map(step => @legal_orders(start + [step.name]))
}

pub fn World.starved_by(self, order: [Text]) -> Set<(Text, Text)> {
  Set.of(@demands().filter(((reader, resource)) => {
    not @writers(resource).any(writer => precedes(order, writer, reader))
  }))
}

pub fn in_conflict(report: Report) -> Set<(Text, Text)> {
  Set.of(report.conflicts.map(conflict => (conflict.reader, conflict.resource)))
}

// The races in which a reader has to follow its producer, apart from those that the rest imply.
// Any other race could be ended either way round, so it's no reason for a conflict.
pub fn World.feeds(self, report: Report) -> List<Dependency> {
  demands = @demands()
  all = report.races
    .filter(race => demands.any(((reader, resource)) => {
      reader == race.second and race.hazards.has(:early_read(resource))
    }))
    .map(race => Dependency { step: race.second, needs: race.first })
  chains = @chains(all)
  all.filter(
    feed => not all.any(it => it.step == feed.step and chains.is_before(feed.needs, it.needs))
  )
}

// The declared dependencies in this cycle whose steps share nothing.
pub fn World.idle_links(self, cycle: [Text]) -> List<Dependency> {
  traces = Map.of(@traces, trace => (trace.step, trace))
  List
    .filled_by(cycle.size - 1, at => Dependency { step: cycle[at], needs: cycle[at + 1] })
    .filter(it => @declared().has(it) and not @share(traces[it.step], traces[it.needs]))
}

// Counts the steps in the shortest chain by which one of `writers` waits for `reader`.
pub fn shortest_chain(dependencies: [Dependency], reader: Str, writers: [Text]) -> Int? {
  var reached = Set.of(writers)
  for size in 1..=dependencies.size + 1 {
    if reached.has(reader) { return size }
    reached = Set.of(dependencies.filter(it => reached.has(it.step)).map(it => it.needs))
  }

  none
}

// Whether no conflict's writer can run before its reader, if all the other reads get a producer.
pub fn World.forces_all(self, dependencies: [Dependency], report: Report) -> Bool {
  starved = in_conflict(report)

  // Each step waits for one step of each of its sets.
  var waits = Map.of(@steps, step => (step.name, List<Set<Text>>()))
  for dependency in dependencies { waits[dependency.step].push(Set.of([dependency.needs])) }
  for (reader, resource) in @demands() {
    if not starved.has((reader, resource)) { waits[reader].push(Set.of(@writers(resource))) }
  }

  report.conflicts.all(conflict => {
    var done = Set<Text>(), count = -1
    while done.size > count {
      count = done.size
      for name, choices in waits {
        if name != conflict.reader and choices.all(it => done.has_any(it)) { done.add(name) }
      }
    }

    not @writers(conflict.resource).any(writer => done.has(writer))
  })
}

// The pairs of steps that race, of which a winner means the first to go before the second.
pub fn World.wishes(self) -> Set<(Text, Text)> {
  declared = @chains(@declared())
  var pairs = Set<(Text, Text)>()
  for resource, winner in @winners {
    for other in @traces {
      if other.step == winner or declared.orders(other.step, winner) { continue }
      if other.writes.has(resource) {
        pairs.add((other.step, winner))
      } else if other.reads.has(resource) and not @sources.has(resource) {
        pairs.add((winner, other.step))
      }
    }
  }

  pairs
}

// The wishes that hold once the additions are made.
pub fn World.granted(self, report: Report) -> Set<(Text, Text)> {
  advice = @chains(@declared() + report.additions)
  Set.of(@wishes().keys().filter(((a, b)) => advice.is_before(a, b)))
}

// Each writer, with each step that reads what it writes and goes after it if no winner is named.
pub fn World.writes_before_reads(self) -> List<(Text, Text)> {
  plain = audit(@steps, @traces, @sources)
  @relied_on(@declared() + plain.additions, (a, b) => a.writes.any(it => b.reads.has(it)))
}

// The lines for the writers that the advice puts after a winner, and that don't just edit its file.
pub fn World.defeats(self, report: Report) -> List<Text> {
  advice = @chains(@declared() + report.additions)
  var lines = List<Text>()
  for resource, winner in @winners {
    for step in @steps {
      if @makers(resource).has(step.name) and advice.is_before(winner, step.name) {
        lines.push("  {winner} should win {resource}, but {step.name} writes it later")
      }
    }
  }

  lines
}

// Each must-wait, in the order of the steps: by the waiting one, and then by the one that it needs.
pub fn World.must_waits(self, report: Report) -> List<Dependency> {
  pairs = Set.of(
    @relied_on(@declared() + report.additions, (a, b) => @share(a, b))
      + @relied_on(@declared(), (_, b) => @is_gate(b.step))
  )

  @in_step_order(it => pairs.has((it.needs, it.step)))
}

pub fn World.in_step_order(self, is_wanted: fn(Dependency) -> Bool) -> List<Dependency> {
  @steps
    .flat_map(step => @steps.map(need => Dependency { step: step.name, needs: need.name }))
    .filter(is_wanted)
}

pub fn World.time_of(self, name: Str) -> Int {
  @traces.filter(trace => trace.step == name).sum(trace => trace.milliseconds else 0)
}

// Lets each step start as soon as all that it needs has finished, until nothing changes.
pub fn World.run_time(self, dependencies: [Dependency]) -> Int {
  var finishes = Map.of(@steps, step => (step.name, @time_of(step.name)))
  while dependencies.first_where(it => finishes[it.step] < finishes[it.needs] + @time_of(it.step))
      is some(early) {
    finishes[early.step] = finishes[early.needs] + @time_of(early.step)
  }

  finishes.values().max() else 0
}
