// Audits and rewires large pipelines of awkward shapes, checks how much is found, and prints the
// times. Some shapes have a time limit.
import random
import stepaudit { ConflictError, Step, Trace }

const size = 10_000

data Case {
  steps: List<Step> = [],
  traces: List<Trace> = [],
  winners: Map<Text, Text> = Map(),
  // How long each call may take.
  limit: Duration? = none,
}

data TooSlow { limit: Duration, taken: Duration }

data Counts {
  races: Int = 0,
  additions: Int = 0,
  conflicts: Int = 0,
  unneeded: Int = 0,
  idle_links: Int = 0,
  // The races in which a winner is meant to be overwritten.
  lost_races: Int = 0,
  defeats: Int = 0,
}

data WrongCounts { expected: Counts, found: Counts }

// Each step takes a millisecond, so `run_time` counts the steps in the longest rewired chain.
type Outcome = rewired(Changes) | refused
data Changes { dropped: Int = 0, added: Int = 0, run_time: i128 }
data WrongOutcome { expected: Outcome, found: Outcome }

// Steps and resources are both named by number.
fn Case.add(edit self, needs: [Int] = [], reads: [Int] = [], writes: [Int] = []) {
  name = "{@steps.size}"
  @steps.push(Step { name, needs: names(needs), inputs: names(reads), outputs: names(writes) })
  @traces.push(Trace { step: name, reads: names(reads), writes: names(writes), milliseconds: 1 })
}

fn names(numbers: [Int]) -> List<Text> { numbers.map(number => "{number}") }
fn span(from: Int, to: Int) -> List<Int> { List.filled_by(to - from, at => from + at) }

// Up to `count` different numbers below `limit`.
fn draw(edit rng: random.Rng, count: Int, limit: Int) -> List<Int> {
  var drawn = Set<Int>()
  while drawn.size < min(count, limit) { drawn.add(rng.below(limit)) }

  drawn.keys()
}

fn Case.check_time(self, title: Str, start: MonotonicTime) {
  taken = Clock.monotonic() - start
  Console.print("{title}: {taken.ms()} ms")
  if @limit is some(limit) and taken > limit { fail TooSlow { limit, taken } }
}

fn Case.check(self, title: Str, expected: Counts) {
  start = Clock.monotonic()
  report = stepaudit.audit(@steps, @traces, winners: @winners)
  @check_time(title, start)
  found = Counts {
    races: report.races.size,
    additions: report.additions.size,
    conflicts: report.conflicts.size,
    unneeded: report.unneeded.size,
    idle_links: report.conflicts.sum(conflict => conflict.idle_links().size),
    lost_races: report.races.count(race => race.hazards.any(hazard => {
      hazard is :competing_writes(resource) and @winners.get(resource) == race.first
    })),
    defeats: report.defeats.size,
  }

  if found != expected { fail WrongCounts { expected, found } }
}

fn Case.check_rewiring(self, expected: Outcome) {
  start = Clock.monotonic()
  found = @outcome()
  @check_time("  its rewiring", start)
  if found != expected { fail WrongOutcome { expected, found } }
}

fn Case.outcome(self) -> Outcome {
  rewiring = stepaudit.rewire(@steps, @traces, winners: @winners) catch ConflictError(_) {
    return :refused
  }

  :rewired(Changes {
    dropped: rewiring.dropped.size,
    added: rewiring.added.size,
    run_time: rewiring.as_rewired.milliseconds,
  })
}

// For a drawn pipeline, whose counts aren't known.
fn Case.check_speed(self, title: Str) {
  var start = Clock.monotonic()
  _ = stepaudit.audit(@steps, @traces, winners: @winners)
  @check_time(title, start)
  start = Clock.monotonic()
  _ = @outcome()
  @check_time("  its rewiring", start)
}

fn long_chain() {
  var case = Case {}
  for step in 0..size {
    case.add(span(max(step - 1, 0), step), span(step - 100, step), [step])
  }

  case.check("a chain with a million reads", Counts {})
  case.check_rewiring(:rewired(Changes { run_time: size }))

  for step in 0..size { case.winners["{step}"] = "{step}" }
  case.check("the same, with a winner for each file", Counts {})
  case.check_rewiring(:rewired(Changes { run_time: size }))
}

fn skipped_chain() {
  var case = Case {}
  for step in 0..size {
    case.add(span(max(step - 1, 0), step), span(step - 100, step), [step])
    case.traces[step].writes.clear()
  }

  case.check("the same, where no step wrote its output", Counts {})
  case.check_rewiring(:rewired(Changes { run_time: size }))
}

fn idle_chain() {
  var case = Case {}
  case.add(writes: [0])
  for step in 1..size - 1 { case.add([step - 1]) }
  case.add([size - 2], [0])
  case.check("a chain that only its ends rely on", Counts {})
  case.check_rewiring(:rewired(Changes { dropped: size - 1, added: 1, run_time: 2 }))
}

fn parallel_links() {
  half = size / 2
  var case = Case {}
  for step in 0..half { case.add(writes: [step]) }
  case.add(span(0, half))
  for _ in half + 1..size - 1 { case.add([half]) }
  case.add(span(half + 1, size - 1), span(0, half))
  case.check("thousands of links where one would do", Counts { unneeded: 2 * (half - 3) })
  case.check_rewiring(:rewired(Changes {
    dropped: half + 2 * (half - 2),
    added: half,
    run_time: 2,
  }))
}

fn stale_build() {
  var case = Case { limit: 10s }, rng = random.new(1)
  for step in 0..size {
    needs = draw(edit rng, 20, step)
    case.add(needs, needs.first_items(10), [step])
  }

  case.check("a build with stale dependencies", Counts { unneeded: 99_845 })
}

// Steps also read files from further back, some are gates, and the last packs every file. So many
// dependencies that pass nothing along are links in a chain that's needed.
fn drawn_build(seed: u64) {
  var case = Case { limit: 10s }, rng = random.new(seed), needs = List<List<Int>>()
  (count, near, far) = (10 + rng.below(30), rng.below(10), rng.below(10))
  for step in 0..size {
    needs.push(draw(edit rng, count, step))
    var reads = copy needs[step].first_items(near)
    for need in needs[step].last_items(far) { reads.extend(needs[need].last_items(1)) }
    case.add(needs[step], reads, [step])
    case.steps[step].is_gate = rng.below(1000) == 0
  }

  case.add(Set.of(span(0, size)).difference(Set.of(needs.join([]))).keys(), span(0, size))
  if seed % 2 == 1 { rng.shuffle(edit case.traces) }
  case.check_speed("{count} needs a step, and {near} near and {far} far reads")
}

// Each step needs the one before, and every `spacing` steps there's a gate.
fn gated_script(spacing: Int) {
  var case = Case {}
  for step in 0..size {
    case.add(span(max(step - 1, 0), step), writes: [step])
    case.steps[step].is_gate = (step + 1) % spacing == 0
  }

  gates = size / spacing
  case.check("a script with a gate every {spacing} steps", Counts {})
  case.check_rewiring(:rewired(Changes {
    dropped: size - 1 - gates,
    added: size - 1 - gates,
    run_time: gates + 1,
  }))
}

fn hidden_ring() {
  var case = Case {}, rng = random.new(1)
  for step in 0..size { case.add(reads: [(step + 1) % size], writes: [step]) }
  rng.shuffle(edit case.traces)
  case.check("an undeclared ring", Counts { races: size - 1, additions: size - 1, conflicts: 1 })
  case.check_rewiring(:refused)
}

fn held_chain() {
  var case = Case {}
  for step in 0..100 { case.add(reads: [size], writes: [step]) }
  case.add(reads: span(0, 100))
  for step in 101..size - 1 { case.add([step - 1]) }
  case.add([size - 2], writes: [size])
  case.check("a chain that only conflicts rely on", Counts {
    races: 100,
    additions: 100,
    conflicts: 100,
    idle_links: 100 * (size - 101),
  })

  case.check_rewiring(:refused)
}

// Either chain's last step could feed the conflict's writer, so every link of both has to stay.
fn forking_chains() {
  var case = Case {}
  case.add(reads: [0])
  for _ in 0..2 {
    case.add([0])
    for _ in 0..size / 2 - 3 { case.add([case.steps.size - 1]) }
    case.add([case.steps.size - 1], writes: [1])
  }

  case.add(reads: [1], writes: [0])
  case.check("two chains that force one conflict", Counts {
    races: 3,
    additions: 2,
    conflicts: 1,
    idle_links: size / 2 - 1,
  })
}

fn shared_log() {
  var case = Case {}
  for _ in 0..1000 { case.add(writes: [0]) }
  case.check("a thousand writers of one file", Counts { races: 499_500, additions: 999 })
  case.check_rewiring(:rewired(Changes { added: 999, run_time: 1000 }))

  case.winners["0"] = "0"
  case.check("the same, where the first wins", Counts { races: 499_500, additions: 999 })
  case.check_rewiring(:rewired(Changes { added: 999, run_time: 1000 }))
}

// Each step wins a file that the next writes too, so they have to run backward.
fn ring_of_winners() {
  var case = Case {}
  for step in 0..size {
    case.add(writes: [step, (step + 1) % size])
    case.winners["{(step + 1) % size}"] = "{step}"
  }

  case.check("a ring of winners", Counts {
    races: size,
    additions: size - 1,
    lost_races: 1,
    defeats: 1,
  })

  case.check_rewiring(:rewired(Changes { added: size - 1, run_time: size }))

  case.winners["0"] = "0"
  case.check("the same, with no clash", Counts { races: size, additions: size - 1 })
  case.check_rewiring(:rewired(Changes { added: size - 1, run_time: size }))
}

fn patched_winner() {
  (cfg, key) = (-1, -2)
  var case = Case { limit: 10s }
  case.add(writes: [cfg])
  for step in 0..size {
    case.add(reads: [cfg], writes: span(100 * step, 100 * step + 100))
  }

  case.winners["{cfg}"] = "{case.steps.size}"
  case.add(writes: [cfg, key])
  case.add(reads: [key], writes: [cfg])
  case.check("a winner that gives way in one race", Counts {
    races: 3 * size + 3,
    additions: 2 * size + 1,
    lost_races: 1,
    defeats: 1,
  })

  case.check_rewiring(:rewired(Changes { added: 2 * size + 1, run_time: 4 }))
}

// Each step also writes one shared file and reads another, and each of those has a winner.
// Thousands of races are turned, and thousands can't be.
fn drawn_winners(seed: u64) {
  var case = Case { limit: 10s }, rng = random.new(seed)
  (needs, reads, shared) = (rng.below(3), 1 + rng.below(10), 500 + rng.below(2500))
  for step in 0..size {
    file = -1 - rng.below(shared)
    inputs = draw(edit rng, reads, 100 * step)
      + [-1 - rng.below(shared)].filter(it => case.winners.has("{it}"))
    case.add(draw(edit rng, needs, step), inputs, span(100 * step, 100 * step + 100) + [file])
    if not case.winners.has("{file}") or rng.below(4) == 0 { case.winners["{file}"] = "{step}" }
  }

  if seed % 2 == 1 { rng.shuffle(edit case.traces) }
  case.check_speed("winners of {shared} files, with {needs} needs and {reads} reads a step")
}

fn all_feed_all() {
  var case = Case {}
  for step in 0..300 { case.add(reads: span(0, 300), writes: [step]) }
  case.check("300 steps that all feed each other", Counts {
    races: 44_850,
    additions: 299,
    conflicts: 44_850,
  })

  case.check_rewiring(:refused)
}

fn main() {
  long_chain()
  skipped_chain()
  idle_chain()
  parallel_links()
  stale_build()
  for seed in 0..3 { drawn_build(u64(seed)) }
  gated_script(2)
  gated_script(size)
  hidden_ring()
  held_chain()
  forking_chains()
  shared_log()
  ring_of_winners()
  patched_winner()
  for seed in 0..3 { drawn_winners(u64(seed)) }
  all_feed_all()
}
