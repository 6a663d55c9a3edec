// Compares what a pipeline's steps really read and wrote with what they declared, to find the
// dependencies that are missing and those that only waste time.

pub module

import ./src/causes { find_causes }
import ./src/conflicts
import ./src/declarations
import ./src/defeats
import ./src/input
import ./src/links { missing_links }
import ./src/pipeline { Pipeline }
import ./src/plan { Plan }
import ./src/races
import ./src/refusals
import ./src/rewiring
import ./src/rules
import ./src/sharing { find_partners, find_sharers }
import ./src/terms
import ./src/timing
import ./src/unneeded
import ./src/waits { find_waits }

pub type Step = input.Step
pub type Trace = input.Trace
pub type Milliseconds = input.Milliseconds
pub type Dependency = input.Dependency
pub type Winner = refusals.Winner
pub type InputError = refusals.InputError
pub type Mismatch = declarations.Mismatch
pub type MismatchKind = declarations.MismatchKind
pub type Race = races.Race
pub type Hazard = races.Hazard
pub type Conflict = conflicts.Conflict
pub type ConflictError = rewiring.ConflictError
pub type Defeat = defeats.Defeat
pub type RunTime = timing.RunTime

pub data Report {
  // Undeclared reads and writes, and declared ones that never happened.
  mismatches: List<Mismatch>,
  // Competing writers, and readers that may run on either side of a writer.
  races: List<Race>,
  // Together these end every race, and they never create a cycle.
  additions: List<Dependency>,
  // Readers that could only wait for their producers by way of a cycle.
  conflicts: List<Conflict>,
  // Declared dependencies that no observed access or gate needed. They can all be removed together.
  unneeded: List<Dependency>,
  // Winners that another step still overwrites once the additions are made.
  defeats: List<Defeat>,
}

// Every step needs a trace, and several traces of one step are merged. List them in the order that
// the steps ran, if you know it: where either of two steps could go first, that order is kept.
// `sources` are resources that exist before the run. Only those that a step also writes matter.
// `winners` maps a resource to the step whose version of it you want. The writers that race with
// that step go before it and the readers after it. But no step goes before a writer of what it
// reads, if it would follow that writer with no winner named.
pub fn audit(
  steps: [Step],
  traces: [Trace],
  sources: [Text] = [],
  winners: Map<Text, Text> = Map(),
) -> Report fails InputError {
  // It refuses names that don't match. Otherwise it can only refuse a cycle or a bad winner.
  claim terms.names_match(steps, traces)
    == (succeeds
      or fails :declared_cycle(_)
      or fails :undeclared_winner(_)
      or fails :winner_did_not_write(_))
  claim if succeeds { terms.can_all_win(steps, traces, winners) }

  // Each refusal names a real fault, so a sound pipeline is never refused.
  claim if fails InputError(error) { terms.is_right_refusal(steps, traces, winners, error) }

  // Exactly the real differences from the declarations are reported.
  claim if succeeds {
    declarations.are_the_mismatches(steps, traces, sources, result.mismatches)
  }

  // Steps that a chain orders never race, and no race is missed.
  claim if succeeds {
    rules.ordered_steps_never_race(steps, result.races)
      and rules.no_race_is_missed(steps, traces, result.races, result.conflicts)
      and rules.hazards_are_exact(traces, result.races, result.conflicts)
  }

  // The additions make no cycle, and end the races, with or without the unneeded dependencies.
  claim if succeeds {
    rules.additions_make_no_cycle(steps, result.additions)
      and rules.additions_are_for_races(result.races, result.additions)
      and rules.advice_leaves_no_race(steps, traces, result)
  }

  // The unneeded dependencies can also be removed before the additions are made, and that's safe
  // even for a step that didn't write its outputs this time. No gate stops waiting for anything.
  claim if succeeds {
    rules.unneeded_can_be_removed(steps, traces, result.unneeded)
  }

  // The conflicts are the reads that are left without a producer, and none could be spared, even
  // without the unneeded dependencies.
  claim if succeeds {
    rules.advice_feeds_every_reader(steps, traces, sources, result)
      and rules.conflicts_are_unavoidable(steps, traces, sources, result.conflicts)
      and rules.removals_leave_conflicts_forced(steps, traces, sources, result)
  }

  // Every winner that's left to be overwritten is listed, and no other.
  claim if succeeds {
    rules.defeats_are_exact(steps, traces, winners, result.additions, result.defeats)
  }

  // Each example order is legal, and reverses the two steps in question.
  claim if succeeds {
    every race in result.races {
      if race.example_order() returns order {
        terms.is_legal(steps, order) and terms.just_precedes(order, race.second, race.first)
      }
    }
  }

  claim if succeeds {
    every conflict in result.conflicts {
      if conflict.example_order() returns order {
        terms.is_legal(steps, order)
          and terms.writes(traces, conflict.producer, conflict.resource)
          and terms.precedes(order, conflict.reader, conflict.producer)
          and not terms.feeds(order, traces, conflict.reader, conflict.resource)
      }
    }
  }

  // A conflict points at exactly the declared links of its cycle along which nothing passes.
  claim if succeeds {
    every conflict in result.conflicts {
      if conflict.idle_links() returns links {
        terms.are_idle_links(steps, traces, conflict.cycle, links)
      }
    }
  }

  // This lets other claims speak of an audit's findings without running one.
  claim if succeeds
      and Pipeline(steps, traces, sources) returns given
      and find_partners(given) returns pairs
      and Plan(given, pairs) returns plain
      and plain.with_winners(given, pairs, winners) returns planned {
    rules.comes_from_plan(steps, given, planned, result)
      and races.are_the_races(given, planned, result.races)
  }

  observed = Frozen.of(Pipeline(steps, traces, sources))
  refusals.check_winners(steps, traces, winners)
  partners = find_partners(observed)
  intended = Plan(observed, partners).with_winners(observed, partners, winners)
  found = races.find_races(observed, partners, intended)
  rivals = races.rivals(found, observed.names.size)
  causes = find_causes(observed, rivals, intended)
  sharers = Frozen.of(find_sharers(observed, partners))
  needs = unneeded.divide_needs(observed, sharers, rivals, causes, intended)

  // The additions only rely on the needs that are kept, so no race comes back when the others go.
  added = missing_links(needs.kept, rivals, intended)
  report = Report {
    mismatches: declarations.find_mismatches(observed, steps),
    races: found,
    additions: observed.dependencies(added),
    conflicts: conflicts.find_conflicts(observed, sharers, intended, causes),
    unneeded: observed.dependencies(needs.unneeded),
    defeats: defeats.find_defeats(steps, winners, observed, intended),
  }

  spec numbered = observed.value
  prove numbered.stands_for(steps, traces, sources)
  proof declarations.mismatches_keep_the_rules(steps, traces, sources, numbered, report.mismatches)
  proof rules.races_keep_the_rules(
    steps, traces, sources, numbered, intended, report.races, report.conflicts,
  )
  proof rules.additions_keep_the_rules(
    steps, numbered, intended, report.races, rivals, added, report.additions,
  )
  proof rules.unneeded_keep_the_rules(steps, traces, sources, numbered, needs, report.unneeded)
  proof rules.advice_keeps_the_rules(
    steps, traces, sources, numbered, intended, needs, added, report,
  )
  proof rules.conflicts_keep_the_rules(steps, traces, sources, numbered, intended, report)
  proof rules.removals_keep_the_conflicts(steps, traces, sources, numbered, intended, needs, report)
  proof rules.defeats_keep_the_rules(
    steps, traces, sources, winners, numbered, intended, report.defeats,
  )
  proof rules.report_comes_from_plan(steps, numbered, intended, needs, rivals, added, report)
  report
}

// How an audit with winners compares with one that names none.
pub proof fn winners_only_turn_safe_races(
  steps: [Step],
  traces: [Trace],
  sources: [Text],
  winners: Map<Text, Text>,
) {
  // No step goes before a writer of what it reads that it would have followed. Each race goes a
  // winner's way, unless that would break this rule or cost another such race.
  claim if audit(steps, traces, sources) returns plain
      and audit(steps, traces, sources, winners) returns report {
    rules.readers_stay_after_writers(steps, traces, plain, report)
      and rules.winners_have_their_way(steps, traces, sources, winners, plain.races, report.races)
  }

  if audit(steps, traces, sources) returns plain
      and audit(steps, traces, sources, winners) returns report
      and Pipeline(steps, traces, sources) returns given
      and find_partners(given) returns pairs
      and Plan(given, pairs) returns first
      and first.with_winners(given, pairs, winners) returns planned {
    rules.winners_spare_the_readers(steps, traces, sources, given, first, planned, plain, report)
    rules.winners_keep_the_rules(
      steps, traces, sources, winners, given, first, planned, plain.races, report.races,
    )
  }
}

// Whether the audit found nothing at all.
pub fn Report.is_clean(self) -> Bool {
  @mismatches.is_empty()
    and @races.is_empty()
    and @conflicts.is_empty()
    and @unneeded.is_empty()
    and @defeats.is_empty()
}

// A report prints a line for each finding, under headings. It leaves out the example orders.
pub Report is Shown {
  fn text(self) -> Text {
    if @is_clean() { return "Nothing to report." }
    lines = section("Declarations that don't match", @mismatches)
      + section("Races", @races)
      + section("Dependencies to add", @additions)
      + section("Conflicts that would need a cycle", @conflicts)
      + section("Dependencies that no access needed", @unneeded)
      + section("Winners that don't win", @defeats)
    lines.join("\n")
  }
}

// The changes go together, in place of the audit's advice. Each list of them follows the order in
// which the steps were declared.
pub data Rewiring {
  dropped: List<Dependency>,
  added: List<Dependency>,
  // The same as an audit's.
  defeats: List<Defeat>,
  // The same steps in the same order, with their new needs.
  steps: List<Step>,
  as_declared: RunTime,
  as_rewired: RunTime,
  // Whether any trace gave a time. If none did, both runs take 0, and aren't printed.
  has_times: Bool,
}

// Takes what `audit` does, and makes each step wait for just what it must. That's each step that it
// shares something with, if the dependencies and the audit's additions put that one first. A gate
// must also wait for all that it did.
pub fn rewire(
  steps: [Step],
  traces: [Trace],
  sources: [Text] = [],
  winners: Map<Text, Text> = Map(),
) -> Rewiring fails InputError | ConflictError {
  // It refuses what an audit does, and otherwise just a pipeline with a conflict.
  claim terms.names_match(steps, traces)
    == (succeeds
      or fails ConflictError(_)
      or fails InputError(:declared_cycle(_))
      or fails InputError(:undeclared_winner(_))
      or fails InputError(:winner_did_not_write(_)))
  claim if succeeds or fails ConflictError(_) { terms.can_all_win(steps, traces, winners) }
  claim if fails InputError(error) { terms.is_right_refusal(steps, traces, winners, error) }
  claim if audit(steps, traces, sources, winners) returns report {
    if report.conflicts.is_empty() { succeeds } else { fails ConflictError(_) }
  }

  // Only the needs change. Each step then waits for just what it must, which is never slower than
  // making just the audit's additions.
  claim if succeeds { terms.differ_only_in_needs(steps, result.steps) }
  claim if succeeds and audit(steps, traces, sources, winners) returns report {
    every mended: [Step] {
      if terms.is_mended(steps, report.additions, mended) {
        rules.waits_as_it_must(steps, mended, traces, result.steps)
          and rules.is_never_slower(mended, traces, result.steps)
      }
    }
  }

  // The rewired steps have no cycle and no race, and no gate stops waiting for anything.
  claim if succeeds {
    (any order: [Text] { terms.is_legal(result.steps, order) })
      and rules.leaves_nothing_to_luck(steps, traces, sources, result.steps)
      and rules.keeps_what_matters(steps, traces, result.steps)
  }

  // The two lists have exactly what changed.
  claim if succeeds {
    terms.is_difference(steps, result.steps, result.dropped)
      and terms.is_difference(result.steps, steps, result.added)
  }

  // Every winner that the audit's additions leave to be overwritten is listed, and no other.
  claim if succeeds and audit(steps, traces, sources, winners) returns report {
    rules.defeats_are_exact(steps, traces, winners, report.additions, result.defeats)
  }

  // Each run time is that of a slowest chain.
  claim if succeeds {
    timing.is_run_time(steps, traces, result.as_declared)
      and timing.is_run_time(result.steps, traces, result.as_rewired)
  }

  observed = Pipeline(steps, traces, sources)
  refusals.check_winners(steps, traces, winners)
  partners = find_partners(observed)
  intended = Plan(observed, partners).with_winners(observed, partners, winners)
  rewiring.refuse_conflicts(observed, intended)
  waits = find_waits(observed, partners, intended)
  rewired = rewiring.rewired_steps(steps, observed, waits, intended)
  order = observed.names_of(intended.order)
  lost = defeats.find_defeats(steps, winners, observed, intended)
  proof rules.defeats_keep_the_rules(steps, traces, sources, winners, observed, intended, lost)
  proof rules.rewiring_keeps_the_waits(steps, traces, sources, observed, intended, waits, rewired)
  proof rules.rewiring_does_no_harm(steps, traces, sources, observed, intended, waits, rewired)
  proof rules.plan_is_still_legal(steps, observed, intended, waits, rewired, order)
  proof rules.rewiring_is_never_slower(steps, traces, rewired)
  Rewiring {
    dropped: rewiring.difference(steps, rewired),
    added: rewiring.difference(rewired, steps),
    defeats: lost,
    as_declared: timing.run_time(steps, traces, order),
    as_rewired: timing.run_time(rewired, traces, order),
    has_times: traces.any(trace => trace.milliseconds is not none),
    steps: rewired,
  }
}

pub Rewiring is Shown {
  fn text(self) -> Text {
    var lines = section("Dependencies to drop", @dropped) + section("Dependencies to add", @added)
    if lines.is_empty() { lines.push("Nothing to rewire.") }
    lines += section("Winners that don't win", @defeats)
    if @has_times {
      lines += ["As declared: {@as_declared}", "Rewired: {@as_rewired}"]
    }

    lines.join("\n")
  }
}

fn section<T: Shown>(heading: Str, findings: [T]) -> List<Text> {
  if findings.is_empty() { return [] }
  ["{heading}:"] + findings.map(finding => "  {finding}")
}
