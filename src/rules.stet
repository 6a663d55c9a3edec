// The rules in NOTES.md, as `audit` and `rewire` claim them of their arguments and results.
part proofs/race_rules
part proofs/advice_rules
part proofs/conflict_rules
part proofs/winner_rules
part proofs/rewiring_rules
part proofs/time_rules

import bitset { BitSet }
import ../stepaudit { Report }
import ./conflicts { Conflict, are_the_conflicts }
import ./defeats { Defeat, are_the_defeats }
import ./input { Dependency, Step, Trace }
import ./links { are_required }
import ./naming
import ./orders { are_earlier }
import ./pipeline { Pipeline }
import ./plan {
  Demand, Plan, are_forced, feeds_as_planned, follows_plan, grants_as_much, grants_what_it_can,
  is_demand, is_fed, keeps_reads, reader_is_first, serves,
}
import ./races { Hazard, Race, are_the_races, are_the_rivals, is_hazard, is_race, is_real }
import ./rewiring { follow_the_waits, is_awaited }
import ./sharing { are_partners, reads_from }
import ./terms {
  Chain, contend, feeds, is_chained, is_legal, is_legal_without, may_precede, obeys, precedes,
  reads, share, takes_at_most, time_along, wants, writes,
}
import ./unneeded { Division, divides, keeps_conflicts_forced, keeps_sharers_ordered }
import ./waits { are_the_waits, is_mended_moment, is_put_before }
import ./wishes { Wish, is_wish }

pub spec fn ordered_steps_never_race(steps: [Step], races: [Race]) -> Bool {
  every race in races {
    not is_chained(steps, race.first, race.second)
      and not is_chained(steps, race.second, race.first)
  }
}

// Two steps that contend, and may run in either order, are in a race or a conflict.
pub spec fn no_race_is_missed(
  steps: [Step],
  traces: [Trace],
  races: [Race],
  conflicts: [Conflict],
) -> Bool {
  every a: Text {
    every b: Text {
      if contend(traces, a, b) and may_precede(steps, a, b) and may_precede(steps, b, a) {
        is_told(traces, races, conflicts, a, b) or is_told(traces, races, conflicts, b, a)
      }
    }
  }
}

// A race has at least one hazard, and lists exactly those that apply.
pub spec fn hazards_are_exact(traces: [Trace], races: [Race], conflicts: [Conflict]) -> Bool {
  every race in races {
    race.hazards.size > 0 and every hazard: Hazard {
      race.hazards.has(hazard) == applies(traces, conflicts, race.first, race.second, hazard)
    }
  }
}

// Some order obeys the declared dependencies and the additions together, as none could with a
// cycle.
pub spec fn additions_make_no_cycle(steps: [Step], additions: [Dependency]) -> Bool {
  any order: [Text] { is_legal(steps, order) and obeys(order, additions) }
}

pub spec fn additions_are_for_races(races: [Race], additions: [Dependency]) -> Bool {
  every addition in additions {
    any race in races {
      race.first == addition.needs and race.second == addition.step
    }
  }
}

// They're declared, and without any of them, steps that share something keep their declared order,
// and a gate waits for all that it did.
pub spec fn unneeded_can_be_removed(
  steps: [Step],
  traces: [Trace],
  unneeded: [Dependency],
) -> Bool {
  (every dependency in unneeded {
    terms.declares_need(steps, dependency.step, dependency.needs)
  })
    and every order: [Text] {
      every a: Text {
        every b: Text {
          if is_legal_without(steps, unneeded, order)
              and (share(steps, traces, a, b) or terms.is_gate(steps, b))
              and is_chained(steps, a, b) {
            precedes(order, a, b)
          }
        }
      }
    }
}

// Each race's steps run as they were meant to, and no two steps that contend can run in either
// order. There's no exception for a conflict's two steps.
pub spec fn advice_leaves_no_race(steps: [Step], traces: [Trace], report: Report) -> Bool {
  (every race in report.races { advice_orders(steps, report, race.first, race.second) })
    and every a: Text {
      every b: Text {
        if contend(traces, a, b) {
          advice_orders(steps, report, a, b) or advice_orders(steps, report, b, a)
        }
      }
    }
}

pub spec fn advice_feeds_every_reader(
  steps: [Step],
  traces: [Trace],
  sources: [Text],
  report: Report,
) -> Bool {
  every order: [Text] {
    if follows_advice(steps, report, order) {
      feeds_all_but(steps, traces, sources, report.conflicts, order)
    }
  }
}

// Each conflict's reader wants a producer, and no legal order gives it one without starving a read
// that isn't a conflict.
pub spec fn conflicts_are_unavoidable(
  steps: [Step],
  traces: [Trace],
  sources: [Text],
  conflicts: [Conflict],
) -> Bool {
  every conflict in conflicts {
    wants(steps, traces, sources, conflict.reader, conflict.resource) and every order: [Text] {
      if is_legal(steps, order) and feeds_all_but(steps, traces, sources, conflicts, order) {
        not feeds(order, traces, conflict.reader, conflict.resource)
      }
    }
  }
}

// That's still so without the unneeded dependencies.
pub spec fn removals_leave_conflicts_forced(
  steps: [Step],
  traces: [Trace],
  sources: [Text],
  report: Report,
) -> Bool {
  every order: [Text] {
    if is_legal_without(steps, report.unneeded, order)
        and feeds_all_but(steps, traces, sources, report.conflicts, order) {
      every conflict in report.conflicts {
        not feeds(order, traces, conflict.reader, conflict.resource)
      }
    }
  }
}

// If the `plain` advice puts a step after a writer of something that it reads, so does this
// report's.
pub spec fn readers_stay_after_writers(
  steps: [Step],
  traces: [Trace],
  plain: Report,
  report: Report,
) -> Bool {
  every before: [Step] {
    every after: [Step] {
      if terms.is_mended(steps, plain.additions, before)
          and terms.is_mended(steps, report.additions, after) {
        keeps_chains_to_readers(traces, before, after)
      }
    }
  }
}

// A race only goes against a winner if no legal order turns it round, without turning a race that
// goes a winner's way, or one of the `plain` races in which a reader follows a writer.
pub spec fn winners_have_their_way(
  steps: [Step],
  traces: [Trace],
  sources: [Text],
  winners: Map<Text, Text>,
  plain: [Race],
  races: [Race],
) -> Bool {
  every race in races {
    every order: [Text] {
      if terms.is_meant_before(traces, sources, winners, race.second, race.first)
          and is_legal(steps, order)
          and keeps_read_races(traces, plain, order)
          and keeps_won_races(traces, sources, winners, races, order) {
        not precedes(order, race.second, race.first)
      }
    }
  }
}

// The defeats are exactly the steps that overwrite a winner's version, once the additions are made.
pub spec fn defeats_are_exact(
  steps: [Step],
  traces: [Trace],
  winners: Map<Text, Text>,
  additions: [Dependency],
  defeats: [Defeat],
) -> Bool {
  every mended: [Step] {
    if terms.is_mended(steps, additions, mended) {
      lists_the_defeats(steps, mended, traces, winners, defeats)
    }
  }
}

// Each rewired dependency is a must-wait, and a chain of them makes each must-wait hold. So one
// step waits for another exactly when a chain of must-waits joins them. No declared must-wait is
// dropped.
pub spec fn waits_as_it_must(
  steps: [Step],
  mended: [Step],
  traces: [Trace],
  rewired: [Step],
) -> Bool {
  every a: Text {
    every b: Text {
      if terms.must_wait(steps, mended, traces, b, a) {
        is_chained(rewired, a, b)
          and (terms.declares_need(rewired, b, a) or not terms.declares_need(steps, b, a))
      } else {
        not terms.declares_need(rewired, b, a)
      }
    }
  }
}

// No two steps that contend can run in either order, and every reader follows a producer.
pub spec fn leaves_nothing_to_luck(
  steps: [Step],
  traces: [Trace],
  sources: [Text],
  rewired: [Step],
) -> Bool {
  (every a: Text {
    every b: Text {
      if contend(traces, a, b) { is_chained(rewired, a, b) or is_chained(rewired, b, a) }
    }
  })
    and every reader: Text {
      every resource: Text {
        if wants(steps, traces, sources, reader, resource) {
          follows_a_writer(rewired, traces, reader, resource)
        }
      }
    }
}

// Each gate waits for all that it did, and steps that share something keep their declared order.
pub spec fn keeps_what_matters(steps: [Step], traces: [Trace], rewired: [Step]) -> Bool {
  every a: Text {
    every b: Text {
      if is_chained(steps, a, b) and (terms.is_gate(steps, b) or share(steps, traces, a, b)) {
        is_chained(rewired, a, b)
      }
    }
  }
}

// If no chain of the mended steps takes longer than some limit, nor does one of the rewired steps.
pub spec fn is_never_slower(mended: [Step], traces: [Trace], rewired: [Step]) -> Bool {
  every limit: i128 {
    if takes_at_most(mended, traces, limit) { takes_at_most(rewired, traces, limit) }
  }
}

spec fn lists_the_defeats(
  steps: [Step],
  mended: [Step],
  traces: [Trace],
  winners: Map<Text, Text>,
  defeats: [Defeat],
) -> Bool {
  every it: Defeat {
    defeats.has(it)
      == (winners.get(it.resource) == it.winner
        and terms.overwrites(steps, mended, traces, it.later_writer, it.winner, it.resource))
  }
}

spec fn keeps_chains_to_readers(traces: [Trace], before: [Step], after: [Step]) -> Bool {
  every reader: Text {
    every writer: Text {
      if terms.reads_from(traces, reader, writer) and is_chained(before, writer, reader) {
        is_chained(after, writer, reader)
      }
    }
  }
}

spec fn keeps_read_races(traces: [Trace], races: [Race], order: [Text]) -> Bool {
  every race in races {
    if terms.reads_from(traces, race.second, race.first) {
      precedes(order, race.first, race.second)
    }
  }
}

spec fn keeps_won_races(
  traces: [Trace],
  sources: [Text],
  winners: Map<Text, Text>,
  races: [Race],
  order: [Text],
) -> Bool {
  every race in races {
    if terms.is_meant_before(traces, sources, winners, race.first, race.second) {
      precedes(order, race.first, race.second)
    }
  }
}

spec fn follows_a_writer(steps: [Step], traces: [Trace], reader: Str, resource: Str) -> Bool {
  any writer: Text {
    writes(traces, writer, resource) and is_chained(steps, writer, reader)
  }
}

spec fn feeds_all_but(
  steps: [Step],
  traces: [Trace],
  sources: [Text],
  conflicts: [Conflict],
  order: [Text],
) -> Bool {
  every reader: Text {
    every resource: Text {
      if wants(steps, traces, sources, reader, resource) {
        feeds(order, traces, reader, resource) or is_in_conflict(conflicts, reader, resource)
      }
    }
  }
}

// The order is legal once the additions are made, and all, some or none of the unneeded are
// removed.
spec fn follows_advice(steps: [Step], report: Report, order: [Text]) -> Bool {
  is_legal_without(steps, report.unneeded, order) and obeys(order, report.additions)
}

spec fn advice_orders(steps: [Step], report: Report, a: Str, b: Str) -> Bool {
  every order: [Text] {
    if follows_advice(steps, report, order) { precedes(order, a, b) }
  }
}

spec fn is_told(traces: [Trace], races: [Race], conflicts: [Conflict], a: Str, b: Str) -> Bool {
  (any race in races { race.first == a and race.second == b }) or any conflict in conflicts {
    conflict.reader == a and writes(traces, b, conflict.resource)
  }
}

spec fn applies(
  traces: [Trace],
  conflicts: [Conflict],
  first: Str,
  second: Str,
  hazard: Hazard,
) -> Bool {
  match hazard {
    :early_read(name) => writes(traces, first, name) and reads(traces, second, name)
    :competing_writes(name) => writes(traces, first, name) and writes(traces, second, name)
    :early_overwrite(name) => reads(traces, first, name)
      and writes(traces, second, name)
      and not is_in_conflict(conflicts, first, name)
  }
}

spec fn is_in_conflict(conflicts: [Conflict], reader: Str, resource: Str) -> Bool {
  any conflict in conflicts { conflict.reader == reader and conflict.resource == resource }
}
