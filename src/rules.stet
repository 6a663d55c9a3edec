// The rules in NOTES.md, as `audit` claims them of its arguments and its report.
part proofs/race_rules

import ./conflicts { Conflict, are_the_conflicts }
import ./naming
import ./pipeline { Pipeline, Step, Trace }
import ./plan { Demand, Plan }
import ./races { Hazard, Race, are_the_races, is_hazard, is_race, is_real }
import ./terms { contend, is_chained, may_precede, reads, writes }

pub spec fn ordered_steps_never_race(steps: [Step], races: [Race]) -> Bool {
  every race in races {
    not is_chained(steps, race.first, race.second)
      and not is_chained(steps, race.second, race.first)
  }
}

// Two steps that contend, and may run in either order, are in a race or a conflict.
pub spec fn no_race_is_missed(
  steps: [Step],
  traces: [Trace],
  races: [Race],
  conflicts: [Conflict],
) -> Bool {
  every a: Text {
    every b: Text {
      if contend(traces, a, b) and may_precede(steps, a, b) and may_precede(steps, b, a) {
        is_told(traces, races, conflicts, a, b) or is_told(traces, races, conflicts, b, a)
      }
    }
  }
}

// A race has at least one hazard, and lists exactly those that apply.
pub spec fn hazards_are_exact(traces: [Trace], races: [Race], conflicts: [Conflict]) -> Bool {
  every race in races {
    race.hazards.size > 0 and every hazard: Hazard {
      race.hazards.has(hazard) == applies(traces, conflicts, race.first, race.second, hazard)
    }
  }
}

spec fn is_told(traces: [Trace], races: [Race], conflicts: [Conflict], a: Str, b: Str) -> Bool {
  (any race in races { race.first == a and race.second == b }) or any conflict in conflicts {
    conflict.reader == a and writes(traces, b, conflict.resource)
  }
}

spec fn applies(
  traces: [Trace],
  conflicts: [Conflict],
  first: Str,
  second: Str,
  hazard: Hazard,
) -> Bool {
  match hazard {
    :early_read(name) => writes(traces, first, name) and reads(traces, second, name)
    :competing_writes(name) => writes(traces, first, name) and writes(traces, second, name)
    :early_overwrite(name) => reads(traces, first, name)
      and writes(traces, second, name)
      and not is_in_conflict(conflicts, first, name)
  }
}

spec fn is_in_conflict(conflicts: [Conflict], reader: Str, resource: Str) -> Bool {
  any conflict in conflicts { conflict.reader == reader and conflict.resource == resource }
}
