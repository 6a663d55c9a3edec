// Works out how long a pipeline takes, if it never runs out of workers.
import ./pipeline { Milliseconds, Step, Trace }

pub data RunTime {
  // The largest sum of times along a chain. It's wider than a time, so that no sum overflows.
  milliseconds: i128,
  // A chain that takes that long, in running order, from a step that needs nothing to one that
  // nothing needs.
  chain: List<Text>,
}

pub RunTime is Shown {
  fn text(self) -> Text { "{@milliseconds} ms ({@chain.join(", ")})" }
}

// For each step that has a time, its longest.
pub fn longest_times(traces: [Trace]) -> Map<Text, Milliseconds> {
  var times = Map<Text, Milliseconds>()
  for trace in traces {
    if trace.milliseconds is some(time) {
      times[trace.step] = max(time, times.get(trace.step) else 0)
    }
  }

  times
}

// `order` is any legal order of the steps.
pub fn run_time(steps: [Step], times: Map<Text, Milliseconds>, order: [Text]) -> RunTime {
  needs = Map.of(steps, step => (step.name, step.needs))
  var finishes = Map<Text, i128>(), last: Text? = none, total: i128 = 0
  for name in order {
    start = needs[name].map(need => finishes[need]).max() else 0
    finishes[name] = start + (times.get(name) else 0)

    // Of the steps that finish last, nothing can need the one that's latest in the order.
    if finishes[name] >= total { (last, total) = (name, finishes[name]) }
  }

  var chain = List<Text>()
  while last is some(name) {
    chain.push(name)
    last = needs[name].max_by(need => finishes[need])
  }

  RunTime { milliseconds: total, chain: chain.reversed() }
}
