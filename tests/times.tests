// How long a pipeline takes, as declared and as rewired.
import stepaudit { Milliseconds, RunTime, Trace, audit, rewire }
import ./sketch { parse_rows, rewire_rows, shown }

const script: List<Str> = [
  "a||a.c|a.o|300",
  "b|a|b.c|b.o|400",
  "c|b|c.c|c.o|200",
  "link|c|a.o b.o c.o|app|100",
]

test "a rewiring ends with the time that it saves" {
  (steps, traces) = parse_rows(script)
  expect "{audit(steps, traces)}" == "Nothing to report."

  rewiring = rewire(steps, traces)
  expect "{rewiring}" == """
    Dependencies to drop:
      b needs a
      c needs b
    Dependencies to add:
      link needs a
      link needs b
    As declared: 1000 ms (a, b, c, link)
    Rewired: 500 ms (b, link)
    """
  expect "{rewire(rewiring.steps, traces)}" == """
    Nothing to rewire.
    As declared: 500 ms (b, link)
    Rewired: 500 ms (b, link)
    """
}

test "of a step's times, the longest counts" {
  (steps, traces) = parse_rows(script)
  more = [Trace { step: "c", milliseconds: 450 }, Trace { step: "c", milliseconds: 50 }]
  rewiring = rewire(steps, traces + more + [Trace { step: "c" }])
  expect rewiring.as_declared == RunTime { milliseconds: 1250, chain: ["a", "b", "c", "link"] }
  expect rewiring.as_rewired == RunTime { milliseconds: 550, chain: ["c", "link"] }
}

const checks: List<Str> = ["lint||src||500", "build|lint|src|app|300", "test|build|app||400"]

test "a gate waits for its checks, but they needn't wait for each other" {
  (steps, traces) = parse_rows(checks + ["deploy!|test|app||100"])
  rewiring = rewire(steps, traces)
  expect "{rewiring}" == """
    Dependencies to drop:
      build needs lint
    Dependencies to add:
      deploy needs lint
    As declared: 1300 ms (lint, build, test, deploy)
    Rewired: 800 ms (build, test, deploy)
    """
  expect audit(rewiring.steps, traces).is_clean()
}

test "a step that isn't a gate only waits for what it uses" {
  rewiring = rewire_rows(checks + ["deploy|test|app||100"])
  expect shown(rewiring.dropped) == ["build needs lint", "deploy needs test"]
  expect shown(rewiring.added) == ["deploy needs build"]
  expect "{rewiring.as_rewired}" == "700 ms (build, test)"
}

test "ending a race can make a run longer" {
  expect "{rewire_rows(["gen|||api.h|200", "compile||api.h|app|300", "docs|compile||guide|100"])}"
    == """
      Dependencies to drop:
        docs needs compile
      Dependencies to add:
        compile needs gen
      As declared: 400 ms (compile, docs)
      Rewired: 500 ms (gen, compile)
      """
}

test "a step with no time counts as 0" {
  expect "{rewire_rows(["backup||db|copy|50", "wait|backup||", "migrate|wait||db|70"], ["db"])}"
    == """
      Dependencies to drop:
        wait needs backup
        migrate needs wait
      Dependencies to add:
        migrate needs backup
      As declared: 120 ms (backup, wait, migrate)
      Rewired: 120 ms (backup, migrate)
      """
}

test "a chain goes from end to end, even through steps that take no time" {
  expect "{rewire_rows(["c|b|y|", "b|a|x|y|5", "a|||x"]).as_declared}" == "5 ms (a, b, c)"
  expect rewire_rows(["a|||", "b|a||"]).as_declared
    == RunTime { milliseconds: 0, chain: ["a", "b"] }
}

test "with no steps, the chain is empty and takes 0" {
  rewiring = rewire([], [])
  expect each(rewiring.as_declared, rewiring.as_rewired) == RunTime { milliseconds: 0, chain: [] }
}

test "a time of 0 is still a time" {
  expect "{rewire_rows(["a||||0"])}"
    == "Nothing to rewire.\nAs declared: 0 ms (a)\nRewired: 0 ms (a)"
}

test "a time can be anything from 0 up, and a sum doesn't overflow" {
  expect Milliseconds.of(-1) is none

  longest = Int.max_value()
  expect "{rewire_rows(["a|||x|{longest}", "b|a|x||{longest}"]).as_rewired}"
    == "18446744073709551614 ms (a, b)"
}

test "a rewiring with a winner and a gate prints its drops, its additions and both times" {
  rows: [Str] = [
    "site|||cfg|200",
    "defaults|||cfg|100",
    "lint|defaults|||400",
    "pack|site lint|cfg|app|50",
    "deploy!|pack|app||10",
  ]

  expect "{rewire_rows(rows, winners: ["site wins cfg"])}" == """
    Dependencies to drop:
      lint needs defaults
      pack needs lint
    Dependencies to add:
      site needs defaults
      deploy needs lint
    As declared: 560 ms (defaults, lint, pack, deploy)
    Rewired: 410 ms (lint, deploy)
    """
}
