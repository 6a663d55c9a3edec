# stepaudit
A Stet package that compares what a pipeline's steps really read and wrote with what they declared. It finds missing dependencies that only work by luck, and declared ones that waste time. You supply the traces: it runs nothing and opens no files.

Add it with `stet add DIR local/stepaudit`, where DIR is this folder.

```stet
import local/stepaudit { Step, Trace }

fn main() {
  steps = [
    Step { name: "generate", outputs: ["api.h"] },
    Step { name: "compile", inputs: ["main.c"], outputs: ["app"] },
    Step { name: "docs", needs: ["compile"], outputs: ["guide.html"] },
  ]

  traces = [
    Trace { step: "generate", writes: ["api.h"] },
    Trace { step: "compile", reads: ["main.c", "api.h"], writes: ["app"] },
    Trace { step: "docs", writes: ["guide.html"] },
  ]

  report = stepaudit.audit(steps, traces)
  Console.print("{report}")
  for race in report.races { Console.print("Try: {race.example_order().join(", ")}") }
}
```
```text
Declarations that don't match:
  compile read api.h, which isn't one of its inputs
Races:
  compile may run before generate, and read api.h too early
Dependencies to add:
  compile needs generate
Dependencies that no access needed:
  docs needs compile
Try: compile, generate, docs
```
demo/main.stet shows competing writers and a conflict too.

## The report
| Field | What's in it |
|-|-|
| `mismatches` | A `step`, a `resource` and a `kind`: `:undeclared_read`, `:undeclared_write`, `:unread_input` or `:unwritten_output`. |
| `races` | Two unordered steps, of which `first` is meant to run before `second`, and their `hazards`: `:early_read`, `:competing_writes` or `:early_overwrite`, each with its resource. `example_order()` runs `second` just before `first`. |
| `additions` | Dependencies, each a `step` and what it `needs`, that together end every race. |
| `conflicts` | A `reader` of a `resource` that can't wait for its `producer`, or any other writer, and the `cycle` that waiting would close. `example_order()` runs the reader before all the writers. |
| `unneeded` | Declared dependencies that no access needed, directly or as a link in a chain. You can remove them all, before or after making the additions. |

`report.is_clean()` says that there's nothing in any of them. `audit` fails with an `InputError` if a step is declared twice or has no trace, a need or a trace names an unknown step, or the declared dependencies have a cycle.

## What to give it
- **Trace a full, clean run.** A step that a cache let off looks idle, so its dependencies look unneeded. Several traces of one step are merged.
- **List the traces in the order that the steps ran,** if you know it. A reader is put after a producer in any case, but between two writers only that order says which should win.
- **Spell each resource one way.** Names are compared exactly, so `./a` isn't `a`, and a folder doesn't stand for its files.
- **Name what exists before the run and is also rewritten,** as in `audit(steps, traces, sources: ["main.c"])`. Otherwise its readers are taken to need its writer.

## What's proved
The proofs are about steps by number. Turning your names into numbers, and the additions back into names, is only tested.
- Two steps that a chain of dependencies orders, however long it is, are never reported as racing.
- A race's example order runs every step once, obeys every declared dependency, and runs `second` just before `first`.

Every call checks that the order which the audit aims for is legal, and would panic if it weren't. That order is a conflict's example. Given that check, it's proved that the declared dependencies and the additions together have no cycle.

The rest is only tested, by examples and against a plain model on generated pipelines:
- Every mismatch and every race is found, and the additions end the races.
- Each conflict's cycle is real, and no legal order mends a conflict without leaving another read with no producer.
- Removing the unneeded dependencies brings no new race, and each one that's left is needed.
- No input makes the audit panic. Indexes are checked at run time.

## Size
A chain of 10,000 steps with a million reads takes under half a second, and the most awkward shapes of that size in test/large.stet take about five. Memory grows with the square of the number of steps, and is about 250 MB in those runs. Each racing pair is listed, so 1,000 unordered writers of one file make 499,500 races, though only 999 additions.
