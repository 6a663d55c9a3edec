# stepaudit
A Stet package that compares what a pipeline's steps really read and wrote with what they declared. It finds missing dependencies that only work by luck, and declared ones that waste time. It can also rewire the pipeline, and tell you the time saved. You supply the traces: it runs nothing and opens no files.

Add it with `stet add DIR local/stepaudit`, where DIR is this folder.

```stet
import local/stepaudit { Step, Trace }

fn main() {
  steps = [
    Step { name: "generate", outputs: ["api.h"] },
    Step { name: "compile", inputs: ["main.c"], outputs: ["app"] },
    Step { name: "docs", needs: ["compile"], outputs: ["guide.html"] },
  ]

  traces = [
    Trace { step: "generate", writes: ["api.h"] },
    Trace { step: "compile", reads: ["main.c", "api.h"], writes: ["app"] },
    Trace { step: "docs", writes: ["guide.html"] },
  ]

  report = stepaudit.audit(steps, traces)
  Console.print("{report}")
  for race in report.races { Console.print("Try: {race.example_order().join(", ")}") }
}
```
```text
Declarations that don't match:
  compile read api.h, which isn't one of its inputs
Races:
  compile may run before generate, and read api.h too early
Dependencies to add:
  compile needs generate
Dependencies that no access needed:
  docs needs compile
Try: compile, generate, docs
```
demo/main.stet shows competing writers and a conflict too.

## The report
| Field | What's in it |
|-|-|
| `mismatches` | A `step`, a `resource` and a `kind`: `:undeclared_read`, `:undeclared_write`, `:unread_input` or `:unwritten_output`. |
| `races` | Two unordered steps, of which `first` is meant to run before `second`, and their `hazards`: `:early_read`, `:competing_writes` or `:early_overwrite`, each with its resource. `example_order()` runs `second` just before `first`. |
| `additions` | Dependencies, each a `step` and what it `needs`, that together end every race. |
| `conflicts` | A `reader` of a `resource` that can't wait for its `producer`, or any other writer, and the `cycle` that waiting would close, in which each step is declared to need the next or reads what it produces. `example_order()` runs the reader before all the writers, and `idle_links()` shows where to look for a cut. |
| `unneeded` | Declared dependencies that no access or gate needed, directly or as a link in a chain. Here a step counts as writing its declared outputs too, wherever another step really read or wrote them. You can remove them all, before or after making the additions. Removing them leaves every conflict forced. |
| `defeats` | The winners that don't win: a `resource`, its `winner` and a `later_writer`. See Winners. |

`report.is_clean()` says that there's nothing in any of them. `audit` fails with an `InputError` if a step is declared twice or has no trace, a need or a trace names an unknown step, or the declared dependencies have a cycle. After those, it refuses a bad winner (see Winners).

## Gates
Some dependencies are there on purpose, though nothing passes along them, such as one that holds back deploy until lint has passed. Mark the step that's held back as a gate, as in `Step { name: "deploy", needs: ["test"], is_gate: true }`. It then keeps waiting for every step that your dependencies put before it, through any chain. In deciding what's unneeded, it counts as sharing something with each of those.

A gate doesn't hold back the steps that need it, unless they're gates too. Gates change no mismatch, race or conflict, nor the links that a conflict points at.

## Rewiring
An audit only asks whether a dependency can be removed. In a pipeline that began as a script, each may be a link in a chain that's needed, though most steps could run side by side. `rewire` takes the same steps, traces, sources and winners as `audit`, and makes each step wait for just what it must.

```stet
import local/stepaudit { Step, Trace }

fn main() {
  steps = [
    Step { name: "lint", inputs: ["src"] },
    Step { name: "build", needs: ["lint"], inputs: ["src"], outputs: ["app"] },
    Step { name: "test", needs: ["build"], inputs: ["app"] },
    Step { name: "deploy", needs: ["test"], inputs: ["app"], is_gate: true },
  ]

  traces = [
    Trace { step: "lint", reads: ["src"], milliseconds: 500 },
    Trace { step: "build", reads: ["src"], writes: ["app"], milliseconds: 300 },
    Trace { step: "test", reads: ["app"], milliseconds: 400 },
    Trace { step: "deploy", reads: ["app"], milliseconds: 100 },
  ]

  rewiring = stepaudit.rewire(steps, traces)
  Console.print("{rewiring}")
  Console.print("{stepaudit.audit(rewiring.steps, traces)}")
}
```
```text
Dependencies to drop:
  build needs lint
Dependencies to add:
  deploy needs lint
As declared: 1300 ms (lint, build, test, deploy)
Rewired: 800 ms (build, test, deploy)
Nothing to report.
```
**The changes go together, in place of the audit's advice.** A drop may only be safe once the additions are made, so make them all, and don't mix them with the report's. **Ending a race can make a run longer,** since steps that ran side by side by luck now take turns.

Step b *must wait* for step a in two cases:
- Your dependencies and the audit's additions together put a before b, and one of the two writes, or declares as an output, what the other really read or wrote.
- b is a gate, and your dependencies alone put a before it.

So mark your gates first, or a dependency that passes nothing along is dropped, even if you made it on purpose.

| Field | What's in it |
|-|-|
| `dropped` | The declared dependencies that aren't must-waits. One that is a must-wait stays, even if a chain implies it. |
| `added` | The must-waits that you didn't declare, and that no chain of must-waits through other steps implies. Both lists follow the order of your steps, by the waiting step and then by the one that it needs. |
| `defeats` | The winners that don't win, as in an audit. |
| `steps` | Your steps, in your order, with their new needs and all else as it was. |
| `as_declared`, `as_rewired` | The run time in `milliseconds`, which is the largest sum of times along a chain, as if workers never ran out. `chain` is such a chain, in running order, from a step that needs nothing to one that nothing needs. In a tie, the same input always gives the same one. |
| `has_times` | Whether any trace gave a time. If none did, the run times aren't printed. |

A trace's `milliseconds` is optional, and is a whole number from 0 up. `Milliseconds.of(n)` checks one that comes from outside. Of several for one step the longest counts, and a step with none counts as 0. Times change nothing in an audit.

`rewire` fails with an `InputError` wherever `audit` does. It fails with a `ConflictError`, which has the first conflict's `reader` and `resource`, if the audit would find any, since rewiring would make a wrong order permanent.

## Winners
Of two writers that race, the one that was traced last is meant to go last. To choose for yourself, give `audit` or `rewire` a map of `winners`, from each resource to the step whose version you want.

```stet
import local/stepaudit { Step, Trace }

fn main() {
  steps = [
    Step { name: "site", outputs: ["cfg"] },
    Step { name: "defaults", outputs: ["cfg"] },
  ]

  traces = [
    Trace { step: "site", writes: ["cfg"] },
    Trace { step: "defaults", writes: ["cfg"] },
  ]

  var winners = Map<Text, Text>()
  winners["cfg"] = "site"
  Console.print("{stepaudit.audit(steps, traces, winners: winners)}")
}
```
```text
Races:
  site may run before defaults, and lose its write to cfg
Dependencies to add:
  site needs defaults
```
Whatever the traces' order:
- Another writer of the resource that races with the winner is meant to go before it.
- A step that reads the resource without writing it, and races with the winner, is meant to go after it. That doesn't apply to a source, whose reader may want what was there before the run.

Where that leaves a choice, the traces' order decides. The races, hazards, example orders, additions and rewiring all follow suit. Winners change no mismatch, nor which reads are conflicts.

**No winner puts a step before a writer of something that it reads,** if it would have followed that writer with none named. A trace can't show which writer deletes a file, so every traced read counts, even an undeclared one, a read of a source, or an edit in place. **But a winner can still change which version a step reads,** since it can reorder the writers before that step, or put another one there.

**A winner can't always have its way.**
- Your dependencies come first. If they put another writer after the winner, the two don't race, and they stay in that order.
- It gives way where obeying would break the rule above, or need a cycle, but only in those races. If link wins app, and strip would edit app after link with no winner named, it still does.
- Where winners clash, as when two steps each win a file that both write, the traces' order decides.

So both answers have `defeats`, which lists each other writer that your dependencies and the audit's additions put after a winner:

    Winners that don't win:
      site should win cfg, but defaults writes it later

A writer that both reads the resource and declares it as an input only edits it, and isn't listed. The entries follow the order of your winners, and then of your steps. Nothing is refused for one, and they change no advice.

**A winner can lose to an unneeded dependency.** Remove that dependency, and ask again before you add anything or rewire, or an addition will keep the wrong order for good.

A winner is refused with the `InputError` `:undeclared_winner` if it isn't a declared step, or `:winner_did_not_write` if none of its traces writes the resource. Each has the `step` and the `resource`.

## Where to cut a conflict
A conflict's cycle often rests on a dependency that was declared for no reason. `conflict.idle_links()` gives the declared dependencies in its cycle along which nothing passes, in the cycle's order. Nothing passes if neither of the two steps writes, or declares as an output, what the other really read or wrote. If there are any, the conflict's line ends with them:

    a reads x, but can't wait for c: c needs b needs a (nothing passes along: c needs b)

This shows where to look. It doesn't promise that a cut is safe, since the link may be part of a chain that other steps rely on. Nor does it promise that a cut is enough, since another chain may close the cycle too. So audit again after you cut. The list doesn't change what's called unneeded.

## How it decides
- **A reader goes after a writer of what it reads,** however the traces are ordered. Where that leaves a choice, as between two writers, your winners decide, and then the traces' order. A trace doesn't say when its step ran, so if their order is wrong, so is that choice.
- **Any writer counts as a producer.** Beware that a trace can't tell a step that deletes or empties a file from one that makes it. So a reader that's traced too early may be put between `clean` and `make`, or between `link` and `strip`, and one that's declared there isn't reported. Tracing a run that worked avoids that advice, though a winner can still change which version a step reads.
- **A reader that's declared before every writer is a conflict,** unless the resource is a source. The audit can't tell a dependency that points the wrong way from a file that's read and then rewritten on purpose, so list such a file in `sources`.
- **A step that reads and writes an undeclared input is taken to read back its own write.** It gets no producer, and the traces' order decides its races, even if it really edits the file in place. If another step writes the file too, the read is reported as undeclared.
- **A record that leaves out a step is refused,** so you can't audit part of a run. Treating the step as idle would call its dependencies unneeded on no evidence. Give an empty trace to a step that touched nothing.
- **A dependency isn't kept for an order that it only gives an unwritten output together with an addition.** Say that b needs a for no reason, and c reads both b's output and what a declares but didn't write. The audit adds "c needs b" and calls "b needs a" unneeded, which leaves c and a unordered, as they were declared.
- **A conflict keeps its whole cycle, and prints it whole,** however long it is. See Size for what that can cost.

## What to give it
- **Trace a full, clean run.** A step that a cache let off keeps the dependencies that its declared outputs call for. But an output that wasn't written makes no race, conflict or addition, and an input that wasn't read counts for nothing. So a missing dependency can go unseen, and the step's own needs can look unneeded, or be dropped by a rewiring. Several traces of one step are merged.
- **List the traces in the order that the steps ran,** if you know it. Between two writers, only that order says which should win, unless you name a winner.
- **Spell each resource one way.** Names are compared exactly, so `./a` isn't `a`, and a folder doesn't stand for its files.
- **Declare a file that a step edits in place as one of its inputs.** A trace can't tell that from reading back its own write.
- **Name what exists before the run and is also rewritten,** as in `audit(steps, traces, sources: ["main.c"])`. Otherwise its readers are taken to need its writer.

## What's proved
The rules use these words:
- A *legal order* runs every step once, and obeys every declared dependency.
- Two steps *contend* if one writes what the other reads or writes.
- They *share* something if one writes, or declares as an output, what the other reads or writes.
- A read *needs a producer* if another step writes the resource, and it isn't a source. A step that also writes the resource only needs one if it declares it as an input, and some writer makes it without reading it as an input.

**Any writer counts as a producer,** even one that deletes the file. So it isn't proved that a reader sees the version that it saw in the traced run, or that the same step writes last. The advice can change both.

These hold of every report that `audit` returns, in terms of the steps and traces that you gave it:
- **Mismatches.** Every difference between a step's declaration and its traces is reported, and nothing else. Reading back what only that step can have made isn't one.
- **Races.** Two steps that a chain of dependencies orders, however long it is, are never reported as racing. Two that contend and may run in either order are always reported, as a race, or as a conflict over a resource that one reads and the other writes. A race lists exactly its hazards, and has at least one.
- **Example orders.** Each is legal. For a race, it runs `second` just before `first`. For a conflict, it runs `reader` before `producer`, and before every other writer.
- **Additions.** Each joins the two steps of a race, and together with the declared dependencies they have no cycle. Once they're made, each race's `first` runs before its `second`, no two steps that contend can run in either order, and every read that needs a producer follows one, unless it's a conflict. All that still holds if you remove the unneeded dependencies too.
- **Unneeded dependencies.** Each is one that you declared. If you remove them all and add nothing, any two steps that share something, and that a chain ordered, stay in that order, and a gate still waits for everything that it did.
- **Conflicts.** Each is a read that needs a producer, and no legal order gives it one without taking one from a read that isn't a conflict. That's still so once you remove the unneeded dependencies. It doesn't make them the fewest possible. `idle_links()` gives exactly the declared dependencies in `cycle` whose two steps share nothing, in the cycle's order.
- **Winners.** If your dependencies and the additions put a step after a writer of something that it reads with no winner named, they do so with any winners. A winner only gives way in a race that no legal order turns round without breaking that rule, or turning another race against a winner. This only covers steps that race, so it doesn't promise that a winner writes last.
- **Defeats.** They're exactly the other writers that your dependencies and the additions put after a winner, apart from those that read the resource as a declared input.
- **Refusals.** A step that's declared twice or has no trace, a name that isn't declared, or a winner that didn't write its resource, is always refused. A winner is only blamed if the steps' and traces' names all match. Any other refusal is a `:declared_cycle`. Each refusal names a real fault, so a sound pipeline is never refused. That a declared cycle is real is checked on every call.

These hold of `rewire`, where the additions are those that `audit` gives for the same input:
- **Waits.** In the rewired steps, one waits for another exactly when it must, or a chain of must-waits joins them. Each of their dependencies is a must-wait, and no declared must-wait is dropped.
- **Order.** The rewired steps have no cycle, no two steps that contend can run in either order, and every read that needs a producer follows one. A gate still waits for everything that it did, and steps that share something keep their declared order.
- **Changes.** The steps keep their order, and only their needs change. `dropped` and `added` have exactly the dependencies that went and came.
- **Defeats.** They're those of the audit.
- **Run times.** Each is the time of its chain, which is real and goes from end to end, and no chain takes longer. The rewired steps are never slower than yours with just the additions.
- **Refusals.** Names that don't match and bad winners are always refused, and each `InputError` names a real fault. What `audit` accepts is refused exactly when it has a conflict.

The claims are at the top of `audit`, `winners_only_turn_safe_races` and `rewire`, and src/rules.stet, src/terms.stet, src/declarations.stet and src/timing.stet spell them out.

**Checked on every call.** The proofs cover calls that return, and rely on what Stet's own packages claim. Its graph package claims nothing of its sort or its search. So the audit checks that the sort gave each step once, after its needs, or else a real cycle, and that the search for a conflict's cycle ended at a writer, and would panic otherwise. It also checks that each conflict is forced before it drops any dependency. Indexes and lookups are checked at run time too. The order that the audit plans is proved legal, and needs no check.

**Only tested,** by examples, and against a plain model on generated pipelines:
- Every call ends, and none panics.
- No unneeded dependency is overlooked: each one that's left is needed. No addition is implied by the others and the dependencies that are left.
- A conflict's `cycle` is real, and removing the unneeded dependencies leaves such a chain to each writer, and to each step that had one and declares the resource as an output.
- No finding is listed twice.
- If the traces are in the order of a run that worked and suits the winners, the advice keeps that order. Otherwise a race only goes against it for a winner, to give a reader a producer, to keep a reader after a writer that it follows with no winner named, or because the advice puts another step between the two.
- How a report prints, including the links that a conflict's line ends with, and `is_clean`.
- Gates change no mismatch, race or conflict, and times change nothing in an audit.
- The traces' order decides which of two clashing winners gives way. The order of the winners, or of the files in a trace, changes no advice.
- Winners that turn no race change no advice, and no winner changes which reads are conflicts.
- The order of the defeats.
- A declared cycle is refused before a bad winner.
- A rewiring adds no dependency that a chain implies, lists its changes once each and in order, and leaves nothing more to rewire. A `ConflictError` names the audit's first conflict.
- How a rewiring prints, and `has_times`.

## Size
A chain of 10,000 steps with a million reads takes about half a second, and the other shapes in test/large.stet take up to eight. A build with 200,000 dependencies, half of them stale, takes about a second. One that writes a million files, and whose winners turn or lose thousands of races, takes about two. Memory grows with the square of the number of steps, and is at most about 500 MB in those runs. Each racing pair is listed, so 1,000 unordered writers of one file make 499,500 races, though only 999 additions.

A rewiring of those shapes takes no longer than an audit, give or take a fraction of a second, and often far less. An audit does none of a rewiring's work.

Some shapes of 10,000 steps cost much more:
- With a million reads, traces in no useful order and a conflict near the start, an audit takes about 15 seconds.
- A gate makes each link before it worth checking. With one at the end, an audit of a million dependencies that pass nothing along takes about 5 seconds.
- So does a conflict whose writer isn't declared to wait for its reader. With 1,000 of those ahead of 190,000 stale dependencies, an audit takes about 10 seconds.
- A rewiring can add a dependency for each pair of steps. If 5,000 gates wait for 5,000 steps through one that isn't a gate, it adds 25 million, in about 10 seconds and 4 GB. Making that one a gate avoids it.
- Each conflict holds its whole cycle. If every step of one chain reads a file that the last step rewrites, that's 2 GB, and as much again for each such file. Listing the files in `sources` avoids it.
