# stepaudit
A build or a data pipeline often works only because one step happens to finish before another. This Stet package compares what the steps really read and wrote with what they declared. It finds the dependencies that are missing, and the declared ones that only waste time. It runs nothing and opens no files, so you supply the record of a run.

## Audit a pipeline
Add the package with `stet add DIR local/stepaudit`, where DIR is this folder. Then give `audit` two lists:
- A `Step` is what you declared. It has a name, the steps that it `needs` to finish first, and its `inputs` and `outputs`. Each of its needs is a *dependency*.
- A `Trace` is what one step really read and wrote.

A *resource* is anything that a step reads or writes, such as a file or a table.

```stet
import local/stepaudit { Step, Trace }

fn main() {
  steps = [
    Step { name: "generate", outputs: ["api.h"] },
    Step { name: "compile", inputs: ["main.c"], outputs: ["app"] },
    Step { name: "docs", needs: ["compile"], outputs: ["guide.html"] },
  ]

  traces = [
    Trace { step: "generate", writes: ["api.h"] },
    Trace { step: "compile", reads: ["main.c", "api.h"], writes: ["app"] },
    Trace { step: "docs", writes: ["guide.html"] },
  ]

  report = stepaudit.audit(steps, traces)
  Console.print("{report}")
  for race in report.races { Console.print("Try: {race.example_order().join(", ")}") }
}
```
```text
Declarations that don't match:
  compile read api.h, which isn't one of its inputs
Races:
  compile may run before generate, and read api.h too early
Dependencies to add:
  compile needs generate
Dependencies that no access needed:
  docs needs compile
Try: compile, generate, docs
```
Here compile and generate *race*: no chain of dependencies orders them, and one writes what the other touches. The last line would expose that. It's a *legal order*, which runs every step once and obeys every declared dependency. There's a larger example in demo/main.stet.

## What traces to give it
- **Trace a full, clean run that worked.** The audit only knows what the traces show, so a step that a cache let off can mislead it (see Limits).
- **Give every step a trace,** even an empty one if it touched nothing. You can't audit part of a run, since a missing step's dependencies would look useless on no evidence. Several traces of one step are merged.
- **List the traces in the order that the steps ran,** if you know it. Where either of two steps could go first, as with two writers of one file, the advice follows that order. If the order is wrong, so is the advice.
- **Spell each resource one way.** Names are compared exactly, so `./a` isn't `a`, and a folder doesn't stand for its files.
- **Leave out a log that every step writes,** since it would order every step.
- **Declare a file that a step edits in place as one of its inputs.** A trace can't tell an edit from a step that reads back its own write.
- **Name your sources.** A *source* is a resource that exists before the run. If a step also rewrites it, list it, as in `audit(steps, traces, sources: ["main.c"])`. Otherwise its readers are taken to need its writer.

## Read the report
A *producer* is a step that writes a resource before it's read. A read needs one if another step writes the resource and it isn't a source, though Limits has an exception for a step that writes it too. The advice puts a reader after a producer, however the traces are ordered. A *conflict* is a read that can't have one, because waiting for any of the writers would close a cycle.

Two steps *share* something if one writes, or declares as an output, what the other really read or wrote.

| Field | What it lists |
|-|-|
| `mismatches` | These are the differences between a step's declaration and its traces. Each has a `step`, a `resource` and a `kind`, which is `:undeclared_read`, `:undeclared_write`, `:unread_input` or `:unwritten_output`. A step may read back its own write without declaring it, unless the resource is a source or another step writes it too. |
| `races` | In each race, `first` is meant to run before `second`. Its `hazards` say what goes wrong otherwise, and each is an `:early_read`, `:competing_writes` or `:early_overwrite` of a resource. `example_order()` runs `second` just before `first`. |
| `additions` | These are the dependencies to add, which together end every race. Each has a `step` and what it `needs`. |
| `conflicts` | Each has a `reader`, a `resource`, a `producer`, and the `cycle` that waiting would close. Each step in that is declared to need the next, or reads what the next produces. `example_order()` runs the reader before all the writers. |
| `unneeded` | These are the declared dependencies that nothing relies on, even as a link in a chain between steps that share something. You can remove them all, before or after you make the additions. |
| `defeats` | This is empty unless you choose which writer should go last (see Winners). |

`report.is_clean()` says that all of them are empty. `audit` fails with an `InputError` if a step is declared twice or has no trace, if a need or a trace names an unknown step, or if the declared dependencies have a cycle.

### Where to cut a conflict
A conflict's cycle often rests on a dependency that was declared for no reason. `conflict.idle_links()` gives the declared dependencies in the cycle whose two steps share nothing, in the cycle's order. If there are any, the conflict's line ends with them:

    a reads x, but can't wait for c: c needs b needs a (nothing passes along: c needs b)

This only shows where to look, and doesn't change what's called unneeded. Other steps may rely on the link, or another chain may close the cycle too, so audit again after you cut.

## Gates
Some dependencies are there on purpose, though their steps share nothing, such as one that holds back deploy until lint has passed. Mark the step that's held back as a *gate*, as in `Step { name: "deploy", needs: ["lint"], is_gate: true }`. A gate keeps waiting for every step that your dependencies put before it, through any chain.

A gate doesn't hold back the steps that need it, unless they're gates too. **So marking an approval step as a gate holds nothing back. Mark the step that waits for it.**

## Rewiring
An audit only asks whether a dependency can be removed. In a pipeline that began as a script, each may be a link in a chain that's needed, though most steps could run side by side. `rewire` takes the same arguments as `audit`, and makes each step wait for just what it must. Step b *must wait* for step a in two cases:
- They share something, and your dependencies and the audit's additions together put a before b.
- b is a gate, and your dependencies alone put a before it.

So mark your gates first, or a dependency that you made on purpose may be dropped.

```stet
import local/stepaudit { Step, Trace }

fn main() {
  steps = [
    Step { name: "lint", inputs: ["src"] },
    Step { name: "build", needs: ["lint"], inputs: ["src"], outputs: ["app"] },
    Step { name: "test", needs: ["build"], inputs: ["app"] },
    Step { name: "deploy", needs: ["test"], inputs: ["app"], is_gate: true },
  ]

  traces = [
    Trace { step: "lint", reads: ["src"], milliseconds: 500 },
    Trace { step: "build", reads: ["src"], writes: ["app"], milliseconds: 300 },
    Trace { step: "test", reads: ["app"], milliseconds: 400 },
    Trace { step: "deploy", reads: ["app"], milliseconds: 100 },
  ]

  rewiring = stepaudit.rewire(steps, traces)
  Console.print("{rewiring}")
  Console.print("{stepaudit.audit(rewiring.steps, traces)}")
}
```
```text
Dependencies to drop:
  build needs lint
Dependencies to add:
  deploy needs lint
As declared: 1300 ms (lint, build, test, deploy)
Rewired: 800 ms (build, test, deploy)
Nothing to report.
```
**Make all the changes together, in place of the audit's advice,** since a drop may only be safe once the new dependencies are there. Ending a race can make a run longer, because steps that ran side by side by luck now take turns.

| Field | What it has |
|-|-|
| `dropped` | These are the declared dependencies that aren't must-waits. One that is a must-wait stays, even if a chain implies it. |
| `added` | These are the must-waits that you didn't declare, and that no chain of others implies. Both lists follow the order of your steps, by the waiting step and then by the one that it needs. |
| `defeats` | These are the same as the audit's. |
| `steps` | These are your steps, in your order, with their new needs and all else as it was. |
| `as_declared`, `as_rewired` | Each has a run time in `milliseconds`, which is the largest sum of times along a chain, as if workers never ran out. `chain` is such a chain, in running order, from a step that needs nothing to one that nothing needs. In a tie, the same input always gives the same one. |
| `has_times` | This says whether any trace gave a time. If none did, the run times aren't printed. |

A trace's `milliseconds` is optional, and is a whole number from 0 up. `Milliseconds.of(n)` checks one that comes from outside. Of several for one step the longest counts, and a step with none counts as 0.

`rewire` fails with an `InputError` wherever `audit` does. It also refuses a pipeline with a conflict, since rewiring would make a wrong order permanent. That `ConflictError` has the first conflict's `reader` and `resource`.

## Winners
A resource's *winner* is the step whose version of it you want. If two writers race, and you don't want the traces' order to choose between them, give `audit` or `rewire` a map of `winners`.

```stet
import local/stepaudit { Step, Trace }

fn main() {
  steps = [
    Step { name: "site", outputs: ["cfg"] },
    Step { name: "defaults", outputs: ["cfg"] },
  ]

  traces = [
    Trace { step: "site", writes: ["cfg"] },
    Trace { step: "defaults", writes: ["cfg"] },
  ]

  var winners = Map<Text, Text>()
  winners["cfg"] = "site"
  Console.print("{stepaudit.audit(steps, traces, winners: winners)}")
}
```
```text
Races:
  site may run before defaults, and lose its write to cfg
Dependencies to add:
  site needs defaults
```
Another writer that races with the winner is put before it. A step that only reads the resource, and races with the winner, is put after it. That doesn't apply to a source, whose reader may want what was there before the run.

A winner can't always have its way:
- Your dependencies come first. If they put another writer after the winner, the two don't race, and they stay in that order.
- No winner puts a step before a writer of something that it reads, if it would have followed that writer with none named. Every traced read counts, even an undeclared one, a read of a source, or an edit in place. So if strip would edit app after link, it still does when link wins app.
- A winner gives way in a race where obeying it would need a cycle.
- Where winners clash, as when two steps each win a file that both write, the traces' order decides.

A *defeat* is another writer that your dependencies and the audit's additions put after a winner. Each has a `resource`, a `winner` and a `later_writer`:

    Winners that don't win:
      site should win cfg, but defaults writes it later

A writer that both reads the resource and declares it as an input only edits it, and isn't listed. The defeats follow the order of your winners, and then of your steps. Nothing is refused for one, and they change no advice.

**A winner can lose to an unneeded dependency.** Remove that dependency, and ask again before you add anything or rewire, or an addition will keep the wrong order for good.

If the rest of the input is sound, a winner is refused with the `InputError` `:undeclared_winner` if it isn't a declared step, or `:winner_did_not_write` if none of its traces writes the resource. Each has the `step` and the `resource`.

## What's proved
These hold of every report that `audit` returns, in terms of the steps and traces that you gave it:
- **Mismatches.** Every mismatch is reported, and nothing else.
- **Races.** Two steps that any chain of dependencies orders are never reported as racing. If two steps may run in either order, and one writes what the other touches, they're reported as a race, or as a conflict over a resource that one reads and the other writes. A race lists exactly its hazards, and has at least one.
- **Example orders.** Each is legal, and reverses its steps as described above.
- **Additions.** Each joins the two steps of a race, and they make no cycle with your dependencies. Once they're made, each race's `first` runs before its `second`, no two steps race, and every read that needs a producer follows one, unless it's a conflict. All that still holds if you remove the unneeded dependencies too.
- **Unneeded dependencies.** Each is one that you declared. If you remove them all and add nothing, steps that share something keep their declared order, and a gate still waits for everything that it did.
- **Conflicts.** Each is a read that needs a producer, and is *forced*: no legal order gives it one without taking one from a read that isn't a conflict. That's still so once you remove the unneeded dependencies, though it doesn't make the conflicts the fewest possible. `idle_links()` gives exactly the links described above, in order.
- **Winners.** A step that follows a writer of something that it reads with no winner named does so with any winners. A winner only gives way in a race that no legal order turns round without breaking that rule, or turning another race against a winner. Every defeat is listed, and nothing else.
- **Refusals.** A step that's declared twice or has no trace, a name that isn't declared, or a winner that didn't write its resource, is always refused. A winner is only blamed if the other names all match. Any other refusal is a `:declared_cycle`. Each names a real fault, so a sound pipeline is never refused.

These hold of `rewire`:
- **Waits.** One rewired step waits for another exactly when it must, or a chain of must-waits joins them. Each rewired dependency is a must-wait, and no declared must-wait is dropped.
- **Order.** The rewired steps have no cycle and no race, and every read that needs a producer follows one. A gate still waits for everything that it did, and steps that share something keep their declared order.
- **Changes.** Only the steps' needs change. `dropped` and `added` have exactly the dependencies that went and came, and the defeats are the audit's.
- **Run times.** Each is the time of its chain, which is real and goes from end to end, and no chain takes longer. The rewired steps are never slower than yours with just the audit's additions.
- **Refusals.** Names that don't match and bad winners are always refused, and each `InputError` names a real fault. What `audit` accepts is refused exactly when it has a conflict.

The proofs cover calls that return, and rely on what Stet's own packages claim. The claims are at the top of `audit`, `winners_only_turn_safe_races` and `rewire` in stepaudit.stet, and src/rules.stet, src/terms.stet, src/declarations.stet and src/timing.stet spell them out.

### What's checked on every call
Stet's graph package claims nothing of its sort or its search. So the package checks that the sort gave each step once, after its needs, or else a declared cycle that's real, and that the search for a conflict's cycle ended at a writer. An audit also checks that each conflict is forced before it drops any dependency. Indexes and lookups are checked too. A check that failed would panic.

### What's only tested
These are tested by examples, and against a plain model on generated pipelines:
- Every call ends, none panics, and no finding is listed twice.
- No unneeded dependency is overlooked. No addition is implied by the others and the dependencies that are left.
- A conflict's `cycle` is real. Removing the unneeded dependencies leaves such a chain to each writer, and to each step that had one and declares the resource as an output.
- If the traces are in the order of a run that worked and suits the winners, the advice keeps that order. Otherwise a race only goes against it for a winner, to give a reader a producer, to keep a reader after a writer that it follows with no winner named, or because the advice puts another step between the two.
- Gates change no mismatch, race or conflict, nor a conflict's idle links. Times change nothing in an audit.
- Winners change no mismatch, nor which reads are conflicts, and winners that turn no race change no advice.
- The traces' order decides which of two clashing winners gives way. The order of the winners, or of the files in a trace, changes no advice.
- The defeats are in order, and a declared cycle is refused before a bad winner.
- A rewiring adds no dependency that a chain implies, lists its changes once each and in order, and leaves nothing more to rewire. A `ConflictError` names the audit's first conflict.
- Reports and rewirings print as shown, and `is_clean()` and `has_times` are right.

## Limits
- **Any writer counts as a producer.** A trace can't tell a step that deletes or empties a file from one that makes it. So a reader that's traced too early may be put between `clean` and `make`, or between `link` and `strip`, and one that's declared there isn't reported. Tracing a run that worked avoids that advice.
- **The advice can change which version a step reads, and which step writes last.** Even after a run that worked, a winner can reorder the writers before a reader, or put another one there.
- **A step that a cache let off shows too little.** It keeps the dependencies that its declared outputs call for. But an output that wasn't written makes no race, conflict or addition, and an input that wasn't read counts for nothing. So a missing dependency can go unseen, and the step's own needs can look unneeded, or be dropped by a rewiring.
- **Two writers that a cache let off can lose their order.** Neither touched the file, so they share nothing, even if a third step read it.
- **A dependency isn't kept for an order that it only gives an unwritten output together with an addition.** Say that b needs a for no reason, and c reads both b's output and what a declares but didn't write. The audit adds "c needs b" and calls "b needs a" unneeded, which leaves c and a unordered, as they were declared.
- **A step's first trace gives its place** in the traces' order, even if a retry did the write. Name it as the winner if its version should stay.
- **In rare cases the traces' order doesn't settle a free choice,** and a winner among unrelated steps can sway it.
- **A reader that's declared before every writer is a conflict,** unless the resource is a source. The audit can't tell a dependency that points the wrong way from a file that's read and then rewritten on purpose.
- **A step that reads and writes a resource may get no producer.** It only needs one if it declares the resource as an input, and some writer makes it without reading it as an input. Otherwise the traces' order decides its races, even if it really edits the file in place.

### Size
A chain of 10,000 steps with a million reads takes about half a second, and the other shapes in test/large.stet take up to eight. A build with 200,000 dependencies, half of them unneeded, takes about a second. One that writes a million files, and whose winners turn or lose thousands of races, takes about two. Memory grows with the square of the number of steps, and is at most about 500 MB in those runs. Each racing pair is listed, so 1,000 unordered writers of one file make 499,500 races, though only 999 additions.

A rewiring of those shapes takes no longer than an audit, give or take a fraction of a second, and often far less. An audit does none of a rewiring's work.

Some shapes of 10,000 steps cost much more:
- With a million reads, traces in no useful order and a conflict near the start, an audit takes about 15 seconds.
- A gate makes each link before it worth checking. With one at the end, an audit of a million dependencies whose steps share nothing takes about 5 seconds.
- A conflict whose writer isn't declared to wait for its reader has the same effect. With 1,000 of those ahead of 190,000 dependencies whose steps share nothing, an audit takes about 10 seconds.
- A rewiring can add a dependency for each pair of steps. If 5,000 gates wait for 5,000 steps through one that isn't a gate, it adds 25 million, in about 10 seconds and 4 GB. Making that one a gate avoids it.
- Each conflict keeps and prints its whole cycle, however long it is. If every step of one chain reads a file that the last step rewrites, that's 2 GB, and as much again for each such file. Listing the files in `sources` avoids it.
