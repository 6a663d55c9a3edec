# Notes

## Open questions
None.

## Rules that always hold
Two steps *share* something if one writes, or declares as an output, what the other really read or wrote. README.md explains the other words.

1. Steps that I've already ordered, through any chain of dependencies, are never reported as racing.
2. No race is missed: if two steps may run in either order, and one writes what the other touches, I'm told.
3. Every read of something that a step didn't declare, and didn't make itself, is reported.
4. Each example order runs every step once, obeys all my dependencies, and reverses the two steps in question.
5. Adding the suggested dependencies never gives me a cycle. It leaves no race, and every reader follows a producer, unless I was told of a conflict. I'm only told of one when no legal order avoids them all.
6. I can remove the dependencies that are called unneeded, even all at once, whether or not I've made the additions. That gives me no new race, steps that share something stay in the order that my dependencies gave them, and a gate still waits for everything that it did. Every conflict stays forced: no legal order gives its read a producer without taking one from a read that isn't a conflict.
7. A conflict points at exactly those links of its cycle that I declared and whose two steps share nothing.
8. In the rewired pipeline, one step waits for another exactly when it must, or a chain of must-waits joins them. So it has no cycle and no race, a gate still waits for everything that it did, and it's never slower than mine with just the additions. Step b must wait for step a in two cases:
   - They share something, and my dependencies and the audit's additions together put a before b.
   - b is a gate, and my dependencies alone put a before it.
9. Naming winners never puts a step before a writer of something that it reads, if it would have followed that writer with none named. Every traced read counts, even an undeclared one, a read of a source, or an edit in place.
10. Another writer that races with a resource's winner goes before it. A step that only reads the resource, and races with the winner, goes after it, unless the resource is a source. A race only goes against that if no legal order turns it round without breaking rule 9, or turning another race against a winner.
11. If the advice leaves a step to overwrite my winner's version, other than by a declared edit, both answers tell me.

## Other rules
- A read that's a conflict isn't also listed as a race's hazard.
- Of steps that feed each other in a cycle, the conflict falls on a reader that comes before its producer in the traces, once those are put in a legal order.
- A conflict shows one cycle, which is a shortest one, and only points at that cycle's links.
- A conflict's cycle may go through an unneeded dependency, but then another chain still joins its two steps.
- Where several chains give the same needed order, one is kept, and the others are called unneeded.
- A dependency is never called unneeded if its two steps share something, or if its waiting step is a gate, even if a chain implies it.
- A dependency is needed if it's a link in the only chain of causes from a conflict's reader to one of the writers, or to a step that declares the resource as an output. A cause is a declared dependency, or a reader's wait for its producer. We keep it rather than hide it behind an addition that does the same harm.
- A dependency that only the additions make unneeded isn't listed until the next audit.
- The additions rely on just the dependencies that are kept. So one may look redundant until the unneeded ones are removed, and a gate can spare one.
- A rewired step lists the needs that it keeps as I wrote them, repeats included, and then the added ones. A repeated need that's dropped is listed once.
- A time of 0 counts as giving a time, so the run times are printed.
- A run time is exact, even if it's too large for an Int.
- Where winners clash, a race that goes a winner's way with no winner named stays so. The other races are turned a step at a time, beginning with the resource that was touched first, and then with the winner that was traced first.
- Of several bad winners, the refusal names the first that I gave. A rewiring refuses a bad winner before a conflict.
- A step that declares a winner's resource as an output, but didn't write it, isn't listed as writing it later.
