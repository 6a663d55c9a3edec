# Notes

## Open questions
None.

## Rules that always hold
1. Steps that I've already ordered, through any chain of dependencies, are never reported as racing.
2. No race is missed: if two steps may run in either order, and one writes what the other touches, I'm told.
3. Each example order runs every step once, obeys all my dependencies, and reverses the two steps in question.
4. Adding the suggested dependencies never gives me a cycle.
5. Once I've added them, no race is left, and every reader follows a producer, unless I was told of a conflict. I'm only told of one when no legal order avoids them all.
6. Removing the dependencies that are called unneeded, even all at once, never gives me a new race, whether or not I've made the additions.
7. Every read of something that a step didn't declare, and didn't make itself, is reported.
8. If my dependencies order two steps, and one writes or declares as an output what the other really read or wrote, they stay in that order once I remove all the unneeded dependencies.
9. A conflict points at exactly those links of its cycle that I declared and along which nothing passes.
10. In the rewired pipeline, one step waits for another exactly when it must, or a chain of must-waits joins them. So it has no cycle and no race, and is never slower than mine with just the additions. Step b must wait for step a in two cases:
    - My dependencies and the audit's additions together put a before b, and one of the two writes, or declares as an output, what the other really read or wrote.
    - b is a gate, and my dependencies alone put a before it.
11. Once I remove the unneeded dependencies, or rewire, a gate still waits for everything that it did.
12. Another writer that races with a resource's winner goes before it. A step that only reads the resource, and races with the winner, goes after it, unless the resource is a source. A race only goes against that if no legal order turns it round without breaking rule 14, or turning another race against a winner.
13. Winners change no mismatch, nor which reads are conflicts.
14. Naming winners never puts a step before a writer of something that it reads, if it would have followed that writer with none named. Every traced read counts, even an undeclared one, a read of a source, or an edit in place.
15. If the advice leaves a step to overwrite my winner's version, other than by a declared edit, both answers tell me.
16. Removing the unneeded dependencies leaves every conflict forced: no legal order gives its read a producer without taking one from a read that isn't a conflict.

## Other rules
- A step with several traces takes its place in the record's order from the first of them.
- A step's read of its own output isn't undeclared, unless the resource is a source or another step writes it too.
- A read that's a conflict isn't also listed as a race's hazard.
- Of steps that feed each other in a cycle, the conflict falls on a reader that comes before its producer in the traces, once those are put in a legal order.
- Where several chains give the same needed order, one is kept, and the others are called unneeded.
- A dependency is never called unneeded if one of its two steps writes or declares as an output what the other touches, or if its waiting step is a gate, even if a chain implies it.
- A dependency that only the additions make unneeded isn't listed until the next audit.
- The additions never rely on an unneeded dependency, so one may look redundant until those are removed.
- A dependency is needed if it's a link in the only chain of causes from a conflict's reader to one of the writers, or to a step that declares the resource as an output. A cause is a declared dependency, or a reader's wait for its producer. We keep it rather than hide it behind an addition that does the same harm.
- A conflict's cycle may go through an unneeded dependency, but then another chain still joins its two steps.
- A conflict only points at the links of the one cycle that it shows, which is a shortest one.
- A gate can spare an addition, since the additions may rely on the dependencies that it keeps.
- A rewired step lists the needs that it keeps as I wrote them, repeats included, and then the added ones. A repeated need that's dropped is listed once.
- A time of 0 counts as giving a time, so the run times are printed.
- A run time is exact, even if it's too large for an Int.
- Where winners clash, the traces' order decides: a race that goes a winner's way with no winner named stays so. The other races are turned a step at a time, beginning with the resource that was touched first, and then with the winner that was traced first. The order in which a trace lists its reads, or its writes, counts for nothing.
- If the winners turn no race, because they needn't or can't, the advice is as if I'd named none.
- Of several bad winners, the refusal names the first that I gave. A rewiring refuses a bad winner before a conflict.
- A step that declares a winner's resource as an output, but didn't write it, isn't listed as writing it later.
