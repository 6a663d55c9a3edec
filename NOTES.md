# Notes

## Open questions
- **Which of two racing steps is meant to go first?** The spec's record has no times. We put a reader after a writer of what it reads, however the record is ordered. Where that leaves a choice, as between two writers, the record's order decides.
- **Is it a fault when a reader is declared to run before every writer of what it reads?** It may be a dependency that points the wrong way, or a file that's read and then rewritten on purpose. We report a conflict, unless the caller lists the resource as a source.
- **What about a step that the record leaves out?** We refuse the record. Treating the step as idle would call its dependencies unneeded on no evidence.

## Rules that always hold
1. Steps that I've already ordered, through any chain of dependencies, are never reported as racing.
2. No race is missed: if two steps may run in either order, and one writes what the other touches, I'm told.
3. Each example order runs every step once, obeys all my dependencies, and reverses the two steps in question.
4. Adding the suggested dependencies never gives me a cycle.
5. Once I've added them, no race is left, and every reader follows a producer, unless I was told of a conflict. I'm only told of one when no legal order avoids them all.
6. Removing the dependencies that are called unneeded, even all at once, never gives me a new race, whether or not I've made the additions.
7. Every read of something that a step didn't declare, and didn't make itself, is reported.

## Other rules
- A resource that no step wrote is taken to come from outside, even if a step declares it as an output.
- A step's read of its own output isn't undeclared, unless the resource is a source or another step writes it too.
- A read that's a conflict isn't also listed as a race's hazard.
- Of steps that feed each other in a cycle, the conflict falls on a reader that comes before its producer in the traces, once those are put in a legal order.
- Where several chains give the same needed order, one is kept, and the others are called unneeded.
- A dependency is never called unneeded if one of its two steps writes what the other touches, even if a chain implies it.
- The additions never rely on an unneeded dependency, so one may look redundant until those are removed.
- A dependency is needed if it's a link in the only chain of causes from a conflict's reader to one of the writers. A cause is a declared dependency, or a reader's wait for its producer. We keep it rather than hide it behind an addition that does the same harm.
- A conflict's cycle may go through an unneeded dependency, but then another chain still joins its two steps.
