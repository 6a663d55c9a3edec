# Notes

## Open questions
- **Should a dependency stay if it orders an unwritten output and its user only together with an addition?** Say that b needs a for no reason, c reads b's output without needing it, and c also reads what a declares but didn't write. We add "c needs b" and call "b needs a" unneeded, as we would if a had written. But an unwritten output gets no addition, so c and a are left unordered, as they were declared. Keeping the dependency would order them, by luck.
- **Which of two racing steps is meant to go first?** The spec's record has no times. We put a reader after a writer of what it reads, however the record is ordered. Where that leaves a choice, as between two writers, the record's order decides.
- **Is it a fault when a reader is declared to run before every writer of what it reads?** It may be a dependency that points the wrong way, or a file that's read and then rewritten on purpose. We report a conflict, unless the caller lists the resource as a source.
- **What about a step that the record leaves out?** We refuse the record. Treating the step as idle would call its dependencies unneeded on no evidence.
- **Which of several writers is a reader's producer?** We accept any of them. So with clean, use and make declared in that order, where clean and make both write what use reads, nothing is reported. And an unordered reader that's traced before both is put between them. The alternative is to wait for every writer, which would report conflicts wherever a scratch file is reused.
- **Does a step that reads and writes an undeclared input need a producer?** We assume that it read back its own write, so the record's order decides its races. If another step writes the resource, the read is reported as undeclared, and declaring it gets it a producer. The alternative would report a conflict for each step that checks its own output before another overwrites it.
- **Should a dependency that causes a conflict be called unneeded, if nothing flows along it?** We keep it, and show it in the conflict's cycle. Listing it would point at the cure, but removing it leaves a new race, against rule 6.
- **May a conflict's `cycle` be built on request, and shortened in print?** Each is stored whole, which takes gigabytes for thousands of conflicts on a chain of thousands of steps. A method in place of the field would end that, but break the programs that use it.

## Rules that always hold
1. Steps that I've already ordered, through any chain of dependencies, are never reported as racing.
2. No race is missed: if two steps may run in either order, and one writes what the other touches, I'm told.
3. Each example order runs every step once, obeys all my dependencies, and reverses the two steps in question.
4. Adding the suggested dependencies never gives me a cycle.
5. Once I've added them, no race is left, and every reader follows a producer, unless I was told of a conflict. I'm only told of one when no legal order avoids them all.
6. Removing the dependencies that are called unneeded, even all at once, never gives me a new race, whether or not I've made the additions.
7. Every read of something that a step didn't declare, and didn't make itself, is reported.
8. If my dependencies order two steps, and one writes or declares as an output what the other really read or wrote, they stay in that order once I remove all the unneeded dependencies.

## Other rules
- A step with several traces takes its place in the record's order from the first of them.
- A step's read of its own output isn't undeclared, unless the resource is a source or another step writes it too.
- A read that's a conflict isn't also listed as a race's hazard.
- Of steps that feed each other in a cycle, the conflict falls on a reader that comes before its producer in the traces, once those are put in a legal order.
- Where several chains give the same needed order, one is kept, and the others are called unneeded.
- A dependency is never called unneeded if one of its two steps writes or declares as an output what the other touches, even if a chain implies it.
- A dependency that only the additions make unneeded isn't listed until the next audit.
- The additions never rely on an unneeded dependency, so one may look redundant until those are removed.
- A dependency is needed if it's a link in the only chain of causes from a conflict's reader to one of the writers, or to a step that declares the resource as an output. A cause is a declared dependency, or a reader's wait for its producer. We keep it rather than hide it behind an addition that does the same harm.
- A conflict's cycle may go through an unneeded dependency, but then another chain still joins its two steps.
