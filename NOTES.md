# Notes

## Open questions
- **Should a dependency stay if it orders an unwritten output and its user only together with an addition?** Say that b needs a for no reason, c reads b's output without needing it, and c also reads what a declares but didn't write. We add "c needs b" and call "b needs a" unneeded, as we would if a had written. But an unwritten output gets no addition, so c and a are left unordered, as they were declared. Keeping the dependency would order them, by luck.

## Rules that always hold
1. Steps that I've already ordered, through any chain of dependencies, are never reported as racing.
2. No race is missed: if two steps may run in either order, and one writes what the other touches, I'm told.
3. Each example order runs every step once, obeys all my dependencies, and reverses the two steps in question.
4. Adding the suggested dependencies never gives me a cycle.
5. Once I've added them, no race is left, and every reader follows a producer, unless I was told of a conflict. I'm only told of one when no legal order avoids them all.
6. Removing the dependencies that are called unneeded, even all at once, never gives me a new race, whether or not I've made the additions.
7. Every read of something that a step didn't declare, and didn't make itself, is reported.
8. If my dependencies order two steps, and one writes or declares as an output what the other really read or wrote, they stay in that order once I remove all the unneeded dependencies.
9. A conflict points at exactly those links of its cycle that I declared and along which nothing passes.

## Other rules
- A step with several traces takes its place in the record's order from the first of them.
- A step's read of its own output isn't undeclared, unless the resource is a source or another step writes it too.
- A read that's a conflict isn't also listed as a race's hazard.
- Of steps that feed each other in a cycle, the conflict falls on a reader that comes before its producer in the traces, once those are put in a legal order.
- Where several chains give the same needed order, one is kept, and the others are called unneeded.
- A dependency is never called unneeded if one of its two steps writes or declares as an output what the other touches, even if a chain implies it.
- A dependency that only the additions make unneeded isn't listed until the next audit.
- The additions never rely on an unneeded dependency, so one may look redundant until those are removed.
- A dependency is needed if it's a link in the only chain of causes from a conflict's reader to one of the writers, or to a step that declares the resource as an output. A cause is a declared dependency, or a reader's wait for its producer. We keep it rather than hide it behind an addition that does the same harm.
- A conflict's cycle may go through an unneeded dependency, but then another chain still joins its two steps.
- A conflict only points at the links of the one cycle that it shows, which is a shortest one.
