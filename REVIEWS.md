# Reviews

## 2027-01-08, at b50aca8
I called `audit` and `rewire` from a project that imports the package, and tried:
- 100,000 random pipelines of 3 to 8 steps with winners, against a model of my own. None had a cycle in its advice, a conflict that it needn't have, a race left after rewiring, or a winner that gave way though all could be obeyed.
- Another 100,000 with each step's lists reversed, and with their winners left out.
- About 15 shapes of up to 10,000 steps, most of them timed with and without winners.
- No steps, the largest times, odd names, a bad winner beside a cycle, and the gaps listed below.

Rows are `name|needs|reads|writes`, in the order of both the steps and the traces. A step declares just what it touched.

### Bugs, worst first
**1. A winner of one file puts another file's reader between `clean` and `build`, though the traced run worked.**
- Input: `clean|||app`, `build|clean||app cfg`, `test||app|log` and `defaults|||cfg log`, where build wins cfg.
- Right answer: test still goes after build, as it does with no winner. README.md says of putting a reader between `clean` and `make` that "Tracing a run that worked avoids that advice". Adding "build needs defaults" and "test needs build" obeys the winner and ends every race. It only swaps the two writers of log besides.
- It did: both calls add "test needs clean", "defaults needs test" and "build needs defaults", and the audit says "build may run before test, and overwrite app too early". So test always runs before app is built. There's no warning, and a pipeline in that order gets "Nothing to report." Naming build as app's winner too avoids it.

**2. Where winners clash, the order of the files inside one trace can decide who gives way.**
- Input: `a|||u v`, `b||u|v`, `c|||u` and `d|||u`, where c wins u and a wins v. Then the same with `a|||v u`.
- Right answer: the same advice both times. README.md and NOTES.md say that the traces' order decides a clash, and neither that order nor what any step touched has changed. A tracer may list a step's files in any order.
- It did: with `u v`, both calls add "d needs a", "c needs d" and "b needs c", so b's version of v is kept. With `v u`, they add "b needs d", "a needs b" and "c needs a", so a's is kept, and b reads d's version of u.

**3. One winner that gives way in one race turns a second into a minute or more.**
- Input: `defaults|||cfg`, then 10,000 steps that each read cfg and write 100 files of their own, then `site|||cfg key` and `patch||key|cfg`, where site wins cfg. The traced run works, and there's no conflict.
- Right answer: seconds. It takes about 1 s with no winner, or with the winner and no patch. README.md gives 12 s for a million reads with thousands of winners giving way.
- It did: the audit took 58 s, and the rewiring 57 s. With 99 more files that defaults and site write and the 10,000 read, they took 82 s and 91 s, against 1.5 s and 0.9 s with no winner.

**4. Steps are turned against the traces' order when nothing calls for it.** This is rare: about 50 of the 100,000, and only a few of those were runs that worked.
- Input: `a|||u`, `b||u|u`, `c|||u y`, `d|||u` and `f|||u y`, where a wins u and c wins y.
- Right answer: b stays before c and f, as traced, since "Where that leaves a choice, the traces' order decides". The order d, b, f, c, a suits both winners and gives b a producer. It also keeps every traced pair that the program's order keeps.
- It did: both calls give d, f, c, b, a.
- It happens with no winner too, if a step is traced before one that it needs. `f|e|u|u`, `c|b||u`, `b|||u` and `e|||` get "f needs c", so f's version of u is kept. The order b, f, c would keep c's, which was traced later.

### For the owner to decide
I saw each of these. README.md or NOTES.md allows them, but they could hurt a user.
- **A winner can lose in a clean report.** With `site|||cfg`, `defaults|site||cfg` and `pack|defaults|cfg|app`, where site wins cfg, there's "Nothing to report", though pack always gets the wrong file. If an idle step joins site to defaults, the rewiring itself adds "defaults needs site". No finding marks the loser of a clash either. This is NOTES.md's open question.
- **A source's reader that saw the winner's version can be moved before it.** With `migrate|||db`, `report||db|out` and `seed|||db`, where db is a source and migrate wins it, the order is report, seed, migrate. So report now reads the old db. The order seed, migrate, report turns no more races.
- **A winner can put an undeclared edit before the file exists.** If link wins app, and strip reads and writes it without listing it as an input, the advice is "link needs strip". The audit lists the undeclared read, but a rewiring gives no hint.
- **A winner can add conflicts.** `b||v|w`, `a||u w|u v` and `c||w|u` have one. They have two if a wins v, though it's v's only writer.
- **A step that deletes a file counts as its producer.** `use||app|`, `clean|||app` and `make|clean||app` get "use needs clean" and "make needs use". A reader that's declared there gets a clean report, even if make wins app.
- **A needed dependency can be dropped.** If a cache let cc off, so that it never read its declared input from gen, a rewiring drops "cc needs gen" with no warning. The same happens if one step writes `./a` and the other reads `a`.
- **An unwritten output can lose its order.** With README.md's example, the audit adds "c needs b" and calls "b needs a" unneeded, so c may run before a. The rewiring does add "c needs a".
- **Two shapes of 10,000 steps take gigabytes,** as README.md says: 2 GB for a chain of conflicts, and 4 GB to rewire 5,000 gates.

## 2027-01-08, second review, at 1e454a8
I looked where the first review didn't: at the unneeded dependencies, the conflicts, and what happens once the advice is taken. From a project that imports the package, I tried:
- 400,000 random pipelines of 2 to 7 steps, half with winners. I audited them again without their unneeded dependencies, with their additions, declared in reverse, or beside an unrelated pipeline.
- 10,000 of 10 to 130 steps, with gates, sources, winners, skipped outputs, undeclared accesses and split traces. None panicked, repeated a race or a dependency, or had a cycle in its advice. The example orders of those up to 20 steps were all legal.
- About 30 large inputs, most of 10,000 steps: stale dependencies, phases, forgotten sources, files with many writers, a long cycle, and one step that writes a million files.

Rows are written as above. The first review's four bugs aren't repeated here.

### Bugs, worst first
**1. Naming link as app's winner puts `strip` between `clean` and `link`, though the traced run worked.**
- Input: `clean|||app`, `link|clean||app` and `strip||app|app`, where link wins app.
- Right answer: "strip needs link", as with no winner, or with no clean. README.md says "If link wins app, and strip reads app from link and rewrites it, strip still goes last". It also says that tracing a run that worked, or naming a winner, keeps a reader from going between `clean` and `make`, and this input does both. The ticket does put other writers before the winner, so if the owner wants that here, those two promises are false.
- It did: both calls add "strip needs clean" and "link needs strip", with no warning. So strip always runs on a deleted file. Unlike the first review's bug 1, naming app's winner is what does the harm, and unlike its undeclared edit, strip declares app as an input.

**2. An audit of a plain build with stale dependencies takes minutes.**
- Input: 10,000 steps, each of which writes one file of its own. Each needs 20 earlier steps, chosen at random, and reads the files of just 10 of them. There's no race, conflict, gate or winner.
- Right answer: seconds. Finding such dependencies is one of SPEC.md's main jobs. README.md gives about 50 s for a million dependencies, and this has 200,000. A rewiring of it drops the same number, 99,845, in 0.25 s.
- It did: the audit took 121 s, or 210 s with a last step that packs every file. With 50 needs each, of which 10 are read, it took 450 s, against 0.4 s to rewire. With 10 needs, of which 5 are read, it took 50 s.

**3. A dependency that forces a conflict is called unneeded, and an addition brings the conflict back.**
- Input: `a||x|`, `b|a||y`, `c|a||y` and `d||y|x`.
- Right answer: "b needs a" isn't listed, or else taking the advice ends the conflict. README.md says that a dependency "isn't listed if it's what forces a conflict's reader to run before a writer". NOTES.md says "We keep it rather than hide it behind an addition that does the same harm". Removing just "b needs a" leaves no conflict, and the steps can then be rewired.
- It did: it reports that a can't wait for d, calls "b needs a" unneeded, and adds "c needs b" and "d needs c". With all that done, a still can't wait for d, now because "d needs c needs a", and a rewiring is still refused. With only the removal, the next audit has a race between a and d that the first didn't list, which rule 6 says never happens.

**4. A winner among unrelated steps can move a conflict, and make another winner lose.** This is rare.
- Input: `a||x|v`, `b||v|x`, `c||x|v`, `p||s|t` and `q||t|s`, where c wins v. Then the same, where q also wins s. Nothing joins p and q to the other three.
- Right answer: the same advice for a, b and c both times. NOTES.md says that a cycle's conflict only moves "if that suits the winners better". Here c has its way in one of its two races either way.
- It did: at first the conflict is a's read of x, and c writes v last. Once q wins s, the conflict is c's read of x, though c was traced after b, and "a needs b" and "b needs c" keep a's version of v.
- It happens with no conflict too. With `a||w|u`, `b||v|u`, `c|||u w`, `d|||v w`, `site|||cfg` and `defaults|||cfg`, where a wins u, a reads c's version of w. If site also wins cfg, a reads d's. This may share a cause with the first review's bug 4.

### For the owner to decide
I saw each of these. README.md and NOTES.md don't rule them out, but they could hurt a user.
- **A winner can lose to a dependency that the same answer removes.** With `site|||cfg`, `keygen|site||key` and `defaults||key|cfg`, where site wins cfg, both calls get rid of "keygen needs site" and add "defaults needs site". That fixes the wrong file for good. Removing the dependency first, and asking again, gives "site needs defaults". So it does matter whether the unneeded dependencies go before or after the additions are worked out. With no winner, the writer that was traced last can lose in the same way.
- **An approval step that's marked as a gate holds nothing back.** With `build|||app`, the gate `approve|build||` and `deploy|approve|app|`, a rewiring drops "deploy needs approve". README.md says to mark deploy, but nothing warns of a gate that no step waits for any more.
- **A step's first trace decides its place, even if a later one did the write.** With the traces site (nothing), defaults (writes cfg) and site (writes cfg), as after a retry, the advice is "defaults needs site". NOTES.md gives that rule, but README.md says that the writer "that was traced last is meant to go last".
- **Two writers that a cache let off lose their order, even if their file was read.** With `a|||x?`, `b|a||x?` and `c|a b|x|`, where "x?" is declared but not written, both calls get rid of "b needs a". The next clean run then races on x.
- **Two more shapes of 10,000 steps are costly, and README.md gives no figure for them.** If all the steps write one log, an audit lists 50 million races in 18 s and 10 GB. If 5,000 compiles each read 100 files that a formatter rewrites after 5,000 tests, and those files aren't listed as sources, it takes about 50 s, against 0.2 s if they are.
