# Reviews

## 2027-01-08, at b50aca8
I called `audit` and `rewire` from a project that imports the package, and tried:
- 100,000 random pipelines of 3 to 8 steps with winners, against a model of my own. None had a cycle in its advice, a conflict that it needn't have, a race left after rewiring, or a winner that gave way though all could be obeyed.
- Another 100,000 with each step's lists reversed, and with their winners left out.
- About 15 shapes of up to 10,000 steps, most of them timed with and without winners.
- No steps, the largest times, odd names, a bad winner beside a cycle, and the gaps listed below.

Rows are `name|needs|reads|writes`, in the order of both the steps and the traces. A step declares just what it touched.

### Bugs, worst first
**1. A winner of one file puts another file's reader between `clean` and `build`, though the traced run worked.**
- Input: `clean|||app`, `build|clean||app cfg`, `test||app|log` and `defaults|||cfg log`, where build wins cfg.
- Right answer: test still goes after build, as it does with no winner. README.md says of putting a reader between `clean` and `make` that "Tracing a run that worked avoids that advice". Adding "build needs defaults" and "test needs build" obeys the winner and ends every race. It only swaps the two writers of log besides.
- It did: both calls add "test needs clean", "defaults needs test" and "build needs defaults", and the audit says "build may run before test, and overwrite app too early". So test always runs before app is built. There's no warning, and a pipeline in that order gets "Nothing to report." Naming build as app's winner too avoids it.

**2. Where winners clash, the order of the files inside one trace can decide who gives way.**
- Input: `a|||u v`, `b||u|v`, `c|||u` and `d|||u`, where c wins u and a wins v. Then the same with `a|||v u`.
- Right answer: the same advice both times. README.md and NOTES.md say that the traces' order decides a clash, and neither that order nor what any step touched has changed. A tracer may list a step's files in any order.
- It did: with `u v`, both calls add "d needs a", "c needs d" and "b needs c", so b's version of v is kept. With `v u`, they add "b needs d", "a needs b" and "c needs a", so a's is kept, and b reads d's version of u.

**3. One winner that gives way in one race turns a second into a minute or more.**
- Input: `defaults|||cfg`, then 10,000 steps that each read cfg and write 100 files of their own, then `site|||cfg key` and `patch||key|cfg`, where site wins cfg. The traced run works, and there's no conflict.
- Right answer: seconds. It takes about 1 s with no winner, or with the winner and no patch. README.md gives 12 s for a million reads with thousands of winners giving way.
- It did: the audit took 58 s, and the rewiring 57 s. With 99 more files that defaults and site write and the 10,000 read, they took 82 s and 91 s, against 1.5 s and 0.9 s with no winner.

**4. Steps are turned against the traces' order when nothing calls for it.** This is rare: about 50 of the 100,000, and only a few of those were runs that worked.
- Input: `a|||u`, `b||u|u`, `c|||u y`, `d|||u` and `f|||u y`, where a wins u and c wins y.
- Right answer: b stays before c and f, as traced, since "Where that leaves a choice, the traces' order decides". The order d, b, f, c, a suits both winners and gives b a producer. It also keeps every traced pair that the program's order keeps.
- It did: both calls give d, f, c, b, a.
- It happens with no winner too, if a step is traced before one that it needs. `f|e|u|u`, `c|b||u`, `b|||u` and `e|||` get "f needs c", so f's version of u is kept. The order b, f, c would keep c's, which was traced later.

### For the owner to decide
I saw each of these. README.md or NOTES.md allows them, but they could hurt a user.
- **A winner can lose in a clean report.** With `site|||cfg`, `defaults|site||cfg` and `pack|defaults|cfg|app`, where site wins cfg, there's "Nothing to report", though pack always gets the wrong file. If an idle step joins site to defaults, the rewiring itself adds "defaults needs site". No finding marks the loser of a clash either. This is NOTES.md's open question.
- **A source's reader that saw the winner's version can be moved before it.** With `migrate|||db`, `report||db|out` and `seed|||db`, where db is a source and migrate wins it, the order is report, seed, migrate. So report now reads the old db. The order seed, migrate, report turns no more races.
- **A winner can put an undeclared edit before the file exists.** If link wins app, and strip reads and writes it without listing it as an input, the advice is "link needs strip". The audit lists the undeclared read, but a rewiring gives no hint.
- **A winner can add conflicts.** `b||v|w`, `a||u w|u v` and `c||w|u` have one. They have two if a wins v, though it's v's only writer.
- **A step that deletes a file counts as its producer.** `use||app|`, `clean|||app` and `make|clean||app` get "use needs clean" and "make needs use". A reader that's declared there gets a clean report, even if make wins app.
- **A needed dependency can be dropped.** If a cache let cc off, so that it never read its declared input from gen, a rewiring drops "cc needs gen" with no warning. The same happens if one step writes `./a` and the other reads `a`.
- **An unwritten output can lose its order.** With README.md's example, the audit adds "c needs b" and calls "b needs a" unneeded, so c may run before a. The rewiring does add "c needs a".
- **Two shapes of 10,000 steps take gigabytes,** as README.md says: 2 GB for a chain of conflicts, and 4 GB to rewire 5,000 gates.
